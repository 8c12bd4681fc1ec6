# Notes

## Open questions
SPEC.md is a brief, so these were decided here, and the owner may want them otherwise.
- It doesn't say when a patchwork "pays and keeps its hunters". A year is *good* if it makes a profit after seed and rent, and no hunter falls below its safe number in any week. Five good years in a row win, and play goes on.
- It doesn't say whether the farm is closed. Animals also cross the boundary, which counts as a move, so a farm that has lost its hunters can win them back.
- It doesn't ask for saved games, so there are none.

## Rules that must always hold
1. No animal appears or vanishes. Every change in a strip's numbers is a birth, a death or a move, and an animal that leaves for another strip arrives there.
2. Each meal removes a real animal from the strip where the hunter is.
3. A hunter moves only to the best hunting that it can detect, and never to worse than it has.
4. Tall cover hides some of the prey, and hidden prey isn't caught.
5. A strip grows what I chose and is cut when I chose, and I'm paid for it once.
6. Harvest brings a brief feast and then a famine, and the pests recover before their hunters.
7. A staggered patchwork with wild strips can win. Cutting everything at once can't, and nor can leaving it all wild.

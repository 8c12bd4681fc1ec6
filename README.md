# Hunters in the Stubble

A farming game for the terminal. Grasshoppers and mice eat your grain, and lizards, kestrels and secretary birds eat them. You choose what each of ten strips grows and when it's cut, and then watch the seasons run.

A harvest lays the prey bare for a brief feast, and the pests recover first from the famine that follows. You start with ten strips of wheat that are all cut at once, which pays well until the birds are gone. To win, make a profit five years in a row without ever having fewer than 40 lizards, 8 kestrels or 4 secretary birds.

## Running it
It needs a UTF-8 terminal of at least 80 by 24, and looks best in 256 colors.

    stet build
    tmp/main
    tmp/main --seed 7    # the same seed and the same choices give the same years

| Key | What it does |
|-|-|
| ← → | Choose a strip |
| 1 to 5 | Sow it next with barley, wheat, millet or hay, or leave it wild |
| ↑ ↓ | Cut it later or earlier. After the last week of autumn comes "never" |
| Space, `.` | Run or pause, and run one week |
| `+` `-` | Go faster or slower |
| Tab, Shift-Tab | Turn the page |
| `r`, `?`, `q` | Start again with the same plan, help, and quit |

- **Field** has the strips and their animals, small graphs, and the food web. The web's arrows point to the eater, with the last week's meals, and a staple's arrow is heavy.
- **Plan** is a calendar of each strip's cover and cut, which shows the gaps between feasts. Its strips run down the page, so the arrow keys are swapped there.
- **Graphs** has each population over the last years, in red where a hunter was too scarce.
- **Ledger** has the births, deaths and moves behind each count.
- **Years** has each year's profit and its fewest hunters.

If you're stuck, try three wild strips spread across the farm, and barley, wheat and millet cut about three weeks apart.

## What's proved
- Every count on every strip equals its births, less its deaths, plus its moves in and less its moves out. As many animals arrive from other strips as leave for them. The ledger's figures add up, for a strip and for the farm. Choosing the weeks that it covers, and drawing it, are only tested.
- The food from a hunt is exactly the animals that it removes from that strip, and it changes no other strip. It takes nothing that the hunter doesn't eat, nothing if no hunter is there, and none of the prey that's hidden. That hunters catch anything, and that each hunt is given its strip's cover, are only tested.
- Bare ground hides nothing, and taller cover never hides less. Cover of 60% or more hides at least half of the prey, rounded down, and no cover hides all of it.
- A hunter that looks for better hunting ends up on the best-scoring strip within its sight, and moves only if that beats its own. How a strip is scored, and which hunters look each week, are only tested.
- A strip that's given a date is cut when that date has come, and only once between sowings, for no more than its crop's price. Planning another crop doesn't change the standing one or its date. That the farm passes each strip its date and banks the sale is only tested.
- A year that made no profit, or whose fewest of some hunter was none, is never called good. Tracking the fewest is only tested.

## What's only tested
- The balance, over games with fixed seeds. A well-staggered patchwork nearly always wins. The same wild strips with one harvest date seldom do, and the farms that were tried with a single crop or no wild strips never do. A harvest brings a feast and then a famine, the pests come back before the birds, and a ruined farm can be won back.
- Growth, breeding, starving, the pests' moves, the keys and all that's drawn.

Overflow and indexes are checked at run time, as is the rule that no more animals die or leave than are there.

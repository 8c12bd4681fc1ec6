# Notes

## Rules that must always hold
1. No animal appears or vanishes. Every change in a strip's numbers is a birth, a death or a move, and an animal that leaves for another strip arrives there.
2. Each meal removes a real animal from the strip where the hunter is.
3. A hunter moves only to the best hunting that it can detect, and never to worse than it has.
4. Cover hides a share of the prey from each kind of hunter, and none catches what's hidden from it.
5. A strip grows what I chose and is cut when I chose, by hand or by turning rotation on, and I'm paid for it once. Rotation never replaces a different crop that I've planned, and never sows a wild strip.
6. Harvest brings a brief feast and then a famine, and the pests recover before their hunters.
7. A staggered patchwork with wild strips can win, but only if its crops rotate. Even then, one harvest date seldom wins, and a farm which cuts every strip seldom wins. Leaving it all wild never does. The balance isn't promised for every plan.
8. No strip is ever cut in winter, and no date that I give in winter changes that year's animals, cover or money.
9. While the window is too small, nothing about the game changes.
10. A strip's soil changes only at sowing, by the rules in README.md, and to exactly what the Plan page showed just before.
11. Soil changes only money. The same seed and choices give the same animals and cover as they would without it.
12. A year's sales on the Soil page add up to its sales on the Years page.
13. A game with rotation on has the same animals, cover and money as one in which I choose those crops and dates by hand, just before each sowing.
14. On the Field, Plan and Soil pages, an arrow moves only the date that's shown for the chosen strip: on Soil, the next sowing's.
15. The hint in README.md, followed as worded, wins at least 90 games in 100: within 7 years of a new game, and within 13 of its two wild years.
16. Once the first week has run, no single key but Ctrl-C ends a game that I can see, unless it answers the question about quitting.

## Other rules
These are the ones that neither SPEC.md nor README.md gives.

### Plans
- A strip's harvest is over once it's cut, or once autumn week 12 has been run. A date that's given after that is next year's, unless rotation replaces that crop.
- If the standing crop is going to be sown again, the two share one date, so an arrow on the Plan or Soil page moves this year's cut too. Choosing another crop and then going back to the standing one brings back that date.
- The arrows on Graphs, Ledger and Years do as Field's do.
- Only rotation's setting at the sowing counts, and until then it changes no plan. So starting again leaves out the crops that it was going to sow, as its dialog warns. One that an arrow has chosen stays chosen, even if rotation is turned off.
- Hay and wild strips that are chosen before the first year start grown. Later they start from bare ground. Hay's seed is paid for in every year, even if the hay stays from the year before.
- A wild strip can be mown, and earns nothing. It keeps its date for mowing from year to year, with rotation on too.

### Animals
- Every bird chooses a strip each week, and a quarter of the lizards do.
- Lizards hunt first, then kestrels, and then secretary birds. Cover hides a share of the prey, and not particular animals, so each kind sees its share of what the last one left. Together they can eat more than was in view when the week began: a strip with 1,670 grasshoppers under 82% cover has 370 in view, and can lose 433.
- Hunters breed only if they're well fed, and less with no cover of 50% in sight. With none they also die of exposure, which the ledger calls Cold. Lizards sleep through winter.
- Uncut grain can shelter hunters through winter, as a wild strip does, so a farm with no wild strip may win by it.
- Wild strips hide their prey too well to feed many birds, so an all-wild farm loses birds as well as money.
- Crossing the farm's boundary counts as a move. Half of the birds that hunger takes leave the farm rather than die. A hunter comes from outside only while its kind is below its safe number, and where it finds food and cover.

### Pages
- The Plan page's calendar starts from the cover that this year leaves, including any crop that's never cut. Its Cover row shows whether any strip has 50%, though a hunter needs one within its sight. Its ▼ is the present week.
- The soil, worth and total that are forecast for the next sowing go by the crop that will be sown, and by whether the standing one has been cut or is still going to be.
- The Field, Plan and Soil pages have a line about the chosen strip. It gives the worth of its real cut, even if the date is past, and next year's once its harvest is over, each on its own year's soil. From then on, an uncut crop with another planned after it is "cut never".
- The Soil page shows four years at 80 by 24, counting the present one. A cut that earned nothing, such as a mown wild strip's, shows "$0". Starting again clears the record.
- The Years page's "To pests" counts only what the pests took, and not what poor soil cost. The food web's weekly dollars go by the soil too, but needn't add up to it.
- In the food web, a staple is a third of a hunter's food. A pest's arrow is heavy if it did a third of the week's damage.
- The Graphs page shows from three to ten years, by the window's width. Each column shows its weeks' highest count, and each species has its own scale. A year's number is left out where a cut's mark or the edge leaves no room for it.
- On the whole of the Graphs and Field pages, in 16 colors as in 256, red means only that a hunter was too scarce: its graph's columns, "gone" in the food web, and news of too few. Other warnings there are yellow.
- The heading shortens the week's name, as in "Win 12", if a very long game leaves no room for it.

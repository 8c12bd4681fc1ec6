# Notes

## Rules that must always hold
1. No animal appears or vanishes. Every change in a strip's numbers is a birth, a death or a move, and an animal that leaves for another strip arrives there.
2. Each meal removes a real animal from the strip where the hunter is.
3. A hunter moves only to the best hunting that it can detect, and never to worse than it has.
4. Cover hides a share of the prey from each kind of hunter, and none catches what's hidden from it.
5. A strip grows what I chose and is cut when I chose, by hand or by turning rotation on, and I'm paid for it once.
6. Harvest brings a brief feast and then a famine, and the pests recover before their hunters.
7. A staggered patchwork with wild strips can win, but only if its crops rotate. Even then, one harvest date seldom wins, and a farm which cuts every strip seldom wins. Leaving it all wild never does. The balance is tested on chosen plans, and not promised for every plan.
8. No strip is ever cut in winter, and no date that I give in winter changes that year's animals, cover or money.
9. While the window is too small, nothing about the game changes.
10. A strip's soil changes only at sowing, by the rules below, and to exactly what the Plan page showed just before.
11. Soil changes only money. The same seed and choices give the same animals and cover as they would without it.
12. A year's sales on the Soil page add up to its sales on the Years page.
13. A game with rotation on has the same animals, cover and money as one in which I choose those crops and dates by hand, just before each sowing.
14. Rotation never replaces a different crop that I've planned, and never sows a wild strip.
15. On the Field, Plan and Soil pages, an arrow moves only the date that's shown for the chosen strip: on Soil, the next sowing's.
16. The hint in README.md, followed as worded, wins at least 90 games in 100: within 7 years of a new game, and within 13 of its two wild years.
17. Once the first week has run, no single key but Ctrl-C ends a game that I can see, unless it answers the question about quitting.

## Other rules
- A year has 48 weeks and starts at sowing, when the rent and seed are paid. The game pauses at the end of each year, and Space or `.` then sows the next. Debt doesn't end it.
- Seed costs $100 a strip for grain and $75 for hay, in each year that it's grown, even if the hay stays from the year before. A wild strip needs none.
- A year is *good* if it makes a profit after seed and rent, and no hunter falls below its safe number in any week. Five good years in a row win, and play goes on.
- A new crop and its date wait for the next sowing. Up to the last week of autumn, a new date for the standing crop applies at once, and if it's already past, the strip is cut in the next week.
- Once autumn week 12 has been run, the year's harvest is over on every strip, cut or not, and any date that's given is next year's, unless rotation replaces that crop. Grain or hay that's still standing earns nothing that year, and the calendar starts from the cover that it leaves.
- If the standing crop is going to be sown again, the two share one date, so an arrow on the Plan or Soil page moves this year's cut too.
- Choosing another crop sets the date to the week it's ripe, but going back to the standing crop brings back that crop's own date. A strip is cut at most once a year, and its date is from spring week 9 to autumn week 12.
- Rotation is off in a new game, and starting again leaves it as it was. If it's on at a sowing other than the first, a strip that would grow the same crop again gets the next of barley, wheat, millet, hay and barley, to be cut in the week that it's ripe. That's then the strip's plan. A wild strip stays wild, and keeps any date for mowing.
- Only the setting at the sowing counts. Until then rotation changes no plan, so starting again keeps the plan without the rotation that was to come, as its dialog warns.
- Where a page shows the crop that rotation will sow, an arrow for the date first chooses that crop, just as its key would, so it stays chosen if rotation is turned off. The arrows on Graphs, Ledger and Years do as Field's do.
- A crop is worth nothing until four weeks before it's ripe, and loses 2% of its price in each week after. One that's never cut earns nothing.
- Soil is 100% in year 1, and after starting again. At each later sowing, a year of hay or wild adds 30 points, mown or not. Grain that was cut takes 10, even if it sold for nothing, and sowing the same grain again takes 10 more, cut or not. The result is then kept from 40% to 100%.
- A cut, of hay too, is worth the crop's figure for that week times the strip's soil, rounded down to a dollar. The pests take their share of that, and "To pests" counts only what they took. The dollars on the food web go by the soil too.
- The Plan page's Soil, Worth and Total are for the next sowing. They go by the crop that will be sown, and by whether the standing one has been cut or is still going to be.
- A crop that rotation is going to sow is shown as if it had been chosen: all year on the Plan and Soil pages, and on the Field page once the strip's harvest is over. Until then, the Field page keeps the standing crop, whose date can still be moved.
- From the end of a strip's harvest until sowing, the Field page puts a ! after its crop if the same grain will be sown again, so never with rotation on.
- While rotation is on, the line of keys ends with "Rotation on".
- The Soil page has each strip's real crop, soil and sale in the latest years that fit, with the present one, and four at 80 by 24. A strip that hasn't been cut shows "–", and a cut that earned nothing, such as a mown wild strip's, shows "$0". Then come the next sowing's crop, soil and date, and the chosen strip's line. Starting again clears the record.
- Uncut grain can shelter hunters through winter, as a wild strip does, so a farm with no wild strip may win by it. It costs seed and earns nothing, which is price enough.
- Hay and wild strips that are chosen before the first year start grown. Later they start from bare ground. A wild strip can be mown, and earns nothing.
- Kestrels detect four strips on each side, secretary birds three and lizards one. Every bird chooses a strip each week, and a quarter of the lizards do. A strip is worth less to a hunter the more of its kind are there.
- Cover hides a share of the prey, and not particular animals, so each kind of hunter sees its share of what the last one left. Lizards hunt first, then kestrels, and then secretary birds.
- Hunters breed in summer and autumn if they're well fed, and less with no cover of 50% in sight. With none they also die of exposure, which the ledger calls Cold. Lizards sleep through winter.
- Animals cross the farm's boundary, which counts as a move, so a farm that has lost its hunters can win them back. A ruined farm may need two years all wild first.
- Half of the birds that hunger takes leave the farm rather than die. A hunter comes from outside only in winter or spring, while its kind is below its safe number, and where it finds food and cover. Pests drift in outside winter.
- Wild strips hide their prey too well to feed many birds, so an all-wild farm loses birds as well as money.
- The calendar's Cover row shows whether any strip has 50%, though a hunter needs one within its sight. Its ▼ is the present week.
- A strip's line gives the worth of its real cut, even if the date is past, and next year's once that cut is made or autumn is over, each on its own year's soil. From then on, an uncut crop with another planned after it is "cut never".
- In the food web, a staple is a third of a hunter's food. A pest's arrow is heavy if it did a third of the week's damage. The weeks' dollars needn't add up to "To pests".
- The Graphs page shows from three to ten years, by the window's width. Each column shows its weeks' highest count, and each species has its own scale. A year's number is left out where a cut's mark or the edge leaves no room for it.
- On the whole of the Graphs and Field pages, in 16 colors as in 256, red means only that a hunter was too scarce: its graph's columns, "gone" in the food web, and news of too few. Other warnings there are yellow.
- The heading shortens the week's name, as in "Win 12", if a very long game leaves no room for it.
- Once the first week has run, q asks, in place of any open dialog. Only y quits. n or Esc returns to the farm, running or paused as before, and no week runs meanwhile. Before the first week, which includes after starting again, q quits at once. Ctrl-C always does.
- A window under 80 columns or under 24 rows shows only a message about its size, and no week runs. q and Ctrl-C still quit, at once. Every other key does nothing, then or later, including Ctrl-Z and those that answer a dialog.
- When the window is large enough again, all is as it was left, including any open dialog and whether the game is running. The lost time isn't made up, and a running game's next week takes its whole time.
- There are no saved games, and a game doesn't show its seed.

# Hunters in the Stubble

A farming game for the terminal. Grasshoppers and mice eat your grain, and lizards, kestrels and secretary birds eat them. You choose what each of ten strips grows and when it's cut, and then watch the seasons run.

A harvest lays the prey bare for a brief feast, and the pests recover first from the famine that follows. You start with ten strips of wheat that are all cut at once, which pays well until the birds are gone and the soil is tired. To win, make a profit five years in a row without ever having fewer than 40 lizards, 8 kestrels or 4 secretary birds.

A cut pays by its strip's soil, which starts at 100% and never falls below 40%. At each sowing, a year of hay or wild adds 30 points, grain that was cut takes 10, and the same grain again takes 10 more. So your crops have to rotate.

Press `o`, and the farm rotates them for you. At each sowing but the first, a strip that would grow the same crop again gets the next in the order barley, wheat, millet, hay, barley, to be cut in the week that it's ripe. Wild strips stay wild, and a different crop that you've planned is sown with your date. The Plan and Soil pages show the next crop all year, and the Field page once the strip's harvest is over. Where it's shown, an arrow for the date chooses it and moves its date. Until the harvest, the Field page's arrows move the standing crop's date. To sow a crop again, turn rotation off for that sowing.

## Running it
It needs a UTF-8 terminal of at least 80 by 24, and looks best in 256 colors. In a smaller window, the game waits until you enlarge it or quit.

    stet build
    tmp/main
    tmp/main --seed 7    # the same seed and the same choices give the same years

| Key | What it does |
|-|-|
| ← → | Choose a strip |
| 1 to 5 | Sow it next with barley, wheat, millet or hay, or leave it wild |
| ↑ ↓ | Cut it later or earlier. After the last week of autumn comes "never". A date that's given in winter is next year's |
| `o` | Turn rotation on or off. While it's on, the bottom line says so |
| Space, `.` | Run or pause, and run one week |
| `+` `-` | Go faster or slower |
| Tab, Shift-Tab | Turn the page |
| `r`, `?`, `q` | Start again with the same plan, help, and quit. Nothing is saved, so once a week has run, `q` asks first. Ctrl-C doesn't |

- **Field** has the strips and their animals, small graphs, and the food web. The web's arrows point to the eater, with the last week's meals, and a staple's arrow is heavy. From a strip's harvest until sowing, a `!` marks it if the same grain will be sown again. With rotation on, it shows its next crop instead.
- **Plan** is a calendar of each strip's cover and cut in the year that's sown next, which shows the gaps between feasts. It also has the soil that each will be sown in, and its worth on that soil. Its strips run down the page, so the arrow keys are swapped there.
- **Graphs** has each population over the last years, in red where a hunter was too scarce.
- **Ledger** has the births, deaths and moves behind each count.
- **Years** has each year's profit and its fewest hunters.
- **Soil** has each strip's crop, soil and sale in the latest years, and then the next sowing's plan and soil. A strip that hasn't been cut shows "–". A taller window shows earlier years.

If you're stuck, try these steps, which are for a new game. Plan barley, wheat, wild, millet, hay, barley, wheat, wild, millet and hay, from left to right, with each crop cut in the week that it's ripe and the wild strips never. Then press `o` to turn rotation on, unless it's on already, and leave the crops and their dates as they come. A game that's under way needs two years all wild first: plan every strip wild, with its cut at "never", finish the present year, and run two more.

## What's proved
These hold for every seed and every plan. The proofs cover the farm and its figures. What the pages show of them, and which key does what, are only tested.

- **The ledger.** Every count on every strip equals its births, less its deaths, plus its moves in and less its moves out. As many animals arrive from other strips as leave for them. The ledger's figures add up, for a strip and for the farm. It's only tested that no figure is negative, and that each birth and death is given the right cause.
- **Meals.** A hunt's food is exactly the animals that it removes from that strip, and nothing else counts an animal as eaten. A hunt changes no other strip, takes only what the hunter eats, and takes nothing if no hunter is there. How much hunters catch, if anything, and how well it feeds them, are only tested.
- **Cover.** Bare ground hides nothing, and taller cover never hides less. Cover of 60% or more hides at least half of the prey, rounded down, but even the tallest leaves some in view. Hunters face the strip's real cover, after that week's cuts.

  Lizards, kestrels and secretary birds hunt in turn, and each kind leaves the prey that was hidden when its turn came. But cover hides a share of what's left, so together they can eat more than was in view when the week began. A strip with 1,670 grasshoppers under 82% cover has 370 in view, and can lose 433.
- **Moves.** Lizards detect one strip on each side, kestrels four and secretary birds three. A hunter that looks for better hunting picks the strip in sight where it would get the most food, given the cover and the others of its kind. It moves only if that beats its own strip, and never to one with nothing that it eats. Which hunters look each week, and that none looks twice, are only tested.
- **Crops.** A strip changes its crop only at sowing, to the one that you planned or that rotation gives it. Planning one strip never changes another's plan. Once the first week has run, choosing a crop never changes the standing one or its date, even if you choose another and then go back.
- **Dates.** A strip is cut in the first week that's run on or after its date, but never in winter, and only once between sowings. Moving a date starts from the crop and date that the game holds to be on the page, and the result becomes the strip's plan. That those are what's really shown is only tested. The move leaves every other strip's plan and standing crop alone. It leaves this strip's standing crop alone too, if the page has a different one, whether you chose that or rotation did.
- **Rotation.** It sows the crops and dates that are given above, and they become the strips' plans. It never replaces a different crop that you've planned or its date, and never sows a wild strip. Turning it on or off changes nothing else about the farm, and starting again keeps the setting. A sowing by rotation leaves the farm exactly as if you had just planned the same crops and dates by hand. That the weeks after it match too is only tested.
- **Pay.** A year's sales are exactly what its cuts have earned, each counted once. A cut earns the crop's worth in that week, times the strip's soil and rounded down, less the share that pests ate. A crop is worth nothing until four weeks before it's ripe. Once ripe, it loses 2% of its price a week. A year's costs are set at sowing and don't change. What they come to, how much the pests eat, and the year's "To pests" figure, are only tested.
- **Soil.** It's 100% in year 1, and after starting again. It changes only at sowing, by the rules above, and to exactly what was forecast just before. Between sowings, running a week never moves that forecast. The worths that are forecast from it are only tested.
- **The record.** Each finished year's crops, soil and cuts stay on record unchanged, and its cuts add up to its sales.
- **Seasons.** Hunters are born only in summer and autumn, and come from outside only in winter and spring. They don't die of cold on a strip with cover of 50% or more. Pests are born or drift in only outside winter, and die of cold only in winter. The rules on cold and on pests are proved for each kind's own turn, and only tested for a whole week. That any of these happens at all, and that lizards sleep, are only tested.
- **The goal.** A year is good exactly when it made a profit and never had fewer than 40 lizards, 8 kestrels or 4 secretary birds, at sowing or at the end of any week. The winning year is the first to end five good ones in a row. A year in which every strip is wild is never good.
- **Quitting.** Once the first week has run, in a window that's large enough, the game quits only if its question about quitting was already open. It's only tested that `y` is the one answer that quits, that `q` asks, and that Ctrl-C always ends the program.
- **A small window.** While the game sees a window under 80 by 24, no key and no passing time changes it. It's only tested that it sees the window's real size, and that no key or lost time takes effect later.

## What's only tested
- Every week of four-year games, with a generated seed and one year under a generated plan. Each catch, birth and death is worked out again from the strips and the counts, and has to match but for rounding. A lone hunter's move is checked in the same way. These tests take their rates from the program, so they don't judge those.
- The balance, over games with fixed seeds. The hint above wins at least 90 games in 100 within seven years of a new game, and as many within 13 years of its two wild ones, in games that were played at random until then. The patchworks that are tried without rotating never win. With one harvest date, the rotations that are tried seldom win, for every set of two or more crops. The farms that are tried with a single crop, or rotating with every strip cut when it's ripe, never do. That's not promised for every plan, and a farm with no wild strip may win by leaving grain uncut as shelter. A harvest brings a feast and then a famine, the pests come back before the birds (in about one game in a hundred, one kind of bird keeps up), and a ruined farm can be won back after two years all wild.
- That soil changes no animals and no cover, against the same farm on other soil, and against three games from before there was soil.
- That a game with rotation has the same animals, cover and money as one that's rotated by hand, in every week of five-year games with generated changes of plan.
- That planning in winter changes none of that year's animals, cover or money, against the same farm left alone.
- The calendar's forecast, its soil and worths, and a strip's line, against what the farm then does, in games with generated changes of plan, and rotation on and off.
- That red on the Field and Graphs pages means only too few hunters, in 16 colors and in 256, in each week of two-year games with generated plans.
- Growth, the pests' moves, the mark for the same grain, the keys and all else that's drawn.

## What's checked at run time
Overflow, indexes, and the rule that no more animals die or leave than are there. The proofs say nothing about a week that fails one of those checks.

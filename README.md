# Hunters in the Stubble

This is a farming game for the terminal, about keeping the animals that eat your pests. Grasshoppers and mice eat your grain, and lizards, kestrels and secretary birds eat them. You choose what each of ten strips grows and when it's cut, and then watch the seasons run.

A harvest lays the prey bare for a brief feast, and the pests recover first from the famine that follows. You start with ten strips of wheat that are all cut at once, which pays well until the birds are gone and the soil is tired. Your job is to find a patchwork that pays and keeps its hunters.

A year is *good* if it makes a profit, and never has fewer than 40 lizards, 8 kestrels or 4 secretary birds. Five good years in a row win the game, and you can then play on. Debt doesn't end it.

## A first game
You need a UTF-8 terminal of at least 80 columns by 24 rows, and the game looks best in 256 colors. Build it and start it:

    stet build
    tmp/main --seed 1

Press Space to sow the wheat. The year runs for about 15 seconds, and then the game pauses. The line above the keys says:

    Year 1 made $2,803. Too few lizards, kestrels, secretary birds. Space sows.

Press Tab four times to reach the Years page, which shows how far the hunters fell:

    Year     Sales     Costs  To pests    Profit   Lizards  Kestrels Secretary
       1    $7,603    $4,800    $2,397    $2,803     20/40       1/8       0/4

The year paid, but it wasn't good. Press `r` and then `y` to start again and try another plan, or `q` and then `y` to quit.

The same seed and the same choices always give the same years. Without `--seed`, the game picks a seed at random, and doesn't show it.

## How to play
| Key | What it does |
|-|-|
| ← → | Choose a strip |
| 1 to 5 | Sow it next with barley, wheat, millet or hay, or leave it wild |
| ↑ ↓ | Cut it later or earlier |
| `o` | Turn rotation on or off |
| Space | Run or pause |
| `.` | Run one week |
| `+` `-` | Go faster or slower |
| Tab, Shift-Tab | Turn to the next page or the one before |
| `r` | Start again with the same seed and plan |
| `?` | Show the help |
| `q` | Quit |

### The year
A year has four seasons of twelve weeks. It starts at sowing, when you pay $3,800 in rent, and for seed $100 on each strip of grain and $75 on each of hay. The game pauses at the end of the year, so that you can change your plan. Space or `.` then sows the next.

### Crops and dates
A new crop waits for the next sowing, and comes with a date for its cut, in the week that it's ripe. You can move a date anywhere from spring week 9 to autumn week 12, and after that comes "never". A new date for the standing crop applies at once, and if it's already past, the strip is cut in the next week. A date that you give in winter is next year's.

A strip is cut at most once a year, and earns only if it's cut. Its crop is worth nothing until four weeks before it's ripe, and once ripe it loses 2% of its price a week. The cut pays that worth times the strip's soil, rounded down to a dollar, less the share that pests ate.

### Soil
Soil starts at 100%, and stays between 40% and 100%. At each sowing, a year of hay or wild adds 30 points, mown or not. Grain that was cut takes 10, even if it sold for nothing. Sowing the same grain again takes 10 more, cut or not. So your crops have to rotate.

### Rotation
You can rotate the crops by hand, or press `o` to have the farm do it. Rotation is off in a new game, and stays as you set it when you start again. While it's on, the bottom line ends with "Rotation on".

At each sowing but the first, a strip that would grow the same crop again gets the next in the order barley, wheat, millet, hay, barley, to be cut in the week that it's ripe. That then becomes its plan. Wild strips stay wild, and a different crop that you've planned is sown with your date. To sow a crop again, turn rotation off for that sowing.

The Plan and Soil pages show rotation's next crop all year, and the Field page shows it once the strip's harvest is over. Where it's shown, an arrow for the date chooses that crop and moves its date. Until the harvest, the Field page's arrows move the standing crop's date.

### The pages
- **Field** has the strips and their animals, small graphs, and the food web. The web's arrows point to the eater, with the last week's meals, and a staple's arrow is heavy. From a strip's harvest until sowing, a `!` marks it if the same grain will be sown again.
- **Plan** is a calendar of each strip's cover and cut in the year that's sown next, which shows the gaps between feasts. It also has the soil that each will be sown in, and its worth on that soil. Its strips run down the page, so there ↑ ↓ choose a strip and ← → move its date.
- **Graphs** has each population over the last years, in red where a hunter was too scarce.
- **Ledger** has the births, deaths and moves behind each count.
- **Years** has each year's profit and its fewest hunters.
- **Soil** has each strip's crop, soil and sale in the latest years, and then the next sowing's crop, soil and date. A strip that hasn't been cut shows "–". A taller window shows earlier years.

### Quitting
Nothing is saved, so once a week has run, `q` asks first, in place of any open dialog. Only `y` quits. `n` or Esc returns you to the farm, running or paused as before, and no week runs meanwhile. Before the first week, which includes after starting again, `q` quits at once. Ctrl-C always does.

### A small window
A window under 80 columns or 24 rows shows only a message about its size, and the game waits. `q` and Ctrl-C quit at once, and every other key is ignored, even Ctrl-Z. When you enlarge the window, all is as you left it, including any open dialog. A running game goes on with a whole week, and doesn't make up the lost time.

### A hint
If you're stuck, try these steps, which are for a new game. Plan barley, wheat, wild, millet, hay, barley, wheat, wild, millet and hay, from left to right, with each crop cut in the week that it's ripe and the wild strips never. Then press `o` to turn rotation on, unless it's on already, and leave the crops and their dates as they come. A game that's under way needs two years all wild first: plan every strip wild, with its cut at "never", finish the present year, and run two more.

## What's proved
`stet prove` shows that these hold for every seed and every plan. They're about the farm and its figures, and not about how the pages draw them.

- **The ledger.** Every count on every strip equals its births, less its deaths, plus its moves in and less its moves out. As many animals arrive from other strips as leave for them. The ledger's figures add up, for a strip and for the farm.
- **Meals.** A hunt's food is exactly the animals that it removes from that strip, and nothing else counts an animal as eaten. A hunt changes no other strip, takes only what the hunter eats, and takes nothing if no hunter is there.
- **Cover.** Bare ground hides nothing, and taller cover never hides less. Cover of 60% or more hides at least half of the prey, rounded down, but even the tallest leaves some in view. Hunters face the strip's real cover, after that week's cuts. Each kind of hunter leaves the prey that was hidden when its own turn came.
- **Moves.** Lizards detect one strip on each side, kestrels four and secretary birds three. A hunter that looks for better hunting picks the strip in sight where it would get the most food, given the cover and the others of its kind. It moves only if that beats its own strip, and never to one with nothing that it eats.
- **Crops.** Once the first week has run, a strip changes its crop only at sowing, to the one that you planned or that rotation gives it. Choosing a crop then never changes the standing one or its date, even if you choose another and go back. Planning one strip never changes another's plan.
- **Dates.** A strip is cut in the first week that's run on or after its date, but never in winter, and only once between sowings. Moving a date starts from the crop and date that the game gives the open page to draw, and the result becomes the strip's plan. The move leaves every other strip's plan and date alone. It leaves the date of this strip's standing crop alone too, if the page was given a different crop.
- **Rotation.** It sows the crops and dates that are given above, and they become the strips' plans. It never replaces a different crop that you've planned or its date, and never sows a wild strip. Turning it on or off changes nothing else about the farm, and starting again keeps the setting. A sowing by rotation leaves the farm exactly as if you had just planned the same crops and dates by hand.
- **Pay.** A year's sales are exactly what its cuts have earned, each counted once. A cut earns the crop's worth in that week, times the strip's soil and rounded down, less the share that pests ate. A crop is worth nothing until four weeks before it's ripe, and once ripe it loses 2% of its price a week. A year's costs are set at sowing and don't change.
- **Soil.** It's 100% in year 1, and after starting again. It changes only at sowing, by the rules above, and to exactly what was forecast just before. Between sowings, running a week never moves that forecast.
- **The record.** Each finished year's crops, soil and cuts stay on record unchanged, and its cuts add up to its sales.
- **Seasons.** Hunters are born only in summer and autumn, and come from outside only in winter and spring. In its own turn, no hunter dies of cold on a strip with cover of 50% or more. In theirs, pests are born or drift in only outside winter, and die of cold only in winter.
- **The goal.** A year is good exactly when it made a profit and never had fewer than 40 lizards, 8 kestrels or 4 secretary birds, at sowing or at the end of any week. The winning year is the first to end five good ones in a row. A year in which every strip is wild is never good.
- **Quitting.** Once the first week has run, in a window that's large enough, the game ends itself only if its question about quitting was already open.
- **A small window.** While the game sees a window under 80 by 24, no key and no passing time changes it.

## What's only tested
`stet test --scripts` tries these on chosen games and on generated ones, so they aren't promised for every game.

- **The screen and the keys.** Tests check what each page draws, including the crop and date that an arrow moves, and which key does what. They check that red on the Field and Graphs pages means only too few hunters, in 16 colors and in 256, in each week of two-year games.
- **The animals.** In every week of four-year games, each catch, birth and death is worked out again from the strips and the counts, and has to match but for rounding. That covers how much hunters catch and how well it feeds them, the cause of each birth and death, the rules on cold and on pests over a whole week, and that lizards sleep. These tests take their rates from the program, so they don't judge those. Others check that no figure in the ledger is negative, and that the animals do breed, arrive and die of cold.
- **Moves and growth.** Tests check which hunters look for better hunting each week, that none looks twice, and where a lone hunter goes on the real farm. They also check the pests' moves and the plants' growth.
- **Money.** Tests check what a year's costs come to, how much the pests eat, and the year's "To pests" figure.
- **Forecasts.** The calendar, its worths and the line about a strip are compared with what the farm then does, in games with changes of plan, and with rotation on and off.
- **Soil and winter.** Soil changes no animals and no cover, against the same farm on other soil and against three games recorded with no soil at all. Planning in winter changes none of that year's animals, cover or money, against the same farm left alone.
- **Rotation.** A game with rotation has the same animals, cover and money as one that's rotated by hand, in every week of five-year games with changes of plan.
- **Quitting and a small window.** Tests check that `q` asks, that `y` is the one answer that quits, and that Ctrl-C always ends the program. They check that the game sees the window's real size, and that no key or lost time in a small one takes effect later.
- **The hint.** With fixed seeds, it wins at least 90 new games in 100 within seven years. It wins as many within 13 years of its two wild ones, in games that were played at random until then.
- **The balance.** With fixed seeds, the patchworks that are tried without rotating never win. Nor do the farms that are tried with a single crop, or that rotate with every strip cut when it's ripe. With one harvest date, the rotations that are tried seldom win, for every set of two or more crops. A harvest brings a feast and then a famine, and the pests come back before the birds, though in about one game in a hundred one kind of bird keeps up. A ruined farm can be won back after two years all wild.

## What's checked at run time
The program checks for overflow, for an index that's out of range, and that no more animals die or leave than are there. The proofs say nothing about a week that fails one of those checks.

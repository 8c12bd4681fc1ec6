# Reviews

## 2027-01-07, at 87489da
Two bugs, both in what's promised about winning. I found no panic, no wrong sum, and no crop, date or soil that broke the rules.

### What I tried
- The built program on a real terminal, with 14 games of random keys: crops, dates, o, pages and starting again. A separate model, written from NOTES.md, agreed at all 350 stops on the Soil page's crops, soil and dates, the Plan page's worths, and each year's sums on the Years page.
- Every page at sizes from 1 by 1 to 600 by 200, a 120-year game, Ctrl-Z and the help during a running game, repeated dialogs, pasted text, odd keys, bad seeds and no terminal.
- The balance, through a caller of the farm's own code that isn't committed. From a new game, the hint won 1,848 games in 2,000 within seven years. With one harvest date it won none in 100, on each date from Summer week 1 to Autumn week 9. I also searched for plans that break rule 7.

Each case below is at 80 by 24, with seed 1 unless it gives another, and was seen on the built program. The counts out of 100 are from that caller, with seeds 0 to 99.

### Bugs
**1. A stuck player who follows README.md's hint gets another plan, which doesn't win.**
- Input: run year 1 as it comes, which loses the birds. Then do as "If you're stuck" says: plan barley, wheat, wild, millet, hay, barley, wheat, wild, millet and hay, and press o. Run 20 more years.
- Right: the hinted crops are sown and can win, or the hint says what else to do first. It's offered to a player who's stuck, so in a game that's under way, and it doesn't say to start again. The same crops, rotated by hand as the hint used to say, win this game in year 10. They win 82 games in 100 within seven years of the change, and all within 20.
- Seen: strips 2 and 7 are sown with millet and not wheat, so four strips grow the same crop from then on. The game isn't won by year 21, and years 7, 11, 15 and 19 lose money. None of 100 games is won in those 20 years. Pressing o one week later, after the sowing, wins this game in year 10.
- After two or four years as it comes, even the hint by hand wins none of 100 in 20 years. Two years all wild first mend that, but the hint doesn't mention them.

**2. A farm with no wild strip can win, which rule 7 in NOTES.md rules out.**
- Input: plan millet, wheat, wheat, millet, hay, hay, wheat, wheat, barley and barley, with "never" for strips 3 and 8. At each year's end, leave those two, and give every other strip its next crop by hand. Run five years.
- Right: no win, by rule 7 and the soil ticket: "a farm with no wild strip doesn't".
- Seen: "Won in 5". The plan wins 27 games in 100 within seven years. The owner has allowed uncut grain as shelter, so here it may be the rule that's too strong.
- It also happens, rarely, with every strip cut. With seed 94, plan millet, barley, hay, millet, wheat, barley, hay, millet, wheat and wheat, and rotate them all by hand. Each year, cut barley and hay in Summer week 4, wheat in Summer week 9 and millet in Autumn week 12. It's "Won in 5", in that one game of the 100.

### For the owner to decide
NOTES.md allows each of these, but each can hurt a player.
1. **With rotation on, the arrows move a date other than the one on show.** Press o, run 16 weeks, open the Plan page and press ← five times. Strip 1's row stays "Millet, Aut 4, $967", and only the line under the calendar changes. The standing wheat is cut in the next week, for $177 and not $767. Should the arrows move the date that the page shows?
2. **After a harvest, they change a date that no page shows.** Press o, run 48 weeks and press ↓ five times. Nothing on the screen changes. Press o to sow wheat again: strip 1's date is now Summer week 4, and its wheat sells for $0. Starting again keeps that date too.
3. **q ends the game without asking, and there are no saved games.** It's next to 1, 2 and Tab, so one slip loses a run of good years. Starting again does ask.
4. **A `.` too many sows the next year.** Run 47 weeks and press `.` twice: it's year 2, with whatever was planned. So holding the key runs through the pause at the year's end.

## 2027-01-07, at 75e8864
A second look, where the review above didn't go. Two more bugs: one in the balance, and a small one in the graphs. I found no panic and no wrong count. The code hasn't changed, so all that's above is still open.

### What I tried
- The Field page's counts, the food web's meals and dollars, the Ledger and the graphs' peaks, on the built program. Over ten 14-year games with set plans, they agreed at all 310 stops with a caller of the farm's own code that isn't committed. Every ledger row added up, and no figure was negative.
- Terminals with 16 colors or none, one with no size, signals, closing the terminal, and redirected input and output. Held keys, the mouse and a stopped process neither stalled a running game nor made it catch up. After 1,000 years, a week took under a millisecond and the game under 8 MB.
- The balance, through that caller: about 4,800 rotating plans with one harvest date, feast and famine under each single crop, and all-wild farms, which do lose their birds. After one to ten years of wheat and two all wild, the hint won at least 98 games in 100 within 13 years. Its crops also win over 90% of games from any point in their rotation, as after starting again.

Each case below is at 80 by 24 with seed 1, and was seen on the built program. The counts of wins are from that caller, and are within seven years.

### Bugs
**1. A farm with one harvest date wins three games in four, where rule 7 in NOTES.md says that it seldom does.**
- Input: plan barley, hay, barley, wild, hay, barley, hay, wild, barley and hay. Move each hay's cut two weeks later, so that all eight cuts are in Summer week 3. At each year's end, swap barley and hay by hand, and give the hay that date again. Run five years.
- Right: such a farm seldom wins, by rule 7 and the soil ticket. SPEC.md's game is to stagger the harvests so that the birds never run out of food.
- Seen: "Won in 5", the earliest that a game can be won, with one ▲ a year on the graphs. The profits are $43, $387, $234, $359 and $230, and there are never fewer than 55 lizards, 11 kestrels or 5 secretary birds.
- It isn't a lucky seed. With seeds 1,000 to 2,999, it wins 1,512 games in 2,000, and the hint wins 1,864. Several other places for the two wild strips win 60 to 75 games in 100. Only barley and hay did this, of the rotations that I tried. README.md's narrower sentence, on the hint's rotation with one date, still holds.

**2. In 16 colors, the kestrels' graph is always red, which means too scarce.**
- Input: start the game with `TERM=screen`, `linux` or `xterm`, and no `COLORTERM`. Run 20 weeks, and open the Graphs page.
- Right: no red, as in 256 colors, since there have never been fewer than 8 kestrels. README.md says that a graph is "in red where a hunter was too scarce", and only that the game "looks best" in 256 colors.
- Seen: every column for the kestrels is in the same bright red as a shortage, and so is every column for the mice. So the graph can't show when the kestrels fell short, though the Years page still gives their fewest.

### For the owner to decide
1. **A Space that's meant to pause can sow the next year.** Press + and Space, and press Space again just after Winter week 12, about three seconds later. The game has paused itself, so the key sows whatever was planned and runs on. Here that's wheat again, which costs every strip 10 more points of soil. It's the same harm as the `.` too many above, but needs only one late key.
2. **A game never shows its seed.** Without `--seed`, there's no way to play the same farm again after quitting, or to report what happened in it.
3. **The food web's dollars come to less than "To pests".** In the first year of the hint, the weeks' figures add up to $1,494, and the Years page gives $1,619. Nothing says that they must agree.

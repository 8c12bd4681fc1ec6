# Reviews

## 2027-01-07, at 87489da
Two bugs, both in what's promised about winning. I found no panic, no wrong sum, and no crop, date or soil that broke the rules.

### What I tried
- The built program on a real terminal, with 14 games of random keys: crops, dates, o, pages and starting again. A separate model, written from NOTES.md, agreed at all 350 stops on the Soil page's crops, soil and dates, the Plan page's worths, and each year's sums on the Years page.
- Every page at sizes from 1 by 1 to 600 by 200, a 120-year game, Ctrl-Z and the help during a running game, repeated dialogs, pasted text, odd keys, bad seeds and no terminal.
- The balance, through a caller of the farm's own code that isn't committed. From a new game, the hint won 1,848 games in 2,000 within seven years. With one harvest date it won none in 100, on each date from Summer week 1 to Autumn week 9. I also searched for plans that break rule 7.

Each case below is at 80 by 24, with seed 1 unless it gives another, and was seen on the built program. The counts out of 100 are from that caller, with seeds 0 to 99.

### Bugs
**1. A stuck player who follows README.md's hint gets another plan, which doesn't win.**
- Input: run year 1 as it comes, which loses the birds. Then do as "If you're stuck" says: plan barley, wheat, wild, millet, hay, barley, wheat, wild, millet and hay, and press o. Run 20 more years.
- Right: the hinted crops are sown and can win, or the hint says what else to do first. It's offered to a player who's stuck, so in a game that's under way, and it doesn't say to start again. The same crops, rotated by hand as the hint used to say, win this game in year 10. They win 82 games in 100 within seven years of the change, and all within 20.
- Seen: strips 2 and 7 are sown with millet and not wheat, so four strips grow the same crop from then on. The game isn't won by year 21, and years 7, 11, 15 and 19 lose money. None of 100 games is won in those 20 years. Pressing o one week later, after the sowing, wins this game in year 10.
- After two or four years as it comes, even the hint by hand wins none of 100 in 20 years. Two years all wild first mend that, but the hint doesn't mention them.

**2. A farm with no wild strip can win, which rule 7 in NOTES.md rules out.**
- Input: plan millet, wheat, wheat, millet, hay, hay, wheat, wheat, barley and barley, with "never" for strips 3 and 8. At each year's end, leave those two, and give every other strip its next crop by hand. Run five years.
- Right: no win, by rule 7 and the soil ticket: "a farm with no wild strip doesn't".
- Seen: "Won in 5". The plan wins 27 games in 100 within seven years. The owner has allowed uncut grain as shelter, so here it may be the rule that's too strong.
- It also happens, rarely, with every strip cut. With seed 94, plan millet, barley, hay, millet, wheat, barley, hay, millet, wheat and wheat, and rotate them all by hand. Each year, cut barley and hay in Summer week 4, wheat in Summer week 9 and millet in Autumn week 12. It's "Won in 5", in that one game of the 100.

### For the owner to decide
NOTES.md allows each of these, but each can hurt a player.
1. **With rotation on, the arrows move a date other than the one on show.** Press o, run 16 weeks, open the Plan page and press ← five times. Strip 1's row stays "Millet, Aut 4, $967", and only the line under the calendar changes. The standing wheat is cut in the next week, for $177 and not $767. Should the arrows move the date that the page shows?
2. **After a harvest, they change a date that no page shows.** Press o, run 48 weeks and press ↓ five times. Nothing on the screen changes. Press o to sow wheat again: strip 1's date is now Summer week 4, and its wheat sells for $0. Starting again keeps that date too.
3. **q ends the game without asking, and there are no saved games.** It's next to 1, 2 and Tab, so one slip loses a run of good years. Starting again does ask.
4. **A `.` too many sows the next year.** Run 47 weeks and press `.` twice: it's year 2, with whatever was planned. So holding the key runs through the pause at the year's end.

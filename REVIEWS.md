# Reviews

## 2027-01-08, at b7649f6

One small bug, in the advice. None in the rules, the flood or the saves. A peg is (column, row), and "the long line" is TICKET.md's, at Sweetwater Flats.

### Bug

1. **On day 1, the advice says to lay track when the gang has no lays left.**
   - Input: start a new game, and lay the long line, which takes all five lays and reaches no cane.
   - Right answer: no advice to make a move that will be refused. TICKET.md asks for the same of the advice to lift.
   - What it did: beside "0 to lay today", it says "Click the nearer glowing peg to extend the line". That click is refused with "The gang has laid all that it can today."

### For the owner to decide

1. **The flood spares a piece under the train.** README.md says so, but TICKET.md takes every piece at a ford. Lay the long line, signal Patience on days 10, 14, 18, 22 and 26, and lift (6, 4)–(8, 4) on day 27. The train stops on the ford, nothing is washed out, and Patience keeps its six families. The page says so beforehand. The other side is SPEC.md's "A piece under a wagon cannot be lifted."
2. **A double click makes a move that the player didn't mean.** Undo takes it back.
   - On Run the engine with nothing to show, or on Skip to morning, it spends another day. From day 27 that goes straight to day 29, past the flood's notice and the one morning for mending the line before the market closes. README.md names the first of these.
   - In Choose a valley, the second click lands on the map. In a 1366 × 850 window, a double click on Sweetwater Flats starts the year with (8, 4)–(10, 4) laid, so it takes two Undos to get the old year back.
3. **New game and then a reload loses the old year.** The dialog says "Undo brings that back", and only README.md says that a reload ends that.
4. **On a phone, the flood's notice is out of sight.** At 390 × 664 it's below Run the engine, so a player who scrolls just to that button gets the water and the red marks, but not the date.
5. **A platform can still stand across the rails,** as README.md allows. At Sweetwater Flats, lay (13, 1), (14, 2), (16, 2) on day 1 and run nine days. Patience's lies squarely on the curve.

### What was tried

All of it was on the built page in Chromium, by mouse, key and touch events.

- 36 years of random play, 12 in each valley, against a separate model of README.md's rules. Every order and all 1,152 days agreed, as did the forecast, the flood's marks and the goals' figures. The floods took 92 pieces and spared 4. Undo and reloads were mixed in.
- The lines of the ticket's cases, with their floods, and the four older saves.
- A village and a tent at each of the 141 places near water. No platform, cottage or tent had its middle in the water.
- All thirty pieces in one knot. No move took over 0.2 s.
- Two tabs, one of them frozen or showing a run. Full storage, and saves that were empty, cut short, doubled or out of range. The player was told of each failure, and a later unreadable save didn't replace the one set aside.
- Drags that were called off or let go outside the map, keys behind a dialog, a held key, and taps, swipes and pinches on a scrolled map.

# Reviews

## 2027-01-08, at b7649f6

One small bug, in the advice. None in the rules, the flood or the saves. A peg is (column, row), and "the long line" is TICKET.md's, at Sweetwater Flats.

### Bug

1. **On day 1, the advice says to lay track when the gang has no lays left.**
   - Input: start a new game, and lay the long line, which takes all five lays and reaches no cane.
   - Right answer: no advice to make a move that will be refused. TICKET.md asks for the same of the advice to lift.
   - What it did: beside "0 to lay today", it says "Click the nearer glowing peg to extend the line". That click is refused with "The gang has laid all that it can today."

### For the owner to decide

1. **The flood spares a piece under the train.** README.md says so, but TICKET.md takes every piece at a ford. Lay the long line, signal Patience on days 10, 14, 18, 22 and 26, and lift (6, 4)–(8, 4) on day 27. The train stops on the ford, nothing is washed out, and Patience keeps its six families. The page says so beforehand. The other side is SPEC.md's "A piece under a wagon cannot be lifted."
2. **A double click makes a move that the player didn't mean.** Undo takes it back.
   - On Run the engine with nothing to show, or on Skip to morning, it spends another day. From day 27 that goes straight to day 29, past the flood's notice and the one morning for mending the line before the market closes. README.md names the first of these.
   - In Choose a valley, the second click lands on the map. In a 1366 × 850 window, a double click on Sweetwater Flats starts the year with (8, 4)–(10, 4) laid, so it takes two Undos to get the old year back.
3. **New game and then a reload loses the old year.** The dialog says "Undo brings that back", and only README.md says that a reload ends that.
4. **On a phone, the flood's notice is out of sight.** At 390 × 664 it's below Run the engine, so a player who scrolls just to that button gets the water and the red marks, but not the date.
5. **A platform can still stand across the rails,** as README.md allows. At Sweetwater Flats, lay (13, 1), (14, 2), (16, 2) on day 1 and run nine days. Patience's lies squarely on the curve.

### What was tried

All of it was on the built page in Chromium, by mouse, key and touch events.

- 36 years of random play, 12 in each valley, against a separate model of README.md's rules. Every order and all 1,152 days agreed, as did the forecast, the flood's marks and the goals' figures. The floods took 92 pieces and spared 4. Undo and reloads were mixed in.
- The lines of the ticket's cases, with their floods, and the four older saves.
- A village and a tent at each of the 141 places near water. No platform, cottage or tent had its middle in the water.
- All thirty pieces in one knot. No move took over 0.2 s.
- Two tabs, one of them frozen or showing a run. Full storage, and saves that were empty, cut short, doubled or out of range. The player was told of each failure, and a later unreadable save didn't replace the one set aside.
- Drags that were called off or let go outside the map, keys behind a dialog, a held key, and taps, swipes and pinches on a scrolled map.

## 2027-01-08, second review, at ccf7b62

Four bugs, all in the page, and none in the rules or the saves. Only the first changes the game, and Undo takes it back. The program is the one that was reviewed above, so those findings stand too. Each input starts a new game at Sweetwater Flats.

### Bugs

1. **On a phone, a touch that stops the map from gliding lays or lifts a piece.**
   - Input: at 390 × 664, lay the long line and run nine days. Flick the map to the left, as the hint under it invites. While it's still gliding, put a finger on the line to stop it, and take the finger off.
   - Right answer: the map stops, and nothing else happens. The browser doesn't count that touch as a tap, and sends no click for it.
   - What it did: it lifted (9, 5)–(11, 5), which was passing under the finger, and so cut Patience off from the mill. In another game, five such touches out of five laid a piece. This was Chromium's touch emulation, and not a real phone.
2. **With the shed empty, a refusal says to lift a piece when that's refused too, or can't help.**
   - Input: lay two pieces on day 1 and five on each of days 2 to 6, which empties the shed. (a) Still on day 6, click (12, 6)–(14, 6), or any other free place. (b) Or on day 7, lift five pieces, lay five elsewhere, and then click a free place.
   - Right answer: "The gang has laid all that it can today." TICKET.md wants no advice to lift once the day's lifts are spent.
   - What it did: both times it said "The shed is empty. Lift a piece from somewhere else first." In (a) the player lifts one, and the lay is refused again. In (b) the page shows "0 to lift today", and the lift is refused. Ordinary play gets here: the tests' three-star years have an empty shed and no lays left on five days, such as day 20 at Heron Lake.
3. **The advice says to close a gap when there's none.**
   - Input: on day 1, lay (8, 4), (9, 5), (11, 5) and (8, 4), (7, 3), (6, 2), (4, 2). On day 6, lay (4, 2), (3, 1), (4, 0), (6, 0). On day 7, lift (9, 5)–(11, 5).
   - Right answer: the train needs room to reverse at the switch, which is a second piece beyond it.
   - What it did: it said "The train is cut off from the mill. Close the gap so that it can get home." All ten pieces are joined, from the train to the yard, and no turn is marked as too sharp.
4. **Undo stops after 1,000 moves.** That's a few years of play in one tab, so it matters little.
   - Input: lay the long line, run nine days, press S 1,010 times, and then Undo for as long as it will.
   - Right answer: day 1, since README.md says that "Undo goes back as far as the last reload".
   - What it did: Undo was disabled on day 10.

### For the owner to decide

1. **A tap squarely between two pegs can lay a different piece.** On day 1, tap the line from (7, 3) to (9, 3). Its middle lays that piece, but 39% of the way along lays (6, 4)–(7, 3), and 61% lays (8, 4)–(9, 3). It's meant to help extend the line, and a mouse gets a preview. On a phone there's none, and those taps are under 6 pixels from the middle. How to play says only "Click between two pegs to lay a piece".
2. **A screen reader isn't told which pieces the flood will take, or where the fords are.** On day 27 of the long line, the notice gives only the count, and the cursor reads the ford as "Row 7, peg 9. Track".
3. **The year's report closes any other dialog.** Open How to play or New game while day 32's run is shown, and the report takes its place.

### What was tried

All of it was on the built page in Chromium. The first review's model of the rules wasn't repeated.

- A year in each valley that founds as many villages as a simple player can, which was 57 to 60, mostly ruins. No move took over 0.4 s, and each save opened again.
- Every day of the three three-star years, and the last day of those crowded ones. There were always as many tents as villages founded in the next two days, and the queue's count and the report's table agreed with the save.
- The map and the three dialogs at 320 × 568, on a phone held sideways, in dark mode and in forced colors. All could be used, though in forced colors the stars beside the map look won whether they are or not.
- Storage blocked altogether. The game plays on, and says that it can't save.
- Enter held on Run the engine, Ctrl+Z and capitals on the map, keys after the focused button is disabled, and clicks along and across drawn track.

# The Portable Cane Railway

This is a small turn-based game that runs in a web page. Eight sugarcane growers share a mill, a little engine and thirty pieces of track. Their fields ripen one after another, so the track has to keep moving. But any piece that lies for a whole season attracts a village, and the villagers would like it to stay, and to be taken to market.

## Starting it

The game is written in Stet, whose pages are experimental, and it has only been tried in Chromium. Run the first of these commands in this folder, and open the address that it prints.

    stet run --watch    # serves the page
    stet test           # runs the tests, some of which need Chromium
    stet test --scripts # also flicks the built page in Chromium, and needs Python
    stet prove          # proves the claims

## How to play

You lay the track, and the engine drives itself. Each day it fetches the cut cane that it can reach, and takes it to the mill to be made into sugar. Cane loses sweetness while it waits, so build to it quickly, and lift the track behind you to use it again.

Click between two pegs to lay a piece, or on a piece to lift it. With a mouse, you can drag to do several. Then press **Run the engine** to end the day. The page's own **How to play** button lists the keys.

### A first day

1. A new game opens at Sweetwater Flats, with the train at the mill. Two loads of cane wait in Amara's field, each by a glowing peg.
2. Click the glowing peg that's nearer the train. A piece is laid to it, and the page says "Today's run will make 10 sacks. 1 load is out of reach."
3. Click the other glowing peg. The line curves up to it, and the page says "Today's run will make 20 sacks."
4. Press **Run the engine**. The train fetches both loads and brings them home.
5. It's now day 2. The mill's quota shows "20 / 300 sacks", and two more loads have been cut.

### The rest of the year

A year has four seasons of eight days. Once there are villages, markets open at the mill, and a village grows only if its passengers get there. To send the engine for them, press **Signal** in the list of villages. Late in the year, the river floods the fords.

There are three valleys, which **New game** chooses between. Each has two stars to win for sugar, and one for families who live on the line. That one takes 18 families at Sweetwater Flats, and 21 in the other valleys.

That's enough to play. The sections below give the rules in full, then the page's fine print, and then a map of the code.

## The rules, and what's proved

The rules in this section are proved for every game, including any saved one that can be read. The proofs are about what happens in the game. **What the page shows of it, and what a click or a key asks for, are only tested.**

A *piece* of track joins two neighboring pegs, and a *place* is somewhere that a piece can lie. The *gang* lays and lifts pieces for you. The *yard* is the peg in front of the mill. A *load* is one wagonful of cut cane, and one that's lost in the field is *written off*.

### What always holds

- **There are always thirty pieces,** counting those on the ground and those in the shed.
- **A piece under the train can't be lifted,** and the train never stands on bare ground.
- **The train never takes an impossible angle.** It moves one piece at a time, and is never bent by more than 60°.
- **Whenever the engine goes for cane, it's the oldest load that it can reach,** however long the journey. To reach a load is to stand on a piece that ends at its peg.
- **Cane loses sweetness while it waits.** A load has 10 points on the day that it's cut, and one fewer after each night, down to none.
- **Track that's left for a season attracts settlers.** After each night, every piece that has lain for eight days is within two pegs of a village that has families.
- **Every passenger who sets out is waiting, aboard, arrived or missed,** and just one of those.

### Laying and lifting

- The gang can lay five pieces a day, and lift five. A change of mind on the same day is free.
- A piece's age counts from the day that it's laid. It keeps its age if it's lifted and put back on the same day. After a night in the shed, it starts again.
- Track can't be laid on water, trees, rocks, the mill or standing cane.
- A lay or a lift that these rules allow is never refused, and moves no other piece.
- On clear ground, a sixth lay is refused as more than the day's work, whatever is in the shed.
- A lay is refused for an empty shed only if any piece that's not under the train can be lifted, and the lay will then be allowed.
- If every place along a drag has a piece, the gang lifts. Otherwise it lays in the gaps. It does as much of that as it can.

### The engine's day

- A day is the engine's run and then one night. After day 32, nothing changes.
- A run is sixteen steps. A step rolls the train one piece, loads a wagon, or unloads them all. The run ends early only if there's nothing to fetch or unload and no signal to answer, and the train is at the yard or cut off from it.
- The train is two pieces long, with three wagons and a coach. It may reverse anywhere, so it can back into a switch that faces away, if there's room to get past first.
- At each step, the engine does the first of these that it can, and always goes by a shortest way:
  1. Unload, if it's touching the yard with cane aboard.
  2. Head for the signal, if a seat is free and it can get onto that village's piece.
  3. Fetch the oldest load in reach, if a wagon is empty. Of loads cut on the same day, it takes the nearest.
  4. Head for the yard.
- With no signal, each step is just what it would be if there were no passengers.
- It doesn't come home early on day 32, and cane that's still aboard at the year's end makes no sugar.

### Cane

- After a plot is cut, new cane stands there in six nights, and is cut in fifteen. Nothing grows under track.
- A load is unloaded only at the yard, and makes a sack for each point that it has then.
- A waiting load is written off when new cane stands on its plot, or after ten nights if track holds the growth back. No load is lost in any other way, or doubled, or given a new date.

### Villages

- Settlers build only by a piece that has lain for eight days, and never within two pegs of a village that has families.
- They take the free piece that's farthest from the mill, counting straight across country. A tie goes by where the pieces lie, and never by the order in which they were laid.
- Each night, families come and go first, and then settlers choose.
- A village starts with two families. While its piece is lifted, just one leaves each night. While it's on the ground, one leaves only when a market closes, by the rule below.
- An empty village can fill again, until settlers build within two pegs of it or on its own piece. It's then a ruin for good, even if its piece is laid again.
- Two villages with families are never within two pegs of each other, unless a save was edited to put them there.
- Villages are named in the order of their founding. After sixteen, the names come round with a number, as in "Patience 2". That no two share a name is proved, but which name each gets is only tested.

### Markets

- A market opens at the mill on the mornings of days 10, 14, 18, 22, 26 and 30, and closes on its third night.
- As it opens, every village puts one passenger per family on its platform, even if it was founded that morning or its piece is lifted.
- Passengers board only when the train stands on their village's piece, and while one of the eight seats is free. They arrive when it touches the yard. Both happen as a run begins and after each step, and take no time. Those aboard get down before others board.
- Passengers miss the market if they're waiting or aboard when it closes, or waiting on a night when their piece is lifted. Those aboard ride on, whatever becomes of their village.
- Between runs, the signal can be raised at any one village where passengers wait. Raising, moving and lowering it are free. It drops when nobody is waiting there.
- When a market closes, a village whose piece is on the ground:
  - gains a family, up to six, if all of its passengers arrived;
  - loses one, but never its last, if none did;
  - stays as it is if only some did, or it sent none;
  - or, if it's empty but no ruin, gains one family if the train can reach both it and the yard.

### The flood

- It comes on the night of day 27, in every valley, after the engine's last step and before anything else that night.
- It washes out the pieces that end at a ford's peg, however many there are, and they go back to the shed. It takes no other piece, and none on any other night.
- **It spares a piece that the train is standing on,** since the train is never left on bare ground. That piece keeps its age, and isn't taken later.
- The pieces that it takes count as lifted from that night on, for villages, passengers, settlers and cane.
- The gang still has five lays and five lifts on day 28. A piece that it lays at a ford starts its season afresh.
- The pieces that the game picks to mark in red before day 27's run are just those that are washed out.

## Saves are checked as they're read

A saved game is refused if:

- it doesn't have thirty pieces, or the train is on bare ground or bent too sharply;
- its plots aren't its valley's, anything is dated in the future, or a waiting load is there twice;
- a village is on the piece of an older one that isn't a ruin, or a ruin has families;
- its passengers don't add up, overfill the coach or are on their way with no market open, or the signal is up where nobody waits;
- the gang's work for the day, the sacks, the flood's count or a village's figures are out of range.

The page then says so, and starts a new game. At the first move, the refused text is set aside in the browser's storage, as `game.unread`. A save isn't checked for fair play, so one with track on the river plays on.

Older saves still open. One from before there were markets keeps its families, and has no passengers until the next market opens. One from before there were floods has no flood if it's past day 27. If one has loads in standing cane, they go after its next night.

## The page's fine print

Everything in this section is only tested.

### Saving and Undo

- The game is saved in the browser.
- Undo goes back as far as the last reload, and no more than 1,000 moves.
- Tabs share one game. If one has slept through another's play, its next move only brings it up to date.

### Clicks, touches and keys

- A double click makes one move. A press is the second half of one if it comes within half a second and 40 pixels of a click or tap on Run the engine, Skip to morning, a dialog or a notice. It may skip the showing of a run, but never changes the game.
- Other quick clicks on the map, on Undo and on Signal all count, and so do quick keys.
- A touch that stops the map from gliding moves no piece, and neither does one with two fingers. The page relies on the browser to tell such a touch from a tap, and that's been tried only in Chromium's touch emulation.
- The S key moves the signal on to the next village where anyone waits, and lowers it after the last.

### Forecasts and notices

- Before a run, blue marks the track that the train will cover, and STOP marks where it will end up.
- The list of villages has each one's passengers at the open market, or else at the last one.
- A new village is announced when its morning is shown. The notice goes early if the village empties, or if Undo, a new game or another tab's play takes it away.
- From day 25 the water rises at the fords, and a notice gives the flood's date. On day 27, red marks the pieces that will go, and the notice counts them and any that the train will hold down. Both stay while that run is shown. On day 28 the notice says how many went, if any did.
- Tents stand where villages are about to be founded, and they allow for the flood.

### The advice under the map

- It speaks of a gap only where pieces don't join peg to peg. If they do, and the train still can't get home or onto gray track, it says that there's no room to reverse, or too sharp a turn.
- It never asks for a click that would be refused. So on day 1 it points to the nearer glowing peg only if a click there would extend the line to it. It says to close a gap only if the gang may start on a way across, though that may take more than the day's lays.

### Where things are drawn

- Wherever there's room, cottages keep off water, rocks, trees, rails and pegs. Names keep off platforms and cottages, and each village's is beside it.
- Cottages never block track, and move aside when it's laid. So in a tight spot, one may end up three pegs from its platform.
- A platform that would be in the water crosses the track or moves along it, onto the bank, and stands back from any rails that curve across it there. If there's no room for both, it keeps dry.
- A ruin is gray rubble with a faded name and no platform, and gets only the room that's left.
- A fence runs between neighboring growers' fields.

## What else is only tested

- Tests alone cover all that the page draws and says, and which places a click or a key means. They also check that it plays back and saves the day that was run, and that older saves open.
- They cover the three maps, where their yards, fords and first lines are, and the order in which the fields first ripen.
- They cover the totals of sacks, of served families and of the year's passengers, the stars and the report.
- They cover which pieces are moved when a drag is too long for the day, and the reason given for any refusal that's not under "Laying and lifting". Putting a piece back with the shed empty and no lifts left is refused as more than the day's work.
- With no signal, the engine takes the very steps that it took before there were passengers, even between ways that are equally good. Until the flood, a game is just what it was before there were floods. Each of these is checked by 27 recorded days in each valley.

The tests also compare the engine, the flood, the passengers and the villages' growth with a plain model over years of random play, and play on from damaged saves. In each valley a simple player who never signals wins just the two stars for sugar, and wins all three with a few signals.

## Known limits

- New game and then a reload loses the old year.
- A tap a little off a place's middle may extend the line instead.
- A screen reader isn't told where the fords are, or which pieces the flood will take.
- The year's report replaces any open dialog.

## The code

The page plays the game through three calls: `orders.carry_out` for the gang, `Game.set_signal` for the signal, and `Game.run_day` for the engine and the night. It's proved that none of them can panic or run forever, and that `carry_out` reports just the pieces that it moved. The compiler checks that the page lays, lifts and drives in no other way, and that just one function saves.

| In site/src | What it has |
|-|-|
| app.stet, keys.stet | These have the page as a whole, and the keys that work anywhere on it. |
| rules/ | This has the game and its claims, with no vars or views. Start at game.stet for the player's moves. Then read day.stet, whose `is_lawful_day` leads to engine.stet, market.stet, flood.stet and night.stet. |
| session.stet, playback.stet | These hold the game that's being played, and show the engine's day. |
| double_click.stet | This has the rule for double clicks, and says what a new button has to call. |
| map/ | This draws the valley in SVG. board.stet hears the pointer, press.stet decides when a press counts, and stroke.stet which places it means. layout.stet finds room for cottages and names, and station.stet for platforms. |
| panels/, dialogs/ | These have everything round the map. situation.stet chooses the advice, and advice.stet words it. |
| testing/ | This has no tests, but all that they share: games and tracks to start from, steps in a browser tab, the old saves, and four players, of whom the foreman is the sensible one. |

The other .tests files lie beside the code that they test. The script that flicks the built page is in test/, at the top of the project.

The code keeps to the words that are given with the rules, and has three more. A *position* is where the train stands. A *run* is the engine's day. A *span* is a pair of rails as it's drawn across one hexagon.

The claims spell out most of the game's numbers, so that a slip in a constant fails a proof. To change one on purpose, change both. For the same reason, the spec functions, `can_lay` and the tests' slow models are kept apart from the code that they check, however alike they look. Saves are checked against the maps, so moving a field would lose the games that are saved in that valley.

The page uses Stet's look, icons, dialog, toasts, shortcuts, extra/data_table and extra/undo. It leaves out extra/zoomable, because that takes drags, double clicks and the arrow keys, which are needed here for laying track. In a narrow window the map scrolls sideways instead, and follows the keyboard's cursor. The villages are a list and not a data_table, since six columns and a button wouldn't fit beside the map.

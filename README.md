# The Portable Cane Railway

A small turn-based game. Eight sugarcane growers share a mill, a little engine and thirty pieces of track. Their fields ripen one after another, so the track has to keep moving. But any piece that lies for a whole season attracts a village, and the villagers would like it to stay, and to be taken to market.

It's written in Stet, whose pages are experimental. It has only been tried in Chromium.

    stet run --watch    # serves the page, and prints its address
    stet test           # runs the tests, some of which need Chromium
    stet prove          # proves the claims

## How to play

Click between two pegs to lay a piece, or on a piece to lift it. With a mouse, drag to do several. Then press **Run the engine** to end the day. A double click on it may spend two. A year has four seasons of eight days. In each of the three valleys there are two stars for sugar, and one for families who live on the line. **How to play** has the rest, and the keys. The game is saved in the browser, and Undo goes back as far as the last reload. Tabs share one game. If one has slept through another's play, its next move only brings it up to date.

From day 10 there are markets, and villages grow only if their passengers get there. The engine goes out of its way for them only if you press **Signal** in the list of villages. The S key moves the signal on to the next village where anyone waits, and lowers it after the last. The list has each village's passengers at the open market, or else at the last one. Before a run, blue marks the track that the train will cover, and STOP where it will end up. The star for homes takes 18 families at Sweetwater Flats, and 21 in the other valleys.

The river floods on the night of day 27, and washes out the track at the fords, except under the train. From day 25 the water rises there, and a notice gives the date. On day 27, red marks the pieces that will go, and the notice counts them and any that the train will hold down. Both stay while that run is shown. On day 28 it says how many went, if any did. Tents allow for the flood too.

A new village is announced when its morning is shown. The notice goes early if the village empties, or if Undo, a new game or another tab's play takes it away.

Wherever there's room, cottages keep off water, rocks, trees, rails and pegs, and names keep off platforms and cottages, with each village's beside it. Cottages never block track, and move aside when it's laid, so in a tight spot one may end up three pegs from its platform. A platform that would be in the water crosses the track or moves along it, onto the bank, and stands back from any rails that curve across it there. If there's no room for both, it keeps dry. A ruin is gray rubble with a faded name and no platform, and gets only the room that's left. A fence runs between neighboring growers' fields.

## The rules, and what's proved

The page plays the game through three calls: `orders.carry_out` for the gang, `Game.set_signal` for the signal, and `Game.run_day` for the engine and the night. The compiler checks that it lays, lifts and drives in no other way, and that just one function saves. The rules below are proved for every game, including any saved one that can be read, and none of those calls can panic or run forever.

- **There are always thirty pieces,** counting those on the ground and those in the shed.
- **A piece under the train can't be lifted,** and the train never stands on bare ground.
- **The train never takes an impossible angle.** It moves one piece at a time, forward or backward, and is never bent by more than 60°.
- **Whenever the engine goes for cane, it's the oldest reachable load.** The load that it heads for or picks up can be reached, and no older one can, by any journey however long. To reach a load is to stand on a piece that ends at its peg. Each move is along a shortest way to that load, to the signal, or to the mill if it's going home. It never goes home or rests with an empty wagon while there's cane in reach.
- **Cane loses sweetness while it waits.** A load is dated the morning that it's cut, and is never redated, lost or doubled. It has 10 points that day, and one fewer after each night, down to none. It's unloaded only at the mill's yard, and makes a sack for each point that it has then.
- **Track that's left for a season attracts settlers.** A piece is dated the day that it's laid, and keeps that date while it lies. After each night, every piece that has lain for eight days has a village with at least one family within two pegs. No platform is built by a younger piece, and play never leaves two villages with families within two pegs of each other, unless a save was edited to put them that close. A village whose piece is on the ground loses a family only when none of its passengers got to market, and never its last.
- **Every passenger sent is waiting, aboard, arrived or missed,** and just one of those. They board only at their own platform, arrive only at the yard, and are never more than eight aboard.

These are the rules for markets, which are proved too.

- A market opens at the mill on the mornings of days 10, 14, 18, 22, 26 and 30, and closes on its third night. As it opens, every village puts one passenger per family on its platform, even if it was founded that morning or its piece is lifted.
- As a run begins, and after each step, everyone aboard arrives if the train touches the yard. Then those who wait by a piece that it stands on board while there are seats, and arrive at once if it touches the yard. Neither takes a step.
- Passengers miss the market if they're waiting or aboard when it closes, or waiting on a night when their piece is off the ground. Those aboard ride on, whatever becomes of their village.
- Between runs, the signal can be raised at any one village where passengers wait, moved or lowered, at no cost. It drops when nobody is waiting there.
- While it's up, a seat is free and the train can get onto that piece, each step is along a shortest way there, even with full wagons. Only unloading at the yard comes first. Otherwise it works by the rules for cane. With no signal, each step is just what it would be if there were no passengers.
- When a market closes, a village whose piece is on the ground gains a family, up to six, if all of its passengers arrived. It loses one, but never its last, if none did. It stays as it is if only some did, or it sent none. An empty village instead gains one family then, if it's no ruin and the train can reach both it and the mill.

These are the rules for the flood, which are proved too.

- It comes on the night of day 27, in every valley, after the engine's last step and before anything else that night. It washes out the pieces that end at a ford's peg, however many there are, and they go back to the shed. It takes no other piece, and none on any other night.
- **It spares a piece that the train is standing on,** since the train is never left on bare ground. That piece keeps its age, and isn't taken later.
- From then on, those that it took count as lifted, for villages, passengers, settlers and cane. The gang still has five lays and five lifts on day 28, and a piece that it lays at a ford starts its season afresh.
- The pieces that the forecast lists before day 27's run are just those that are washed out. Marking them on the map is only tested.

These are the rules where the brief is silent. They're proved too.

- A day is the engine's steps, each beginning where the last one ended, and then one night, which on day 27 begins with the flood. There are sixteen steps, unless it's left with nothing to fetch or unload and no signal to answer, and is at home or cut off from there. On day 32 it fetches the oldest load as usual, and cane still aboard at the year's end makes no sugar. After that, nothing changes.
- The gang can lay five pieces a day, and lift five. A change of mind on the same day is free, and a piece that's put back that day keeps its age. After a night in the shed, it starts again.
- Track can't be laid across water, trees, rocks, the mill or standing cane. A lay or a lift that these rules allow is never refused, and moves no other piece.
- An order lifts if every marked place has a piece, and otherwise lays. It does all of that which it can, and reports just the pieces that it moved as laid or lifted.
- The train is two pieces long. It may reverse anywhere, so it can back into a switch that faces away if there's room to get past first.
- It has three wagons and a coach. Of loads cut on the same day, it takes the nearest. If it's touching the yard with cane aboard, its next step is to unload.
- A plot's cane is standing after six nights' growth, and is cut after fifteen. Nothing grows under track.
- A waiting load is written off on the morning that new cane stands on its plot, or after ten nights if track holds the growth back, and at no other time. An older save's overgrown loads go after its next night.
- Each night, families come and go first, and then settlers choose. Only a village that has families keeps them away. They take the free piece that's farthest from the mill. A tie goes by where the pieces lie, and never by the order in which they were laid or lifted.
- A village starts with two families. While its piece is lifted, one leaves each night, and no more on the night that a market closes.
- An empty village can fill again, until settlers build within two pegs of it, or on its very piece. It's then a ruin for good, and never has a family, even if its piece is laid again.
- Villages are named in the order of their founding, and no two share a name. After sixteen, the names come round with a number, as in "Patience 2".

### Checked as the page runs

A saved game is checked when it's read. It's refused if it breaks one of the first three rules, if its plots aren't its valley's, if anything is dated in the future, if a waiting load is there twice, if a village is on the piece of an older one that isn't a ruin, if a ruin has families, if its passengers don't add up, overfill the coach or are on their way with no market open, if the signal is up where nobody waits, or if the gang's books, the sacks, the flood's count or a village's figures are out of range. The page then says so, and starts a new game. At the first move, the refused text is set aside in the browser's storage, as `game.unread`. A save isn't checked for fair play, so one with track on the river plays on. A save from before there were markets opens with its families, and has no passengers until the next market opens. One from before there were floods has none if it's past day 27.

### Only tested

- All that the page draws and says, including its notices, the rest of the forecast, and where platforms, cottages and names go.
- Which places a click or a key means, that the page plays back and saves the day that was run, Undo, and playing in two tabs.
- The three maps, where their yards, fords and first lines are, and the order in which the fields first ripen.
- That with no signal the engine takes the very steps that it took before there were passengers, even between ways that are equally good. And that until the flood, a game is just what it was before there were floods. Each is checked by 27 recorded days in each valley.
- That older saves open.
- Which reason is given for a refusal, and which pieces are moved when an order is too long for the day.
- The totals of sacks, of served families and of the year's passengers, the stars, the report, where tents appear, and which name each village gets.

The tests also compare the engine, the flood, the passengers and the villages' growth with a plain model over years of random play, and play on from damaged saves. In each valley a simple player who never signals wins just the two stars for sugar, and wins all three with a few signals.

## The code

| In site/src | What it has |
|-|-|
| rules/ | The game and its claims, with no vars or views. Start at game.stet, whose `is_lawful_day` leads to the rules in engine.stet, market.stet, flood.stet and night.stet |
| session.stet, playback.stet | The game that's being played, and the showing of the engine's day |
| map/ | The SVG valley, and the pointer and keys that work on it. layout.stet finds room for cottages and names, and station.stet for platforms |
| panels/, dialogs/ | Everything round the map |

The claims spell out most of the game's numbers, so that a slip in a constant fails a proof. To change one on purpose, change both. Saves are checked against the maps, so moving a field would lose the games that are saved in that valley.

The page uses Stet's look, icons, dialog, toasts, shortcuts, extra/data_table and extra/undo. It leaves out extra/zoomable, because that takes drags, double clicks and the arrow keys, which are needed here for laying track. In a narrow window the map scrolls sideways instead, and follows the keyboard's cursor. The villages are a list and not a data_table, since six columns and a button wouldn't fit beside the map.

# The Portable Cane Railway

A small turn-based game. Eight sugarcane growers share a mill, a little engine and thirty pieces of track. Their fields ripen one after another, so the track has to keep moving. But any piece that lies for a whole season attracts a village, and the villagers would like it to stay.

It's written in Stet, whose pages are experimental. It has only been tried in Chromium.

    stet run --watch    # serves the page, and prints its address
    stet test           # runs the tests, some of which need Chromium
    stet prove          # proves the claims

## How to play

Click between two pegs to lay a piece, or on a piece to lift it. With a mouse, drag to do several. Then press **Run the engine** to end the day. A year has four seasons of eight days. In each of the three valleys there are two stars for sugar, and one for families who live on the line. **How to play** has the rest, and the keys. The game is saved in the browser, and Undo goes back as far as the last reload.

## The rules, and what's proved

These are proved for every game. A proof says nothing about a call that panics or never ends.

- **There are always thirty pieces,** counting those on the ground and those in the shed.
- **A piece under the train can't be lifted,** and the train never stands on bare ground.
- **The train never takes an impossible angle.** It moves one piece at a time, forward or backward, and is never bent by more than 60°.
- **The engine fetches the oldest reachable load.** The load that it heads for or picks up can be reached, and no older one can, by any journey however long. It never goes home or rests with an empty wagon while there's cane in reach. That each move takes it nearer to that load, by a shortest way, is only tested.
- **Cane loses sweetness while it waits.** A load has 10 points when it's cut, and one fewer after each night, down to none. That the mill makes a sack for each point is only tested.
- **Track that's left for a season attracts settlers.** Each morning, every piece that has lain for eight days has a platform within two pegs, and no platform is built by a younger piece. A village loses families only on nights when it's told that its piece is gone. Telling it so, dating the pieces and counting the pegs are only tested.

These are this game's own choices, where the brief is silent. They're only tested.

- The gang can lay five pieces a day, and lift five. A change of mind on the same day is free, and a piece that's put back keeps its age.
- The train is two pieces long, and neither can be lifted. It may reverse anywhere, so it can back into a switch that faces away if there's room to get past first.
- It has three wagons and sixteen steps a day. Of loads cut on the same day, it takes the nearest. It unloads whenever it touches the mill's yard.
- Track can't cross water, trees, rocks or standing cane, and nothing regrows under it. A load left in the field for ten nights is written off.
- A village starts with two families. While the train can reach both it and the mill, it gains one every three days, up to six, and they count toward the star. While its piece is lifted, one leaves each night.

All that the page draws, and all that its controls do, is only tested. The tests also compare the engine with a plain model over years of random play, and have a simple player win three stars in each valley. A saved game that breaks one of the first three rules is refused when it's read.

## The code

| In site/src | What it has |
|-|-|
| rules/ | The game and its claims, with no vars or views. Start at game.stet |
| session.stet, playback.stet | The game that's being played, and the showing of the engine's day |
| map/ | The SVG valley, and the pointer and keys that work on it |
| panels/, dialogs/ | Everything round the map |

The page uses Stet's look, icons, dialog, toasts, shortcuts, extra/data_table and extra/undo. It leaves out extra/zoomable, because that takes drags, double clicks and the arrow keys, which are needed here for laying track. On a phone the map scrolls sideways instead.

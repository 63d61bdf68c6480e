import json
import random
import test_tabs { BrowserTab, css, open_tab, wait }
import ./panels/advice { commentary }
import ./rules/hex { Hex }
import ./testing/foreman
import ./testing/games { first_line_on, long_line_on, patience }
import ./testing/old_saves { day_11_before_markets, day_11_before_ruins }
import ./testing/tabs {
  allowances, click_between, date, drag_through, open_game, open_save, run_days, saved_game, status,
  tally,
}

with test_tabs

test "Undo takes back a whole drag, and doesn't count an order that was refused" {
  tab = open_tab("/")
  drag_through(tab, [Hex(8, 4), Hex(10, 4), Hex(11, 3)])
  tab.pointer_up()
  click_between(tab, Hex(2, 4), Hex(4, 4))
  tab.click("Undo")
  expect tally(tab) == "27 in the shed, 3 on the ground" and tab.is_disabled("Undo")
}

test "Undo takes back a day, even while it's being shown" {
  tab = open_tab("/")
  click_between(tab, Hex(8, 4), Hex(10, 4))
  tab.click("Run the engine")
  wait(600ms)
  tab.click("Undo")
  wait(5s)
  expect date(tab) == "Day 1" and tab.texts(css(".figure b"))[0] == "0"
  expect allowances(tab) == "4 to lay today, 5 to lift today"
}

test "the page shows each job of a full day in order, and saves the game that the day leaves" {
  var played = Game(:sweetwater)
  foreman.play_days(edit played, 9)
  foreman.move_track(edit played)
  tab = open_game(played)
  steps = played.run_day()
  expect steps.size == 16

  var expected = List<Text>(), seen = List<Text>()
  for step in steps {
    if expected.last() != commentary(step.job) { expected.push(commentary(step.job)) }
  }

  tab.click("Run the engine")
  while tab.is_visible("Skip to morning") {
    if seen.last() != status(tab) { seen.push(status(tab)) }
    wait(100ms)
  }

  expect seen == expected
  expect tab.stored(:local, "game") == json.encode(played)
}

test "a reload keeps the game, and what the gang has done today" {
  tab = open_tab("/")
  run_days(tab, 2)
  click_between(tab, Hex(8, 4), Hex(10, 4))
  click_between(tab, Hex(6, 4), Hex(8, 4))
  tab.reload()
  expect date(tab) == "Day 3"
  expect allowances(tab) == "4 to lay today, 4 to lift today"
}

test "Undo goes back a thousand moves, and no farther" {
  set_time_limit(240s)
  tab = open_game(first_line_on(10))

  // Each press raises or lowers the signal, so only the first can't be taken back.
  for _ in 0..1001 { tab.press("s") }
  for _ in 0..999 { tab.press("u") }
  expect not tab.is_disabled("Undo")
  tab.press("u")
  expect tab.is_disabled("Undo") and saved_game(tab).market.signal == patience
}

test "a new game can be undone only until a reload" {
  tab = open_game(long_line_on(20))
  tab.click("New game")
  tab.click("Heron Lake")
  expect not tab.is_disabled("Undo")
  tab.reload()
  expect date(tab) == "Day 1" and saved_game(tab) == Game(:heron_lake) and tab.is_disabled("Undo")
}

test "two tabs share one game, and neither can undo the other's turn" {
  (first, second) = (open_tab("/"), open_tab("/"))
  run_days(first, 1)
  run_days(second, 1)
  expect date(first) == "Day 3" and first.is_disabled("Undo")
  expect not second.is_disabled("Undo")
}

test "a tab that slept through twenty days of play doesn't write over them" {
  tab = open_tab("/")
  var played = Game(:sweetwater)
  foreman.play_days(edit played, 20)
  tab.store(:local, "game", json.encode(played), is_heard: false)
  tab.click("Run the engine")
  tab.reload()
  expect date(tab) == "Day 21"
}

test "a tab that's out of date can't raise the signal, and neither can one that's showing a run" {
  tab = open_game(long_line_on(10))
  tab.store(:local, "game", json.encode(long_line_on(11)), is_heard: false)
  tab.click("Signal Patience")
  expect saved_game(tab) == long_line_on(11) and tab.has_text(css(".toasts"), "another tab")

  tab.click("Signal Stay-a-While")
  tab.click("Run the engine")
  tab.press("s")
  expect tab.is_disabled("Signal Patience") and saved_game(tab).market.signal is none
}

type Move = lay | lift | run | undo | new_game

fn make_move(tab: BrowserTab, move: Move) {
  match move {
    :lay => tab.press_in(css(".valley"), "x")
    :lift => tab.press_in(css(".valley"), "d")
    :run => tab.click("Run the engine")
    :undo => tab.click("Undo")
    :new_game => {
      tab.click("New game")
      tab.click("Heron Lake")
    }
  }

  wait(500ms)
}

test "any move in a tab that's out of date only brings it up to date, and says so" {
  set_time_limit(120s)

  // This tab has a day to undo, and its next night would found a village.
  tab = open_game(first_line_on(7))
  run_days(tab, 1)

  var latest = Game(Valley.all[each(0, 2)])
  foreman.play_days(edit latest, each(0, 7))
  tab.store(:local, "game", json.encode(latest), is_heard: false)
  make_move(tab, Move.all[each(0..Move.all.size)])
  expect tab.stored(:local, "game") == json.encode(latest) and tab.is_disabled("Undo")
  expect tab.has_text(css(".toasts"), "another tab")
  expect not tab.has_text(css(".toasts"), "Settlers")
  expect tab.texts(css("aside, .date, .advice"))
    == open_tab("/").texts(css("aside, .date, .advice"))

  run_days(tab, 1)
  latest.run_day()
  expect tab.stored(:local, "game") == json.encode(latest)
}

test "a game from the middle of the year reads back as it was saved" {
  var played = Game(:heron_lake)
  foreman.play_days(edit played, 20)
  foreman.move_track(edit played)
  expect json.decode<Game>(json.encode(played)) == played
  expect date(open_game(played)) == "Day 21"
}

test "an older save opens, and a night clears its overgrown loads and brings settlers" {
  tab = open_save(day_11_before_ruins)
  expect tab.texts(css(".standing")) == ["Patience, 0 families deserted"]
  expect tab.count(css(".load")) == 20 and tab.count(css(".tent")) == 1
  run_days(tab, 1)
  expect tab.count(css(".load")) == 12 and saved_game(tab).receipts.size == 12
  expect tab.texts(css(".villages em")) == ["in ruins", "on the line"]
}

test "a save from before there were markets opens, and has passengers once the next one does" {
  tab = open_save(day_11_before_markets)
  expect tab.texts(css(".date b, .standing, .party"))
    == ["Day 11", "Patience, 2 families on the line", "0 waiting, 0 aboard, 0 arrived, 0 missed"]
  run_days(tab, 3)
  expect tab.texts(css(".date b, .standing, .party"))
    == ["Day 14", "Patience, 2 families on the line", "2 waiting, 0 aboard, 0 arrived, 0 missed"]
}

test "a saved game with an extra piece in the shed isn't accepted" {
  honest = json.encode(Game(:sweetwater))
  forged = honest.replace(`"in_shed":27`, `"in_shed":28`)
  expect forged != honest
  tab = open_save(forged)
  expect tally(tab) == "27 in the shed, 3 on the ground"
}

test "a saved game with another valley's plots gives way to a new game" {
  tab = open_save(json.encode(Game(:sweetwater)).replace("sweetwater", "heron_lake"))
  expect tab.count(css(".plot")) == 32 and tab.texts(css(".figure"))[0] == "0 / 300 sacks"
}

test "a player whose saved game has been cut short is told that it couldn't be read" {
  save = json.encode(Game(:heron_lake)).first_bytes(500)
  tab = open_save(save)
  expect tab.has_text(css("body"), "Your saved game couldn't be read")
  run_days(tab, 1)
  expect tab.stored(:local, "game.unread") == save
}

test "whenever a save arrives, it's either shown or said to be unreadable, and is left as it was" {
  var played = Game(:heron_lake)
  played.run_day()
  honest = json.encode(played)
  saves: List<Text> = [
    honest,
    "null",
    honest.first_bytes(honest.size - 1),
    honest.replace("heron_lake", "a_later_valley"),
    honest.replace("heron_lake", "sweetwater"),
    honest.replace(`"in_shed":27`, `"in_shed":28`),
  ]
  save = saves[each(0..saves.size)]
  is_open_already = each(false, true)
  tab = if is_open_already { open_tab("/") } else { open_save(save) }
  if is_open_already { tab.store(:local, "game", save) }

  // The player may not be looking yet.
  wait(5m)
  expect tab.has_text(css("body"), "Your saved game couldn't be read") == (save != honest)
  expect date(tab) == if save == honest { "Day 2" } else { "Day 1" }
  expect tab.stored(:local, "game") == save
}

test "a damaged save that can still be read can be drawn and played" {
  set_time_limit(120s)
  var rng = random.new(each(0..3))
  var played = Game(Valley.all[each(0..3)])
  foreman.play_days(edit played, 12)
  var save = json.encode(played).into_bytes()
  for at in 0..save.size {
    digit = save[at]
    if not digit.is_digit() or rng.chance(0.5) { continue }
    save[at] = '0' + u8(rng.below(10))
    if json.try_decode<Game>(save.utf8_lossy()) is none { save[at] = digit }
  }

  var damaged = json.decode<Game>(save.utf8_lossy())
  expect damaged != played
  tab = open_game(damaged)
  run_days(tab, 1)
  damaged.run_day()
  expect tab.stored(:local, "game") == json.encode(damaged) and tab.count(css(".plot")) == 32
}

test "the game goes on when it can't be saved" {
  tab = open_tab("/")
  tab.set_storage_full(true)
  run_days(tab, 2)
  expect date(tab) == "Day 3"
}

test "a tab that's ahead of its save isn't out of date, and saves once there's room" {
  tab = open_tab("/")
  run_days(tab, 1)
  tab.set_storage_full(true)
  run_days(tab, 3)
  tab.click("Undo")
  tab.set_storage_full(false)
  run_days(tab, 1)
  tab.reload()
  expect date(tab) == "Day 5"
}

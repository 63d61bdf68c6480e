import test_tabs { css, open_tab, wait }
import ../rules/hex { Hex }
import ../rules/track { Piece }
import ../rules/valley { Valley }
import ../testing/foreman
import ../testing/games { first_line_on, run_until, signal_each_market }
import ../testing/signalman
import ../testing/tabs { allowances, date, open_game, run_days }

with test_tabs

test "the report accounts for every load" {
  var game = Game(:sweetwater)
  game.lay(Piece(Hex(8, 4), Hex(10, 4)))
  run_until(edit game, 32)
  tab = open_game(game)
  run_days(tab, 1)
  expect tab.is_visible("A bitter year") and tab.texts(css(".stars")) == ["☆☆☆"]

  // One of Amara's plots is cut once and then lies under track. The other three are cut three
  // times, and the last of those is too recent to be written off. Hana's are cut twice.
  cells = tab.texts(css("tbody td, tbody th"))
  expect cells[..5] == ["Amara", "1", "6", "3", "10"]
  expect cells[35..] == ["Hana", "0", "4", "4", "0"]
}

test "the report waits for the last run, can be opened again, and leads to a new game" {
  var game = Game(:sweetwater)
  signalman.play_days(edit game, 31)
  signalman.get_ready(edit game)
  tab = open_game(game)
  tab.click("Run the engine")
  expect tab.count(css(".stars")) == 0
  wait(8s)
  expect tab.texts(css(".stars")) == ["★★★"] and tab.count(css("dialog .goal.met")) == 3

  tab.click("Look at the valley")
  expect tab.count(css(".stars")) == 0 and not tab.is_visible("Run the engine")
  tab.click("Read the report")
  tab.click("Play again")
  tab.click("Heron Lake")
  expect tab.texts(css(".figure")) == ["0 / 240 sacks", "0 / 360 sacks", "0 / 21 families"]
  expect date(tab) == "Day 1"
}

test "a new game that was begun by mistake can be undone" {
  tab = open_tab("/")
  run_days(tab, 9)
  tab.click("New game")
  tab.click("Dragon's Back")
  expect date(tab) == "Day 1" and tab.count(css(".cottage")) == 0
  tab.click("Undo")
  expect date(tab) == "Day 10" and tab.count(css(".cottage")) == 2
}

test "a load that's still on a wagon is left over" {
  var game = Game(:sweetwater)
  game.lay(Piece(Hex(8, 4), Hex(10, 4)))
  for _ in 0..3 { _ = game.work() }
  expect game.aboard.size == 1 and account_of(game, :amara).left_over == 2
}

test "an idle year sours 54 loads, and leaves 14 over" {
  tab = open_game(first_line_on(33))
  rows = tab.texts(css("tbody td, tbody th")).map(cell => cell.to_int()).chunks(5)
  expect rows.filter_map(row => row[2]).sum() == 54 and rows.filter_map(row => row[3]).sum() == 14
}

test "after the year's end, no pieces are offered to lay or lift" {
  tab = open_game(first_line_on(32))
  expect allowances(tab) == "5 to lay today, 5 to lift today"
  run_days(tab, 1)
  tab.click("Look at the valley")
  expect allowances(tab) == ""
}

test "nothing on the page speaks of today once the year is over, however it got there" {
  set_time_limit(120s)
  var game = Game(Valley.all[each(0..3)])
  foreman.play_days(edit game, 31)
  (playing, watching) = (open_game(game), open_tab("/"))
  run_days(playing, 1)
  tabs = [playing, watching, open_tab("/")]
  for tab in tabs {
    tab.click("Look at the valley")
    expect not tab.screen().lower_ascii().contains("today") and tab.count(css(".unspent")) == 0
  }

  playing.click("Undo")
  for tab in tabs {
    expect tab.screen().contains("today") and tab.count(css(".unspent")) == 10
  }
}

test "the report totals the passengers of all six markets" {
  (signals, expected) = each(
    (0, "0 passengers arrived at market, and 7 missed it."),
    (2, "5 passengers arrived at market, and 10 missed it."),
    (6, "26 passengers arrived at market, and 0 missed it."),
  )
  var game = first_line_on(10)
  signal_each_market(edit game, 10 + 4 * signals)
  run_until(edit game, 33)
  expect open_game(game).texts(css(".passengers, .market b"))
    == ["The last market has closed.", expected]
}

test "the report takes the place of a dialog that was opened during the last run" {
  tab = open_game(first_line_on(32))
  tab.click("Signal Patience")
  tab.click("Run the engine")
  tab.press("?")
  expect tab.texts(css("dialog h2")) == ["Eight fields, and only thirty pieces of track"]
  wait(2s)
  expect tab.count(css("dialog")) == 1 and tab.texts(css("dialog h2")) == ["A bitter year"]
  expect tab.texts(css(".passengers")) == ["1 passenger arrived at market, and 6 missed it."]
}

test "the report gives a verdict and a star for each goal that was met" {
  (days_played, earned, heading, sacks) =
    each((32, "★★☆", "A sweet year", "472"), (22, "★☆☆", "A fair year", "380"))
  var game = Game(:sweetwater)
  foreman.play_days(edit game, days_played)
  run_until(edit game, 33)
  expect open_game(game).texts(css(".stars, dialog h2, dialog .figure b"))[..3]
    == [earned, heading, sacks]
}

import test_tabs { BrowserTab, css, open_tab }
import ../rules/hex { Hex }
import ../rules/track { Piece }
import ../testing/games { first_line_on, lay_through, long_line_on, patience, stay_a_while }
import ../testing/tabs { click_between, date, drag_through, open_game, run_days, saved_game }

with test_tabs

fn listed(tab: BrowserTab) -> List<Text> { tab.texts(css(".standing")) }

test "settlers camp for two days, and then build a village that grows" {
  tab = open_tab("/")
  run_days(tab, 5)
  expect tab.count(css(".tent")) == 0
  run_days(tab, 1)
  expect tab.count(css(".tent")) == 1 and tab.count(css(".platform")) == 0

  run_days(tab, 2)
  expect tab.count(css(".tent")) == 0 and tab.count(css(".platform")) == 1
  expect tab.is_visible("Settlers are building Patience. They'd like their track to stay forever.")
  expect tab.texts(css(".standing")) == ["Patience, 2 families on the line"]

  run_days(tab, 1)
  for _ in 0..4 {
    tab.click("Signal Patience")
    run_days(tab, 4)
  }

  expect tab.texts(css(".standing")) == ["Patience, 6 families thriving"]
  expect tab.count(css(".cottage")) == 6 and tab.count(css(".deserted")) == 0
}

test "residents protest when their piece is lifted, and then leave their cottages behind" {
  tab = open_tab("/")
  click_between(tab, Hex(19, 5), Hex(21, 5))
  run_days(tab, 8)
  click_between(tab, Hex(19, 5), Hex(21, 5))
  expect tab.texts(css(".plea")) == ["Put our track back!"]
  run_days(tab, 1)
  expect listed(tab) == ["Patience, 1 family leaving", "Stay-a-While, 2 families on the line"]
  run_days(tab, 1)
  expect listed(tab) == ["Patience, 0 families deserted", "Stay-a-While, 2 families on the line"]
  expect tab.count(css(".cottage.deserted")) == 2 and tab.count(css(".plea")) == 0
}

test "settlers build on the night that the last family leaves, and its village never fills again" {
  tab = open_tab("/")
  run_days(tab, 8)
  click_between(tab, Hex(6, 4), Hex(8, 4))
  expect tab.count(css(".tent")) == 1
  run_days(tab, 1)
  expect listed(tab) == ["Patience, 1 family leaving"]
  run_days(tab, 1)
  expect listed(tab) == ["Patience, 0 families in ruins", "Stay-a-While, 2 families on the line"]
  expect saved_game(tab).villages[1].platform == Piece(Hex(4, 4), Hex(6, 4))

  click_between(tab, Hex(6, 4), Hex(8, 4))
  run_days(tab, 9)
  expect date(tab) == "Day 20"
  expect listed(tab) == ["Patience, 0 families in ruins", "Stay-a-While, 3 families on the line"]
  expect tab.texts(css(".figure")).last() == "3 / 18 families"
}

test "a deserted village that nobody has built near can fill again" {
  line = [Hex(8, 4), Hex(9, 5), Hex(11, 5), Hex(13, 5), Hex(15, 5)]
  tab = open_tab("/")
  drag_through(tab, line)
  tab.pointer_up()
  run_days(tab, 8)
  expect saved_game(tab).villages[0].platform == Piece(Hex(13, 5), Hex(15, 5))

  drag_through(tab, line)
  tab.pointer_up()
  run_days(tab, 2)
  expect listed(tab)[0] == "Patience, 0 families deserted"

  drag_through(tab, line)
  tab.pointer_up()
  expect listed(tab)[0] == "Patience, 0 families filling again"
  expect tab.texts(css(".outlook"))[0] == "If it closed now: gains a family"
  run_days(tab, 3)
  expect date(tab) == "Day 14"
  expect listed(tab) == ["Patience, 1 family on the line", "Stay-a-While, 1 family on the line"]
}

test "a new village can have a ruin's very piece, and both are there after a reload" {
  tab = open_tab("/")
  for days in [8, 2, 8] {
    click_between(tab, Hex(19, 5), Hex(21, 5))
    run_days(tab, days)
  }

  expected: List<Text> = [
    "Patience, 0 families in ruins",
    "Stay-a-While, 1 family on the line",
    "Good Intent, 2 families no trains",
  ]
  expect listed(tab) == expected
  expect saved_game(tab).villages[2].platform == Piece(Hex(19, 5), Hex(21, 5))
  tab.reload()
  expect date(tab) == "Day 19" and listed(tab) == expected
}

test "a ruin is drawn as rubble with a faded name, and has no platform or cottages" {
  tab = open_tab("/")
  run_days(tab, 8)
  tab.press_in(css(".valley"), "d")
  run_days(tab, 2)
  expect tab.texts(css(".ruin-name")) == ["Patience"] and tab.count(css(".rubble")) == 2
  expect tab.texts(css(".village-name")) == ["Stay-a-While"]
  expect tab.count(css(".platform")) == 1 and tab.count(css(".cottage")) == 2
}

// What the panel says of the market, and then of each village's passengers.
fn market_lines(tab: BrowserTab) -> List<Text> { tab.texts(css(".market, .party, .outlook")) }

test "the panel follows a market from its eve to its close, and offers a signal only meanwhile" {
  tab = open_game(first_line_on(9))
  tab.press("s")
  expect tab.count(css(".villages button")) == 0 and tab.is_disabled("Undo")
  expect market_lines(tab) == [
    "The market opens on day 10. 0 of 8 seats taken.",
    "0 waiting, 0 aboard, 0 arrived, 0 missed",
  ]

  run_days(tab, 1)
  expect tab.count(css(".villages button")) == 1
  expect market_lines(tab) == [
    "The market closes on day 12, at night. 0 of 8 seats taken.",
    "2 waiting, 0 aboard, 0 arrived, 0 missed",
    "If it closed now: loses a family",
  ]

  run_days(tab, 2)
  expect market_lines(tab)[0] == "The market closes tonight. 0 of 8 seats taken."
  run_days(tab, 1)
  expect tab.count(css(".villages button")) == 0
  expect market_lines(tab) == [
    "The market opens on day 14. 0 of 8 seats taken.",
    "0 waiting, 0 aboard, 0 arrived, 2 missed",
  ]

  // A village's last family never leaves for want of a market.
  run_days(tab, 1)
  expect market_lines(tab).last() == "If it closed now: no change"
}

test "Undo brings back the passengers and the signal, and a reload keeps them" {
  tab = open_game(first_line_on(10))
  tab.click("Signal Patience")
  run_days(tab, 1)
  expect market_lines(tab)[1..]
    == ["0 waiting, 0 aboard, 2 arrived, 0 missed", "If it closed now: gains a family"]
  expect not tab.is_visible("Lower the signal at Patience")

  tab.click("Undo")
  tab.reload()
  expect market_lines(tab)[1] == "2 waiting, 0 aboard, 0 arrived, 0 missed"
  tab.click("Lower the signal at Patience")
  expect saved_game(tab) == first_line_on(10)
  tab.click("Undo")
  expect saved_game(tab).market.signal == patience
}

test "the signal is raised, moved and lowered by its buttons or its key" {
  tab = open_game(long_line_on(10))
  is_by_key = each(false, true)
  var signals = List<Size?>()
  for label in ["Signal Patience", "Signal Stay-a-While", "Lower the signal at Stay-a-While"] {
    if is_by_key { tab.press("s") } else { tab.click(label) }
    signals.push(saved_game(tab).market.signal)
  }

  expect signals == [patience, stay_a_while, none]
}

test "passengers who are still aboard have seats, but haven't saved their village" {
  var game = long_line_on(11)
  lay_through(edit game, [Hex(8, 4), Hex(9, 3), Hex(8, 2), Hex(9, 1)])
  game.set_signal(patience)
  game.run_day()
  expect market_lines(open_game(game))[..3] == [
    "The market closes tonight. 4 of 8 seats taken.",
    "0 waiting, 2 aboard, 0 arrived, 0 missed",
    "If it closed now: loses a family",
  ]
}

test "a ruin's passengers are listed until the next market, and a lifted village is set to lose" {
  var game = first_line_on(9)
  game.lift(Piece(Hex(6, 4), Hex(8, 4)))
  game.run_day()
  tab = open_game(game)
  expect market_lines(tab)[1..]
    == ["1 waiting, 0 aboard, 0 arrived, 0 missed", "If it closed now: loses a family"]
  run_days(tab, 1)
  expect tab.texts(css(".party"))
    == ["0 waiting, 0 aboard, 0 arrived, 1 missed", "0 waiting, 0 aboard, 0 arrived, 0 missed"]
  run_days(tab, 3)
  expect tab.texts(css(".party")) == ["2 waiting, 0 aboard, 0 arrived, 0 missed"]
}

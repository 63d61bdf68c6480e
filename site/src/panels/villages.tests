import json
import test_tabs { BrowserTab, css, open_tab }
import ../player { click_between, drag_through, run_days, saved_game }
import ../rules/hex { Hex }
import ../rules/track { Piece }

with test_tabs

fn listed(tab: BrowserTab) -> List<Text> { tab.texts(css(".villages li")) }

test "settlers camp for two days, and then build a village that grows" {
  tab = open_tab("/")
  run_days(tab, 5)
  expect tab.count(css(".tent")) == 0
  run_days(tab, 1)
  expect tab.count(css(".tent")) == 1 and tab.count(css(".platform")) == 0

  run_days(tab, 2)
  expect tab.count(css(".tent")) == 0 and tab.count(css(".platform")) == 1
  expect tab.is_visible("Settlers are building Patience. They'd like their track to stay forever.")
  expect tab.texts(css(".villages li")) == ["Patience, 2 families on the line"]

  var game = saved_game(tab)
  while game.day < 25 {
    if game.market.party_from(0).waiting > 0 { game.set_signal(0) }
    game.run_day()
  }

  tab.store(:local, "game", json.encode(game))
  expect tab.texts(css(".villages li")) == ["Patience, 6 families thriving"]
  expect tab.count(css(".cottage")) == 6 and tab.count(css(".deserted")) == 0
}

test "residents protest when their piece is lifted, and then leave their cottages behind" {
  tab = open_tab("/")
  click_between(tab, Hex(19, 5), Hex(21, 5))
  run_days(tab, 8)
  click_between(tab, Hex(19, 5), Hex(21, 5))
  expect tab.texts(css(".plea")) == ["Put our track back!"]
  run_days(tab, 1)
  expect listed(tab) == ["Patience, 1 family leaving", "Stay-a-While, 2 families on the line"]
  run_days(tab, 1)
  expect listed(tab) == ["Patience, 0 families deserted", "Stay-a-While, 2 families on the line"]
  expect tab.count(css(".cottage.deserted")) == 2 and tab.count(css(".plea")) == 0
}

test "settlers build on the night that the last family leaves, and its village never fills again" {
  tab = open_tab("/")
  run_days(tab, 8)
  click_between(tab, Hex(6, 4), Hex(8, 4))
  expect tab.count(css(".tent")) == 1
  run_days(tab, 1)
  expect listed(tab) == ["Patience, 1 family leaving"]
  run_days(tab, 1)
  expect listed(tab) == ["Patience, 0 families in ruins", "Stay-a-While, 2 families on the line"]
  expect saved_game(tab).villages[1].platform == Piece(Hex(4, 4), Hex(6, 4))

  click_between(tab, Hex(6, 4), Hex(8, 4))
  run_days(tab, 9)
  expect tab.texts(css(".date b")) == ["Day 20"]
  expect listed(tab) == ["Patience, 0 families in ruins", "Stay-a-While, 3 families on the line"]
  expect tab.texts(css(".figure")).last() == "3 / 18 families"
}

test "a deserted village that nobody has built near can fill again" {
  line = [Hex(8, 4), Hex(9, 5), Hex(11, 5), Hex(13, 5), Hex(15, 5)]
  tab = open_tab("/")
  drag_through(tab, line)
  tab.pointer_up()
  run_days(tab, 8)
  expect saved_game(tab).villages[0].platform == Piece(Hex(13, 5), Hex(15, 5))

  drag_through(tab, line)
  tab.pointer_up()
  run_days(tab, 2)
  expect listed(tab)[0] == "Patience, 0 families deserted"

  drag_through(tab, line)
  tab.pointer_up()
  run_days(tab, 3)
  expect tab.texts(css(".date b")) == ["Day 14"]
  expect listed(tab) == ["Patience, 1 family on the line", "Stay-a-While, 1 family on the line"]
}

test "a new village can have a ruin's very piece, and both are there after a reload" {
  tab = open_tab("/")
  for days in [8, 2, 8] {
    click_between(tab, Hex(19, 5), Hex(21, 5))
    run_days(tab, days)
  }

  expected: List<Text> = [
    "Patience, 0 families in ruins",
    "Stay-a-While, 1 family on the line",
    "Good Intent, 2 families no trains",
  ]
  expect listed(tab) == expected
  expect saved_game(tab).villages[2].platform == Piece(Hex(19, 5), Hex(21, 5))
  tab.reload()
  expect tab.texts(css(".date b")) == ["Day 19"] and listed(tab) == expected
}

test "a ruin is drawn as rubble with a faded name, and has no platform or cottages" {
  tab = open_tab("/")
  run_days(tab, 8)
  tab.press_in(css(".valley"), "d")
  run_days(tab, 2)
  expect tab.texts(css(".ruin-name")) == ["Patience"] and tab.count(css(".rubble")) == 2
  expect tab.texts(css(".village-name")) == ["Stay-a-While"]
  expect tab.count(css(".platform")) == 1 and tab.count(css(".cottage")) == 2
}

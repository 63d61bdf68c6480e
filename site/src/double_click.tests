import test_tabs { css, wait }
import ./player { allowances, date, open_game, saved_game, tally }
import ./rules/villagers { long_line_on }

with test_tabs

test "a double click on Run the engine doesn't pass over the flood's notice" {
  tab = open_game(long_line_on(27))
  tab.double_click("Run the engine")
  expect date(tab) == "Day 28" and tab.has_text(css(".flood"), "1 piece was washed out")
  wait(1s)
  tab.click("Run the engine")
  expect date(tab) == "Day 29"
}

test "a double click on Skip to morning ends just that day" {
  tab = open_game(long_line_on(26))
  tab.click("Signal Patience")
  tab.click("Run the engine")
  wait(1s)
  tab.double_click("Skip to morning")
  expect date(tab) == "Day 27" and saved_game(tab).day == 27 and tab.is_visible("Run the engine")
}

test "a double click on a valley starts its year and lays nothing" {
  tab = open_game(long_line_on(20))
  tab.resize(1366, 850)
  tab.click("New game")
  wait(1s)
  tab.double_click("Sweetwater Flats")
  expect date(tab) == "Day 1" and tally(tab) == "27 in the shed, 3 on the ground"
  expect allowances(tab) == "5 to lay today, 5 to lift today"
  tab.click("Undo")
  expect date(tab) == "Day 20"
}

import test_tabs { css, open_tab, wait }
import ../map/geometry { peg_of }
import ../rules/hex { Hex }
import ../testing/tabs { allowances, click_between, date, point_at, run_days, status, tally }

with test_tabs

test "the first day, played as the page suggests" {
  tab = open_tab("/")
  expect status(tab).starts_with("Cane has been cut!") and tab.count(css(".beacon")) == 2
  click_between(tab, Hex(8, 4), Hex(10, 4))
  expect status(tab) == "Today's run will make 10 sacks. 1 load is out of reach."
  expect tab.count(css(".beacon")) == 1

  tab.click("Run the engine")
  expect status(tab) == "Fetching Amara's cane from day 1."
  wait(700ms)
  expect status(tab) == "Loading Amara's cane from day 1."
  expect tab.attribute(css(".engine"), "transform") == "translate(332.9,358.0)"
  wait(400ms)
  expect tab.count(css(".wagon.full")) == 1 and tab.texts(css(".load")) == ["10"]
  wait(600ms)
  expect status(tab) == "The mill makes 10 sacks of sugar."
    and tab.texts(css(".takings")) == ["+10"]
  expect tab.texts(css(".date")) == ["Day 1 of 32 · Cool season"]

  wait(1s)
  expect tab.texts(css(".date")) == ["Day 2 of 32 · Cool season"]
  expect tab.texts(css(".load")) == ["9", "10", "10"] and tab.count(css(".wagon.full")) == 0
  expect allowances(tab) == "5 to lay today, 5 to lift today"
}

test "the first day, played as README.md shows it" {
  tab = open_tab("/")
  for (peg, expected) in [
    (Hex(10, 4), "Today's run will make 10 sacks. 1 load is out of reach."),
    (Hex(11, 3), "Today's run will make 20 sacks."),
  ] {
    expect tab.count(css("[transform='{peg_of(peg).translation()}'] > .beacon")) == 1
    point_at(tab, peg_of(peg))
    tab.pointer_down()
    tab.pointer_up()
    expect status(tab) == expected
  }

  run_days(tab, 1)
  expect date(tab) == "Day 2" and tab.texts(css(".figure"))[0] == "20 / 300 sacks"
  expect tab.texts(css(".load")) == ["10", "10"]
}

test "no track can be moved while the train is running, and skipping ends just that day" {
  tab = open_tab("/")
  click_between(tab, Hex(8, 4), Hex(10, 4))
  tab.click("Run the engine")
  wait(600ms)
  click_between(tab, Hex(8, 4), Hex(10, 4))
  tab.click("Skip to morning")
  wait(5s)
  expect tally(tab) == "26 in the shed, 4 on the ground"
  expect tab.texts(css(".date")) == ["Day 2 of 32 · Cool season"]
}

test "the seasons turn, and cane that nobody fetches goes stale" {
  tab = open_tab("/")
  run_days(tab, 8)
  expect tab.texts(css(".date")) == ["Day 9 of 32 · Dry season"] and tab.count(css(".past")) == 8
  expect status(tab) == "The engine has nothing to fetch. 12 loads are out of reach."
  expect tab.texts(css(".load.stale")) == ["5", "5", "6", "6", "7", "7"]
}

test "with reduced motion, the day is done at once and makes the same sugar" {
  tab = open_tab("/")
  tab.set_reduced_motion(true)
  click_between(tab, Hex(8, 4), Hex(10, 4))
  tab.click("Run the engine")
  expect date(tab) == "Day 2" and tab.texts(css(".figure b"))[0] == "10"
}

test "while a signal is answered, the page says where the engine is going" {
  tab = open_tab("/")
  run_days(tab, 9)
  tab.click("Signal Patience")
  tab.click("Run the engine")
  expect status(tab) == "Answering the signal at Patience."
  wait(375ms)
  expect status(tab) == "Steaming home to the mill."
  wait(1s)
  expect date(tab) == "Day 11"
  expect tab.texts(css(".party")) == ["0 waiting, 0 aboard, 2 arrived, 0 missed"]
}

import test_tabs { css, open_tab }
import ../rules/hex { Hex }
import ../testing/tabs { click_between, run_days, status }

with test_tabs

test "the queue says what each load is worth and whether the engine can reach it" {
  tab = open_tab("/")
  run_days(tab, 1)
  click_between(tab, Hex(8, 4), Hex(10, 4))
  click_between(tab, Hex(10, 4), Hex(11, 3))
  click_between(tab, Hex(10, 4), Hex(12, 4))
  expect tab.texts(css(".queue li"))
    == ["9 Amara, 2 loads in reach", "10 Amara, 2 loads 1 out of reach"]

  run_days(tab, 1)
  expect tab.texts(css(".queue li"))
    == ["9 Amara, 1 load 1 out of reach", "10 Baptiste, 2 loads 2 out of reach"]
  expect tab.texts(css(".figure")) == ["28 / 300 sacks", "28 / 450 sacks", "0 / 18 families"]
  expect tab.attribute(css(".goal:first-child .bar i"), "style")?.contains("width: 9%") == true
}

test "a long queue shows the oldest, and counts the rest" {
  tab = open_tab("/")
  run_days(tab, 8)
  expect tab.texts(css(".sweetness")) == ["5", "6", "7", "8", "9"]
  expect tab.is_visible("and 2 more loads")
  expect tab.texts(css(".figure")).last() == "2 / 18 families"
}

test "loads leave the list, the map and the count on the morning that new cane stands round them" {
  tab = open_tab("/")
  run_days(tab, 5)
  expect tab.texts(css(".queue li"))[..2]
    == ["5 Amara, 2 loads 2 out of reach", "6 Amara, 2 loads 2 out of reach"]
  run_days(tab, 1)
  expect tab.texts(css(".queue li"))[..2]
    == ["5 Amara, 2 loads 2 out of reach", "6 Baptiste, 2 loads 2 out of reach"]
  expect status(tab) == "The engine has nothing to fetch. 12 loads are out of reach."
  expect tab.count(css(".load")) == 12
}

test "a load lasts while track holds the growth back, and can be fetched on its tenth day" {
  tab = open_tab("/")
  click_between(tab, Hex(9, 5), Hex(10, 4))
  run_days(tab, 9)
  expect tab.texts(css(".queue li"))[0] == "1 Amara, 1 load 1 out of reach"
  expect tab.texts(css(".load.very_stale")) == ["1"]
  click_between(tab, Hex(8, 4), Hex(10, 4))
  run_days(tab, 1)
  expect tab.texts(css(".figure"))[0] == "1 / 300 sacks"
}

import test_tabs { css, open_tab }
import ../player { click_between, run_days }
import ../rules/hex { Hex }

with test_tabs

test "settlers camp for two days, and then build a village that grows" {
  tab = open_tab("/")
  run_days(tab, 5)
  expect tab.count(css(".tent")) == 0
  run_days(tab, 1)
  expect tab.count(css(".tent")) == 1 and tab.count(css(".platform")) == 0

  run_days(tab, 2)
  expect tab.count(css(".tent")) == 0 and tab.count(css(".platform")) == 1
  expect tab.is_visible("Settlers are building Patience. They'd like their track to stay forever.")
  expect tab.texts(css(".villages li")) == ["Patience, 2 families growing"]

  run_days(tab, 12)
  expect tab.texts(css(".villages li")) == ["Patience, 6 families thriving"]
  expect tab.count(css(".cottage")) == 6 and tab.count(css(".deserted")) == 0
}

test "residents protest when their piece is lifted, and then leave their cottages behind" {
  tab = open_tab("/")
  run_days(tab, 8)
  click_between(tab, Hex(6, 4), Hex(8, 4))
  expect tab.texts(css(".plea")) == ["Put our track back!"]
  run_days(tab, 1)
  expect tab.texts(css(".villages li")) == ["Patience, 1 family leaving"]
  run_days(tab, 1)
  expect tab.texts(css(".villages li")) == ["Patience, 0 families deserted"]
  expect tab.count(css(".cottage.deserted")) == 2 and tab.count(css(".plea")) == 0
}

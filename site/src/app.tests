import test_tabs { css, open_tab }

with test_tabs

test "the first morning shows two fresh loads, and the plots that are cut next" {
  tab = open_tab("/")
  expect tab.texts(css(".load")) == ["10", "10"]
  expect tab.texts(css(".countdown")) == ["1 day", "1 day", "2 days", "2 days", "3 days", "3 days"]
  expect tab.count(css(".plot")) == 32
}

test "the train waits at the mill, on a line of three pieces" {
  tab = open_tab("/")
  expect tab.count(css(".rails.straight")) == 2 and tab.count(css(".rails.dead_end")) == 2
  expect tab.attribute(css(".engine"), "transform") == "translate(164.9,358.0)"
  expect tab.count(css(".wagon")) == 3 and tab.count(css(".wagon.full")) == 0
}

test "the page fits a phone, where a tap lays a piece" {
  tab = open_tab("/")
  tab.resize(390, 800)
  expect not tab.overflows_horizontally(css("html"))
  tab.finger_down(css(".valley"), 474.0, 358.0)
  tab.finger_up()
  expect tab.is_visible("26 in the shed") and tab.count(css(".ghost-piece")) == 0
}

test "nothing that's clicked at random breaks the page" {
  set_time_limit(180s)
  tab = open_tab("/")
  tab.run_random_steps(60)
  expect tab.texts(css(".tally b")).sum(figure => figure.to_int() else 0) == 30
}

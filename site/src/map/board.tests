import test_tabs { css, open_tab }
import ../rules/hex { Hex }
import ../testing/games { at_the_ford, long_line_on }
import ../testing/tabs {
  allowances, click_between, drag_through, open_game, point_at, saved_game, tally,
}

with test_tabs

test "a click lays a piece, and another takes it back at no cost" {
  tab = open_tab("/")
  expect tally(tab) == "27 in the shed, 3 on the ground"
  click_between(tab, Hex(8, 4), Hex(9, 3))
  expect tally(tab) == "26 in the shed, 4 on the ground" and tab.count(css(".stock.spare")) == 26
  expect allowances(tab) == "4 to lay today, 5 to lift today" and tab.count(css(".unspent")) == 9
  expect tab.count(css(".rails.curve")) == 1

  click_between(tab, Hex(8, 4), Hex(9, 3))
  expect tally(tab) == "27 in the shed, 3 on the ground"
  expect allowances(tab) == "5 to lay today, 5 to lift today"
}

test "the pointer shows what a click would do" {
  tab = open_tab("/")
  point_at(tab, peg_of(Hex(10, 4)))
  expect tab.count(css(".to-lay")) == 1
  point_at(tab, peg_of(Hex(8, 4)))
  expect tab.count(css(".to-lift")) == 1
  point_at(tab, peg_of(Hex(4, 4)))
  expect tab.count(css(".refused")) == 1 and tab.count(css(".ghost-piece")) == 1
  tab.hover(css("h1"))
  expect tab.count(css(".ghost-piece")) == 0
}

test "a piece under the wagons stays where it is, and the page says why" {
  tab = open_tab("/")
  click_between(tab, Hex(4, 4), Hex(6, 4))
  expect tab.is_visible("A piece can't be lifted while the train stands on it.")
  expect tally(tab) == "27 in the shed, 3 on the ground"
}

test "a long drag from along the line lays as much as the gang can, and lifts nothing" {
  tab = open_tab("/")
  drag_through(tab, [Hex(6, 4), Hex(8, 4), Hex(9, 5), Hex(15, 5), Hex(16, 6), Hex(20, 6)])
  expect tab.count(css(".to-lay")) == 5 and tab.count(css(".refused")) == 2
  expect tally(tab) == "27 in the shed, 3 on the ground"
  tab.pointer_up()
  expect tally(tab) == "22 in the shed, 8 on the ground"
  expect tab.is_visible("The gang has laid all that it can today.")
}

test "a drag along the line lifts all but what's under the train" {
  tab = open_tab("/")
  drag_through(tab, [Hex(2, 4), Hex(8, 4)])
  tab.pointer_up()
  expect tally(tab) == "28 in the shed, 2 on the ground"
  expect allowances(tab) == "5 to lay today, 4 to lift today"
}

test "Escape calls off a drag" {
  tab = open_tab("/")
  drag_through(tab, [Hex(8, 4), Hex(9, 5), Hex(11, 5)])
  tab.press("escape")
  tab.pointer_up()
  expect tally(tab) == "27 in the shed, 3 on the ground"
}

test "a hairpin is marked, and the track beyond it is grayed out" {
  tab = open_tab("/")
  expect tab.count(css(".too-sharp")) == 0 and tab.count(css(".rails.cut-off")) == 0
  click_between(tab, Hex(8, 4), Hex(7, 3))
  expect tab.count(css(".too-sharp")) == 1 and tab.count(css(".rails.cut-off")) == 2
}

test "a swipe that scrolls the map on a phone lays nothing" {
  tab = open_tab("/")
  tab.resize(390, 800)
  tab.finger_down(css(".valley"), 432.0, 431.0)
  tab.finger_move(css(".valley"), 180.0, 431.0)
  tab.finger_up()
  expect tally(tab) == "27 in the shed, 3 on the ground" and tab.count(css(".ghost-piece")) == 0
}

test "a drag along more track than the gang can lift takes the first five pieces" {
  tab = open_game(long_line_on(2))
  drag_through(tab, [Hex(6, 4), Hex(8, 4), Hex(9, 5), Hex(15, 5), Hex(16, 6)])
  tab.pointer_up()
  expect tab.is_visible("The gang has lifted all that it can today.")
  expect tally(tab) == "27 in the shed, 3 on the ground"
  expect allowances(tab) == "5 to lay today, 0 to lift today"
  expect saved_game(tab).railway.track.has(at_the_ford)
}

test "a right click changes nothing where a plain one lays a piece" {
  tab = open_game(long_line_on(2))
  tab.right_click(css(".valley"))
  expect tally(tab) == "22 in the shed, 8 on the ground" and saved_game(tab) == long_line_on(2)
  tab.click(css(".valley"))
  expect tally(tab) == "21 in the shed, 9 on the ground"
}

test "a drag that's let go off the map is still laid" {
  tab = open_tab("/")
  drag_through(tab, [Hex(8, 4), Hex(9, 5), Hex(11, 5)])
  tab.point_at(css("h1"), 10.0, 10.0)
  tab.pointer_up()
  expect tally(tab) == "25 in the shed, 5 on the ground"
}

import random
import test_tabs { BrowserTab, css, open_tab, wait }
import ../testing/tabs { date, status, tally }

with test_tabs

test "a turn can be played and undone with the keyboard alone" {
  tab = open_tab("/")
  tab.focus(css(".valley"))
  for key in ["right", "d", "e"] { tab.press(key) }
  expect tab.texts(css(".readout"))
    == ["Row 4, peg 6. Stubble in Amara's field. A load is waiting. Track"]
  expect status(tab) == "Today's run will make 20 sacks."
  tab.press("r")
  wait(5s)
  expect tab.texts(css(".figure b"))[0] == "20"
  tab.press("u")
  expect tab.texts(css(".figure b"))[0] == "0"
}

test "the cursor stops at the edge of the map, and where a piece is refused" {
  tab = open_tab("/")
  tab.focus(css(".valley"))
  for _ in 0..6 { tab.press("left") }
  tab.press("e")
  expect tab.texts(css(".readout")) == ["Row 5, peg 1"]
  expect tally(tab) == "27 in the shed, 3 on the ground"
  for _ in 0..6 { tab.press("up") }
  expect tab.texts(css(".readout")) == ["Row 1, peg 1. Impassable"]
}

test "keys do nothing to the game while the help is open" {
  tab = open_tab("/")
  tab.click("How to play")
  tab.press("r")
  tab.click("Back to the valley")
  expect date(tab) == "Day 1"
}

test "holding the key down runs only one day" {
  tab = open_tab("/")
  tab.focus(css(".valley"))
  tab.key_down("r")
  for _ in 0..5 { tab.key_repeat("r") }
  tab.key_up("r")
  wait(5s)
  expect date(tab) == "Day 2"
}

test "keys can't lift a piece from under the train, or move track while it runs" {
  tab = open_tab("/")
  tab.focus(css(".valley"))
  tab.press("a")
  expect status(tab)
    == "A piece can't be lifted while the train stands on it. The engine has nothing to fetch."
  for key in ["right", "d", "r"] { tab.press(key) }
  wait(600ms)
  tab.press("a")
  wait(5s)
  expect tally(tab) == "26 in the shed, 4 on the ground"
}

test "in a narrow window, the keys can bring the east of the valley into sight" {
  tab = open_tab("/")
  tab.resize(480, 800)
  tab.focus(css(".valley"))
  for _ in 0..8 { tab.press("right") }
  expect tab.bounding_box(css(".cursor")).x < 480.0
}

// Whether the cursor's peg is inside both the map's frame and the window.
fn is_cursor_in_sight(tab: BrowserTab, window_height: Int) -> Bool {
  (ring, frame) = (tab.bounding_box(css(".cursor")), tab.bounding_box(css(".frame")))
  (x, y) = (ring.x + ring.width / 2.0, ring.y + ring.height / 2.0)
  frame.x < x < frame.x + frame.width and 0.0 < y < F64(window_height)
}

test "in any window, the cursor is in sight after each of its keys, and on tabbing to the map" {
  set_time_limit(120s)
  (width, height) = each((200, 300), (390, 800), (640, 360), (1280, 300))
  var rng = random.new(width)
  tab = open_tab("/")
  tab.resize(width, height)
  tab.press_in("New game", "tab")
  expect is_cursor_in_sight(tab, height)

  for command in rng.sample(commands, commands.size) {
    for _ in 0..rng.between(3, 8) {
      tab.press(command.keys)
      expect is_cursor_in_sight(tab, height)
    }
  }
}

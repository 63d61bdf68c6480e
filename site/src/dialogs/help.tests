import test_tabs { css, open_tab }

with test_tabs

test "How to play warns of the ways to lose cane or a village" {
  tab = open_tab("/")
  tab.click("How to play")
  expect tab.has_text(css("dialog"), "cane still aboard at the year's end makes no sugar")
  expect tab.has_text(css("dialog"), "when new cane stands on its plot")
  expect tab.has_text(css("dialog"), "it's a ruin for good")
}

test "How to play explains markets, the signal and growth" {
  tab = open_tab("/")
  tab.click("How to play")
  expect tab.has_text(css("dialog"), "on day 10, and every 4 days after that")
  expect tab.has_text(css("dialog"), "it comes before everything but unloading at the mill")
  expect tab.has_text(css("dialog"), "gains a family, up to 6, if all of its passengers arrived")
}

test "How to play gives the rule for the flood" {
  tab = open_tab("/")
  tab.click("How to play")
  expect tab.has_text(css("dialog"), "On the night of day 27, after the engine's last step")
  expect tab.has_text(css("dialog"), "ends at a ford's peg, unless the train is standing on it")
}

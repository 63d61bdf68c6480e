import test_tabs { css, open_tab }

with test_tabs

test "How to play warns of the ways to lose cane or a village" {
  tab = open_tab("/")
  tab.click("How to play")
  expect tab.has_text(css("dialog"), "cane still aboard at the year's end makes no sugar")
  expect tab.has_text(css("dialog"), "when new cane stands on its plot")
  expect tab.has_text(css("dialog"), "it's a ruin for good")
}

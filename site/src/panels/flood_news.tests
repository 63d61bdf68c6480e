import test_tabs { BrowserTab, css, wait }
import ../rules/hex { Hex }
import ../testing/games {
  first_line_on, heading_for_the_ford, lay_through, long_line_on, patience, run_until,
  thriving_line,
}
import ../testing/old_saves { day_27_before_floods, day_28_before_floods }
import ../testing/tabs { allowances, open_game, open_save, run_days, saved_game, tally }

with test_tabs

const warning = "The flood comes on the night of day 27. It will wash out the track at the fords."
const one_will_go = "The flood comes tonight. 1 piece will be washed out."
const one_went = "The flood has passed. 1 piece was washed out, and went back to the shed."

fn news(tab: BrowserTab) -> List<Text> { tab.texts(css(".flood")) }

fn speaks_of_flood(tab: BrowserTab) -> Bool {
  words = tab.screen().lower_ascii()
  words.contains("flood") or words.contains("washed")
}

test "the page speaks of the flood from day 25 to day 28" {
  tab = open_game(long_line_on(24))
  expect not speaks_of_flood(tab)
  for expected in [warning, warning, one_will_go, one_went] {
    run_days(tab, 1)
    expect news(tab) == [expected] and speaks_of_flood(tab)
  }

  expect tally(tab) == "23 in the shed, 7 on the ground"
  expect tab.texts(css(".standing, .party"))[..2]
    == ["Patience, 0 families deserted", "0 waiting, 0 aboard, 0 arrived, 1 missed"]
  run_days(tab, 1)
  expect not speaks_of_flood(tab)
}

test "what the flood took is told all through day 28, even after a reload" {
  var game = first_line_on(27)
  lay_through(edit game, [Hex(14, 2), Hex(16, 2), Hex(18, 2)])
  lay_through(edit game, [Hex(13, 5), Hex(15, 5), Hex(16, 6)])
  tab = open_game(game)
  expect news(tab) == ["The flood comes tonight. 3 pieces will be washed out."]
  run_days(tab, 1)
  told = "The flood has passed. 3 pieces were washed out, and went back to the shed."
  expect news(tab) == [told] and tally(tab) == "26 in the shed, 4 on the ground"
  expect allowances(tab) == "5 to lay today, 5 to lift today"

  tab.reload()
  expect news(tab) == [told]
  tab.press_in(css(".valley"), "x")
  tab.press_in(css(".valley"), "d")
  expect tally(tab) == "24 in the shed, 6 on the ground" and news(tab) == [told]

  tab.click("Signal Patience")
  tab.click("Run the engine")
  expect tab.is_visible("Skip to morning") and news(tab) == [told]
}

test "a flood that takes nothing isn't mentioned afterward" {
  var game = Game(:heron_lake)
  run_until(edit game, 27)
  tab = open_game(game)
  expect news(tab) == ["The flood comes tonight. No pieces will be washed out."]
  run_days(tab, 1)
  expect not speaks_of_flood(tab)
}

test "the count follows the signal, and says what the train will save" {
  tab = open_game(heading_for_the_ford())
  expect tab.texts(css(".flood span"))
    == ["No pieces will be washed out. The train will stop at a ford, and hold 1 piece down."]
  tab.click("Lower the signal at Patience")
  expect news(tab) == [one_will_go]
}

test "Undo takes the flood back with its day" {
  tab = open_game(thriving_line())
  tab.click("Signal Patience")
  before = saved_game(tab)
  tab.click("Run the engine")
  wait(2s)
  expect news(tab) == [one_will_go]
  tab.click("Skip to morning")
  expect news(tab) == [one_went] and tab.count(css(".signal")) == 0

  tab.click("Undo")
  expect saved_game(tab) == before and news(tab) == [one_will_go]
  expect tally(tab) == "22 in the shed, 8 on the ground" and tab.count(css(".signal")) == 1
  expect tab.texts(css(".standing"))[patience] == "Patience, 6 families thriving"
}

test "an older save has its flood, unless it's past day 27" {
  early = open_save(day_27_before_floods)
  run_days(early, 1)
  expect news(early) == [one_went] and tally(early) == "23 in the shed, 7 on the ground"

  late = open_save(day_28_before_floods)
  for _ in 0..5 {
    expect not speaks_of_flood(late)
    run_days(late, 1)
  }

  expect saved_game(late).is_over() and tally(late) == "22 in the shed, 8 on the ground"
}

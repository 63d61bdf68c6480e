import test_tabs { BrowserTab, css, open_tab }
import ../rules/game { Game }
import ../rules/hex { Hex }
import ../rules/valley { Valley }
import ../testing/games { first_line_on, long_line_on }
import ../testing/signalman
import ../testing/tabs { click_between, drag_through, open_game, run_days, saved_game, status }

with test_tabs

fn stop_mark(tab: BrowserTab) -> Text? { tab.attribute(css(".stop"), "d") }

test "the forecast follows each lay and lift" {
  tab = open_game(first_line_on(11))
  expect tab.count(css(".course")) == 0 and status(tab).starts_with("The engine has nothing")
  click_between(tab, Hex(8, 4), Hex(9, 3))
  click_between(tab, Hex(9, 3), Hex(8, 2))
  expect status(tab).starts_with("Today's run will make 10 sacks and bring 2 passengers to market.")
  expect tab.count(css(".course")) == 4

  // It ends where it began, from (6, 4) to the yard.
  expect stop_mark(tab)?.starts_with("M306.0,358.0L") == true
  expect stop_mark(tab)?.ends_with("L138.0,358.0") == true
  click_between(tab, Hex(8, 4), Hex(9, 3))
  expect tab.count(css(".course")) == 0 and status(tab).starts_with("The engine has nothing")
}

test "the forecast follows the signal, and is put away while the run is shown" {
  tab = open_game(long_line_on(10))
  tab.click("Signal Patience")
  expect status(tab)
    .starts_with("Today's run will bring 4 passengers to market, but make no sugar.")
  expect tab.count(css(".course")) == 7
  tab.click("Signal Stay-a-While")
  expect status(tab).starts_with("Today's run will bring 2 passengers")
  expect tab.count(css(".course")) == 3 and tab.count(css(".stop-sign")) == 1
  tab.click("Run the engine")
  expect tab.count(css(".course, .stop, .stop-sign")) == 0
}

test "after an order that was partly refused, the forecast is still given" {
  tab = open_tab("/")
  drag_through(tab, [Hex(8, 4), Hex(10, 4), Hex(9, 5), Hex(8, 6)])
  tab.pointer_up()
  expect status(tab).starts_with("Track can't be laid through standing cane.")
  expect tab.texts(css(".forecast")) == ["Today's run will make 10 sacks."]
}

test "on a busy day, the marks and the figures are those of the run" {
  set_time_limit(120s)
  var game = Game(Valley.all[each(0..3)])
  signalman.play_days(edit game, each(22, 25))
  signalman.get_ready(edit game)
  tab = open_game(game)
  (start, steps) = (copy game, game.run_day())
  positions = Set.of(steps.flat_map(step => [step.before.railway.train, step.after.railway.train]))
  expect tab.count(css(".course")) == positions.size
  for position in positions {
    expect tab.count(css(".course[d='{footprint(start.railway.track, position)}']")) == 1
  }

  (said, mark) = (status(tab), stop_mark(tab))
  run_days(tab, 1)
  morning = saved_game(tab)
  expect mark == footprint(morning.railway.track, morning.railway.train)
  sacks = morning.sacks() - start.sacks()
  arrived = morning.market.parties.sum(party => party.arrived)
    - start.market.parties.sum(party => party.arrived)
  expect said.contains(" {sacks} sack") == (sacks > 0)
  expect said.contains(if arrived > 0 { " {arrived} passenger" } else { " no passengers" })
}

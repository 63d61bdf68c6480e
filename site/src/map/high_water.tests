import test_tabs { BrowserTab, css, wait }
import ../rules/game { Game }
import ../rules/hex { Hex }
import ../testing/foreman
import ../testing/games {
  at_the_ford, first_line_on, heading_for_the_ford, lay_through, long_line_on, run_until,
  thriving_line,
}
import ../testing/signalman
import ../testing/tabs { click_between, open_game, run_days, saved_game }

with test_tabs

fn marks_just(tab: BrowserTab, pieces: [Piece]) -> Bool {
  tab.count(css(".washout")) == pieces.size
    and pieces.all(
      piece => tab.count(css(".washout[transform='{middle_of(piece).translation()}']")) == 1
    )
}

test "the water rises at each ford on days 25 to 27, and on no other" {
  (valley, points) = each(
    (Valley.sweetwater, "726.0,212.0 726.0,504.0"),
    (Valley.heron_lake, "810.0,358.0"),
    (Valley.dragons_back, "348.0,139.0 180.0,285.0"),
  )
  fords = points.words().list()
  var game = Game(valley)
  run_until(edit game, 24)
  tab = open_game(game)
  expect tab.count(css(".high-water")) == 0
  for size in ["0.6", "0.8", "1.0"] {
    run_days(tab, 1)
    expect tab.count(css(".high-water")) == fords.size
    for at in fords {
      expect tab.count(css(".high-water[transform='translate({at}) scale({size})']")) == 1
    }
  }

  run_days(tab, 1)
  expect tab.count(css(".high-water")) == 0
}

test "the long line's last piece is marked on day 27 alone" {
  tab = open_game(long_line_on(26))
  expect marks_just(tab, [])
  run_days(tab, 1)
  expect marks_just(tab, [at_the_ford])
  run_days(tab, 1)
  expect marks_just(tab, [])
}

test "the marks follow each lay and lift" {
  (west, east) = (Piece(Hex(14, 2), Hex(16, 2)), Piece(Hex(16, 2), Hex(18, 2)))
  var game = first_line_on(27)
  lay_through(edit game, [Hex(13, 5), Hex(15, 5), Hex(16, 6)])
  tab = open_game(game)
  for piece in [west, east] { click_between(tab, piece.west, piece.east) }
  expect marks_just(tab, [west, east, at_the_ford])
  click_between(tab, west.west, west.east)
  expect marks_just(tab, [east, at_the_ford])
  expect tab.texts(css(".flood span")) == ["2 pieces will be washed out."]
}

test "a piece isn't marked if the signal will make the train stop on it" {
  tab = open_game(heading_for_the_ford())
  expect marks_just(tab, [])
  tab.click("Lower the signal at Patience")
  expect marks_just(tab, [at_the_ford])
  tab.click("Signal Patience")
  expect marks_just(tab, [])
}

test "a marked piece stays on the map, with its mark, while the train runs over it" {
  set_time_limit(120s)
  tab = open_game(thriving_line())
  tab.click("Signal Patience")
  rails = tab.count(css(".rails"))
  tab.click("Run the engine")
  expect tab.is_visible("Skip to morning")
  while tab.is_visible("Skip to morning") {
    expect marks_just(tab, [at_the_ford]) and tab.count(css(".rails")) == rails
    expect tab.count(css(".high-water")) == 2
    wait(240ms)
  }

  expect marks_just(tab, []) and tab.count(css(".rails")) == rails - 1
}

test "on a busy day, the marked pieces are just those that are gone in the morning" {
  set_time_limit(120s)
  var game = Game(Valley.all[each(0..3)])
  if each(false, true) {
    signalman.play_days(edit game, 26)
  } else {
    foreman.play_days(edit game, 26)
  }

  foreman.move_track(edit game)
  tab = open_game(game)
  laid = game.railway.track.laid.keys()
  marked = laid.filter(
    piece => tab.count(css(".washout[transform='{middle_of(piece).translation()}']")) == 1
  )

  expect marks_just(tab, marked)
  run_days(tab, 1)
  morning = saved_game(tab)
  expect marked == laid.filter(piece => not morning.railway.track.has(piece))
}

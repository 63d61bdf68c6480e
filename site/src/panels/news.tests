import json
import test_tabs { BrowserTab, css, wait }
import ../rules/game { Game }
import ../rules/hex { Hex }
import ../rules/track { Piece }
import ../testing/games { first_line_on, lay_through, run_until }
import ../testing/tabs { open_game, run_days }

with test_tabs

// Day 8, whose night founds Patience. If the engine has work, the day takes some time to show.
fn eve_of_settlement(has_work: Bool) -> Game {
  var game = first_line_on(8)
  if has_work { lay_through(edit game, [Hex(8, 4), Hex(9, 5), Hex(10, 6)]) }
  game
}

fn is_announced(tab: BrowserTab) -> Bool {
  tab.is_visible("Settlers are building Patience. They'd like their track to stay forever.")
}

test "Undo takes a village's notice away with it" {
  tab = open_game(eve_of_settlement(false))
  tab.click("Run the engine")
  expect is_announced(tab)
  tab.click("Undo")
  expect not is_announced(tab)
}

test "a village isn't announced until the player skips to its morning" {
  tab = open_game(eve_of_settlement(true))
  tab.click("Run the engine")
  expect not is_announced(tab)
  tab.click("Skip to morning")
  expect is_announced(tab)
  tab.click("Undo")
  expect not is_announced(tab)
}

test "a notice comes in the same frame as its village, lasts nine seconds, and doesn't come back" {
  set_time_limit(120s)
  tab = open_game(eve_of_settlement(true))
  always(
    () => is_announced(tab) == (tab.count(css(".platform")) == 1),
    () => {
      tab.click("Run the engine")
      while tab.is_visible("Skip to morning") { wait(100ms) }
      wait(8s)
    },
  )
  wait(2s)
  expect not is_announced(tab)
  run_days(tab, 1)
  tab.click("Undo")
  expect not is_announced(tab)
}

table Sequel             | keeps_village: Bool {
  piece_laid_and_undone  | true
  next_day_begun         | true
  day_undone_and_rerun   | true
  other_tab_plays_on     | true
  day_undone             | false
  new_game               | false
  families_driven_out    | false
  other_tab_undoes       | false
  other_tab_has_namesake | false
}

fn play_out(tab: BrowserTab, sequel: Sequel) {
  var other = eve_of_settlement(true)
  match sequel {
    :piece_laid_and_undone => for key in ["e", "u"] { tab.press_in(css(".valley"), key) }
    :next_day_begun => tab.click("Run the engine")
    :day_undone => tab.click("Undo")
    :day_undone_and_rerun => {
      tab.click("Undo")
      run_days(tab, 1)
    }
    :new_game => {
      tab.click("New game")
      tab.click("Sweetwater Flats")
    }
    :families_driven_out => {
      tab.press_in(css(".valley"), "d")
      run_days(tab, 2)
    }
    :other_tab_undoes => tab.store(:local, "game", json.encode(other))
    :other_tab_plays_on | :other_tab_has_namesake => {
      if sequel == :other_tab_has_namesake { other.lift(Piece(Hex(6, 4), Hex(8, 4))) }
      run_until(edit other, 10)
      tab.store(:local, "game", json.encode(other))
    }
  }
}

test "whatever happens next, the notice stays just if the village does" {
  set_time_limit(120s)
  sequel = Sequel.all[each(0..Sequel.all.size)]
  tab = open_game(eve_of_settlement(true))
  run_days(tab, 1)
  play_out(tab, sequel)
  notices = tab.texts(css(".toast")).count(text => text.contains("Patience"))
  expect notices == if sequel.keeps_village { 1 } else { 0 }
}

test "if the day is cut short, the notice comes just if the village does" {
  set_time_limit(120s)
  sequel = each(
    Sequel.day_undone, Sequel.new_game, Sequel.other_tab_plays_on, Sequel.other_tab_undoes,
    Sequel.other_tab_has_namesake,
  )
  tab = open_game(eve_of_settlement(true))
  tab.click("Run the engine")
  play_out(tab, sequel)
  wait(6s)
  expect is_announced(tab) == sequel.keeps_village
}

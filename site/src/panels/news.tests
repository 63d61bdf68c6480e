import test_tabs { BrowserTab, css, wait }
import ../player { open_game }
import ../rules/game { Game }
import ../rules/hex { Hex }
import ../rules/track { Piece }

with test_tabs

// Day 8, whose night founds Patience. If the engine has work, the day takes some time to show.
fn eve_of_settlement(has_work: Bool) -> Game {
  var game = Game(:sweetwater)
  for _ in 0..7 { game.run_day() }
  if has_work {
    game.lay(Piece(Hex(8, 4), Hex(9, 5)))
    game.lay(Piece(Hex(9, 5), Hex(10, 6)))
  }

  game
}

fn is_announced(tab: BrowserTab) -> Bool {
  tab.is_visible("Settlers are building Patience. They'd like their track to stay forever.")
}

test "Undo takes a village's notice away with it" {
  tab = open_game(eve_of_settlement(false))
  tab.click("Run the engine")
  expect is_announced(tab)
  tab.click("Undo")
  expect not is_announced(tab)
}

test "a village isn't announced until the player skips to its morning" {
  tab = open_game(eve_of_settlement(true))
  tab.click("Run the engine")
  expect not is_announced(tab)
  tab.click("Skip to morning")
  expect is_announced(tab)
  tab.click("Undo")
  expect not is_announced(tab)
}

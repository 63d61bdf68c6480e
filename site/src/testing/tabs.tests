// Steps and questions for tests that play the page in a browser tab.
import json
import test_tabs { BrowserTab, css, open_blank_tab, wait }
import ../map/geometry { Point, peg_of }
import ../rules/game { Game }
import ../rules/hex { Hex }

pub fn open_game(game: Game) -> BrowserTab { open_save(json.encode(game)) }

pub fn open_save(save: Str) -> BrowserTab {
  tab = open_blank_tab()
  tab.store(:local, "game", save)
  tab.visit("/")
  tab
}

pub fn saved_game(tab: BrowserTab) -> Game {
  json.decode<Game>(tab.stored(:local, "game") else panic("nothing has been saved"))
}

pub fn point_at(tab: BrowserTab, point: Point) { tab.point_at(css(".valley"), point.x, point.y) }

pub fn click_between(tab: BrowserTab, one: Hex, other: Hex) {
  point_at(tab, peg_of(one).toward(peg_of(other), 0.45))
  tab.pointer_down()
  tab.pointer_up()
}

// Presses on the first peg and moves through the rest, without letting go.
pub fn drag_through(tab: BrowserTab, pegs: [Hex]) {
  point_at(tab, peg_of(pegs[0]))
  tab.pointer_down()
  for peg in pegs[1..] { point_at(tab, peg_of(peg)) }
}

pub fn tally(tab: BrowserTab) -> Text { tab.texts(css(".tally > span")).join(", ") }

pub fn allowances(tab: BrowserTab) -> Text { tab.texts(css(".allowance")).join(", ") }

pub fn status(tab: BrowserTab) -> Text { tab.texts(css(".advice")).join("") }

pub fn date(tab: BrowserTab) -> Text { tab.texts(css(".date b")).join("") }

// It pauses after each day, so that the next click isn't half of a double click.
pub fn run_days(tab: BrowserTab, days: Int) {
  for _ in 0..days {
    tab.click("Run the engine")
    if tab.is_visible("Skip to morning") { tab.click("Skip to morning") }
    wait(500ms)
  }
}

// A saved game may have been damaged, or edited by hand.
import json
import ./game { Game }

// Whether the game's save can still be read once some of its text has been replaced.
fn is_read_with(game: Game, honest: Str, forged: Str) -> Bool {
  save = json.encode(game)
  expect save.contains(honest) and json.try_decode<Game>(save) == game
  edited = save.replace(honest, forged)
  expect json.parse(edited) succeeds
  json.try_decode<Game>(edited) is not none
}

test "a save is refused unless its plots are its valley's" {
  game = Game(:sweetwater)
  plot = `[{"column":10,"row":4},{"grower":"amara","days_to_cut":15}],`
  on_grass = `[{"column":0,"row":2},{"grower":"amara","days_to_cut":15}],`
  expect not is_read_with(game, "sweetwater", "heron_lake")
  expect not is_read_with(game, plot, "")
  expect not is_read_with(game, plot, plot + on_grass)
  expect not is_read_with(game, plot, on_grass)
  expect not is_read_with(game, plot, plot.replace("amara", "hana"))
  expect is_read_with(game, plot, plot.replace("15", "14"))
}

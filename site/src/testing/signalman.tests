// The foreman's year again, with a few well-chosen signals.
import ../rules/game { Game }
import ../rules/valley { Valley }
import ./foreman

// Each day on which the signal is raised, and at which village. It's down on the other days.
table signals_in(valley: Valley) -> List<(Int, Size)> {
  :sweetwater   => [(10, 0), (19, 2), (22, 3), (23, 1), (26, 3), (30, 3)]
  :heron_lake   => [(14, 1), (23, 2), (26, 1), (27, 3)]
  :dragons_back => [(14, 0), (18, 2), (19, 3), (22, 4), (23, 2), (26, 2)]
}

pub fn play_days(edit game: Game, days: Int) {
  for _ in 0..days {
    get_ready(edit game)
    game.run_day()
  }
}

pub fn get_ready(edit game: Game) {
  foreman.move_track(edit game)
  game.set_signal(signals_in(game.valley).first_where(signal => signal.0 == game.day)?.1)
}

// The reasons why a piece can't be laid or lifted, or the signal raised, as the player is told
// them.

pub table Refusal | message: Str {
  year_over       | "The year is over."
  rough_ground    | "Track can't be laid through water, trees, rocks or the mill."
  standing_cane   | "Track can't be laid through standing cane. Wait until it's cut."
  already_laid    | "There's a piece there already."
  shed_empty      | "The shed is empty. Lift a piece from somewhere else first."
  no_lays_left    | "The gang has laid all that it can today."
  nothing_there   | "There's no piece there to lift."
  under_train     | "A piece can't be lifted while the train stands on it."
  no_lifts_left   | "The gang has lifted all that it can today."
  nobody_waiting  | "The signal can be raised only where passengers are waiting."
}

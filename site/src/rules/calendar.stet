// A game lasts one year, and each turn is a day.

pub const days_in_season = 8
pub const days_in_year = 4 * days_in_season

// Day 0 is the eve of the game, and the day after the year's last is when the books are closed.
pub type Day = Int where 0 <= it <= days_in_year + 1

pub table Season | title: Str {
  cool           | "Cool season"
  dry            | "Dry season"
  hot            | "Hot season"
  rainy          | "Rainy season"
}

pub fn season_of(day: Day) -> Season {
  Season.all[(day.clamp(1, days_in_year) - 1) / days_in_season]
}

expect season_of(8) == :cool and season_of(9) == :dry and season_of(33) == :rainy

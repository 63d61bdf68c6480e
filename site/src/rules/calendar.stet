// A game lasts one year, and each turn is a day.

pub const days_in_season = 8
pub const days_in_year = 4 * days_in_season

// Day 0 is the eve of the game, and the day after the year's last is when the books are closed.
pub type Day = Int where 0 <= it <= days_in_year + 1

pub table Season | title: Str {
  cool           | "Cool season"
  dry            | "Dry season"
  hot            | "Hot season"
  rainy          | "Rainy season"
}

pub fn season_of(day: Day) -> Season {
  Season.all[(day.clamp(1, days_in_year) - 1) / days_in_season]
}

expect season_of(8) == :cool and season_of(9) == :dry and season_of(33) == :rainy

// The river floods on this day's night.
pub const flood_day = 27
pub const days_of_warning = 3

// For how many days the river has been rising, counting today. It's down again after the flood.
pub fn river_rise(today: Day) -> Int {
  if today > flood_day { 0 } else { max(today - flood_day + days_of_warning, 0) }
}

expect [24, 25, 26, 27, 28].map(day => river_rise(day)) == [0, 1, 2, 3, 0]

pub const first_market_day = 10
pub const days_between_markets = 4
pub const days_in_market = 3

// The day on which the open market closes, or else the next one will.
pub fn market_closing(today: Day) -> Int {
  first_closing = first_market_day + days_in_market - 1
  first_closing
    + max(today - first_closing, 0).ceil_div(days_between_markets) * days_between_markets
}

// The day on which the open market opened, or else the next one will.
pub fn market_opening(today: Day) -> Int { market_closing(today) - days_in_market + 1 }

pub fn is_market_open(today: Day) -> Bool { market_opening(today) <= today }

pub proof fn markets_keep_their_dates(today: Day) {
  claim (market_opening(today) == today) == (today is 10 | 14 | 18 | 22 | 26 | 30)
  claim (market_closing(today) == today) == (today is 12 | 16 | 20 | 24 | 28 | 32)
  claim is_market_open(today) == (10 <= today <= 32 and not (today is 13 | 17 | 21 | 25 | 29))
}

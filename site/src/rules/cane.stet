// How cane grows, is cut, and loses its sweetness.
import ./calendar { Day }
import ./hex { Hex }
import ./track { Track }
import ./valley { Grower, Valley }

pub const days_to_regrow = 15
pub const fresh_sweetness = 10
const plots_cut_each_day = 2

pub table Stage | title: Str {
  stubble       | "Stubble"
  shoots        | "Young shoots"
  tall          | "Standing cane"
  ripe          | "Ripe cane"
}

pub fn Stage.is_standing(self) -> Bool { self is :tall | :ripe }

pub type DaysToCut = Int where 1 <= it <= days_to_regrow + 1

// One hexagon of a grower's field.
pub data Plot { grower: Grower, days_to_cut: DaysToCut }

pub fn Plot.stage(self) -> Stage {
  match @days_to_cut {
    1..=3 => :ripe
    4..=9 => :tall
    10..=13 => :shoots
    else => :stubble
  }
}

// Track has to reach a load before its sixth night, or new cane will be in the way.
pub proof fn cane_stands_after_six_nights(plot: Plot) {
  claim plot.stage().is_standing() == (15 - plot.days_to_cut >= 6)
}

// A wagonful of cane, from the plot at `hex`.
pub data Load { hex: Hex, grower: Grower, cut_on: Day }

// The mill makes a sack of sugar for each point of sweetness.
pub fn Load.sweetness(self, today: Day) -> Int {
  (fresh_sweetness - (today - @cut_on)).clamp(0, fresh_sweetness)
}

// Whether the load has no sweetness left, or new cane stands round it and keeps all track away.
pub fn Load.is_due_for_write_off(self, today: Day, plots: Map<Hex, Plot>) -> Bool {
  @sweetness(today) == 0 or (plots.get(@hex) is some(plot) and plot.stage().is_standing())
}

// The color that a waiting load is shown in. Even a very stale one still makes sugar.
pub type Freshness = fresh | stale | very_stale

pub fn freshness(sweetness: Int) -> Freshness {
  if sweetness > 7 { :fresh } else if sweetness > 3 { :stale } else { :very_stale }
}

// Each night costs a load one point, until it has none. So waiting never pays.
pub proof fn waiting_costs_sweetness(load: Load, today: Day, later: Day) {
  require load.cut_on <= today <= later
  claim load.sweetness(load.cut_on) == 10
  claim load.sweetness(later) == max(0, load.sweetness(today) - (later - today))
  claim 0 <= load.sweetness(later) <= load.sweetness(today)
}

// Whether there's a plot on each of the valley's fields, with the right grower, and nowhere else.
pub fn are_plots_of(valley: Valley, plots: Map<Hex, Plot>) -> Bool {
  valley.fields().all(hex => plots.has(hex))
    and plots.all((hex, plot) => valley.ground_at(hex) == :field(plot.grower))
}

// The plots on the eve of the game. The fields ripen one after another, each from the side that's
// nearest to the mill.
pub fn plant(valley: Valley) -> Map<Hex, Plot> {
  claim are_plots_of(valley, result)

  yard = valley.yard()
  var plots = Map<Hex, Plot>()
  for done, grower in Grower.all {
    field = valley.field_of(grower).sorted_by(plot => plot.distance_to(yard))
    for at, hex in field {
      invariant every other, plot in plots { valley.ground_at(other) == :field(plot.grower) }
      invariant every other: Hex {
        if valley.ground_at(other) is some(:field(owner)) and Int(owner) < done { plots.has(other) }
      }

      invariant every i in 0..at { plots.has(field[i]) }

      days_to_cut = 1 + plots.size / plots_cut_each_day
      plots[hex] = Plot { grower, days_to_cut }
    }
  }

  plots
}

// Grows the cane overnight, and returns what's cut in the morning. Nothing grows under track.
pub fn grow(edit plots: Map<Hex, Plot>, track: Track, morning: Day) -> List<Load> {
  claim has_grown(old plots, track, plots)
  claim is_harvest(old plots, track, morning, result)

  var cut = List<Load>()
  for hex, edit plot in plots {
    invariant every load: Load {
      is_cut = is_due(old plots, track, morning, load) and not _rest.has(load.hex)
      cut.count(other => other == load) == if is_cut { 1 } else { 0 }
    }

    if track.covers(hex) { continue }
    if plot.days_to_cut > 1 {
      plot.days_to_cut -= 1
    } else {
      plot.days_to_cut = days_to_regrow
      cut.push(Load { hex, grower: plot.grower, cut_on: morning })
    }
  }

  cut
}

pub spec fn has_grown(before: Map<Hex, Plot>, track: Track, after: Map<Hex, Plot>) -> Bool {
  after.keys() == before.keys() and every hex, plot in before {
    days_to_cut = if track.covers(hex) {
      plot.days_to_cut
    } else if plot.days_to_cut == 1 {
      15
    } else {
      plot.days_to_cut - 1
    }

    after.get(hex) == Plot { grower: plot.grower, days_to_cut }
  }
}

// Whether there's one load from each plot that was due, with this morning's date, and no other.
pub spec fn is_harvest(plots: Map<Hex, Plot>, track: Track, morning: Day, cut: [Load]) -> Bool {
  every load: Load {
    cut.count(other => other == load) == if is_due(plots, track, morning, load) { 1 } else { 0 }
  }
}

spec fn is_due(plots: Map<Hex, Plot>, track: Track, morning: Day, load: Load) -> Bool {
  plots.get(load.hex) == Plot { grower: load.grower, days_to_cut: 1 }
    and not track.covers(load.hex)
    and load.cut_on == morning
}

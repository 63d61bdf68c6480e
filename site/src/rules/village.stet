// The villages that grow up beside track that has been left in place.
import json { Json }
import ./calendar { Day, days_in_season }
import ./hex { Hex }
import ./track { Piece, Track }

pub const first_families = 2
pub const most_families = 6

// Nobody settles within this many pegs of a village that has families.
pub const walking_distance = 2

pub type Families = Int where 0 <= it <= most_families

// `platform` is the piece that the platform stands beside. Cottages stay when their families leave.
pub data Village {
  platform: Piece,
  families: Families = first_families,
  cottages: Families = first_families,
  is_ruin: Bool = false,
}

// Older saves counted the nights that a village had been served, by which it used to grow.
pub Village is Json { removed = ["days_served"] }

// Whether trains can call at a platform, and if not, why.
pub type Service = served | cut_off | lifted

// Whether all of a village's passengers got to a market, or none did. It's mixed if only some did,
// or if the village sent none.
pub type Turnout = full | empty | mixed

// `turnout` is none unless a market closes tonight.
pub fn Village.families_by_morning(self, service: Service, turnout: Turnout?) -> Families {
  if service == :lifted { return max(@families - 1, 0) }
  if turnout is none or @is_ruin { return @families }
  if @families == 0 {
    return if service == :served { 1 } else { 0 }
  }

  match turnout {
    some(:full) => min(@families + 1, most_families)
    some(:empty) => max(@families - 1, 1)
    else => @families
  }
}

pub fn Village.pass_night(edit self, service: Service, turnout: Turnout?) {
  claim @platform == old @platform and @cottages >= old @cottages
  claim (@families < old @families)
    == if service == :lifted {
      old @families > 0
    } else {
      turnout == :empty and old @families > 1 and not @is_ruin
    }

  @families = @families_by_morning(service, turnout)
  @cottages = max(@cottages, @families)
}

pub fn has_families_near(villages: [Village], piece: Piece) -> Bool {
  claim result == any village in villages {
    village.families > 0 and village.platform.distance_to(piece) <= 2
  }

  villages.any(
    village => village.families > 0 and village.platform.distance_to(piece) <= walking_distance
  )
}

// Whether each village that has families, or could have again, is over two pegs from the others.
pub spec fn stand_apart(villages: [Village]) -> Bool {
  every later in 0..villages.size {
    every earlier in 0..later {
      (one, other) = (villages[earlier], villages[later])
      one.is_ruin or other.is_ruin or one.platform.distance_to(other.platform) > 2
    }
  }
}

// Founds a village by each piece that has lain for a whole season, unless people live nearby.
pub fn settle(edit villages: List<Village>, track: Track, today: Day, yard: Hex) {
  claim every piece, laid_on in track.laid {
    if today - laid_on >= days_in_season { has_families_near(villages, piece) }
  }

  claim villages.size >= old villages.size
  claim every i in 0..old villages.size { villages[i] == (old villages)[i] }
  claim every i in (old villages.size)..villages.size {
    is_well_founded(villages, i, track, today, yard)
  }

  pieces = track.laid.keys().sorted_by(piece => site_rank(piece, yard))
  for at, piece in pieces {
    invariant every i in 0..at {
      if has_lain_a_season(track, pieces[i], today) { has_families_near(villages, pieces[i]) }
    }

    if has_lain_a_season(track, piece, today) and not has_families_near(villages, piece) {
      villages.push(Village { platform: piece })
    }
  }
}

// Makes a ruin of each empty village that the newcomers have built near.
pub fn leave_to_ruin(edit villages: List<Village>, newcomers: [Village]) {
  claim villages.size == old villages.size
  claim every i, before in old villages {
    is_displaced = before.families == 0 and has_families_near(newcomers, before.platform)
    villages[i] == Village { ..before, is_ruin: before.is_ruin or is_displaced }
  }

  for edit village in villages {
    if village.families == 0 and has_families_near(newcomers, village.platform) {
      village.is_ruin = true
    }
  }
}

// Settlers take the piece with the lowest rank, which is as far from the mill as they can get. Of
// those that are as far, they prefer the east, and then the north.
fn site_rank(piece: Piece, yard: Hex) -> (Int, Int, Int, Int, Int) {
  (west, east) = (piece.west, piece.east)
  (-east.distance_to(yard), -west.distance_to(yard), -east.column, west.row, east.row)
}

pub proof fn settlers_go_far(far: Piece, near: Piece, yard: Hex) {
  require far.west.distance_to(yard) + far.east.distance_to(yard)
    > near.west.distance_to(yard) + near.east.distance_to(yard)
  claim site_rank(far, yard) < site_rank(near, yard)
}

// A new village has two families, and the one best site that's free. There's never a tie, so its
// site depends on where the track lies, and not on the order in which the gang handled it.
pub spec fn is_well_founded(
  villages: [Village],
  index: Int,
  track: Track,
  today: Day,
  yard: Hex,
) -> Bool {
  village = villages.get(index) else return false
  village.families == 2
    and village.cottages == 2
    and not village.is_ruin
    and is_free_site(village.platform, villages, index, track, today)
    and every rival: Piece {
      if rival != village.platform and is_free_site(rival, villages, index, track, today) {
        site_rank(village.platform, yard) < site_rank(rival, yard)
      }
    }
}

// Whether the piece has lain eight days, and no village before `index` has families nearby.
spec fn is_free_site(
  piece: Piece,
  villages: [Village],
  index: Int,
  track: Track,
  today: Day,
) -> Bool {
  track.laid.get(piece) is some(laid_on) and today - laid_on >= 8 and every i, older in villages {
    i >= index or older.families == 0 or older.platform.distance_to(piece) > 2
  }
}

fn has_lain_a_season(track: Track, piece: Piece, today: Day) -> Bool {
  track.laid.get(piece) is some(laid_on) and today - laid_on >= days_in_season
}

const names: List<Text> = [
  "Patience", "Stay-a-While", "Good Intent", "Molasses Halt", "Mon Repos", "Whistle Stop",
  "Perseverance", "Sleepers' Rest", "Now-or-Never", "Treacle Bend", "Better Hope", "Little Siding",
  "Bel Air", "Last Straw", "Content", "Buffer's End",
]

// Villages are named in the order of their founding. After the last name comes "Patience 2".
pub fn village_name(index: Size) -> Text {
  (base, round) = (names[index % names.size], index / names.size + 1)
  if round == 1 { base } else { "{base} {round}" }
}

pub proof fn no_two_share_a_name(one: Size, other: Size) {
  claim (village_name(one) == village_name(other)) == (one == other)
}

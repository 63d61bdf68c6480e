// The track together with the train that stands on it, and the gang that moves it.
import json { Json }
import ./calendar { Day }
import ./hex { Hex }
import ./refusal { Refusal }
import ./track { Piece, Track }
import ./train { Train, is_move }
import ./valley { Valley }

// The gang can lay this many pieces in a day, and lift as many.
pub const pieces_a_day = 5

// `lifted_today` remembers when each piece had been laid, so that it can be put back as it was.
pub type Railway {
  pub readonly track: Track,
  pub readonly train: Train,
  laid_today: Set<Piece> = Set(),
  lifted_today: Map<Piece, Day> = Map(),
}
  // The train is never left standing on bare ground.
  claim @train.is_on(@track)
  // The gang never does more than a day's work, and its books agree with the ground.
  claim @laid_today.size <= 5 and @lifted_today.size <= 5
  claim every piece in @laid_today { @track.has(piece) }
  claim every piece, _ in @lifted_today { not @track.has(piece) }

pub Railway is Json

// Three pieces run east from the mill's yard, with the train on the first two.
pub fn Railway.new(yard: Hex) -> Railway {
  second = Hex(yard.column + 2, yard.row)
  third = Hex(yard.column + 4, yard.row)
  fourth = Hex(yard.column + 6, yard.row)
  var track = Track()
  track.lay(Piece(yard, second), 1)
  track.lay(Piece(second, third), 1)
  track.lay(Piece(third, fourth), 1)
  Railway { track, train: Train(yard, second, third) }
}

pub fn Railway.lays_left(self) -> Int { pieces_a_day - @laid_today.size }

pub fn Railway.lifts_left(self) -> Int { pieces_a_day - @lifted_today.size }

// Whether today's pieces are dated today, and none is dated later.
pub fn Railway.is_up_to_date(self, today: Day) -> Bool {
  @laid_today.all(piece => @track.laid.get(piece) == today)
    and @track.laid.all((_, laid_on) => laid_on <= today)
    and @lifted_today.all((_, laid_on) => laid_on <= today)
}

// The date of the piece at this place, or the one that a piece would get if it were laid there now.
pub spec fn Railway.date_at(self, place: Piece, today: Day) -> Int {
  @track.laid.get(place) else @lifted_today.get(place) else today
}

// The rule that `lay` is proved against, so `lay` mustn't call it, and its numbers are spelled out
// on purpose. It isn't a spec only because the page's code reaches it, through `Game.can_lay`.
pub fn Railway.can_lay(self, piece: Piece) -> Bool {
  not @track.has(piece)
    and @track.laid.size < 30
    and (@laid_today.size < 5 or @lifted_today.has(piece))
}

// Whether this place is free, but a piece there would be the day's sixth.
pub spec fn Railway.is_beyond_allowance(self, piece: Piece) -> Bool {
  not @track.has(piece) and not @lifted_today.has(piece) and @laid_today.size == 5
}

pub spec fn Railway.can_lift(self, piece: Piece) -> Bool {
  @track.has(piece)
    and not @train.stands_on(piece)
    and (@lifted_today.size < 5 or @laid_today.has(piece))
}

// Whether there was a piece at this place before the gang began its day.
pub spec fn Railway.had_this_morning(self, place: Piece) -> Bool {
  @lifted_today.has(place) or (@track.has(place) and not @laid_today.has(place))
}

// What the gang's work leaves as it was: the train, each date, and the record of the morning's
// track.
pub spec fn Railway.is_same_day_as(self, before: Railway, today: Day) -> Bool {
  @train == before.train and every place: Piece {
    @date_at(place, today) == before.date_at(place, today)
      and @had_this_morning(place) == before.had_this_morning(place)
  }
}

// Putting back a piece that was lifted today costs nothing, and it keeps its age.
pub fn Railway.lay(edit self, piece: Piece, today: Day) {
  claim if fails { identical(self, old self) } else { @track.has(piece) }
  claim succeeds == (old self).can_lay(piece)
  claim every other: Piece {
    other == piece or @track.laid.get(other) == (old @track).laid.get(other)
  }

  claim @train == old @train
  claim if (old self).is_up_to_date(today) {
    @is_up_to_date(today) and @is_same_day_as(old self, today)
  }

  if @track.has(piece) { fail Refusal.already_laid }
  if @lays_left() <= 0 and not @lifted_today.has(piece) { fail Refusal.no_lays_left }

  // An empty shed is worth mentioning only while the gang can still lift a piece into it.
  if @track.in_shed == 0 and @lifts_left() <= 0 { fail Refusal.no_lays_left }
  if @track.in_shed == 0 { fail Refusal.shed_empty }
  if @lifted_today.get(piece) is some(laid_on) {
    @track.lay(piece, laid_on)
    _ = @lifted_today.swap_remove(piece)
  } else {
    @track.lay(piece, today)
    @laid_today.add(piece)
  }
}

// Taking up a piece that was laid today costs nothing either.
pub fn Railway.lift(edit self, piece: Piece) {
  claim if old @train.stands_on(piece) { fails }
  claim succeeds == (old self).can_lift(piece)
  claim if fails { identical(self, old self) } else { not @track.has(piece) }
  claim every other: Piece {
    other == piece or @track.laid.get(other) == (old @track).laid.get(other)
  }

  claim @train == old @train
  claim every today: Day {
    if (old self).is_up_to_date(today) {
      @is_up_to_date(today) and @is_same_day_as(old self, today)
    }
  }

  if not @track.has(piece) { fail Refusal.nothing_there }
  if @train.stands_on(piece) { fail Refusal.under_train }
  if @laid_today.has(piece) {
    _ = @track.lift(piece)
    @laid_today.swap_remove(piece)
  } else {
    if @lifts_left() <= 0 { fail Refusal.no_lifts_left }
    @lifted_today[piece] = @track.lift(piece)
  }
}

// Sends the pieces at the fords back to the shed, but for those under the train. It's not the gang
// that lifts them, so there may be any number, and they can't be put back as they were.
pub fn Railway.wash_out(edit self, valley: Valley) {
  claim every piece: Piece {
    is_taken = valley.is_at_ford(piece) and not @train.stands_on(piece)
    @track.laid.get(piece) == if is_taken { none } else { (old @track).laid.get(piece) }
  }

  claim @train == old @train and @track.in_shed >= old @track.in_shed
  claim every today: Day {
    if (old self).is_up_to_date(today) { @is_up_to_date(today) }
  }

  pieces = @track.laid.keys()
  for at, piece in pieces {
    invariant every other: Piece {
      is_taken =
        pieces[..at].has(other) and valley.is_at_ford(other) and not @train.stands_on(other)
      @track.laid.get(other) == if is_taken { none } else { (old @track).laid.get(other) }
    }

    if valley.is_at_ford(piece) and not @train.stands_on(piece) {
      _ = @track.lift(piece)
      @laid_today.swap_remove(piece)
    }
  }
}

// This is the only way in which the train ever moves.
pub fn Railway.roll_to(edit self, next: Train) {
  proved require is_move(@track, @train, next)
  claim @train == next and identical(@track, old @track)

  @train = next
}

pub fn Railway.rest_gang(edit self) {
  @laid_today = Set()
  @lifted_today = Map()
}

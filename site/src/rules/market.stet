// The markets at the mill, and the villagers who ride to them in the coach.
import json { Json }
import ./hex { Hex }
import ./refusal { Refusal }
import ./track { Track }
import ./train { Train }
import ./village { Families, Turnout, Village }

pub const seats = 8

// The passengers that one village sent to one market. Each of them is in just one state.
pub data Party {
  sent: Families = 0,
  waiting: Families = 0,
  aboard: Families = 0,
  arrived: Families = 0,
  missed: Families = 0,
} where Int(waiting) + aboard + arrived + missed == sent

pub fn Party.is_under_way(self) -> Bool { @waiting > 0 or @aboard > 0 }

pub fn Party.turnout(self) -> Turnout {
  if @sent == 0 { return :mixed }
  if @arrived == @sent { :full } else if @arrived == 0 { :empty } else { :mixed }
}

// `parties` are the latest market's, one for each village that there was when it opened, in the
// same order. `earlier` has those of all the markets before it. `signal` is a village's index.
pub type Market {
  pub readonly parties: List<Party> = [],
  pub readonly earlier: List<Party> = [],
  pub readonly signal: Size? = none,
}
  claim @parties.sum(party => party.aboard) <= 8
  claim every party in @earlier { not party.is_under_way() }
  claim if @signal is some(village) { is_anyone_waiting(@parties, village) }

pub Market is Json

pub fn Market.new() -> Market { Market {} }

// The claims share these two with the code, so each says what it has to mean.
pub fn Market.party_from(self, village: Size) -> Party {
  claim if village < @parties.size { result == @parties[village] } else { result.sent == 0 }

  @parties.get(village) else Party {}
}

pub fn Market.seats_taken(self) -> Int {
  claim result == @parties.map(party => Int(party.aboard)).sum()

  @parties.sum(party => party.aboard)
}

// These two count the whole year so far.
pub fn Market.arrived(self) -> Int { (@earlier + @parties).sum(party => party.arrived) }

pub fn Market.missed(self) -> Int { (@earlier + @parties).sum(party => party.missed) }

fn is_anyone_waiting(parties: [Party], village: Int) -> Bool {
  parties.get(village) is some(party) and party.waiting > 0
}

// Raises the signal at this village, or lowers it if there's none.
pub fn Market.set_signal(edit self, village: Size?) {
  claim succeeds == @can_signal(village)
  claim @signal == if succeeds { village } else { old @signal }
  claim @parties == old @parties and @earlier == old @earlier

  if village is some(at) and not is_anyone_waiting(@parties, at) { fail Refusal.nobody_waiting }
  @signal = village
}

pub spec fn Market.can_signal(self, village: Size?) -> Bool {
  if village is some(at) { at < @parties.size and @parties[at].waiting > 0 }
}

// The signal drops by itself once nobody is waiting there.
fn Market.with_parties(take self, parties: List<Party>) -> Market {
  proved require parties.sum(party => party.aboard) <= seats

  is_wanted = @signal is some(village) and is_anyone_waiting(parties, village)
  Market { ..self, parties, signal: if is_wanted { @signal } else { none } }
}

spec fn keeps_signal(before: Market, after: Market) -> Bool {
  after.signal == if after.can_signal(before.signal) { before.signal } else { none }
}

pub fn Market.open(edit self, villages: [Village]) {
  proved require every party in @parties { not party.is_under_way() }
  claim has_opened(old self, self, villages)

  @earlier.extend(@parties)
  @parties = villages.map(village => Party { sent: village.families, waiting: village.families })
}

// Each village has put one passenger per family on its platform.
pub spec fn has_opened(before: Market, after: Market, villages: [Village]) -> Bool {
  after.earlier == before.earlier + before.parties
    and after.signal is none
    and after.parties.size == villages.size
    and every i, party in after.parties {
      party.sent == villages[i].families and party.waiting == party.sent
    }
}

// The market once the train has set down and picked up passengers where it stands.
pub fn Market.after_call(self, villages: [Village], train: Train, yard: Hex) -> Market {
  proved require @parties.size <= villages.size
  claim is_lawful_call(self, result, villages, train, yard)

  var parties = copy @parties, free = seats - @seats_taken()
  for i, party in @parties {
    invariant free >= 0
      and if train.touches(yard) {
        parties.sum(other => other.aboard) <= seats
      } else {
        parties.sum(other => other.aboard) + free == seats
      }

    invariant every done in 0..i {
      is_here = train.stands_on(villages[done].platform)
      has_moved_on(@parties[done], parties[done], is_here, train.touches(yard), free == 0)
    }

    hopeful = if train.stands_on(villages[i].platform) { party.waiting } else { 0 }
    if train.touches(yard) {
      arrived = party.arrived + party.aboard + hopeful
      parties[i] = Party { ..party, waiting: party.waiting - hopeful, aboard: 0, arrived }
    } else {
      boarding = min(hopeful, free)
      parties[i] = Party {
        ..party,
        waiting: party.waiting - boarding,
        aboard: party.aboard + boarding,
      }

      free -= boarding
    }
  }

  @with_parties(parties)
}

pub spec fn is_lawful_call(
  before: Market,
  after: Market,
  villages: [Village],
  train: Train,
  yard: Hex,
) -> Bool {
  after.earlier == before.earlier
    and keeps_signal(before, after)
    and after.parties.size == before.parties.size
    and before.parties.size <= villages.size
    and every i, was in before.parties {
      is_here = train.stands_on(villages[i].platform)
      has_moved_on(was, after.parties[i], is_here, train.touches(yard), after.seats_taken() == 8)
    }
}

// Passengers board just at their own platform, where only a full coach leaves any behind. They
// arrive just at the yard, where nobody stays aboard.
spec fn has_moved_on(
  was: Party,
  now: Party,
  is_at_platform: Bool,
  is_at_yard: Bool,
  is_full: Bool,
) -> Bool {
  now.sent == was.sent
    and now.missed == was.missed
    and (if is_at_platform {
      now.waiting == 0 or (now.waiting <= was.waiting and is_full and not is_at_yard)
    } else {
      now.waiting == was.waiting
    })
    and if is_at_yard { now.aboard == 0 } else { now.arrived == was.arrived }
}

pub fn Market.pass_night(edit self, villages: [Village], track: Track, is_closing: Bool) {
  proved require @parties.size <= villages.size
  claim have_missed(old self, self, villages, track, is_closing)

  var parties = copy @parties
  for i, party in @parties {
    if is_closing {
      parties[i] = Party { ..party, waiting: 0, aboard: 0, missed: party.sent - party.arrived }
    } else if not track.has(villages[i].platform) {
      parties[i] = Party { ..party, waiting: 0, missed: party.missed + party.waiting }
    }
  }

  self = @with_parties(parties)
}

// Passengers miss the market if they're still on their way when it closes, or are waiting by a
// piece that's off the ground. Nobody else's state changes overnight.
pub spec fn have_missed(
  evening: Market,
  morning: Market,
  villages: [Village],
  track: Track,
  is_closing: Bool,
) -> Bool {
  morning.earlier == evening.earlier
    and keeps_signal(evening, morning)
    and morning.parties.size == evening.parties.size
    and evening.parties.size <= villages.size
    and every i, was in evening.parties {
      now = morning.parties[i]
      is_stranded = not track.has(villages[i].platform)
      now.sent == was.sent
        and now.arrived == was.arrived
        and now.aboard == (if is_closing { 0 } else { was.aboard })
        and now.waiting == if is_closing or is_stranded { 0 } else { was.waiting }
    }
}

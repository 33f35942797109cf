// A studio's terms: what counts as late, how long a strike lasts, and the penalty ladder.
import json { Json }

// Timestamps span 10,000 years. No period may be longer, so adding one to a timestamp is exact.
pub type Days = Int where 0 <= it <= 3_650_000
pub type Minutes = Int where 0 <= it <= 5_256_000_000

pub type StrikeCount = Int where it >= 1

// With this many strikes or more, a rider may book only this far ahead.
pub data Rung { strikes: StrikeCount, horizon_days: Days }

pub data Policy {
  // A cancellation with less notice than this is late.
  late_minutes: Minutes,
  // A waiting list place with less notice than this has to be accepted. If it's none, all do.
  last_minute_offer_minutes: Minutes? = none,
  // How long a strike counts, from the end of its class.
  strike_days: Days,
  // How far ahead a rider with full privileges may book.
  horizon_days: Days,
  ladder: List<Rung>,
}
  where (last_minute_offer_minutes else late_minutes) >= late_minutes,
    "last_minute_offer_minutes can't be less than late_minutes",
    every rung in ladder { rung.horizon_days <= horizon_days },
    "no rung's horizon may be longer than the full one",
    is_ladder(ladder), "each rung needs more strikes than the one before, and no longer a horizon"

pub Policy is Json

fn is_ladder(rungs: [Rung]) -> Bool {
  every i in 1..rungs.size {
    rungs[i - 1].strikes < rungs[i].strikes and rungs[i - 1].horizon_days >= rungs[i].horizon_days
  }
}

// Reads a policy from JSON. An unknown field is refused, since it may be a misspelled setting.
pub fn parse(source: [u8]) -> Policy { json.decode_strict<Policy>(source) }

// `notice` is the time left until the class starts, and is negative once it has.
pub fn Policy.is_late(self, notice: Duration) -> Bool {
  claim result == (notice.micros() < @late_minutes * 60_000_000)

  notice < @late_minutes * 1m
}

pub fn Policy.is_last_minute(self, notice: Duration) -> Bool {
  claim result
    == (@last_minute_offer_minutes is none
      or @last_minute_offer_minutes is some(minutes) and notice.micros() < minutes * 60_000_000)

  // Nobody is bound to a place that it's already too late to cancel.
  claim if @is_late(notice) { result }

  limit = @last_minute_offer_minutes else return true
  notice < limit * 1m
}

// How many days ahead a rider with this many strikes may book.
pub fn Policy.horizon_for(self, strikes: Int) -> Days {
  claim result <= @horizon_days
  claim every rung in @ladder {
    if rung.strikes <= strikes { result <= rung.horizon_days }
  }

  claim result == @horizon_days
    or any rung in @ladder { rung.strikes <= strikes and result == rung.horizon_days }

  var days = @horizon_days
  for rung in @ladder {
    if rung.strikes <= strikes { days = min(days, rung.horizon_days) }
  }

  days
}

pub proof fn more_strikes_never_help(policy: Policy, fewer: Int, more: Int) {
  require fewer <= more

  claim policy.horizon_for(more) <= policy.horizon_for(fewer)
}

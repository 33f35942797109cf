// One rider's standing, from their places in all classes.
part proofs/standing

import json { Json }
import ./class { Outcome, Verdict }
import ./policy { Policy }
import ./privileges { Privileges }

pub data Place { class: Text, starts: Moment, ends: Moment, outcome: Outcome }

pub data Strike { class: Text, starts: Moment, verdict: Verdict, lapses: Moment }

// A booking that's further ahead than the rider's strikes would now let them book. It still stands.
pub data AffectedBooking { class: Text, starts: Moment, within_reach_from: Moment }

pub data Standing {
  rider: Text,
  // The strikes that still count.
  strikes: List<Strike>,
  privileges: Privileges,
  affected: List<AffectedBooking>,
  credits_spent: Int,
  credits_returned: Int,
  places: List<Place>,
}

pub Standing is Json

// Whether this place gave a strike that hasn't lapsed by `moment`.
pub spec fn Place.counts_on(self, policy: Policy, moment: Moment) -> Bool {
  @outcome.verdict is :no_show | :left_empty
    and @outcome.waiver is none
    and moment < @ends + policy.strike_days * 24h
}

pub spec fn strikes_on(policy: Policy, places: [Place], moment: Moment) -> [Strike] {
  places.filter(place => place.counts_on(policy, moment)).map(place => Strike {
    class: place.class,
    starts: place.starts,
    verdict: place.outcome.verdict,
    lapses: place.ends + policy.strike_days * 24h,
  })
}

// How many days ahead the rider may book at `moment`, unless there's a new strike.
pub spec fn Standing.horizon_on(self, policy: Policy, moment: Moment) -> Int {
  policy.horizon_for(@places.count(place => place.counts_on(policy, moment)))
}

// The credits are the totals of the places.
pub spec fn Standing.has_right_credits(self) -> Bool {
  @credits_spent == @places.sum(place => Int(place.outcome.credits_spent))
    and @credits_returned == @places.sum(place => Int(place.outcome.credits_returned))
}

// Each strike that counts is listed once, with the time when it lapses.
pub spec fn Standing.has_right_strikes(self, policy: Policy, now: Moment) -> Bool {
  @strikes == strikes_on(policy, @places, now)
}

// The horizon is right today, grows by just the steps that are given, and is full from just the
// time that's given.
pub spec fn Standing.has_right_privileges(self, policy: Policy, now: Moment) -> Bool {
  told = @privileges
  told.horizon_days == @horizon_on(policy, now)
    and (told.full_from is none) == (told.horizon_days == policy.horizon_days)
    and privileges.is_rising(told.recovery)
    and every step in told.recovery {
      step.from > now
        and step.horizon_days > told.horizon_days
        and step.horizon_days == @horizon_on(policy, step.from)
    }
    and every later: Moment {
      days = @horizon_on(policy, later)
      if later >= now {
        (days == told.horizon_days or privileges.has_step_to(told.recovery, days, later))
          and (days == policy.horizon_days) == (later >= (told.full_from else now))
      }
    }
}

// Just the bookings beyond a shortened horizon are listed, each with the first moment at which the
// rider could book it.
pub spec fn Standing.has_right_affected(self, policy: Policy, now: Moment) -> Bool {
  days = @horizon_on(policy, now)
  beyond = @places.filter(place => {
    place.outcome.verdict is :booked
      and days < policy.horizon_days
      and place.starts - now > days * 24h
  })

  @affected.size == beyond.size
    and every index, booking in @affected {
      booking.class == beyond[index].class and booking.starts == beyond[index].starts
    }
    and every booking in @affected {
      every later: Moment {
        if later >= now {
          (booking.starts - later <= @horizon_on(policy, later) * 24h)
            == (later >= booking.within_reach_from)
        }
      }
    }
}

// All the rest of a standing follows from its places.
pub spec fn Standing.is_right(self, policy: Policy, now: Moment) -> Bool {
  @has_right_credits()
    and @has_right_strikes(policy, now)
    and @has_right_privileges(policy, now)
    and @has_right_affected(policy, now)
}

pub fn of(policy: Policy, rider: Str, take places: List<Place>, now: Moment) -> Standing {
  claim result.rider == rider and result.places == old places
  claim result.has_right_credits()
  claim result.has_right_strikes(policy, now)
  claim result.has_right_privileges(policy, now)
  claim result.has_right_affected(policy, now)

  strikes = places.filter_map(place => place.strike(policy)).filter(strike => strike.lapses > now)
  proof strikes_are_listed(policy, places, now)
  lapses = strikes.map(strike => strike.lapses)
  prove every later: Moment {
    if later >= now {
      lapses.count(lapse => lapse > later) == places.count(place => place.counts_on(policy, later))
    }
  } by {
    lapses_are_counted(policy, places, now, later)
  }

  allowed = privileges.at(policy, lapses, now)
  affected = places.filter_map(place => place.affected(allowed, now))
  proof affected_are_listed(allowed, places, now)
  Standing {
    rider,
    strikes,
    affected,
    privileges: allowed,
    credits_spent: as_total(places.sum(place => i128(place.outcome.credits_spent))),
    credits_returned: as_total(places.sum(place => i128(place.outcome.credits_returned))),
    places,
  }
}

fn as_total(credits: i128) -> Int {
  Int.of(credits) else panic("no rider has had two billion places")
}

// Of any two reports, the one with more strikes never has the longer horizon.
pub proof fn more_strikes_never_help(
  policy: Policy,
  one: Standing,
  now: Moment,
  other: Standing,
  then: Moment,
) {
  require one.is_right(policy, now), other.is_right(policy, then)

  claim if one.strikes.size <= other.strikes.size {
    other.privileges.horizon_days <= one.privileges.horizon_days
  }
}

// A rider who asks again, at the time that they were told or after it, has full privileges.
pub proof fn promise_is_kept(
  policy: Policy,
  told: Standing,
  now: Moment,
  found: Standing,
  later: Moment,
) {
  require told.is_right(policy, now), found.is_right(policy, later), now <= later

  // There's no new strike.
  require found.strikes.size <= told.strikes.count(strike => strike.lapses > later)

  claim if later >= (told.privileges.full_from else now) {
    found.privileges.horizon_days == policy.horizon_days
      and found.privileges.full_from is none
      and found.affected.is_empty()
  }

  lapses_are_counted(policy, told.places, now, later)
}

// The strike that this place gave, whether or not it still counts.
pub fn Place.strike(self, policy: Policy) -> Strike? {
  if not @outcome.is_strike() { return none }
  lapses = @ends + policy.strike_days * 24h
  Strike { class: @class, starts: @starts, verdict: @outcome.verdict, lapses }
}

fn Place.affected(self, allowed: Privileges, now: Moment) -> AffectedBooking? {
  claim if result is some(booking) {
    every moment: Moment {
      allowed.reaches(booking.starts, moment) == (moment >= booking.within_reach_from)
    }
  }

  if @outcome.verdict is not :booked { return none }
  within_reach_from = try allowed.out_of_reach_until(@starts, now)
  AffectedBooking { class: @class, starts: @starts, within_reach_from }
}

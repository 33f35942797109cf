// One rider's standing, from their places in all classes.
import json { Json }
import ./class { Outcome, Verdict }
import ./policy { Policy }
import ./privileges { Privileges }

pub data Place { class: Text, starts: Moment, ends: Moment, outcome: Outcome }

pub data Strike { class: Text, starts: Moment, verdict: Verdict, lapses: Moment }

// A booking that's further ahead than the rider's strikes would now let them book. It still stands.
pub data AffectedBooking { class: Text, starts: Moment, within_reach_from: Moment }

pub data Standing {
  rider: Text,
  // The strikes that still count.
  strikes: List<Strike>,
  privileges: Privileges,
  affected: List<AffectedBooking>,
  credits_spent: Int,
  credits_returned: Int,
  places: List<Place>,
}

pub Standing is Json

pub fn of(policy: Policy, rider: Str, take places: List<Place>, now: Moment) -> Standing {
  strikes = places.filter_map(place => place.strike(policy)).filter(strike => strike.lapses > now)
  allowed = privileges.at(policy, strikes.map(strike => strike.lapses), now)
  Standing {
    rider,
    strikes,
    affected: places.filter_map(place => place.affected(allowed, now)),
    privileges: allowed,
    credits_spent: places.sum(place => Int(place.outcome.credits_spent)),
    credits_returned: places.sum(place => Int(place.outcome.credits_returned)),
    places,
  }
}

// The strike that this place gave, whether or not it still counts.
pub fn Place.strike(self, policy: Policy) -> Strike? {
  if not @outcome.verdict.is_strike() { return none }
  lapses = @ends + policy.strike_days * 24h
  Strike { class: @class, starts: @starts, verdict: @outcome.verdict, lapses }
}

fn Place.affected(self, allowed: Privileges, now: Moment) -> AffectedBooking? {
  if @outcome.verdict is not :booked { return none }
  within_reach_from = try allowed.out_of_reach_until(@starts, now)
  AffectedBooking { class: @class, starts: @starts, within_reach_from }
}

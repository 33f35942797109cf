// Importing the library by its name shows only what another program would see. These tests use each
// thing that SPEC.md and README.md offer such a program.
import json
import strikes { Event, Plan, Policy, Rung }
import zone { Zone }

fn day(number: Int) -> Moment { Moment.epoch() + number * 24h }

fn terms() -> Policy {
  Policy {
    late_minutes: 720,
    strike_days: 30,
    horizon_days: 14,
    ladder: [Rung { strikes: 1, horizon_days: 7 }],
  }
}

fn schedule(name: Str, on: Int) -> Event {
  plan = Plan { starts: day(on), ends: day(on) + 1h, bikes: 1 }
  Event { at: day(0), class: name, change: :scheduled(plan) }
}

fn act(at: Moment, action: strikes.Action, name: Str) -> Event {
  Event { at, class: name, change: :place("ann", action) }
}

test "a caller can build the inputs as values, and read each part of a standing" {
  events: List<Event> = [
    schedule("soon", 1),
    schedule("later", 12),
    act(day(0), :booked, "soon"),
    act(day(0), :booked, "later"),
    act(day(1) - 1h, :canceled, "soon"),
  ]

  [ann] = strikes.replay(terms(), events, day(2)) else panic("there's one rider")
  lapses = day(31) + 1h
  expect ann.strikes
    == [strikes.Strike { class: "soon", starts: day(1), verdict: :left_empty, lapses }]
  expect ann.privileges == strikes.Privileges {
    horizon_days: 7,
    recovery: [strikes.Step { from: lapses, horizon_days: 14 }],
    full_from: lapses,
  }

  expect ann.affected
    == [strikes.AffectedBooking { class: "later", starts: day(12), within_reach_from: day(5) }]
  expect ann.places.map(place => place.outcome.is_strike()) == [true, false]
  expect ann.credits_spent == 2 and ann.credits_returned == 0
  expect json.decode<strikes.Standing>(json.encode(ann)) == ann
  expect strikes.explain(terms(), ann, Zone.new_utc()).lines()[0]
    == "ann has 1 strike, and may book 7 days ahead instead of 14."
}

test "a caller can waive a period, take one class out of it, and see which strike is left" {
  illness = strikes.Period { from: day(1), until: day(3) }
  waiver = strikes.Waiver { reason: "flu", refund: true }
  events: List<Event> = [
    schedule("first", 1),
    schedule("second", 2),
    act(day(0), :booked, "first"),
    act(day(0), :booked, "second"),
    Event { at: day(4), class: none, change: :waived("ann", waiver, illness) },
    Event { at: day(4), class: "second", change: :waiver_withdrawn("ann", none) },
  ]

  [ann] = strikes.replay(terms(), events, day(4)) else panic("there's one rider")
  expect ann.places.map(place => place.outcome.waiver) == ["flu", none]
  expect ann.places.map(place => place.outcome.is_strike()) == [false, true]
  expect ann.strikes.map(strike => strike.class) == ["second"] and ann.credits_returned == 1
  expect json.decode<strikes.Standing>(json.encode(ann)) == ann
}

test "a verdict's is_strike is true of a waived place too, and an outcome's isn't" {
  events: List<Event> = [
    schedule("soon", 1),
    schedule("later", 12),
    act(day(0), :booked, "soon"),
    act(day(0), :booked, "later"),
    act(day(1) - 1h, :canceled, "soon"),
    Event {
      at: day(2),
      class: "soon",
      change: :waived("ann", strikes.Waiver { reason: "flu" }, none),
    },
  ]

  [ann] = strikes.replay(terms(), events, day(2)) else panic("there's one rider")
  expect ann.places.map(place => place.outcome.verdict.is_strike()) == [true, false]
  expect ann.places.map(place => place.outcome.is_strike()) == [false, false]
}

test "a caller can add a bike and take it away, and see whom that forgives" {
  events: List<Event> = [
    schedule("soon", 1),
    act(day(0), :booked, "soon"),
    Event { at: day(0), class: "soon", change: :bikes_changed(2) },
    Event { at: day(0), class: "soon", change: :place("bo", :booked) },
    act(day(1) - 1h, :canceled, "soon"),
    Event { at: day(1), class: "soon", change: :bikes_changed(1) },
  ]

  [ann, bo] = strikes.replay(terms(), events, day(2)) else panic("there are two riders")
  expect ann.places[0].outcome.verdict == :bike_removed and ann.strikes.is_empty()
  expect bo.places[0].outcome.verdict == :no_show
  expect json.decode<strikes.Standing>(json.encode(ann)) == ann
}

test "a caller can parse the inputs" {
  booking = `{"at":"1970-01-01T00:00:00Z","event":"booked","class":"soon","rider":"ann"}`
  expect strikes.parse_history("\n{booking}")
    == strikes.History { events: [act(day(0), :booked, "soon")], lines: [2] }
  expect strikes.parse_policy(json.encode(terms())) == terms()
}

test "a caller can tell what was wrong" {
  expect strikes.parse_policy("[") fails json.Error { .. }
  expect strikes.parse_history("\n[") fails strikes.BadLine { line: 2, .. }
  problem: strikes.Problem = :refused(strikes.Refusal.no_place)
  expect strikes.replay(
    terms(),
    [schedule("soon", 1), act(day(0), :canceled, "soon")],
    day(0),
  ) fails strikes.BadEvent { index: 1, problem }
  expect problem.message() == "the rider has no place to cancel"
}

test "a caller is told of a check-in that's too early" {
  events = [schedule("later", 7), act(day(1), :arrived, "later")]
  expect strikes.replay(terms(), events, day(2)) fails strikes.BadEvent { index: 1, .. }
}

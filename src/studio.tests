import ./class { Action, Plan }
import ./coverage { Period }
import ./samples { hour, terms }
import ./waivers { Waiver }

fn schedule(name: Str, starts: Int) -> Event {
  plan = Plan { starts: hour(starts), ends: hour(starts + 1), bikes: 1 }
  Event { at: hour(0), class: name, change: :scheduled(plan) }
}

fn act(at: Int, rider: Str, action: Action, name: Str) -> Event {
  Event { at: hour(at), class: name, change: :place(rider, action) }
}

fn waive(at: Int, rider: Str, name: Str, reason: Str = "flu", refund: Bool = false) -> Event {
  Event { at: hour(at), class: name, change: :waived(rider, Waiver { reason, refund }, none) }
}

fn withdraw(at: Int, rider: Str, name: Str) -> Event {
  Event { at: hour(at), class: name, change: :waiver_withdrawn(rider, none) }
}

// Zoe cancels late on Monday and stays away on Tuesday. The events are grouped by class, not time.
fn week() -> List<Event> {
  [
    schedule("later", 300),
    act(1, "zoe", :booked, "later"),
    schedule("tue", 48),
    act(3, "zoe", :booked, "tue"),
    act(40, "abe", :offered, "tue"),
    schedule("mon", 24),
    act(20, "zoe", :canceled, "mon"),
    act(2, "zoe", :booked, "mon"),
  ]
}

test "strikes from several classes shorten the horizon, and affect a booking" {
  [abe, zoe] = replay(terms(), week(), hour(49)) else panic("there are two riders")
  expect abe.rider == "abe" and abe.strikes.is_empty() and abe.privileges.horizon_days == 14
  expect zoe.places.map(each => each.class) == ["mon", "tue", "later"]
  expect zoe.strikes.map(each => each.verdict) == [:left_empty, :no_show]
  expect zoe.privileges.horizon_days == 7 and zoe.privileges.full_from == hour(25 + 30 * 24)
  expect zoe.affected.map(each => (each.class, each.within_reach_from)) == [("later", hour(132))]
}

test "events after the moment asked about are left out" {
  expect replay(terms(), week(), hour(19))[0].places[0].outcome.verdict == :booked
  expect replay(terms(), week(), hour(20))[0].places[0].outcome.verdict == :awaiting_replacement
  expect replay(terms(), week(), hour(-1)).is_empty() and replay(terms(), [], hour(0)).is_empty()
}

test "an event a microsecond after the moment asked about is left out" {
  expect replay(terms(), week(), hour(20) - 1us)[0].places[0].outcome.verdict == :booked
  cancellation = Event { at: hour(5) + 1us, class: "tue", change: :place("zoe", :canceled) }
  expect replay(terms(), week() + [cancellation], hour(5)) == replay(terms(), week(), hour(5))
}

test "the earlier of two cancellations is excused, however close, and a tie goes to the first" {
  (gap, excused) = each((1us, "zoe"), (59s, "zoe"), (0s, "abe"))
  plan = Plan { starts: hour(24), ends: hour(25), bikes: 2 }
  events: List<Event> = [
    Event { at: hour(0), class: "mon", change: :scheduled(plan) },
    act(1, "abe", :booked, "mon"),
    act(1, "zoe", :booked, "mon"),
    Event { ..act(20, "abe", :canceled, "mon"), at: hour(20) + gap },
    Event { ..act(20, "max", :arrived, "mon"), at: hour(20) + gap },
    act(20, "zoe", :canceled, "mon"),
  ]

  standings = replay(terms(), events, hour(25))
  forgiven = standings.filter(each => each.places[0].outcome.verdict == :replaced("max"))
  expect forgiven.map(each => each.rider) == [excused]
}

test "a rider's classes are listed by their starts, even if an earlier one ends later" {
  plan = Plan { starts: hour(23), ends: hour(26), bikes: 1 }
  events = week() + [
    Event { at: hour(0), class: "long", change: :scheduled(plan) },
    act(1, "zoe", :booked, "long"),
  ]
  zoe = replay(terms(), events, hour(49))[1]
  expect zoe.places.map(each => each.class) == ["long", "mon", "tue", "later"]
  expect zoe.strikes.map(each => each.class) == ["long", "mon", "tue"]
  expect zoe.privileges.full_from == hour(26 + 30 * 24)
}

test "canceling a class afterward takes its strike away" {
  events = week() + [Event { at: hour(60), class: "mon", change: :called_off }]
  expect replay(terms(), events, hour(59))[1].privileges.horizon_days == 7
  zoe = replay(terms(), events, hour(60))[1]
  expect zoe.privileges.horizon_days == 14 and zoe.affected.is_empty() and zoe.credits_returned == 1
}

test "a replacement in one class excuses nothing in another" {
  events = week() + [schedule("twin", 24), act(21, "abe", :booked, "twin")]
  expect replay(terms(), events, hour(49))[1].strikes.size == 2
}

test "an impossible event is named by its position in the list" {
  (event, problem) = each(
    (schedule("mon", 99), Problem.scheduled_twice),
    (act(5, "abe", :booked, "sun"), Problem.unknown_class),
    (Event { at: hour(5), class: "sun", change: :called_off }, Problem.unknown_class),
    (act(5, "abe", :booked, "mon"), Problem.refused(:full)),
    (waive(5, "zoe", "sun"), Problem.unknown_class),
    (waive(5, "zoey", "mon"), Problem.not_in_class),
    (waive(39, "abe", "tue"), Problem.not_in_class),
    (waive(41, "abe", "mon"), Problem.not_in_class),
    (withdraw(5, "zoe", "sun"), Problem.unknown_class),
    (withdraw(41, "abe", "mon"), Problem.not_in_class),
  )

  expect replay(terms(), week() + [event], hour(49)) fails BadEvent { index: 8, problem }
}

test "a waiver takes a strike away from when it's entered, and the horizon follows" {
  events = week() + [waive(60, "zoe", "mon")]
  expect replay(terms(), events, hour(60) - 1us) == replay(terms(), week(), hour(60) - 1us)
  zoe = replay(terms(), events, hour(60))[1]
  expect zoe.strikes.map(each => each.class) == ["tue"] and zoe.credits_returned == 0
  expect zoe.privileges.horizon_days == 14 and zoe.affected.is_empty()
}

test "a refund waits for the end of the class, and outlasts the strike" {
  early = week() + [waive(4, "zoe", "tue", refund: true)]
  expect replay(terms(), early, hour(49) - 1us)[1].credits_returned == 0
  expect replay(terms(), early, hour(49))[1].credits_returned == 1
  late = week() + [waive(9000, "zoe", "tue", refund: true)]
  expect replay(terms(), late, hour(9000))[1].credits_returned == 1
}

test "the latest waiver gives the reason, and any gives the refund, once" {
  events = week() + [
    waive(61, "zoe", "mon", "knee", refund: true),
    waive(61, "zoe", "mon", "snow"),
    waive(60, "zoe", "mon", "flu", refund: each(false, true)),
  ]

  told = replay(terms(), events, hour(61))[1].places[0].outcome
  expect told.waiver == "snow" and told.credits_returned == 1
}

test "a waiver for a place that's settled some other way changes nothing" {
  (settled, rider, name) = each(
    (act(22, "max", :booked, "mon"), "zoe", "mon"),
    (act(41, "abe", :canceled, "tue"), "abe", "tue"),
    (act(70, "zoe", :arrived, "tue"), "zoe", "tue"),
    (Event { at: hour(50), class: "tue", change: :called_off }, "zoe", "tue"),
  )

  events = week() + [settled]
  waiver = waive(each(41, 60, 80), rider, name, refund: true)
  expect replay(terms(), events + [waiver], hour(80)) == replay(terms(), events, hour(80))
}

test "a withdrawal puts back the strike and the charge as they were, even if it's needless" {
  waiver = waive(60, "zoe", "mon", refund: true)
  events = week()
    + List.filled(each(0, 1, 2), waiver)
    + List.filled(each(1, 2), withdraw(each(60, 70), "zoe", "mon"))
  expect replay(terms(), events, hour(70)) == replay(terms(), week(), hour(70))
}

test "a waiver after a withdrawal counts again, without the earlier refund" {
  again = waive(61, "zoe", "mon", "knee")
  events = week() + [waive(60, "zoe", "mon", refund: true), withdraw(61, "zoe", "mon"), again]
  told = replay(terms(), events, hour(61))[1].places[0].outcome
  expect told.waiver == "knee" and told.credits_returned == 0
}

test "a period needs a rider who has had a place or an offer by then, in any class" {
  period = Period { from: hour(500), until: hour(600) }
  (rider, at, is_known) =
    each(("abe", 40, true), ("abe", 39, false), ("max", 70, false), ("sam", 70, false))
  change: history.Change =
    each(:waived(rider, Waiver { reason: "flu" }, period), :waiver_withdrawn(rider, period))

  // Neither stranger's event is refused, but neither gets them a place.
  others = week() + [
    act(50, "max", :accepted, "mon"),
    Event { at: hour(50), class: "tue", change: :called_off },
    act(51, "sam", :canceled, "tue"),
  ]

  events = others + [Event { at: hour(at), class: none, change }]
  if is_known {
    expect replay(terms(), events, hour(70)) == replay(terms(), others, hour(70))
  } else {
    expect replay(terms(), events, hour(70)) fails BadEvent { index: 11, problem: :unknown_rider }
  }
}

test "a waiver at the moment of its booking has to be given after it" {
  (booking, waiver) = (act(5, "abe", :booked, "twin"), waive(5, "abe", "twin"))
  events = [schedule("twin", 24), booking, waiver]
  expect replay(terms(), events, hour(25))[0].strikes.is_empty()
  expect replay(terms(), events.reversed(), hour(25)) fails BadEvent {
    index: 0,
    problem: :not_in_class,
  }
}

type Crowd = Int where 1 <= it <= 60

// The model has only four riders, so this is what tries a class of a real size.
test "a crowd of replacements excuses the earliest of a crowd" (bikes: Crowd, newcomers: Crowd) {
  plan = Plan { starts: hour(24), ends: hour(25), bikes }
  var events: List<Event> = [Event { at: hour(0), class: "mon", change: :scheduled(plan) }]
  for seat in 0..bikes {
    // They cancel in pairs, a minute apart, and those who booked last go first.
    at = hour(20) - (seat / 2) * 1m
    events.push(act(1, "old {seat}", :booked, "mon"))
    events.push(Event { at, class: "mon", change: :place("old {seat}", :canceled) })
  }

  // The newcomers walk in, either while the class is still full or after the cancellations.
  arrives = each(18, 21)
  for turn in 0..newcomers { events.push(act(arrives, "new {turn}", :arrived, "mon")) }
  standings = replay(terms(), events, hour(25))
  expect standings.size == bikes + newcomers
  for turn, seat in List.filled_by(bikes, seat => seat).sorted_by(seat => (-(seat / 2), seat)) {
    found = standings.first_where(each => each.rider == "old {seat}") else panic("they booked")
    is_excused = turn < newcomers
    expect found.places.map(each => each.outcome.verdict)
      == [if is_excused { :replaced("new {turn}") } else { :left_empty }]
    expect found.strikes.size == Int(not is_excused) and found.credits_returned == Int(is_excused)
  }
}

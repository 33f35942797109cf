// The terms that the claims of `replay` are written in. None of this runs.
part of studio

// A class is what its own events make of it, taken in this order. It's none until it's scheduled.
spec fn class_after(policy: Policy, events: [Event], order: [Int], name: Str) -> Class? {
  event = try events.get(try order.last())
  before = class_after(policy, events, order[..order.size - 1], name)
  if event.class == name { changed(before, policy, event) } else { before }
}

spec fn changed(before: Class?, policy: Policy, event: Event) -> Class? {
  match event.change {
    :scheduled(plan) => Class.new(plan)
    :place(rider, action) => (try before).after_record(policy, event.at, rider, action)
    :called_off => (try before).after_call_off()
    :bikes_changed(bikes) => (try before).after_change_bikes(event.at, bikes)
    :waived(_, _, _) | :waiver_withdrawn(_, _) => before
  }
}

// How many bikes these events leave a class with, if it ends at `ends` and the studio doesn't
// cancel it. This reads just the events, and not what a Class makes of them.
spec fn bikes_after(events: [Event], order: [Int], name: Str, ends: Moment) -> Int {
  last = order.last() else return 0
  event = events.get(last) else return 0
  match event.change {
    :scheduled(plan) if event.class == name => plan.bikes
    :bikes_changed(bikes) if event.class == name and event.at < ends => bikes
    else => bikes_after(events, order[..order.size - 1], name, ends)
  }
}

// Each of these events comes after a class's start, and none schedules it a second time.
spec fn are_after_start(events: [Event], order: [Int], name: Str, starts: Moment) -> Bool {
  every index in order {
    events.get(index) is some(event)
      and event.at > starts
      and (event.class != name or event.change is not :scheduled(_))
  }
}

// Why an event can't have happened to its class, or none if it can.
spec fn problem_with(before: Class?, policy: Policy, event: Event) -> Problem? {
  found = before else return if event.change is :scheduled(_) { none } else { :unknown_class }
  match event.change {
    :scheduled(_) => :scheduled_twice
    :place(rider, action) => :refused(try found.refusal(policy, event.at, rider, action))
    :called_off | :bikes_changed(_) => none
    :waived(rider, _, _) | :waiver_withdrawn(rider, _) => {
      if found.has_had_place_or_offer(rider) { none } else { :not_in_class }
    }
  }
}

spec fn problem_at(policy: Policy, events: [Event], order: [Int], turn: Int) -> Problem? {
  event = try events.get(try order.get(turn))
  if event.class is some(name) {
    return problem_with(class_after(policy, events, order[..turn], name), policy, event)
  }

  is_known = event.change is :waived(rider, _, _) | :waiver_withdrawn(rider, _)
    and has_taken_part(events, order[..turn], rider)
  if is_known { none } else { :unknown_rider }
}

// Whether one of these events gave the rider a place or an offer, in any class.
spec fn has_taken_part(events: [Event], order: [Int], rider: Str) -> Bool {
  any index in order {
    events.get(index) is some(event)
      and event.change is :place(who, :booked | :offered | :arrived)
      and who == rider
  }
}

// The first `turns` events of this order can all have happened.
spec fn is_possible(policy: Policy, events: [Event], order: [Int], turns: Int) -> Bool {
  every turn in 0..turns { problem_at(policy, events, order, turn) is none }
}

spec fn is_first_problem(bad: BadEvent, policy: Policy, events: [Event], order: [Int]) -> Bool {
  any turn, index in order {
    index == bad.index
      and problem_at(policy, events, order, turn) == bad.problem
      and is_possible(policy, events, order, turn)
  }
}

// Whether a waiver or a withdrawal is for this class, or for a period that it starts in.
spec fn covers(event: Event, name: Str, starts: Moment) -> Bool {
  event.class == name
    or event.change is :waived(_, _, some(period)) | :waiver_withdrawn(_, some(period))
      and period.from <= starts < period.until
}

// What a rider's own waivers and withdrawals, taken in this order, leave in force for a class.
spec fn waiver_after(
  events: [Event],
  order: [Int],
  rider: Str,
  name: Str,
  starts: Moment,
) -> Waiver? {
  event = try events.get(try order.last())
  before = waiver_after(events, order[..order.size - 1], rider, name, starts)
  if not covers(event, name, starts) { return before }
  match event.change {
    :waived(who, waiver, _) if who == rider => waivers.joined(before, waiver)
    :waiver_withdrawn(who, _) if who == rider => none
    else => before
  }
}

// A rider's places in a class, given all its outcomes and the rider's waiver.
spec fn own_places(
  rider: Str,
  name: Text,
  plan: Plan,
  outcomes: [Outcome],
  waiver: Waiver?,
) -> [Place] {
  outcomes.filter(outcome => outcome.rider == rider).map(outcome => {
    Place {
      class: name,
      starts: plan.starts,
      ends: plan.ends,
      outcome: waivers.applied(waiver, outcome),
    }
  })
}

// The same, as a history leaves them.
spec fn places_after(
  policy: Policy,
  events: [Event],
  order: [Int],
  name: Text,
  rider: Str,
  now: Moment,
) -> [Place] {
  found = class_after(policy, events, order, name) else return []
  waiver = waiver_after(events, order, rider, name, found.plan.starts)
  own_places(rider, name, found.plan, found.outcomes(now), waiver)
}

spec fn has_places(told: Standing, name: Text, places: [Place]) -> Bool {
  is_permutation(told.places.filter(place => place.class == name), places)
}

// Riders are in order of name, and each has some places, in order of their starts.
spec fn is_in_order(all: [Standing]) -> Bool {
  every index in 1..all.size { all[index - 1].rider < all[index].rider } and every each in all {
    each.places.size > 0 and each.places.map(place => place.starts).is_sorted()
  }
}

// Whether the rider agreed by this event to take a bike, in a class that starts at `starts`.
spec fn commits(event: Event, policy: Policy, rider: Str, starts: Moment) -> Bool {
  event.change is :place(who, action)
    and who == rider
    and (action is :booked | :accepted | :arrived
      or action is :offered and not policy.is_last_minute(starts - event.at))
}

// Whether a place is as it has to be after this event in its class, whatever else has happened.
spec fn honors(place: Place, event: Event) -> Bool {
  told = place.outcome
  match event.change {
    :scheduled(plan) => place.starts == plan.starts
      and place.ends == plan.ends
      and (told.credits_spent == 0 or told.credits_spent == plan.credits)
    :called_off =>
      told.credits_returned == told.credits_spent and not told.verdict.is_strike_unless_waived()
    :place(rider, :arrived) => place.starts - event.at <= 12h
      and (told.rider != rider or not told.verdict.is_strike_unless_waived())
    :place(_, _) | :bikes_changed(_) | :waived(_, _, _) | :waiver_withdrawn(_, _) => true
  }
}

// Counts a class's places across all the standings.
spec fn tally(all: [Standing], name: Str, is_wanted: fn(Outcome) -> Bool) -> Int {
  all.sum(each => each.places.count(place => place.class == name and is_wanted(place.outcome)))
}

// No more late cancellations get strikes than there were empty bikes.
spec fn strikes_fit(all: [Standing], name: Str, bikes: Int) -> Bool {
  tally(all, name, told => told.verdict is :left_empty)
    <= max(bikes - tally(all, name, told => told.verdict is :rode), 0)
}

// A rider is named as a replacement no more often than they took a bike.
spec fn excuses_fit(all: [Standing], name: Str, rider: Text) -> Bool {
  tally(all, name, told => told.verdict == :replaced(rider))
    <= tally(all, name, told => told.is_taken_by(rider))
}

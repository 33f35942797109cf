// What carries the rules of one class to the standings.
part of studio

// What a class still shows of an event, whatever came after it.
spec fn shows(class: Class, event: Event) -> Bool {
  match event.change {
    :scheduled(plan) => class.plan == plan
    :called_off => class.is_called_off
    :place(rider, action) =>
      action is not :arrived or class.has_arrived(rider) and class.plan.starts - event.at <= 12h
    :bikes_changed(_) | :waived(_, _, _) | :waiver_withdrawn(_, _) => true
  }
}

spec fn are_kept(classes: Map<Text, Class>, events: [Event], order: [Int]) -> Bool {
  every index in order {
    events.get(index) is some(event)
      and if event.class is some(name) { classes.get(name) is some(found) and shows(found, event) }
  }
}

// Each bike that a rider answers for was agreed to by one of these events.
spec fn are_agreed(
  classes: Map<Text, Class>,
  policy: Policy,
  events: [Event],
  order: [Int],
) -> Bool {
  every name: Text {
    every rider: Text {
      if classes.get(name) is some(found) and found.bikes_owed(rider) > 0 {
        any index in order {
          events.get(index) is some(event)
            and event.class == name
            and commits(event, policy, rider, found.plan.starts)
        }
      }
    }
  }
}

spec fn are_in_force(waived: Waivers, events: [Event], order: [Int]) -> Bool {
  every rider: Text {
    every name: Text {
      every starts: Moment {
        waived.in_force(rider, name, starts) == waiver_after(events, order, rider, name, starts)
      }
    }
  }
}

spec fn waived_places(
  rider: Str,
  name: Text,
  plan: Plan,
  outcomes: [Outcome],
  waived: Waivers,
) -> [Place] {
  own_places(rider, name, plan, outcomes, waived.in_force(rider, name, plan.starts))
}

spec fn places_in(class: Class?, waived: Waivers, name: Text, rider: Str, now: Moment) -> [Place] {
  found = class else return []
  waived_places(rider, name, found.plan, found.outcomes(now), waived)
}

spec fn has_places_in(
  told: Standing,
  class: Class?,
  waived: Waivers,
  name: Text,
  now: Moment,
) -> Bool {
  has_places(told, name, places_in(class, waived, name, told.rider, now))
}

// Whether a test of an outcome gives the same answer with any waiver.
spec fn ignores_waivers(is_wanted: fn(Outcome) -> Bool) -> Bool {
  every waiver: Waiver? {
    every outcome: Outcome {
      is_wanted(waivers.applied(waiver, outcome)) == is_wanted(outcome)
    }
  }
}

// What holds of any of this rider's places in the class.
spec fn is_from(place: Place, class: Class, rider: Str, now: Moment) -> Bool {
  told = place.outcome
  told.rider == rider
    and place.starts == class.plan.starts
    and place.ends == class.plan.ends
    and (told.credits_spent == 0 or told.credits_spent == class.plan.credits)
    and told.credits_returned <= told.credits_spent
    and (not class.is_called_off or told.credits_returned == told.credits_spent)
    and (told.verdict is not :rode or class.has_arrived(rider))
    and if told.verdict.is_strike_unless_waived() {
      not class.is_called_off
        and class.plan.ends <= now
        and not class.has_arrived(rider)
        and class.bikes_owed(rider) > 0
    }
}

proof fn place_is_from(told: Standing, place: Place, class: Class?, waived: Waivers, now: Moment) {
  require told.places.has(place), has_places_in(told, class, waived, place.class, now)
  require if class is some(found) { found.outcomes(now) returns _ }

  claim class is some(found) and is_from(place, found, told.rider, now)

  // The place is one of the class's outcomes, with any waiver applied.
  prove class is some(found) and any outcome in found.outcomes(now) {
    outcome.rider == told.rider
      and place.outcome
        == waivers.applied(waived.in_force(told.rider, place.class, found.plan.starts), outcome)
  }
}

// A rider's places in a class can be counted among its outcomes.
proof fn count_in_class(
  places: [Place],
  rider: Str,
  name: Text,
  plan: Plan,
  outcomes: [Outcome],
  waived: Waivers,
  is_wanted: fn(Outcome) -> Bool,
) {
  spec listed = places.filter(place => place.class == name)
  spec own = waived_places(rider, name, plan, outcomes, waived)

  require is_permutation(listed, own), ignores_waivers(is_wanted)

  claim places.count(place => place.class == name and is_wanted(place.outcome))
    == outcomes.count(outcome => outcome.rider == rider and is_wanted(outcome))

  prove places.count(place => place.class == name and is_wanted(place.outcome))
    == listed.count(place => is_wanted(place.outcome))
}

proof fn one_strike(told: Standing, class: Class?, waived: Waivers, name: Text, now: Moment) {
  require has_places_in(told, class, waived, name, now)
  require if class is some(found) { found.outcomes(now) returns _ }

  claim told.places.count(
    place => place.class == name and place.outcome.verdict.is_strike_unless_waived()
  ) <= 1

  if class is some(found) {
    count_in_class(
      told.places,
      told.rider,
      name,
      found.plan,
      found.outcomes(now),
      waived,
      outcome => outcome.verdict.is_strike_unless_waived(),
    )
    prove found.bikes_owed(told.rider) <= 1
  }
}

// The standings count the outcomes of the riders that they're about.
proof fn tally_is_count(
  all: [Standing],
  name: Text,
  plan: Plan,
  outcomes: [Outcome],
  waived: Waivers,
  is_wanted: fn(Outcome) -> Bool,
) {
  require all.all_distinct(each => each.rider), ignores_waivers(is_wanted)
  require every each in all {
    is_permutation(
      each.places.filter(place => place.class == name),
      waived_places(each.rider, name, plan, outcomes, waived),
    )
  }

  claim tally(all, name, is_wanted) == outcomes.count(
    outcome => all.any(each => each.rider == outcome.rider) and is_wanted(outcome)
  )

  last = all.last() else return
  others = all[..all.size - 1]
  tally_is_count(others, name, plan, outcomes, waived, is_wanted)
  count_in_class(last.places, last.rider, name, plan, outcomes, waived, is_wanted)
}

// Each outcome of a class is in exactly one standing.
proof fn whole_tally(
  all: [Standing],
  name: Text,
  plan: Plan,
  outcomes: [Outcome],
  waived: Waivers,
  is_wanted: fn(Outcome) -> Bool,
) {
  require all.all_distinct(each => each.rider), ignores_waivers(is_wanted)
  require every each in all {
    is_permutation(
      each.places.filter(place => place.class == name),
      waived_places(each.rider, name, plan, outcomes, waived),
    )
  }

  require every outcome in outcomes { all.any(each => each.rider == outcome.rider) }

  claim tally(all, name, is_wanted) == outcomes.count(is_wanted)

  tally_is_count(all, name, plan, outcomes, waived, is_wanted)
}

proof fn tallies_fit(
  all: [Standing],
  class: Class,
  bikes: Int,
  waived: Waivers,
  name: Text,
  now: Moment,
) {
  require class.outcomes(now) returns _, is_in_order(all)
  require class.is_called_off or class.bikes == bikes
  require every each in all { has_places_in(each, class, waived, name, now) }
  require every rider: Text {
    places_in(class, waived, name, rider, now).is_empty() or all.any(each => each.rider == rider)
  }

  claim strikes_fit(all, name, bikes)
  claim every rider: Text { excuses_fit(all, name, rider) }

  outcomes = class.outcomes(now)
  prove every outcome in outcomes { all.any(each => each.rider == outcome.rider) } by {
    prove not places_in(class, waived, name, outcome.rider, now).is_empty()
  }

  whole_tally(all, name, class.plan, outcomes, waived, told => told.verdict is :left_empty)
  whole_tally(all, name, class.plan, outcomes, waived, told => told.verdict is :rode)
  prove every rider: Text { excuses_fit(all, name, rider) } by {
    whole_tally(all, name, class.plan, outcomes, waived, told => told.verdict == :replaced(rider))
    whole_tally(all, name, class.plan, outcomes, waived, told => told.is_taken_by(rider))
  }
}

proof fn bikes_follow_events(policy: Policy, events: [Event], order: [Int], name: Text) {
  claim if class_after(policy, events, order, name) is some(found) {
    found.is_called_off or found.bikes == bikes_after(events, order, name, found.plan.ends)
  }

  if order.size > 0 {
    bikes_follow_events(policy, events, order[..order.size - 1], name)
  }
}

proof fn stays_balanced(policy: Policy, events: [Event], order: [Int], name: Text) {
  require every event in events { event.class != name or event.change is not :bikes_changed(_) }

  claim if class_after(policy, events, order, name) is some(found) { found.is_balanced() }

  if order.size > 0 {
    stays_balanced(policy, events, order[..order.size - 1], name)
  }
}

proof fn check_ins_are_near(
  policy: Policy,
  events: [Event],
  order: [Int],
  name: Text,
  now: Moment,
) {
  require every index in order { events.get(index) is some(event) and event.at <= now }

  claim if class_after(policy, events, order, name) is some(found) {
    every rider: Text {
      not found.has_arrived(rider) or found.plan.starts - now <= 12h
    }
  }

  if order.size > 0 {
    check_ins_are_near(policy, events, order[..order.size - 1], name, now)
  }
}

proof fn stays_clear(
  policy: Policy,
  events: [Event],
  earlier: [Int],
  later: [Int],
  name: Text,
  before: Class,
  rider: Str,
) {
  require identical(class_after(policy, events, earlier, name), before)
  require before.is_clear(rider), are_after_start(events, later, name, before.plan.starts)

  claim if class_after(policy, events, earlier + later, name) is some(after) {
    after.plan.starts == before.plan.starts
      and after.places_paid(rider) >= before.places_paid(rider)
      and (after.places_paid(rider) > before.places_paid(rider) or after.is_clear(rider))
  }

  last = later.last() else return
  event = events.get(last) else return
  others = later[..later.size - 1]
  stays_clear(policy, events, earlier, others, name, before, rider)
  found = class_after(policy, events, earlier + others, name) else return
  if event.change is :place(who, action) {
    class.action_keeps_clear(found, policy, event.at, who, action, rider)
  } else if event.change is :bikes_changed(bikes) {
    class.change_keeps_clear(found, event.at, bikes, rider)
  }
}

proof fn class_ignores_ruling(
  policy: Policy,
  events: [Event],
  earlier: [Int],
  index: Int,
  later: [Int],
  name: Text,
) {
  require 0 <= index < events.size, events[index].change.is_ruling()

  claim identical(
    class_after(policy, events, earlier + [index] + later, name),
    class_after(policy, events, earlier + later, name),
  )

  if later.size > 0 {
    class_ignores_ruling(policy, events, earlier, index, later[..later.size - 1], name)
  }
}

proof fn waiver_ignores_others(
  events: [Event],
  earlier: [Int],
  index: Int,
  later: [Int],
  rider: Str,
  name: Text,
  starts: Moment,
) {
  require 0 <= index < events.size
  require events[index].change is :waived(who, _, _) | :waiver_withdrawn(who, _) and who != rider

  claim waiver_after(events, earlier + [index] + later, rider, name, starts)
    == waiver_after(events, earlier + later, rider, name, starts)

  if later.size > 0 {
    waiver_ignores_others(events, earlier, index, later[..later.size - 1], rider, name, starts)
  }
}

proof fn waiver_only_adds(
  events: [Event],
  earlier: [Int],
  index: Int,
  later: [Int],
  rider: Str,
  name: Text,
  starts: Moment,
) {
  require 0 <= index < events.size, events[index].change is :waived(_, _, _)

  claim if waiver_after(events, earlier + later, rider, name, starts) is some(had) {
    waiver_after(events, earlier + [index] + later, rider, name, starts) is some(has)
      and (has.refund or not had.refund)
  }

  if later.size > 0 {
    waiver_only_adds(events, earlier, index, later[..later.size - 1], rider, name, starts)
  }
}

// The library's way in: replays a history, and returns every rider's standing.
part claims/studio, proofs/studio

import ./class { Class, Outcome, Plan, Refusal }
import ./history { Event }
import ./policy { Policy }
import ./standing { Place, Standing }
import ./waivers { Ruling, Waiver, Waivers }

pub type Problem = unknown_class | scheduled_twice | not_in_class | unknown_rider | refused(Refusal)

pub fn Problem.message(self) -> Str {
  match self {
    :unknown_class => "the class hasn't been scheduled yet"
    :scheduled_twice => "the class is already scheduled"
    :not_in_class => "the rider hasn't had a place or an offer in the class"
    :unknown_rider => "the rider hasn't had a place or an offer in any class"
    :refused(refusal) => refusal.message
  }
}

// An event that can't have happened. `index` is its position in the list that was given.
pub data BadEvent { index: Int, problem: Problem }

// Returns the standing at `now` of everyone who has had a place, in order of name.
//
// Events may be in any order, and those at the same moment keep theirs. Any after `now` are left
// out. A BadEvent stops the replay, since skipping it could give somebody a strike by mistake.
pub fn replay(policy: Policy, events: [Event], now: Moment) -> List<Standing> {
  spec order = timeline(events, now)

  // It stops at the first event that can't have happened, and otherwise succeeds.
  claim if fails bad { is_first_problem(bad, policy, events, order) }
  claim if succeeds { is_possible(policy, events, order, order.size) }

  // Everyone who has had a place has one standing, and nobody else has.
  claim if succeeds {
    every rider: Text {
      every name: Text {
        places_after(policy, events, order, name, rider, now).is_empty()
          or result.any(each => each.rider == rider)
      }
    }
  }

  claim if succeeds { is_in_order(result) }

  // It has just their own places in each class, with their own waivers, and all the rest of it
  // follows from those.
  claim if succeeds {
    every each in result {
      every name: Text {
        has_places(each, name, places_after(policy, events, order, name, each.rider, now))
      }
    }
  }

  claim if succeeds {
    every each in result { each.is_right(policy, now) }
  }

  // The rest are about harm, and compare what a rider is told with the events themselves.

  // Nobody gets a strike before a class ends, or for a bike that they never agreed to take.
  claim if succeeds {
    every each in result {
      every place in each.places {
        if place.outcome.verdict.is_strike_unless_waived() {
          place.ends <= now and any event in events {
            event.at <= now
              and event.class == place.class
              and commits(event, policy, each.rider, place.starts)
          }
        }
      }
    }
  }

  // Nobody is said to have ridden in a class that's still more than 12 hours away.
  claim if succeeds {
    every each in result {
      every place in each.places {
        if place.outcome.verdict is :rode { place.starts - now <= 12h }
      }
    }
  }

  // A class that the studio canceled costs nothing. A check-in rules out a strike, and none that's
  // believed was over 12 hours early.
  claim if succeeds {
    every each in result {
      every place in each.places {
        place.outcome.rider == each.rider and every event in events {
          if event.at <= now and event.class == place.class { honors(place, event) }
        }
      }
    }
  }

  // No place returns more credits than were spent on it.
  claim if succeeds {
    every each in result {
      every place in each.places {
        place.outcome.credits_returned <= place.outcome.credits_spent
      }
    }
  }

  // Nobody gets two strikes for one class.
  claim if succeeds {
    every each in result {
      every name: Text {
        each.places.count(
          place => place.class == name and place.outcome.verdict.is_strike_unless_waived()
        ) <= 1
      }
    }
  }

  // Taken together, the riders of a class get neither too many strikes nor too many excuses.
  claim if succeeds {
    every event in events {
      if event.at <= now and event.change is :scheduled(plan) and event.class is some(name) {
        strikes_fit(result, name, bikes_after(events, order, name, plan.ends))
          and every rider: Text { excuses_fit(result, name, rider) }
      }
    }
  }

  happened = timeline(events, now)
  classes = classes_after(policy, events, happened)
  waived = waivers_after(events, happened)
  all = standings(policy, classes, waived, now)
  prove every each in all {
    every place in each.places {
      classes.get(place.class) is some(found) and is_from(place, found, each.rider, now)
    }
  } by {
    place_is_from(each, place, classes.get(place.class), waived, now)
  }

  prove every name, found in classes {
    every rider: Text {
      not found.has_arrived(rider) or found.plan.starts - now <= 12h
    }
  } by {
    check_ins_are_near(policy, events, happened, name, now)
  }

  prove every each in all {
    every name: Text {
      each.places.count(
        place => place.class == name and place.outcome.verdict.is_strike_unless_waived()
      ) <= 1
    }
  } by {
    one_strike(each, classes.get(name), waived, name, now)
  }

  prove every name, found in classes {
    strikes_fit(all, name, bikes_after(events, happened, name, found.plan.ends))
      and every rider: Text { excuses_fit(all, name, rider) }
  } by {
    bikes_follow_events(policy, events, happened, name)
    tallies_fit(all, found, bikes_after(events, happened, name, found.plan.ends), waived, name, now)
  }

  all
}

// Wherever a waiver or a withdrawal comes in the order of events, other riders' places are as they
// would be without it. The rest of a standing follows from its places.
pub proof fn ruling_spares_others(
  policy: Policy,
  events: [Event],
  earlier: [Int],
  index: Int,
  later: [Int],
  name: Text,
  rider: Str,
  now: Moment,
) {
  require 0 <= index < events.size
  require events[index].change is :waived(who, _, _) | :waiver_withdrawn(who, _) and who != rider

  claim places_after(policy, events, earlier + [index] + later, name, rider, now)
    == places_after(policy, events, earlier + later, name, rider, now)

  class_ignores_ruling(policy, events, earlier, index, later, name)
  if class_after(policy, events, earlier + later, name) is some(found) {
    waiver_ignores_others(events, earlier, index, later, rider, name, found.plan.starts)
  }
}

// Wherever a waiver comes, and whatever follows it, it gives no place a strike, and costs no
// credit.
pub proof fn waiver_only_helps(
  policy: Policy,
  events: [Event],
  earlier: [Int],
  index: Int,
  later: [Int],
  name: Text,
  rider: Str,
  now: Moment,
) {
  require 0 <= index < events.size, events[index].change is :waived(_, _, _)

  spec waived = places_after(policy, events, earlier + [index] + later, name, rider, now)
  spec plain = places_after(policy, events, earlier + later, name, rider, now)

  claim waived.size == plain.size
  claim every at, place in waived {
    (not place.counts_on(policy, now) or plain[at].counts_on(policy, now))
      and place.outcome.credits_spent == plain[at].outcome.credits_spent
      and place.outcome.credits_returned >= plain[at].outcome.credits_returned
  }

  class_ignores_ruling(policy, events, earlier, index, later, name)
  if class_after(policy, events, earlier + later, name) is some(found) {
    waiver_only_adds(events, earlier, index, later, rider, name, found.plan.starts)
  }
}

// No event but a check-in takes a class past the bikes that the events before it have left it with.
pub proof fn never_overbooks(
  policy: Policy,
  events: [Event],
  earlier: [Int],
  index: Int,
  name: Text,
) {
  require 0 <= index < events.size, events[index].change is not :place(_, :arrived)

  claim if class_after(policy, events, earlier, name) is some(before)
      and class_after(policy, events, earlier + [index], name) is some(after) {
    after.rider_count()
      <= max(before.rider_count(), bikes_after(events, earlier, name, before.plan.ends))
  }

  bikes_follow_events(policy, events, earlier, name)
}

// In a class whose bikes were never changed, nobody is forgiven for a lost one.
pub proof fn removal_needs_change(
  policy: Policy,
  events: [Event],
  order: [Int],
  name: Text,
  now: Moment,
) {
  require every event in events { event.class != name or event.change is not :bikes_changed(_) }

  claim if class_after(policy, events, order, name) is some(found) {
    every told in found.outcomes(now) { told.verdict is not :bike_removed }
  }

  stays_balanced(policy, events, order, name)
}

// After a class's start, a late cancellation that has no free bike never becomes a strike. Whatever
// follows, its rider gets none for the class, unless they take a bike in it again.
pub proof fn lost_bike_stays_forgiven(
  policy: Policy,
  events: [Event],
  earlier: [Int],
  later: [Int],
  name: Text,
  before: Class,
  rider: Str,
  now: Moment,
) {
  require identical(class_after(policy, events, earlier, name), before)
  require before.has_no_bike_for(rider), are_after_start(events, later, name, before.plan.starts)

  claim if class_after(policy, events, earlier + later, name) is some(after)
      and after.places_paid(rider) <= before.places_paid(rider) {
    class.strikes_unless_waived(after.outcomes(now), rider) == 0
  }

  stays_clear(policy, events, earlier, later, name, before, rider)
}

// The positions of the events that have happened by `now`, in the order that they happened.
fn timeline(events: [Event], now: Moment) -> List<Int> {
  claim every index in result { 0 <= index < events.size and events[index].at <= now }
  claim every index, event in events { event.at > now or result.has(index) }
  claim every turn in 1..result.size {
    (earlier, later) = (result[turn - 1], result[turn])
    events[earlier].at < events[later].at
      or events[earlier].at == events[later].at and earlier < later
  }

  var indexes = List.filled_by(events.size, index => index)
  indexes.retain(index => events[index].at <= now)
  indexes.sort_by_int(index => events[index].at.micros())
  indexes
}

fn classes_after(policy: Policy, events: [Event], order: [Int]) -> Map<Text, Class> {
  proved require every index in order { 0 <= index < events.size }
  claim if fails bad { is_first_problem(bad, policy, events, order) }
  claim if succeeds { is_possible(policy, events, order, order.size) }
  claim if succeeds {
    every name: Text {
      identical(result.get(name), class_after(policy, events, order, name))
    }
  }

  claim if succeeds {
    are_kept(result, events, order) and are_agreed(result, policy, events, order)
  }

  var classes = Map<Text, Class>(), riders = Set<Text>()
  for turn, index in order {
    invariant are_kept(classes, events, order[..turn])
    invariant are_agreed(classes, policy, events, order[..turn])
    invariant every rider: Text {
      riders.has(rider) == has_taken_part(events, order[..turn], rider)
    }

    invariant is_possible(policy, events, order, turn)
    invariant every name: Text {
      identical(classes.get(name), class_after(policy, events, order[..turn], name))
    }

    event = events[index]
    if event.ruling() is some(ruling) {
      check_ruling(ruling, classes, riders) catch problem { fail BadEvent { index, problem } }
    } else if event.class is some(name) {
      apply(edit classes, policy, name, event) catch problem { fail BadEvent { index, problem } }
    }

    // A stranger's cancellation or acceptance may be let through, but gives them no place.
    if event.change is :place(rider, :booked | :offered | :arrived) { riders.add(rider) }
  }

  classes
}

// Fails if a waiver or a withdrawal can't have happened yet. `riders` has everyone who has had a
// place or an offer, in any class.
fn check_ruling(ruling: Ruling, classes: Map<Text, Class>, riders: Set<Text>) {
  match ruling.scope {
    :class(name) => {
      found = classes.get(name) else fail Problem.unknown_class
      if not found.knows(ruling.rider) { fail Problem.not_in_class }
    }
    :period(_) => if not riders.has(ruling.rider) { fail Problem.unknown_rider }
  }
}

fn apply(edit classes: Map<Text, Class>, policy: Policy, name: Text, event: Event) {
  proved require not event.change.is_ruling()

  spec before = (old classes).get(name)

  claim fails == (problem_with(before, policy, event) is not none)
  claim if fails problem { problem_with(before, policy, event) == problem }
  claim if succeeds { identical(classes.get(name), changed(before, policy, event)) }

  claim every other: Text {
    other == name or identical(classes.get(other), (old classes).get(other))
  }

  match event.change {
    :scheduled(plan) => {
      if classes.has(name) { fail Problem.scheduled_twice }
      classes[name] = Class.new(plan)
    }
    :place(rider, action) => {
      edit found = classes.get(name) else fail Problem.unknown_class
      found.record(policy, event.at, rider, action) catch refusal { fail Problem.refused(refusal) }
    }
    :called_off => {
      edit found = classes.get(name) else fail Problem.unknown_class
      found.call_off()
    }
    :bikes_changed(bikes) => {
      edit found = classes.get(name) else fail Problem.unknown_class
      found.change_bikes(event.at, bikes)
    }
    :waived(_, _, _) | :waiver_withdrawn(_, _) => {}  // These never come here.
  }
}

fn waivers_after(events: [Event], order: [Int]) -> Waivers {
  proved require every index in order { 0 <= index < events.size }
  claim are_in_force(result, events, order)

  var waived = Waivers.new()
  for turn, index in order {
    invariant are_in_force(waived, events, order[..turn])

    if events[index].ruling() is some(ruling) { waived.record(ruling) }
  }

  waived
}

fn add_places(
  edit by_rider: Map<Text, List<Place>>,
  waived: Waivers,
  name: Text,
  plan: Plan,
  take outcomes: List<Outcome>,
) {
  proved require every _, places in by_rider { places.size > 0 }
  claim every _, places in by_rider { places.size > 0 }
  claim every rider: Text {
    (by_rider.get(rider) else [])
      == ((old by_rider).get(rider) else [])
        + waived_places(rider, name, plan, old outcomes, waived)
  }

  for index, outcome in take outcomes {
    invariant every _, places in by_rider { places.size > 0 }
    invariant every rider: Text {
      (by_rider.get(rider) else [])
        == ((old by_rider).get(rider) else [])
          + waived_places(rider, name, plan, (old outcomes)[..index], waived)
    }

    edit places = by_rider.get_or_insert(outcome.rider, [])
    told = waivers.applied(waived.in_force(outcome.rider, name, plan.starts), outcome)
    places.push(Place { class: name, starts: plan.starts, ends: plan.ends, outcome: told })
  }
}

fn places_by_rider(
  classes: Map<Text, Class>,
  waived: Waivers,
  now: Moment,
) -> Map<Text, List<Place>> {
  claim every _, each in classes { each.outcomes(now) returns _ }
  claim every _, places in result { places.size > 0 }
  claim every rider: Text {
    every name: Text {
      (result.get(rider) else []).filter(place => place.class == name)
        == places_in(classes.get(name), waived, name, rider, now)
    }
  }

  var by_rider = Map<Text, List<Place>>()
  for name, each in classes {
    invariant every other, done in classes { _rest.has(other) or done.outcomes(now) returns _ }
    invariant every _, places in by_rider { places.size > 0 }
    invariant every rider: Text {
      every other: Text {
        (by_rider.get(rider) else []).filter(place => place.class == other)
          == if _rest.has(other) {
            []
          } else {
            places_in(classes.get(other), waived, other, rider, now)
          }
      }
    }

    add_places(edit by_rider, waived, name, each.plan, each.outcomes(now))
  }

  by_rider
}

fn standings(
  policy: Policy,
  classes: Map<Text, Class>,
  waived: Waivers,
  now: Moment,
) -> List<Standing> {
  claim every _, each in classes { each.outcomes(now) returns _ }
  claim is_in_order(result)
  claim every each in result { each.is_right(policy, now) }
  claim every each in result {
    every name: Text { has_places_in(each, classes.get(name), waived, name, now) }
  }

  claim every rider: Text {
    every name: Text {
      places_in(classes.get(name), waived, name, rider, now).is_empty()
        or result.any(each => each.rider == rider)
    }
  }

  var by_rider = places_by_rider(classes, waived, now), all = List<Standing>()
  spec gathered = by_rider
  for rider, edit places in by_rider {
    invariant every each in all {
      is_permutation(each.places, gathered.get(each.rider) else [])
    }

    invariant every each in all {
      each.places.size > 0 and each.places.map(place => place.starts).is_sorted()
    }

    places.sort_by(place => place.starts)
    all.push(standing.of(policy, rider, replace(edit places, []), now))
  }

  prove every each in all {
    every name: Text { has_places_in(each, classes.get(name), waived, name, now) }
  } by {
    permutation_filter(each.places, gathered.get(each.rider) else [], place => place.class == name)
  }

  all.sort_by(each => each.rider[..])
  all
}

// The library's way in: replays a history, and returns every rider's standing.
import ./class { Class, Refusal }
import ./history { Event }
import ./policy { Policy }
import ./standing { Place, Standing }

pub type Problem = unknown_class | scheduled_twice | refused(Refusal)

pub fn Problem.message(self) -> Str {
  match self {
    :unknown_class => "the class hasn't been scheduled yet"
    :scheduled_twice => "the class is already scheduled"
    :refused(refusal) => refusal.message
  }
}

// An event that can't have happened. `index` is its position in the list that was given.
pub data BadEvent { index: Int, problem: Problem }

// Returns the standing at `now` of everyone who has had a place, in order of name.
//
// Events may be in any order, and those at the same moment keep theirs. Any after `now` are left
// out. A BadEvent stops the replay, since skipping it could give somebody a strike by mistake.
pub fn replay(policy: Policy, events: [Event], now: Moment) -> List<Standing> {
  var classes = Map<Text, Class>()
  for index in in_order_of_time(events) {
    if events[index].at > now { break }
    apply(edit classes, policy, events[index]) catch problem { fail BadEvent { index, problem } }
  }

  standings(policy, classes, now)
}

fn in_order_of_time(events: [Event]) -> List<Int> {
  var indexes = List.filled_by(events.size, index => index)
  indexes.sort_by_int(index => events[index].at.micros())
  indexes
}

fn apply(edit classes: Map<Text, Class>, policy: Policy, event: Event) {
  match event.change {
    :scheduled(plan) => {
      if classes.has(event.class) { fail Problem.scheduled_twice }
      classes[event.class] = Class.new(plan)
    }
    :place(rider, action) => {
      edit found = classes.get(event.class) else fail Problem.unknown_class
      found.record(policy, event.at, rider, action) catch refusal { fail Problem.refused(refusal) }
    }
    :called_off => {
      edit found = classes.get(event.class) else fail Problem.unknown_class
      found.call_off()
    }
  }
}

fn standings(policy: Policy, classes: Map<Text, Class>, now: Moment) -> List<Standing> {
  var by_rider = Map<Text, List<Place>>()
  for name, each in classes {
    for outcome in each.outcomes(now) {
      place = Place { class: name, starts: each.plan.starts, ends: each.plan.ends, outcome }
      by_rider.get_or_insert(outcome.rider, []).push(place)
    }
  }

  var all = List<Standing>()
  for rider, edit places in by_rider {
    places.sort_by(place => place.starts)
    all.push(standing.of(policy, rider, replace(edit places, []), now))
  }

  all.sort_by(each => each.rider[..])
  all
}

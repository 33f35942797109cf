// Spots an export that was made before a class that the report judges. Only the command asks, since
// the library takes a history as complete.
import ./history { Event }
import ./standing { Standing }

// Returns the time of the latest event, if anyone is a no-show in a class that ended after it and
// has no check-in at all. `standings` has to be everyone's. Waivers are added to an export by
// hand, so they say nothing of its age, and a waived no-show is as suspect as any other.
pub fn stale_since(events: [Event], standings: [Standing]) -> Moment? {
  spec is_stale = any each in standings {
    any place in each.places {
      place.outcome.verdict is :no_show and every event in events {
        (event.change.is_ruling() or event.at < place.ends)
          and not (event.class == place.class and event.change is :place(_, :arrived))
      }
    }
  }

  claim (result is not none) == (is_stale and events.any(event => not event.change.is_ruling()))
  claim if result is some(latest) {
    events.any(event => not event.change.is_ruling() and event.at == latest)
      and events.all(event => event.change.is_ruling() or event.at <= latest)
  }

  latest = try latest_recorded(events)
  attended = attended_classes(events)
  has_unseen_no_show = standings.any(each => each.places.any(place => {
    place.outcome.verdict is :no_show and place.ends > latest and not attended.has(place.class)
  }))

  if has_unseen_no_show { latest } else { none }
}

fn latest_recorded(events: [Event]) -> Moment? {
  claim every event in events {
    event.change.is_ruling() or result is some(found) and event.at <= found
  }

  claim if result is some(found) {
    events.any(event => not event.change.is_ruling() and event.at == found)
  }

  var latest: Moment? = none
  for event in events {
    if not event.change.is_ruling() { latest = max(latest else event.at, event.at) }
  }

  latest
}

fn attended_classes(events: [Event]) -> Set<Text> {
  claim every name: Text {
    result.has(name)
      == events.any(event => event.class == name and event.change is :place(_, :arrived))
  }

  var attended = Set<Text>()
  for event in events {
    if event.change is :place(_, :arrived) and event.class is some(name) { attended.add(name) }
  }

  attended
}

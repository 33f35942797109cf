// Spots a history that was exported before some of its classes ran. Only the command asks, since
// the library takes a history as complete.
import ./history { Event }
import ./standing { Standing }

// Returns the time of the latest event, if anyone is a no-show in a class that ended after it and
// has no check-in at all. `standings` has to be everyone's.
pub fn stale_since(events: [Event], standings: [Standing]) -> Moment? {
  spec is_stale = any each in standings {
    any place in each.places {
      place.outcome.verdict is :no_show and every event in events {
        event.at < place.ends
          and not (event.class == place.class and event.change is :place(_, :arrived))
      }
    }
  }

  claim (result is not none) == (is_stale and not events.is_empty())
  claim if result is some(latest) {
    events.any(event => event.at == latest) and events.all(event => event.at <= latest)
  }

  latest = (try events.max_by(event => event.at)).at
  attended = attended_classes(events)
  has_unseen_no_show = standings.any(each => each.places.any(place => {
    place.outcome.verdict is :no_show and place.ends > latest and not attended.has(place.class)
  }))

  if has_unseen_no_show { latest } else { none }
}

fn attended_classes(events: [Event]) -> Set<Text> {
  claim every name: Text {
    result.has(name)
      == events.any(event => event.class == name and event.change is :place(_, :arrived))
  }

  var attended = Set<Text>()
  for event in events {
    if event.change is :place(_, :arrived) { attended.add(event.class) }
  }

  attended
}

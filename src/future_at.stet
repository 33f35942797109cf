// Spots an --at so far ahead that the report judges a class which is still to come. Only the
// command asks, since the library reads no clock.
import ./standing { Standing }

// Returns the first end of a class that's after `now`, of those in which anyone is a no-show or has
// left a bike empty, waived or not. `standings` has to be everyone's.
pub fn judged_too_soon(standings: [Standing], now: Moment) -> Moment? {
  claim every each in standings {
    every place in each.places {
      if place.outcome.verdict is :no_show | :left_empty and place.ends > now {
        result is some(first) and first <= place.ends
      }
    }
  }

  claim if result is some(first) {
    first > now and any each in standings {
      any place in each.places {
        place.outcome.verdict is :no_show | :left_empty and place.ends == first
      }
    }
  }

  var first: Moment? = none
  for each in standings {
    for place in each.places {
      if place.outcome.verdict.is_strike_unless_waived() and place.ends > now {
        first = min(first else place.ends, place.ends)
      }
    }
  }

  first
}

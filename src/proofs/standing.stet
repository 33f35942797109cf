// Lemmas that tie the lists which `of` builds to the rider's places.
part of standing

proof fn strikes_are_listed(policy: Policy, places: [Place], now: Moment) {
  require every place in places { place.strike(policy) returns _ }

  claim places.filter_map(place => place.strike(policy)).filter(strike => strike.lapses > now)
    == strikes_on(policy, places, now)

  if places.size > 0 { strikes_are_listed(policy, places[..places.size - 1], now) }
}

proof fn lapses_are_counted(policy: Policy, places: [Place], now: Moment, later: Moment) {
  require now <= later

  claim strikes_on(policy, places, now).map(strike => strike.lapses).count(lapse => lapse > later)
    == places.count(place => place.counts_on(policy, later))

  if places.size > 0 {
    lapses_are_counted(policy, places[..places.size - 1], now, later)
  }
}

proof fn affected_are_listed(allowed: Privileges, places: [Place], now: Moment) {
  require every place in places { place.affected(allowed, now) returns _ }

  spec affected = places.filter_map(place => place.affected(allowed, now))
  spec beyond = places.filter(place => {
    place.outcome.verdict is :booked
      and allowed.full_from is not none
      and place.starts - now > allowed.horizon_days * 24h
  })

  claim affected.size == beyond.size
  claim every index, booking in affected {
    booking.class == beyond[index].class and booking.starts == beyond[index].starts
  }

  if places.size > 0 { affected_are_listed(allowed, places[..places.size - 1], now) }
}

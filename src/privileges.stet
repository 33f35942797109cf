// How far ahead a rider may book, and how that recovers as their strikes lapse. Whatever is said of
// the future supposes that there's no new strike.
import ./policy { Days, Policy }

// From this moment on, the rider may book this far ahead.
pub data Step { from: Moment, horizon_days: Days }

pub data Privileges {
  horizon_days: Days,
  // Each time that the horizon grows, soonest first.
  recovery: List<Step>,
  // This is none if the rider has full privileges already.
  full_from: Moment?,
}

spec fn horizon_on(policy: Policy, lapses: [Moment], moment: Moment) -> Int {
  policy.horizon_for(lapses.count(lapse => lapse > moment))
}

// `lapses` has the moment at which each of the rider's strikes stops counting, in any order.
pub fn at(policy: Policy, lapses: [Moment], now: Moment) -> Privileges {
  claim result.horizon_days == horizon_on(policy, lapses, now)
  claim if result.full_from is some(promised) { promised > now }

  // Full privileges return exactly when the rider is told, and stay.
  claim every later: Moment {
    if later >= now {
      (horizon_on(policy, lapses, later) == policy.horizon_days)
        == (later >= (result.full_from else now))
    }
  }

  counting = lapses.filter(lapse => lapse > now).sorted()
  Privileges {
    horizon_days: policy.horizon_for(counting.size),
    recovery: recovery(policy, counting),
    full_from: full_from(policy, counting),
  }
}

// `lapses` is sorted.
fn recovery(policy: Policy, lapses: [Moment]) -> List<Step> {
  var steps = List<Step>(), days = policy.horizon_for(lapses.size)
  for index, lapse in lapses {
    // Strikes that lapse together make one step.
    if lapses.get(index + 1) == lapse { continue }
    longer = policy.horizon_for(lapses.size - index - 1)
    if longer > days { steps.push(Step { from: lapse, horizon_days: longer }) }
    days = longer
  }

  steps
}

fn full_from(policy: Policy, lapses: [Moment]) -> Moment? {
  proved require lapses.is_sorted()
  claim if result is some(promised) { lapses.has(promised) }
  claim every moment: Moment {
    (horizon_on(policy, lapses, moment) == policy.horizon_days) == (moment >= (result else moment))
  }

  for index, lapse in reverse lapses {
    // Until this strike lapses, it counts, and so do all the later ones.
    if policy.horizon_for(lapses.size - index) < policy.horizon_days { return lapse }
  }

  none
}

// If strikes keep the rider from booking a class that starts at `starts`, returns the first moment
// at which they could book it.
pub fn Privileges.out_of_reach_until(self, starts: Moment, now: Moment) -> Moment? {
  if @full_from is none or starts - now <= @horizon_days * 24h { return none }
  var soonest = starts - @horizon_days * 24h
  for step in @recovery {
    soonest = min(soonest, max(step.from, starts - step.horizon_days * 24h))
  }

  soonest
}

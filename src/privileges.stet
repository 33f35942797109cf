// How far ahead a rider may book, and how that recovers as their strikes lapse. Whatever is said of
// the future supposes that there's no new strike.
import ./policy { Days, Policy }

// From this moment on, the rider may book this far ahead.
pub data Step { from: Moment, horizon_days: Days }

pub data Privileges {
  horizon_days: Days,
  // Each time that the horizon grows, soonest first.
  recovery: List<Step>,
  // This is none if the rider has full privileges already.
  full_from: Moment?,
}

pub spec fn horizon_on(policy: Policy, lapses: [Moment], moment: Moment) -> Int {
  policy.horizon_for(lapses.count(lapse => lapse > moment))
}

// Whether the horizon is this long at `moment`, by one of the steps that have been taken by then.
pub spec fn has_step_to(steps: [Step], horizon_days: Int, moment: Moment) -> Bool {
  any step in steps { step.from <= moment and step.horizon_days == horizon_days }
}

// Each step is later than the one before, and longer.
pub spec fn is_rising(steps: [Step]) -> Bool {
  every i in 1..steps.size {
    steps[i - 1].from < steps[i].from and steps[i - 1].horizon_days < steps[i].horizon_days
  }
}

// `lapses` has the moment at which each of the rider's strikes stops counting, in any order.
pub fn at(policy: Policy, lapses: [Moment], now: Moment) -> Privileges {
  claim result.horizon_days == horizon_on(policy, lapses, now)
  claim if result.full_from is some(promised) { promised > now }

  // Full privileges return exactly when the rider is told, and stay.
  claim every later: Moment {
    if later >= now {
      (horizon_on(policy, lapses, later) == policy.horizon_days)
        == (later >= (result.full_from else now))
    }
  }

  // Every step is true, and the horizon never changes without one.
  claim is_rising(result.recovery)
  claim every step in result.recovery {
    step.from > now
      and step.horizon_days > result.horizon_days
      and step.horizon_days == horizon_on(policy, lapses, step.from)
  }

  claim every later: Moment {
    later < now
      or horizon_on(policy, lapses, later) == result.horizon_days
      or has_step_to(result.recovery, horizon_on(policy, lapses, later), later)
  }

  // So the steps say just when a class can be booked.
  claim every starts: Moment {
    every later: Moment {
      if later >= now {
        result.reaches(starts, later) == (starts - later <= horizon_on(policy, lapses, later) * 24h)
      }
    }
  }

  prove every earlier: Moment {
    every later: Moment {
      if earlier <= later {
        horizon_on(policy, lapses, earlier) <= horizon_on(policy, lapses, later)
      }
    }
  }

  counting = lapses.filter(lapse => lapse > now).sorted()
  Privileges {
    horizon_days: policy.horizon_for(counting.size),
    recovery: recovery(policy, counting),
    full_from: full_from(policy, counting),
  }
}

fn recovery(policy: Policy, lapses: [Moment]) -> List<Step> {
  proved require lapses.is_sorted()

  spec shortest = policy.horizon_for(lapses.size)

  claim is_rising(result)
  claim every step in result {
    lapses.has(step.from)
      and step.horizon_days > shortest
      and step.horizon_days == horizon_on(policy, lapses, step.from)
  }

  claim every moment: Moment {
    horizon_on(policy, lapses, moment) == shortest
      or has_step_to(result, horizon_on(policy, lapses, moment), moment)
  }

  var steps = List<Step>(), days = policy.horizon_for(lapses.size)
  for index, lapse in lapses {
    invariant days == (steps.last()?.horizon_days else shortest)
    invariant shortest <= days <= policy.horizon_for(lapses.size - index)
    invariant every step in steps {
      lapses.has(step.from)
        and (index == lapses.size or step.from < lapses[index])
        and step.horizon_days > shortest
        and step.horizon_days == horizon_on(policy, lapses, step.from)
    }

    invariant every moment: Moment {
      index < lapses.size and moment >= lapses[index]
        or horizon_on(policy, lapses, moment) == shortest
        or has_step_to(steps, horizon_on(policy, lapses, moment), moment)
    }

    // Strikes that lapse together make one step.
    if lapses.get(index + 1) == lapse { continue }
    prove every moment: Moment {
      if lapse <= moment and (index + 1 == lapses.size or moment < lapses[index + 1]) {
        lapses.count(each => each > moment) == lapses.size - index - 1
      }
    } by {
      left_after(lapses, index + 1, moment)
    }

    longer = policy.horizon_for(lapses.size - index - 1)
    if longer > days { steps.push(Step { from: lapse, horizon_days: longer }) }
    days = longer
  }

  steps
}

fn full_from(policy: Policy, lapses: [Moment]) -> Moment? {
  proved require lapses.is_sorted()
  claim if result is some(promised) { lapses.has(promised) }
  claim every moment: Moment {
    (horizon_on(policy, lapses, moment) == policy.horizon_days) == (moment >= (result else moment))
  }

  for index, lapse in reverse lapses {
    // Until this strike lapses, it counts, and so do all the later ones.
    if policy.horizon_for(lapses.size - index) < policy.horizon_days { return lapse }
  }

  none
}

// Whether a class that starts at `starts` can be booked at `moment`, as the rider is told.
pub spec fn Privileges.reaches(self, starts: Moment, moment: Moment) -> Bool {
  starts - moment <= @horizon_days * 24h or any step in @recovery {
    step.from <= moment and starts - moment <= step.horizon_days * 24h
  }
}

// If strikes keep the rider from booking a class that starts at `starts`, returns the first moment
// at which they could book it.
pub fn Privileges.out_of_reach_until(self, starts: Moment, now: Moment) -> Moment? {
  claim (result is none) == (@full_from is none or starts - now <= @horizon_days * 24h)
  claim if result is some(first) {
    every moment: Moment { @reaches(starts, moment) == (moment >= first) }
  }

  if @full_from is none or starts - now <= @horizon_days * 24h { return none }
  var soonest = starts - @horizon_days * 24h
  for step in @recovery {
    soonest = min(soonest, max(step.from, starts - step.horizon_days * 24h))
  }

  soonest
}

// At a moment that's after the first `gone` lapses and before the others, those others count.
proof fn left_after(lapses: [Moment], gone: Int, moment: Moment) {
  require lapses.is_sorted(), 0 <= gone <= lapses.size
  require gone == 0 or lapses[gone - 1] <= moment
  require gone == lapses.size or moment < lapses[gone]

  claim lapses.count(each => each > moment) == lapses.size - gone
}

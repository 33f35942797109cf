// The lemmas about a class. None of this runs.
part of class

// ---- Promises that compare a class before an event with the same class after it

// From 12 hours before the start, a check-in is taken however late it's entered, and does the same
// as at any other such time.
pub proof fn check_in_counts_however_late(
  class: Class,
  policy: Policy,
  at: Moment,
  other_time: Moment,
  rider: Str,
) {
  require class.plan.starts - at <= 12h, class.plan.starts - other_time <= 12h

  spec checked_in = class.after_record(policy, at, rider, :arrived)

  claim class.is_called_off or checked_in is not none
  claim identical(checked_in, class.after_record(policy, other_time, rider, :arrived))
}

// A check-in leaves its rider with no strike for the class, and gives nobody one.
pub proof fn check_in_only_helps(
  class: Class,
  policy: Policy,
  at: Moment,
  rider: Str,
  now: Moment,
) {
  claim if class.after_record(policy, at, rider, :arrived) is some(after) {
    strikes_unless_waived(after.outcomes(now), rider) == 0 and every other: Text {
      strikes_unless_waived(after.outcomes(now), other)
        <= strikes_unless_waived(class.outcomes(now), other)
    }
  }

  after = class.after_record(policy, at, rider, :arrived) else return
  prove every other: Text { after.empty_bikes_of(other) <= class.empty_bikes_of(other) } by {
    if not class.seats.has(rider) and not class.vacated.is_empty() {
      prove every index in 0..class.vacated.size {
        if after.vacated == class.vacated[..index] + class.vacated[index + 1..] {
          after.empty_bikes_of(other) <= class.empty_bikes_of(other)
        }
      } by {
        latest_without(class.vacated, index, class.empty_bikes(), other)
      }
    }
  }
}

// A change of bikes makes no place, takes none away and spends nothing. All that it can alter is
// whether a late cancellation that stands left a bike empty.
pub proof fn change_keeps_places(class: Class, at: Moment, bikes: Bikes, now: Moment) {
  spec before = class.outcomes(now)
  spec after = class.after_change_bikes(at, bikes).outcomes(now)

  claim after.size == before.size
  claim every index, told in after {
    told == before[index]
      or told.verdict is :left_empty | :bike_removed
        and before[index].verdict is :left_empty | :bike_removed
        and told.rider == before[index].rider
        and told.credits_spent == before[index].credits_spent
  }
}

// After the start, a rider who's clear stays so, whatever anybody does, until they take a bike.
pub proof fn action_keeps_clear(
  class: Class,
  policy: Policy,
  at: Moment,
  who: Str,
  action: Action,
  rider: Str,
) {
  require at > class.plan.starts

  claim if class.is_clear(rider) and class.after_record(policy, at, who, action) is some(after) {
    after.places_paid(rider) > class.places_paid(rider) or after.is_clear(rider)
  }

  after = class.after_record(policy, at, who, action) else return
  if not class.seats.has(who) and after.seats.has(who) and not class.vacated.is_empty() {
    prove every index in 0..class.vacated.size {
      if after.vacated == class.vacated[..index] + class.vacated[index + 1..] {
        after.empty_bikes_of(rider) <= class.empty_bikes_of(rider)
      }
    } by {
      latest_without(class.vacated, index, class.empty_bikes(), rider)
    }
  }
}

// Nor does a change of bikes after the start make them answer for one.
pub proof fn change_keeps_clear(class: Class, at: Moment, bikes: Bikes, rider: Str) {
  require at > class.plan.starts

  claim if class.is_clear(rider) { class.after_change_bikes(at, bikes).is_clear(rider) }
}

// With one cancellation and one free bike fewer, nobody new is among those who answer for one.
proof fn latest_without(all: [Cancellation], index: Int, free: Int, rider: Str) {
  require 0 <= index < all.size, free >= 0

  spec rest = (all[..index] + all[index + 1..]).last_items(max(free - 1, 0))

  claim rest.count(each => each.rider == rider)
    <= all.last_items(free).count(each => each.rider == rider)
}

// ---- Why the outcomes of a class add up

// The counts that `Class.outcomes` claims, each of which is a sum over its four lists.
proof fn outcomes_add_up(class: Class, phase: Phase) {
  spec all = class.excused_outcomes()
    + class.vacated_outcomes(phase)
    + class.seat_outcomes(phase)
    + class.offer_outcomes(phase)

  claim all.count(each => each.verdict is :left_empty)
    <= max(class.bikes - all.count(each => each.verdict is :rode), 0)
  claim every rider: Text {
    all.count(each => each.verdict == :replaced(rider))
      <= all.count(each => each.is_taken_by(rider))
  }

  claim every rider: Text {
    strikes_unless_waived(all, rider)
      == if phase is not :over or class.has_arrived(rider) {
        0
      } else {
        Int(class.seats.has(rider)) + class.empty_bikes_of(rider)
      }
  }

  claim every rider: Text {
    class.plan.credits == 0
      or all.count(each => each.rider == rider and each.credits_spent > 0)
        == class.places_paid(rider)
  }

  count_excused(class)
  count_vacated(class, phase)
  count_seated(class, phase)
  count_offered(class, phase)
}

// These outcomes show that the rider took so many places, and paid for each unless it was free.
spec fn shows_places(told: [Outcome], rider: Str, places: Int, credits: Int) -> Bool {
  told.count(each => each.is_taken_by(rider)) == places
    and (credits == 0
      or told.count(each => each.rider == rider and each.credits_spent > 0) == places)
}

proof fn count_excused(class: Class) {
  spec told = class.excused_outcomes()

  claim told.count(each => each.verdict is :left_empty) == 0
  claim told.count(each => each.verdict is :rode) == 0
  claim every rider: Text { strikes_unless_waived(told, rider) == 0 }
  claim every rider: Text {
    told.count(each => each.verdict == :replaced(rider))
      == class.excused.count(each => each.excuse == :replaced(rider))
  }

  claim every rider: Text {
    places = class.excused.count(each => each.cancellation.rider == rider)
    shows_places(told, rider, places, class.plan.credits)
  }
}

proof fn count_vacated(class: Class, phase: Phase) {
  spec told = class.vacated_outcomes(phase)

  claim told.count(each => each.verdict is :left_empty) <= class.empty_bikes()
  claim told.count(each => each.verdict is :rode) == 0
  claim every rider: Text {
    strikes_unless_waived(told, rider)
      == if phase is :over { class.empty_bikes_of(rider) } else { 0 }
  }

  claim every rider: Text { told.count(each => each.verdict == :replaced(rider)) == 0 }
  claim every rider: Text {
    places = class.vacated.count(each => each.rider == rider)
    shows_places(told, rider, places, class.plan.credits)
  }

  // The earliest are forgiven, so any strikes are among the rest.
  spec forgiven = told.size - class.empty_bikes()
  prove told == told[..forgiven] + told[forgiven..]
  prove every each in told[..forgiven] { not each.verdict.is_strike_unless_waived() }
  prove every rider: Text {
    strikes_unless_waived(told[forgiven..], rider)
      == if phase is :over {
        class.vacated[forgiven..].count(each => each.rider == rider)
      } else {
        0
      }
  }
}

proof fn count_seated(class: Class, phase: Phase) {
  spec told = class.seat_outcomes(phase)

  claim told.count(each => each.verdict is :left_empty) == 0
  claim told.count(each => each.verdict is :rode) <= class.seats.size
  claim every rider: Text {
    strikes_unless_waived(told, rider) == Int(phase is :over and class.seats.get(rider) == :booked)
  }

  claim every rider: Text { told.count(each => each.verdict == :replaced(rider)) == 0 }
  claim every rider: Text {
    shows_places(told, rider, Int(class.seats.has(rider)), class.plan.credits)
  }
}

proof fn count_offered(class: Class, phase: Phase) {
  spec told = class.offer_outcomes(phase)

  claim told.count(each => each.verdict is :left_empty) == 0
  claim told.count(each => each.verdict is :rode) == 0
  claim every rider: Text { strikes_unless_waived(told, rider) == 0 }
  claim every rider: Text { told.count(each => each.verdict == :replaced(rider)) == 0 }
  claim every rider: Text {
    told.count(each => each.rider == rider and each.credits_spent > 0) == 0
  }
}

// The strikes that the studio has let riders off. A class knows nothing of these, so they can't
// change who replaces whom.
import ./class { Outcome }
import ./coverage { Coverage, Scope }

pub type Reason = Text where not it.is_empty(), "can't be empty"

pub data Waiver { reason: Reason, refund: Bool = false }

// A waiver, or the withdrawal of earlier ones if `waiver` is none. Callers give these as events,
// and the replay works on this one shape.
pub data Ruling { rider: Text, scope: Scope, waiver: Waiver? }

// Returns a place's outcome once this waiver, if there is one, is taken into account.
pub fn applied(waiver: Waiver?, take outcome: Outcome) -> Outcome {
  spec plain = old outcome
  spec is_struck = plain.verdict is :no_show | :left_empty
  spec is_pending = plain.verdict is :booked | :awaiting_replacement

  claim result
    == if waiver is some(given) and (is_struck or is_pending) {
      Outcome {
        ..plain,
        waiver: given.reason,
        credits_returned: if is_struck and given.refund {
          plain.credits_spent
        } else {
          plain.credits_returned
        },
      }
    } else {
      plain
    }

  given = waiver else return outcome
  if not outcome.verdict.can_be_waived() { return outcome }
  outcome.waiver = given.reason
  if given.refund and outcome.verdict.is_strike_unless_waived() {
    outcome.credits_returned = outcome.credits_spent
  }

  outcome
}

// The latest waiver gives the reason, and any gives the refund.
pub spec fn joined(earlier: Waiver?, latest: Waiver) -> Waiver {
  Waiver { reason: latest.reason, refund: latest.refund or (earlier?.refund else false) }
}

type Cover { reasons: Coverage<Reason?>, refunds: Coverage<Bool> }
  claim every class: Text {
    every starts: Moment {
      if @refunds.get(class, starts) { @reasons.get(class, starts) is not none }
    }
  }

pub type Waivers { by_rider: Map<Text, Cover> }

pub fn Waivers.new() -> Waivers {
  claim every who: Text {
    every class: Text {
      every starts: Moment { result.in_force(who, class, starts) is none }
    }
  }

  Waivers { by_rider: Map() }
}

// Rulings have to come in order of time.
pub fn Waivers.record(edit self, ruling: Ruling) {
  match ruling.waiver {
    some(waiver) => @waive(ruling.rider, ruling.scope, waiver)
    none => @withdraw(ruling.rider, ruling.scope)
  }
}

fn Waivers.waive(edit self, rider: Str, scope: Scope, waiver: Waiver) {
  claim every who: Text {
    every class: Text {
      every starts: Moment {
        before = (old self).in_force(who, class, starts)
        @in_force(who, class, starts)
          == if who == rider and scope.covers(class, starts) {
            joined(before, waiver)
          } else {
            before
          }
      }
    }
  }

  edit cover = @by_rider.get_or_insert_by(rider, () => {
    Cover { reasons: Coverage.new(none), refunds: Coverage.new(false) }
  })

  cover.reasons.set(scope, waiver.reason)
  if waiver.refund { cover.refunds.set(scope, true) }
}

fn Waivers.withdraw(edit self, rider: Str, scope: Scope) {
  claim every who: Text {
    every class: Text {
      every starts: Moment {
        before = (old self).in_force(who, class, starts)
        @in_force(who, class, starts)
          == if who == rider and scope.covers(class, starts) { none } else { before }
      }
    }
  }

  edit cover = @by_rider.get(rider) else return
  cover.reasons.set(scope, none)
  cover.refunds.set(scope, false)
}

// What the rider's waivers for a class come to: the latest's reason, and a refund if any has one.
pub fn Waivers.in_force(self, rider: Str, class: Str, starts: Moment) -> Waiver? {
  cover = try @by_rider.get(rider)
  Waiver { reason: try cover.reasons.get(class, starts), refund: cover.refunds.get(class, starts) }
}

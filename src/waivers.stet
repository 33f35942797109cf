// The strikes that the studio has let riders off. A class knows nothing of these, so they can't
// change who replaces whom.
import ./class { Outcome }
import ./coverage { Coverage, Scope }

pub type Reason = Text where not it.is_empty(), "can't be empty"

pub data Waiver { reason: Reason, refund: Bool = false }

// Returns a place's outcome once this waiver, if there is one, is taken into account.
pub fn applied(waiver: Waiver?, take outcome: Outcome) -> Outcome {
  given = waiver else return outcome
  if not outcome.verdict.can_be_waived() { return outcome }
  outcome.waiver = given.reason
  if given.refund and outcome.verdict.is_strike() {
    outcome.credits_returned = outcome.credits_spent
  }

  outcome
}

type Cover { reasons: Coverage<Reason?>, refunds: Coverage<Bool> }

pub type Waivers { by_rider: Map<Text, Cover> }

pub fn Waivers.new() -> Waivers { Waivers { by_rider: Map() } }

// Waivers and withdrawals have to come in order of time.
pub fn Waivers.record(edit self, rider: Str, scope: Scope, waiver: Waiver) {
  edit cover = @by_rider.get_or_insert_by(rider, () => {
    Cover { reasons: Coverage.new(none), refunds: Coverage.new(false) }
  })

  cover.reasons.set(scope, waiver.reason)
  if waiver.refund { cover.refunds.set(scope, true) }
}

pub fn Waivers.withdraw(edit self, rider: Str, scope: Scope) {
  edit cover = @by_rider.get(rider) else return
  cover.reasons.set(scope, none)
  cover.refunds.set(scope, false)
}

// What the rider's waivers for a class come to: the latest's reason, and a refund if any has one.
pub fn Waivers.in_force(self, rider: Str, class: Str, starts: Moment) -> Waiver? {
  cover = try @by_rider.get(rider)
  Waiver { reason: try cover.reasons.get(class, starts), refund: cover.refunds.get(class, starts) }
}

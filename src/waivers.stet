// The strikes that the studio has let riders off. A class knows nothing of these, so they can't
// change who replaces whom.
import ./class { Outcome }

pub type Reason = Text where not it.is_empty(), "can't be empty"

pub data Waiver { reason: Reason, refund: Bool = false }

// Returns a place's outcome once this waiver, if there is one, is taken into account.
pub fn applied(waiver: Waiver?, take outcome: Outcome) -> Outcome {
  given = waiver else return outcome
  if not outcome.verdict.can_be_waived() { return outcome }
  outcome.waiver = given.reason
  if given.refund and outcome.verdict.is_strike() {
    outcome.credits_returned = outcome.credits_spent
  }

  outcome
}

pub type Waivers { by_place: Map<(Text, Text), Waiver> }

pub fn Waivers.new() -> Waivers { Waivers { by_place: Map() } }

// Waivers have to come in order of time.
pub fn Waivers.record(edit self, rider: Text, class: Text, waiver: Waiver) {
  edit found = @by_place.get_or_insert((rider, class), waiver)
  found = Waiver { reason: waiver.reason, refund: found.refund or waiver.refund }
}

pub fn Waivers.withdraw(edit self, rider: Text, class: Text) {
  _ = @by_place.swap_remove((rider, class))
}

// What the rider's waivers for a class come to: the latest's reason, and a refund if any has one.
pub fn Waivers.in_force(self, rider: Text, class: Text) -> Waiver? { @by_place.get((rider, class)) }

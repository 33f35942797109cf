// The terms that the claims about a class are written in. None of this runs.
part of class

// ---- The state of a class

pub spec fn Class.rider_count(self) -> Int { @seats.size }

pub spec fn Class.has_arrived(self, rider: Str) -> Bool { @seats.get(rider) == :arrived }

// The bikes that a rider answers for, by holding them or by having given them up late.
pub spec fn Class.bikes_owed(self, rider: Str) -> Int {
  Int(@seats.has(rider)) + @vacated.count(each => each.rider == rider)
}

pub spec fn Class.places_paid(self, rider: Str) -> Int {
  @bikes_owed(rider) + @excused.count(each => each.cancellation.rider == rider)
}

pub spec fn Class.has_had_place_or_offer(self, rider: Str) -> Bool {
  @places_paid(rider) > 0 or @offers.has(rider)
}

// Each late cancellation that stands has a free bike of its own, and only those who stand by lack
// one. That holds until the class loses a bike.
pub spec fn Class.is_balanced(self) -> Bool {
  @vacated.size <= max(@bikes - @seats.size, 0)
    and @standby.size == max(@seats.size - @bikes, 0)
    and @peak_shortfall == 0
}

// Whether the rider's late cancellation stands, and later ones account for all the free bikes.
pub spec fn Class.has_no_bike_for(self, rider: Str) -> Bool {
  any index, each in @vacated {
    each.rider == rider and @seats.size + (@vacated.size - index - 1) >= @bikes
  }
}

// How many of the late cancellations that stand have left a bike empty. They're the latest.
spec fn Class.empty_bikes(self) -> Int {
  max(min(@bikes - @seats.size, @vacated.size - @peak_shortfall), 0)
}

// How many of those the rider answers for.
spec fn Class.empty_bikes_of(self, rider: Str) -> Int {
  @vacated.last_items(@empty_bikes()).count(each => each.rider == rider)
}

// The rider holds no bike, and answers for no empty one.
pub spec fn Class.is_clear(self, rider: Str) -> Bool {
  not @seats.has(rider) and @empty_bikes_of(rider) == 0
}

// ---- What an event does to it

// A claim can't call a method that edits its class. So each such method `x` has an `after_x` here,
// which returns the class as `x` leaves it. This one is none if the action is refused.
pub fn Class.after_record(
  take self,
  policy: Policy,
  at: Moment,
  rider: Str,
  action: Action,
) -> Class? {
  @record(policy, at, rider, action) catch _ { return none }
  self
}

pub fn Class.after_change_bikes(take self, at: Moment, bikes: Bikes) -> Class {
  @change_bikes(at, bikes)
  self
}

// Unlike those two, this doesn't call its method, whose claim is checked against it.
pub spec fn Class.after_call_off(self) -> Class { Class { ..self, is_called_off: true } }

// Why an action can't have happened, or none if it can.
pub spec fn Class.refusal(
  self,
  policy: Policy,
  at: Moment,
  rider: Str,
  action: Action,
) -> Refusal? {
  if action is :arrived and at + 12h < @plan.starts { return :too_early }
  if @is_called_off {
    return if action is :canceled { none } else { :called_off }
  }

  has_bike = @seats.has(rider)
  if action is :canceled and not has_bike and @has_had_place_or_offer(rider) { return none }
  if at >= @plan.ends {
    return if action is :arrived | :accepted { none } else { :over }
  }

  no_room: Refusal? = if @seats.size >= @bikes { :full } else { none }
  match action {
    :booked | :offered if has_bike => :has_bike
    :offered if policy.is_last_minute(@plan.starts - at) => none
    :booked | :offered => no_room
    :accepted => if has_bike or @offers.get(rider) == :open { none } else { :no_offer }
    :canceled if @seats.get(rider) == :arrived => :has_arrived
    :canceled => if has_bike { none } else { :no_place }
    :arrived => none
  }
}

// Exactly one cancellation was excused, and it's the one that was at this index of `vacated`.
spec fn excused_only(before: Class, after: Class, index: Int, excuse: Excuse) -> Bool {
  0 <= index < before.vacated.size
    and after.vacated == before.vacated[..index] + before.vacated[index + 1..]
    and after.excused == before.excused + [Excused { cancellation: before.vacated[index], excuse }]
}

// What happens to the late cancellations when a rider takes a bike.
spec fn is_matched(before: Class, after: Class, rider: Text) -> Bool {
  if before.vacated.is_empty() {
    after.vacated.is_empty() and after.excused == before.excused
  } else if before.vacated.any(each => each.rider == rider) {
    any index, own in before.vacated {
      own.rider == rider and excused_only(before, after, index, :came_back)
    }
  } else {
    any index, first in before.vacated {
      before.vacated.all(each => first.at <= each.at)
        and before.vacated[..index].all(each => first.at < each.at)
        and excused_only(before, after, index, :replaced(rider))
    }
  }
}

// ---- What its riders are told

// Whether this is a place of that rider's, other than an offer that they haven't accepted.
pub spec fn Outcome.is_taken_by(self, rider: Str) -> Bool {
  @rider == rider and @verdict is not :offered | :not_accepted
}

// How many of these outcomes would give the rider a strike, if none were waived.
pub spec fn strikes_unless_waived(outcomes: [Outcome], rider: Str) -> Int {
  outcomes.count(each => each.rider == rider and each.verdict.is_strike_unless_waived())
}

// Whether this is what a rider is told of a cancellation that was excused.
spec fn Class.tells_excused(self, told: Outcome, excused: Excused) -> Bool {
  told.rider == excused.cancellation.rider
    and told.canceled_at == excused.cancellation.at
    and told.credits_spent == @plan.credits
    and told.credits_returned == @plan.credits
    and match excused.excuse {
      :in_time => told.verdict is :canceled_in_time
      :replaced(by) => told.verdict == :replaced(by)
      :came_back => told.verdict is :came_back
    }
}

// The same, of a late cancellation whose bike nobody has taken, and which `later` others follow.
// The latest answer for the free bikes, but not for those that came back after the start.
spec fn Class.tells_vacated(
  self,
  told: Outcome,
  cancellation: Cancellation,
  later: Int,
  now: Moment,
) -> Bool {
  told.rider == cancellation.rider
    and told.canceled_at == cancellation.at
    and told.credits_spent == @plan.credits
    and if @is_called_off {
      told.verdict is :called_off
    } else if now < @plan.ends {
      told.verdict is :awaiting_replacement
    } else if @seats.size + later < @bikes and later < @vacated.size - @peak_shortfall {
      told.verdict is :left_empty
    } else {
      told.verdict is :bike_removed
    }
}

spec fn Class.tells_seat(self, told: Outcome, rider: Str, seat: Seat, now: Moment) -> Bool {
  told.rider == rider
    and told.canceled_at is none
    and told.credits_spent == @plan.credits
    and if @is_called_off {
      told.verdict is :called_off
    } else if seat is :arrived {
      told.verdict is :rode
    } else if now < @plan.ends {
      told.verdict is :booked
    } else {
      told.verdict is :no_show
    }
}

spec fn Class.tells_offer(self, told: Outcome, rider: Str, offer: Offer, now: Moment) -> Bool {
  told.rider == rider
    and told.canceled_at is none
    and told.credits_spent == 0
    and if @is_called_off {
      told.verdict is :called_off
    } else if offer is :open and now < @plan.ends {
      told.verdict is :offered
    } else {
      told.verdict is :not_accepted
    }
}

// One class: who holds a bike, which bikes were given up late, and who took them. `record` takes
// what riders do, `change_bikes` and `call_off` what the studio does, and `outcomes` gives each
// place its verdict. The claims' terms and the lemmas are in the two parts.
part claims/class, proofs/class

import ./policy { Policy }

pub type Bikes = Int where it >= 1

// A check-in with more notice than this has to be a slip, such as choosing next week's class.
const check_in_opens = 12h

pub data Plan { starts: Moment, ends: Moment, bikes: Bikes, credits: u32 = 1 }
  where starts < ends, "a class has to end after it starts"

// What can happen to a rider's place. `offered` is from the waiting list, and to cancel an offer
// declines it.
pub type Action = booked | offered | accepted | canceled | arrived

pub table Refusal | message: Str {
  over            | "the class is over"
  called_off      | "the studio has canceled the class"
  full            | "the class is full"
  has_bike        | "the rider already has a bike in the class"
  no_place        | "the rider has no place to cancel"
  has_arrived     | "the rider has already arrived"
  no_offer        | "the rider has no offer to accept"
  too_early       | "the check-in is too early, more than 12 hours before the class starts"
}

// What has become of a place in a class.
pub type Verdict =
  | booked  // The rider holds a bike, and the class isn't over.
  | rode
  | no_show
  | canceled_in_time
  | awaiting_replacement  // It was canceled late, and somebody may still take the bike.
  | replaced(by: Text)    // It was canceled late, and this rider took the bike.
  | came_back             // It was canceled late, and the same rider took the bike again.
  | bike_removed          // It was canceled late, and the class had lost that bike.
  | left_empty            // It was canceled late, and nobody took the bike.
  | offered               // It is a last-minute offer, which the rider may still accept.
  | not_accepted          // It was a last-minute offer, which the rider declined or ignored.
  | called_off            // The studio canceled the class.

// Whether this earns a strike. A verdict stays the same when the studio waives that, so to ask
// whether the rider has one, use `Outcome.is_strike`.
internal table Verdict.is_strike_unless_waived(self) -> Bool {
  :no_show or :left_empty                         => true
  :booked or :rode or :awaiting_replacement       => false
  :canceled_in_time or :replaced(_) or :came_back => false
  :offered or :not_accepted                       => false
  :called_off or :bike_removed                    => false
}

// The same test, by the name that callers know. Code in src/ uses the longer name, which says that
// it's true of a waived place too.
pub fn Verdict.is_strike(self) -> Bool { @is_strike_unless_waived() }

claim every verdict: Verdict { verdict.is_strike() == (verdict is :no_show | :left_empty) }

// Whether this is a strike, or will be one if nothing happens before the class ends.
internal table Verdict.can_be_waived(self) -> Bool {
  :no_show or :left_empty                         => true
  :booked or :awaiting_replacement                => true
  :rode or :called_off or :bike_removed           => false
  :canceled_in_time or :replaced(_) or :came_back => false
  :offered or :not_accepted                       => false
}

pub table Verdict.returns_credits(self) -> Bool {
  :canceled_in_time or :replaced(_) or :came_back => true
  :called_off or :bike_removed                    => true
  :booked or :rode or :awaiting_replacement       => false
  :no_show or :left_empty                         => false
  :offered or :not_accepted                       => false
}

// A rider who cancels and books again has had two places, and has an outcome for each.
pub data Outcome {
  rider: Text,
  verdict: Verdict,
  canceled_at: Moment?,
  credits_spent: u32,
  credits_returned: u32,
  // The studio's reason, if it has waived this place's strike, even in advance.
  waiver: Text? = none,
}

// Whether this place gave the rider a strike that the studio hasn't waived. It may have lapsed.
pub fn Outcome.is_strike(self) -> Bool { @verdict.is_strike_unless_waived() and @waiver is none }

type Phase = open | over | called_off
type Seat = booked | arrived
type Offer = open | declined
data Cancellation { rider: Text, at: Moment }

// Why a cancellation costs the rider nothing.
type Excuse = in_time | replaced(by: Text) | came_back
data Excused { cancellation: Cancellation, excuse: Excuse }

// Each place that was paid for is in exactly one of seats, vacated and excused.
pub type Class {
  pub readonly plan: Plan,    // The class as it was scheduled, which never changes.
  pub readonly bikes: Bikes,  // How many it has now.
  pub readonly is_called_off: Bool = false,
  seats: Map<Text, Seat> = Map(),
  // Late cancellations whose bikes nobody has taken, in the order that they were made.
  vacated: List<Cancellation> = [],
  excused: List<Excused> = [],
  // Riders who walked in when every bike was booked, and haven't replaced anybody or got an added
  // bike yet.
  standby: List<Text> = [],
  // Last-minute offers that haven't been accepted. They hold no bike, and cost nothing.
  offers: Map<Text, Offer> = Map(),
  // The most late cancellations that had no free bike just before a change of bikes during the
  // class. That many are forgiven, since a bike that's back after the start is too late to ride.
  peak_shortfall: Size = 0,
}
  claim @standby.size <= max(@seats.size - @bikes, 0)
  claim @standby.is_empty() or @vacated.is_empty()
  claim every rider: Text { @bikes_owed(rider) <= 1 }
  claim every rider, _ in @offers { not @seats.has(rider) }

  // A rider excuses no more cancellations than they've taken bikes, even after standing by.
  claim every rider: Text {
    @excused.count(each => each.excuse == :replaced(rider)) + @standby.count(each => each == rider)
      <= @places_paid(rider)
  }

pub fn Class.new(plan: Plan) -> Class {
  claim result.plan == plan and result.bikes == plan.bikes
  claim not result.is_called_off and result.offers.is_empty()
  claim every rider: Text { result.places_paid(rider) == 0 }
  claim result.is_balanced()

  Class { plan, bikes: plan.bikes }
}

// Strikes wait for the end of the class, since a rider may still walk in after it starts.
fn Class.phase(self, now: Moment) -> Phase {
  if @is_called_off { :called_off } else if now >= @plan.ends { :over } else { :open }
}

// ---- What riders do

// Records what a rider did, or fails with a Refusal. Actions have to come in order of time.
pub fn Class.record(edit self, policy: Policy, at: Moment, rider: Str, action: Action) {
  spec notice_given = (old @plan).starts - at
  spec had_bike = (old @seats).has(rider)
  spec had_room = (old @seats).size < old @bikes

  // An action that doesn't count changes nothing, whether or not it's refused.
  spec counts = not (old @is_called_off)
    and (if action is :arrived { notice_given <= 12h } else { at < (old @plan).ends })
    and (had_room or had_bike or action is not :accepted)
    and (had_bike or (old @offers).has(rider) or action is not :canceled)

  spec may_book = counts and not had_bike and had_room
  spec gives_up_bike = counts and action is :canceled and (old @seats).get(rider) == :booked
  spec commits = action is :booked | :accepted | :arrived
    or action is :offered and not policy.is_last_minute(notice_given)

  spec refusal = (old self).refusal(policy, at, rider, action)

  claim fails == (refusal is not none)
  claim if fails reason { refusal == reason }
  claim if fails or not counts { identical(self, old self) }
  claim @plan == old @plan and @bikes == old @bikes and @is_called_off == old @is_called_off
  claim @peak_shortfall == old @peak_shortfall
  claim if (old self).is_balanced() { @is_balanced() }

  // Only a walk-in takes a class past its bikes.
  claim action is :arrived or @seats.size <= max((old @seats).size, @bikes)

  // A free bike can be had by booking it, by accepting an offer or by walking in.
  claim if may_book and commits and (action is not :accepted or (old @offers).get(rider) == :open) {
    succeeds and @seats.has(rider)
  }

  claim if counts and action is :arrived { succeeds and @seats.get(rider) == :arrived }
  claim every other: Text {
    if (old @seats).get(other) == :arrived { @seats.get(other) == :arrived }
  }

  // An action changes the seat and the offer of its own rider, and of nobody else.
  claim every other: Text {
    other == rider
      or @seats.get(other) == (old @seats).get(other)
        and @offers.get(other) == (old @offers).get(other)
  }

  claim if succeeds and counts {
    if commits {
      @seats.get(rider)
        == if action is :arrived { :arrived } else { (old @seats).get(rider) else :booked }
    } else if action is :offered {
      @offers.get(rider) == :open
    } else if had_bike {
      not @offers.has(rider)
    } else {
      @offers.get(rider) == :declined
    }
  }

  // Each replacement excuses exactly one cancellation, the earliest, and nothing else does.
  claim if not had_bike and @seats.has(rider) {
    is_matched(old self, self, rider)
  } else if not gives_up_bike {
    @vacated == old @vacated and @excused == old @excused
  }

  // Only a rider who walks into a full class stands by, and not if they've replaced somebody.
  claim if not had_bike and @seats.has(rider) and not may_book {
    action is :arrived
      and if (old @vacated).is_empty() {
        @standby == old @standby + [rider]
      } else {
        @standby == old @standby
      }
  } else if not gives_up_bike {
    @standby == old @standby
  }

  // A cancellation stands if it's late, and no walk-in is standing by. Each of those is used once.
  spec cancellation = Cancellation { rider, at }
  claim if gives_up_bike {
    succeeds
      and not @seats.has(rider)
      and @standby == (old @standby).last_items(@standby.size)
      and @standby.size == max((old @standby).size - 1, 0)
      and if not policy.is_late(notice_given) {
        @vacated == old @vacated
          and @excused == old @excused + [Excused { cancellation, excuse: :in_time }]
      } else if (old @standby).first() is some(walk_in) {
        @vacated == old @vacated
          and @excused == old @excused + [Excused { cancellation, excuse: :replaced(walk_in) }]
      } else {
        @vacated == old @vacated + [cancellation] and @excused == old @excused
      }
  }

  // Nobody comes to answer for a bike without agreeing to it, and so never by a last-minute offer.
  claim every other: Text {
    @bikes_owed(other) <= (old self).bikes_owed(other) or other == rider and commits
  }

  // Taking up an offer never stops the replay, and if it gets no bike, it does nothing at all.
  claim if action is :accepted and not @is_called_off and (old @offers).get(rider) == :open {
    succeeds
  }

  claim if action is :accepted and not @seats.has(rider) { identical(self, old self) }

  // A class never forgets who has had a place or an offer. With no bike, they can always cancel
  // again, and that touches nothing but an offer.
  claim if succeeds and action is :booked | :offered | :arrived { @has_had_place_or_offer(rider) }
  claim every other: Text {
    if (old self).has_had_place_or_offer(other) { @has_had_place_or_offer(other) }
  }

  claim if action is :canceled and not had_bike and (old self).has_had_place_or_offer(rider) {
    succeeds and identical(self, Class { ..old self, offers: @offers })
  }

  // A rider pays once for each bike that they take, and no payment is forgotten.
  claim every other: Text {
    @places_paid(other)
      == (old self).places_paid(other) + Int(other == rider and not had_bike and @seats.has(rider))
  }

  notice = @plan.starts - at
  if action is :arrived and notice > check_in_opens { fail Refusal.too_early }

  match @phase(at) {
    :open => {}
    :over => match action {
      :arrived => {}  // The desk may mark attendance afterward.
      :accepted => return
      :canceled if @offers.has(rider) or @has_dropped_out(rider) => return
      :booked | :offered | :canceled => fail Refusal.over
    }
    // Booking systems cancel each place after its class, and those are being refunded anyway.
    :called_off => if action is :canceled { return } else { fail Refusal.called_off }
  }

  match action {
    :booked => @book(rider)
    :offered => if policy.is_last_minute(notice) { @offer(rider) } else { @book(rider) }
    :accepted => @accept(rider)
    :canceled if @offers.has(rider) => @offers[rider] = :declined
    :canceled if @has_dropped_out(rider) => {}  // It was sent twice, and the first one stands.
    :canceled => @cancel(Cancellation { rider, at }, policy.is_late(notice))
    :arrived => @arrive(rider)
  }
}

fn Class.book(edit self, rider: Str) {
  if @seats.has(rider) { fail Refusal.has_bike }
  if @seats.size >= @bikes { fail Refusal.full }
  @take_bike(rider, :booked)
}

fn Class.offer(edit self, rider: Str) {
  if @seats.has(rider) { fail Refusal.has_bike }
  @offers[rider] = :open
}

fn Class.accept(edit self, rider: Str) {
  // An early offer was a booking already, but the rider may confirm it anyway.
  if @seats.has(rider) { return }
  if @offers.get(rider) is not some(:open) { fail Refusal.no_offer }

  // If somebody else got there first, the offer stays open, since another bike may come free.
  if @seats.size < @bikes { @take_bike(rider, :booked) }
}

// A walk-in is let into a full class, since the desk gives away the bikes of those who don't come.
fn Class.arrive(edit self, rider: Str) {
  if @seats.has(rider) { @seats[rider] = :arrived } else { @take_bike(rider, :arrived) }
}

// Gives a bike to a rider who has none, which excuses a late cancellation if there is one.
fn Class.take_bike(edit self, rider: Str, seat: Seat) {
  proved require not @seats.has(rider)

  // The rider's own comes first, or they'd get a strike for the bike that they're sitting on.
  if @vacated.find_where(each => each.rider == rider) is some(own) {
    @excused.push(Excused { cancellation: @vacated.remove(own), excuse: :came_back })
  } else if @vacated.find_min_by(each => each.at) is some(earliest) {
    @excused.push(Excused { cancellation: @vacated.remove(earliest), excuse: :replaced(rider) })
  } else if @seats.size >= @bikes {
    @standby.push(rider)
  }

  _ = @offers.swap_remove(rider)
  @seats[rider] = seat
}

fn Class.cancel(edit self, take cancellation: Cancellation, is_late: Bool) {
  seat = @seats.get(cancellation.rider) else fail Refusal.no_place
  if seat is :arrived { fail Refusal.has_arrived }
  _ = @seats.swap_remove(cancellation.rider)
  walk_in: Text? = if @standby.is_empty() { none } else { @standby.remove(0) }
  if not is_late {
    @excused.push(Excused { cancellation, excuse: :in_time })
  } else if walk_in is some(replacement) {
    @excused.push(Excused { cancellation, excuse: :replaced(replacement) })
  } else {
    @vacated.push(cancellation)
  }
}

pub fn Class.knows(self, rider: Str) -> Bool {
  claim result == @has_had_place_or_offer(rider)

  @seats.has(rider) or @offers.has(rider) or @has_dropped_out(rider)
}

// Whether the rider has given up a bike, and holds none now.
fn Class.has_dropped_out(self, rider: Str) -> Bool {
  not @seats.has(rider)
    and (@vacated.any(each => each.rider == rider)
      or @excused.any(each => each.cancellation.rider == rider))
}

// ---- What the studio does

// The studio sets the class's total of bikes. Riders keep their places, even if there are too few.
pub fn Class.change_bikes(edit self, at: Moment, bikes: Bikes) {
  spec counts = not (old @is_called_off) and at < (old @plan).ends

  claim @bikes == if counts { bikes } else { old @bikes }
  claim identical(self, Class {
    ..old self,
    bikes: @bikes,
    standby: @standby,
    peak_shortfall: @peak_shortfall,
  })

  claim if (old self).is_balanced() and bikes >= old @bikes { @is_balanced() }

  // Added bikes go first to the other riders who lack one, then to the earliest who stand by.
  spec added = if counts { max(bikes - old @bikes, 0) } else { 0 }
  spec lacking = max((old @seats).size - (old @standby).size - old @bikes, 0)
  claim @standby == (old @standby)[min(max(added - lacking, 0), (old @standby).size)..]

  // A change after the start remembers how many late cancellations had no free bike until then.
  spec were_free = max(old @bikes - (old @seats).size, 0)
  claim @peak_shortfall
    == if counts and at > @plan.starts {
      max(old @peak_shortfall, (old @vacated).size - were_free)
    } else {
      old @peak_shortfall
    }

  if @phase(at) is not :open { return }
  if at > @plan.starts { @peak_shortfall = max(@peak_shortfall, @shortfall()) }
  @bikes = bikes

  // Those who stand by are last in line for a bike, so they only wait while there's a shortage.
  shortage = max(@seats.size - bikes, 0)
  if @standby.size > shortage { @standby.remove_range(0, @standby.size - shortage) }
}

// How many of the late cancellations that stand have no free bike, which takes a loss of bikes.
fn Class.shortfall(self) -> Size { max(@vacated.size - max(@bikes - @seats.size, 0), 0) }

// The studio cancels the class. It may do so afterward, as when a power cut stopped the ride.
pub fn Class.call_off(edit self) {
  claim identical(self, (old self).after_call_off())

  @is_called_off = true
}

// ---- The verdicts

// What has become of every place by `now`.
pub fn Class.outcomes(self, now: Moment) -> List<Outcome> {
  spec first_seat = @excused.size + @vacated.size
  spec first_offer = first_seat + @seats.size

  // Each place has one outcome, with the right rider, verdict and replacement, and nothing else
  // has.
  claim result.size == first_offer + @offers.size
  claim every index, each in @excused { @tells_excused(result[index], each) }
  claim every index, each in @vacated {
    @tells_vacated(result[@excused.size + index], each, @vacated.size - index - 1, now)
  }

  claim every index, each in @seats.entry_list() {
    @tells_seat(result[first_seat + index], each.key, each.value, now)
  }

  claim every index, each in @offers.entry_list() {
    @tells_offer(result[first_offer + index], each.key, each.value, now)
  }

  // No more late cancellations get strikes than there were empty bikes.
  claim result.count(each => each.verdict is :left_empty)
    <= max(@bikes - result.count(each => each.verdict is :rode), 0)

  claim if @is_balanced() {
    every each in result { each.verdict is not :bike_removed }
  }

  // Nobody is named as a replacement more often than they took a bike.
  claim every rider: Text {
    result.count(each => each.verdict == :replaced(rider))
      <= result.count(each => each.is_taken_by(rider))
  }

  // A rider gets one strike at most, and only for a bike that they answered for and didn't ride.
  claim every rider: Text {
    result.count(each => each.rider == rider and each.verdict.is_strike_unless_waived())
      == if @is_called_off or now < @plan.ends or @seats.get(rider) == :arrived {
        0
      } else {
        Int(@seats.has(rider)) + @empty_bikes_of(rider)
      }
  }

  // Every payment is listed, and if the studio canceled, each is returned in full.
  claim every each in result {
    each.credits_spent == 0 or each.credits_spent == @plan.credits
  }

  claim every rider: Text {
    @plan.credits == 0
      or result.count(each => each.rider == rider and each.credits_spent > 0) == @places_paid(rider)
  }

  claim every each in result {
    each.credits_returned
      == if @is_called_off
          or each.verdict is :canceled_in_time | :replaced(_) | :came_back | :bike_removed {
            each.credits_spent
          } else {
            0
          }
  }

  claim every each in result { each.verdict is not :rode or @has_arrived(each.rider) }
  claim every each in result { each.waiver is none }

  phase = @phase(now)
  proof outcomes_add_up(self, phase)  // This is for the claims that count outcomes.
  @excused_outcomes() + @vacated_outcomes(phase) + @seat_outcomes(phase) + @offer_outcomes(phase)
}

fn Class.excused_outcomes(self) -> List<Outcome> {
  @excused.map(each => {
    @outcome(each.cancellation.rider, each.excuse.verdict(), each.cancellation.at)
  })
}

// Once bikes are lost, there may be more late cancellations than bikes that were free in time to be
// ridden. The earliest of those are the ones that left none empty.
fn Class.vacated_outcomes(self, phase: Phase) -> List<Outcome> {
  forgiven = max(@shortfall(), @peak_shortfall)
  List.filled_by(@vacated.size, turn => {
    verdict = vacancy_verdict(phase, is_forgiven: turn < forgiven)
    @outcome(@vacated[turn].rider, verdict, @vacated[turn].at)
  })
}

fn Class.seat_outcomes(self, phase: Phase) -> List<Outcome> {
  @seats.map((rider, seat) => @outcome(rider, seat_verdict(phase, seat), none))
}

fn Class.offer_outcomes(self, phase: Phase) -> List<Outcome> {
  @offers.map((rider, offer) => Outcome {
    rider,
    verdict: offer_verdict(phase, offer),
    canceled_at: none,
    credits_spent: 0,
    credits_returned: 0,
  })
}

fn Excuse.verdict(self) -> Verdict {
  match self {
    :in_time => :canceled_in_time
    :replaced(by) => :replaced(by)
    :came_back => :came_back
  }
}

// Nothing is settled before the end, since a replacement may still come.
table vacancy_verdict(phase: Phase, is_forgiven: Bool) -> Verdict {
  :called_off | _     => :called_off
  :open       | _     => :awaiting_replacement
  :over       | true  => :bike_removed
  :over       | false => :left_empty
}

table seat_verdict(phase: Phase, seat: Seat) -> Verdict {
  :called_off    | _        => :called_off
  :open or :over | :arrived => :rode
  :open          | :booked  => :booked
  :over          | :booked  => :no_show
}

table offer_verdict(phase: Phase, offer: Offer) -> Verdict {
  :called_off | _         => :called_off
  :open       | :open     => :offered
  :open       | :declined => :not_accepted
  :over       | _         => :not_accepted
}

fn Class.outcome(self, rider: Str, take verdict: Verdict, canceled_at: Moment?) -> Outcome {
  credits_returned = if verdict.returns_credits() { @plan.credits } else { 0 }
  Outcome { rider, verdict, canceled_at, credits_spent: @plan.credits, credits_returned }
}

import ./samples { terms }

const starts = Moment.epoch() + 100h
const ends = starts + 45m

// A class at 2 credits a place, which these riders booked well ahead.
fn class_of(bikes: Bikes, riders: [Str]) -> Class {
  var class = Class.new(Plan { starts, ends, bikes, credits: 2 })
  for rider in riders { class.note(99h, rider, :booked) }
  class
}

fn Class.note(edit self, notice: Duration, rider: Str, action: Action) {
  @record(terms(), starts - notice, rider, action)
}

fn Class.verdicts(self, rider: Str, now: Moment = ends) -> List<Verdict> {
  @outcomes(now).filter(each => each.rider == rider).map(each => each.verdict)
}

// The credits that the rider has spent, and those that were returned.
fn Class.credits(self, rider: Str) -> (Int, Int) {
  own = @outcomes(ends).filter(each => each.rider == rider)
  (own.sum(each => Int(each.credits_spent)), own.sum(each => Int(each.credits_returned)))
}

test "canceling is free until the cutoff, and a strike after it" {
  var class = class_of(2, ["ann", "bo"])
  class.note(12h, "ann", :canceled)
  class.note(12h - 1s, "bo", :canceled)
  expect class.verdicts("ann") == [:canceled_in_time] and class.credits("ann") == (2, 2)
  expect class.verdicts("bo", ends - 1s) == [:awaiting_replacement]
  expect class.verdicts("bo") == [:left_empty] and class.credits("bo") == (2, 0)
}

test "one replacement excuses only the earliest cancellation, and a tie goes to the first" {
  var class = class_of(3, ["ann", "bo", "cy"])
  class.note(5h, "cy", :canceled)
  class.note(each(5h, 4h), "ann", :canceled)
  class.note(3h, "di", each(:booked, :arrived))
  expect class.verdicts("cy") == [:replaced("di")] and class.credits("cy") == (2, 2)
  expect class.verdicts("ann") == [:left_empty]
}

test "somebody who booked before the cancellation is no replacement" {
  var class = class_of(3, ["ann"])
  class.note(5h, "bo", :booked)
  class.note(4h, "ann", :canceled)
  class.note(5m, "bo", :arrived)
  expect class.verdicts("ann") == [:left_empty] and class.verdicts("bo") == [:rode]
}

test "a replacement who drops out answers for the bike" {
  var class = class_of(1, ["ann"])
  class.note(5h, "ann", :canceled)
  class.note(4h, "bo", :booked)
  expect class.verdicts("bo", starts) == [:booked] and class.verdicts("bo") == [:no_show]
  class.note(3h, "bo", :canceled)
  expect class.verdicts("ann") == [:replaced("bo")] and class.verdicts("bo") == [:left_empty]
}

test "coming back excuses the rider's own cancellation, and nobody else's" {
  var class = class_of(2, ["ann", "bo"])
  class.note(5h, "ann", :canceled)
  class.note(4h, "bo", :canceled)
  class.note(5m, "bo", :arrived)
  expect class.verdicts("ann") == [:left_empty]
  expect class.verdicts("bo") == [:came_back, :rode] and class.credits("bo") == (4, 2)
}

test "booking and canceling over and over gives one strike, and excuses one rider" {
  var class = class_of(2, ["ann", "bo"])
  class.note(5h, "ann", :canceled)
  class.note(5h, "bo", :canceled)
  for _ in 0..3 {
    class.note(4h, "cy", :booked)
    class.note(4h, "cy", :canceled)
  }

  expect class.verdicts("ann") == [:replaced("cy")] and class.verdicts("bo") == [:left_empty]
  expect class.verdicts("cy") == [:came_back, :came_back, :left_empty]
}

test "a rider who walks into a full class replaces the next one who cancels, and no other" {
  var class = class_of(3, ["ann", "bo", "cy"])
  class.note(5m, "di", :arrived)
  class.note(2m, "bo", :canceled)
  class.note(1m, "ann", :canceled)
  expect class.verdicts("bo") == [:replaced("di")] and class.verdicts("ann") == [:left_empty]
  expect class.verdicts("cy") == [:no_show] and class.verdicts("di") == [:rode]
}

test "checking in twice costs nothing more" {
  var class = class_of(1, [])
  class.note(5m, "ann", :arrived)
  class.note(-5m, "ann", :arrived)
  expect class.verdicts("ann") == [:rode] and class.credits("ann") == (2, 0)
}

test "a late canceler who's checked in after class excuses their own, and pays again" {
  var class = class_of(2, ["ann", "bo"])
  class.note(5h, "ann", :canceled)
  class.note(4h, "bo", :canceled)
  class.note(each(-45m, -9999h), "bo", :arrived)
  expect class.verdicts("ann", ends + 9999h) == [:left_empty]
  expect class.verdicts("bo", ends + 9999h) == [:came_back, :rode] and class.credits("bo") == (4, 2)
}

test "what can't have happened is refused" {
  var class = class_of(1, ["ann"])
  expect class.note(5h, "ann", :booked) fails Refusal.has_bike
  expect class.note(5h, "bo", :booked) fails Refusal.full
  expect class.note(5h, "bo", :canceled) fails Refusal.no_place
  class.note(5m, "ann", :arrived)
  expect class.note(1m, "ann", :canceled) fails Refusal.has_arrived
  expect class.note(-45m, "bo", each(:booked, :offered, :canceled)) fails Refusal.over
}

test "a check-in is too early with over 12 hours to go, whatever else has happened" {
  var class = class_of(2, ["ann"])
  rider = each("ann", "walk-in")
  expect class.note(12h + 1us, rider, :arrived) fails Refusal.too_early
  class.note(12h, rider, :arrived)
  expect class.verdicts(rider) == [:rode]
  class.call_off()
  expect class.note(12h + 1us, rider, :arrived) fails Refusal.too_early
}

test "a last-minute offer that's ignored or declined costs nothing, and excuses nobody" {
  var class = class_of(1, ["ann"])
  class.note(5h, "ann", :canceled)
  class.note(4h, "bo", :offered)
  class.note(4h, "cy", :offered)
  class.note(3h, "cy", :canceled)
  expect class.note(2h, each("cy", "di"), :accepted) fails Refusal.no_offer
  expect class.verdicts("bo", starts) == [:offered]
  expect class.verdicts("cy", starts) == [:not_accepted]
  expect class.verdicts("bo") == [:not_accepted] and class.credits("bo") == (0, 0)
  expect class.verdicts("ann") == [:left_empty]
}

test "the first to accept an offer is the replacement, and has to come" {
  var class = class_of(1, ["ann"])
  class.note(5h, "ann", :canceled)
  class.note(4h, "bo", :offered)
  class.note(4h, "cy", :offered)
  class.note(3h, "cy", each(:accepted, :booked))
  class.note(2h, "bo", :accepted)
  expect class.verdicts("bo", starts) == [:offered] and class.credits("bo") == (0, 0)
  expect class.note(2h, "cy", :offered) fails Refusal.has_bike
  expect class.verdicts("ann") == [:replaced("cy")] and class.verdicts("bo") == [:not_accepted]
  expect class.verdicts("cy") == [:no_show] and class.credits("cy") == (2, 0)
}

test "once the class has ended, any acceptance changes nothing" {
  var class = class_of(3, ["ann", "bo"])
  class.note(5h, "ann", :canceled)
  class.note(4h, "cy", :offered)
  class.note(4h, "di", :offered)
  class.note(3h, "di", :canceled)
  before = class.outcomes(ends)
  class.note(-45m, each("ann", "bo", "cy", "di", "stranger"), :accepted)
  expect class.outcomes(ends) == before
}

test "arriving accepts an offer" {
  var class = class_of(1, [])
  class.note(1h, "ann", :offered)
  class.note(5m, "ann", :arrived)
  expect class.verdicts("ann") == [:rode] and class.credits("ann") == (2, 0)
}

test "an early place from the waiting list is a booking, whether or not it's confirmed" {
  var class = class_of(2, [])
  class.note(24h, "ann", :offered)
  class.note(24h, "bo", :offered)
  class.note(20h, "bo", :accepted)
  rider = each("ann", "bo")
  expect class.verdicts(rider) == [:no_show] and class.credits(rider) == (2, 0)
}

test "a class that the studio cancels returns every credit once, even after it's over" {
  var class = class_of(5, ["early", "replaced", "late", "absent", "present"])
  class.note(20h, "early", :canceled)
  class.note(5h, "replaced", :canceled)
  class.note(4h, "late", :canceled)
  class.note(3h, "newcomer", :booked)
  class.note(2h, "waiting", :offered)
  class.note(5m, "present", :arrived)
  for _ in 0..each(1, 2) { class.call_off() }
  for rider in ["early", "replaced", "late", "absent", "present", "newcomer"] {
    expect class.credits(rider) == (2, 2)
  }

  expect class.credits("waiting") == (0, 0)
  expect class.verdicts("late") == [:called_off]
  expect not class.outcomes(ends).any(each => each.verdict.is_strike_unless_waived())
}

test "once the studio has canceled, a place can't be taken, and canceling one changes nothing" {
  var class = class_of(2, ["ann"])
  class.call_off()
  class.note(each(1h, -2h), "ann", :canceled)
  action: Action = each(:booked, :offered, :accepted, :arrived)
  expect class.note(each(1h, -2h), "bo", action) fails Refusal.called_off
  expect class.verdicts("ann", starts) == [:called_off] and class.credits("ann") == (2, 2)
}

test "a class with too few bikes keeps its riders, and is full until it has fewer than bikes" {
  var class = class_of(3, ["ann", "bo", "cy"])
  before = class.outcomes(ends)
  class.change_bikes(starts - 50h, 2)
  expect class.outcomes(ends) == before
  for rider in ["ann", "bo"] {
    expect class.note(40h, "di", each(:booked, :offered)) fails Refusal.full
    class.note(40h, rider, :canceled)
  }

  class.note(40h, "di", :booked)
  expect class.note(40h, "ed", :booked) fails Refusal.full
}

test "bikes can change until the class ends, and not once the studio has canceled it" {
  var class = class_of(2, [])
  class.change_bikes(ends - 1us, 3)
  class.change_bikes(ends, each(1, 4))
  class.call_off()
  class.change_bikes(starts, 5)
  expect class.bikes == 3 and class.plan.bikes == 2
}

test "added bikes go to booked riders who lack one, and then to the earliest walk-ins" {
  (bikes, waiting) = each((1, "di ed"), (3, "di ed"), (4, "ed"), (5, ""), (9, ""))
  var class = class_of(3, ["ann", "bo", "cy"])
  class.note(9m, "di", :arrived)
  class.change_bikes(starts - 8m, 1)
  class.note(7m, "ed", :arrived)
  class.change_bikes(starts - 6m, bikes)
  for index, rider in ["ann", "bo", "cy"] {
    class.note(5m, rider, :canceled)
    expect class.verdicts(rider, starts) == [
      if waiting.words().get(index) is some(by) { :replaced(by) } else { :awaiting_replacement },
    ]
  }
}

test "a walk-in who got an added bike doesn't stand by again when it's lost" {
  var class = class_of(1, ["ann"])
  class.note(9m, "bo", :arrived)
  class.change_bikes(starts - 8m, 2)
  class.change_bikes(starts - 7m, 1)
  class.note(5m, "ann", :canceled)
  expect class.verdicts("ann", starts) == [:awaiting_replacement]
}

test "a late cancellation is forgiven if the class loses the bike, before it or after" {
  var class = class_of(3, ["ann", "bo", "cy"])
  is_lost_first = each(true, false)
  if is_lost_first { class.change_bikes(starts - 6h, 2) }
  class.note(5h, "ann", :canceled)
  if not is_lost_first { class.change_bikes(starts - 4h, 2) }
  class.note(5m, "bo", :arrived)
  expect class.verdicts("ann", ends - 1us) == [:awaiting_replacement]
  expect class.verdicts("ann") == [:bike_removed] and class.credits("ann") == (2, 2)
  expect class.verdicts("cy") == [:no_show]
  class.call_off()
  expect class.verdicts("ann") == [:called_off] and class.credits("ann") == (2, 2)
}

test "spare bikes are lost first, and then each forgives one cancellation, the earliest" {
  (bikes, forgiven) = each((4, 0), (3, 1), (2, 2), (1, 3))
  var class = class_of(6, ["ann", "bo", "cy", "di"])
  class.note(5h, "cy", :canceled)
  class.note(4h, "ann", :canceled)
  class.note(4h, "bo", :canceled)
  class.change_bikes(starts - 3h, bikes)
  for turn, rider in ["cy", "ann", "bo"] {
    expect class.verdicts(rider) == [if turn < forgiven { :bike_removed } else { :left_empty }]
  }
}

test "a bike that comes back before the start is empty again, until somebody takes it" {
  var class = class_of(2, ["ann", "bo"])
  class.change_bikes(starts - 6h, 1)
  class.note(5h, "ann", :canceled)
  class.change_bikes(starts - 4h, 2)
  expect class.verdicts("ann") == [:left_empty] and class.credits("ann") == (2, 0)
  class.note(3h, "cy", :booked)
  expect class.verdicts("ann") == [:replaced("cy")]
}

test "a replacement and a lost bike forgive one cancellation each" {
  var class = class_of(3, ["ann", "bo", "cy"])
  for rider in ["ann", "bo", "cy"] { class.note(5h, rider, :canceled) }
  class.change_bikes(starts - 4h, 2)
  class.note(each(3h, -2h), "di", :arrived)
  expect class.verdicts("ann") == [:replaced("di")] and class.verdicts("bo") == [:bike_removed]
  expect class.verdicts("cy") == [:left_empty]
}

test "a walk-in to a full class replaces a cancellation that stands there, and no other" {
  var class = class_of(2, ["ann", "bo"])
  class.note(5h, "ann", :canceled)
  class.change_bikes(starts - 4h, 1)
  class.note(5m, "cy", :arrived)
  class.note(2m, "bo", :canceled)
  expect class.verdicts("ann") == [:replaced("cy")] and class.verdicts("bo") == [:bike_removed]
}

test "a bike that's back a microsecond after the start is too late to be left empty" {
  (back, verdict) = each((starts, Verdict.left_empty), (starts + 1us, Verdict.bike_removed))
  var class = class_of(2, ["ann", "bo"])
  class.change_bikes(starts - 6h, 1)
  class.note(5h, "ann", :canceled)
  class.change_bikes(back, 2)
  expect class.verdicts("ann", ends - 1us) == [:awaiting_replacement]
  expect class.verdicts("ann") == [verdict]
}

test "changes during a class forgive the most that had no bike at once, and don't add up" {
  (totals, forgiven) =
    each(([3, 4, 3, 4], 1), ([2, 4, 3, 9], 2), ([3, 4, 4, 1], 3), ([5, 4, 9, 4], 0))
  var class = class_of(4, ["ann", "bo", "cy", "di"])
  for rider in ["cy", "ann", "bo"] { class.note(5h, rider, :canceled) }
  for bikes in totals { class.change_bikes(starts + 10m, Bikes(bikes)) }
  for turn, rider in ["cy", "ann", "bo"] {
    expect class.verdicts(rider) == [if turn < forgiven { :bike_removed } else { :left_empty }]
  }
}

test "after a late repair, all are forgiven if fewer stand than had no bike" {
  var class = class_of(3, ["ann", "bo", "cy"])
  class.change_bikes(starts - 6h, 1)
  for rider in ["ann", "bo"] { class.note(5h, rider, :canceled) }
  class.change_bikes(starts + 5m, 3)
  class.note(-10m, "di", :booked)
  expect class.verdicts("ann") == [:replaced("di")] and class.verdicts("bo") == [:bike_removed]
  expect class.verdicts("cy") == [:no_show] and class.credits("bo") == (2, 2)
}

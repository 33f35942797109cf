import ./policy { Days }
import ./samples { day, terms }

// A place at 3 credits, in an hour's class that starts as the day does.
fn place(on: Int, verdict: Verdict, credits_returned: u32 = 0) -> Place {
  outcome = Outcome { rider: "ann", verdict, canceled_at: none, credits_spent: 3, credits_returned }
  Place { class: "day {on}", starts: day(on), ends: day(on) + 1h, outcome }
}

fn ann(now: Moment) -> Standing {
  places: List<Place> = [
    place(1, :left_empty),
    place(2, :replaced("bo"), 3),
    place(3, :no_show),
    place(17, :booked),
    place(18, :booked),
    place(19, :canceled_in_time, 3),
    place(20, :offered),
  ]

  of(terms(), "ann", places, now)
}

test "a strike counts for 30 days from the end of its class" {
  expect ann(day(31) + 59m).strikes.map(each => each.class) == ["day 1", "day 3"]
  expect ann(day(31) + 59m).privileges.full_from == day(31) + 1h
  expect ann(day(31) + 1h).strikes.map(each => each.class) == ["day 3"]
  expect ann(day(31) + 1h).privileges.horizon_days == 14
}

test "a strike counts for as many days as the policy says" {
  strike_days: Days = each(1, 31, 365, 3_650_000)
  policy = Policy { ..terms(), strike_days }
  lapses = day(1 + strike_days) + 1h
  expect of(policy, "ann", [place(1, :no_show)], lapses - 1us).strikes.map(each => each.lapses)
    == [lapses]
  expect of(policy, "ann", [place(1, :no_show)], lapses).strikes.is_empty()
}

test "a booking a microsecond beyond the shortened horizon is affected" {
  expect ann(day(11) - 1us).affected.map(each => each.within_reach_from) == [day(11)]
}

test "only a booking that's held, and beyond the shortened horizon, is affected" {
  expect ann(day(10)).affected
    == [AffectedBooking { class: "day 18", starts: day(18), within_reach_from: day(11) }]
  expect ann(day(11)).affected.is_empty()
}

test "credits are added up" {
  expect ann(day(10)).credits_spent == 21 and ann(day(10)).credits_returned == 6
}

import ./class { Verdict }
import ./policy { Rung }
import ./samples { day, terms }

fn place(on: Int, verdict: Verdict, notice: Duration? = none) -> Place {
  starts = day(on) + 9h
  outcome = Outcome {
    rider: "ann",
    verdict,
    canceled_at: notice.map(ahead => starts - ahead),
    credits_spent: if verdict is :offered | :not_accepted { 0 } else { 1 },
    credits_returned: if verdict.returns_credits() { 1 } else { 0 },
  }

  Place { class: "spin", starts, ends: starts + 1h, outcome }
}

fn explained(name: Str, places: List<Place>) -> Text {
  text(terms(), standing.of(terms(), name, places, day(10)), Zone.new_utc())
}

test "a rider with full privileges" {
  places: List<Place> = [
    place(0, :canceled_in_time, 12h),
    place(1, :replaced("bo"), 12h - 1s),
    place(2, :came_back, 5m),
    place(2, :rode),
    place(3, :not_accepted),
    place(4, :called_off, 1h),
    place(10, :awaiting_replacement, 10h),
    place(10, :offered),
  ]

  expect explained("ann", places) == """
    ann has 0 strikes, and may book the full 14 days ahead.
      Credits: 6 spent, 4 returned.
      Classes:
        Thu 1970-01-01 09:00 UTC  spin  canceled 12h00m ahead, in time: 1 credit returned
        Fri 1970-01-02 09:00 UTC  spin  canceled 11h59m ahead, but bo took the bike: 1 credit returned
        Sat 1970-01-03 09:00 UTC  spin  canceled 0h05m ahead, but took the bike back: 1 credit returned
        Sat 1970-01-03 09:00 UTC  spin  rode
        Sun 1970-01-04 09:00 UTC  spin  didn't accept a waiting list offer
        Mon 1970-01-05 09:00 UTC  spin  canceled by the studio: 1 credit returned
        Sun 1970-01-11 09:00 UTC  spin  canceled 10h00m ahead, and nobody has taken the bike yet
        Sun 1970-01-11 09:00 UTC  spin  has a waiting list offer

    """
}

test "a repeat offender" {
  places: List<Place> = [
    place(0, :left_empty, 2h),
    place(1, :left_empty, -1m),
    place(2, :no_show),
    place(3, :no_show),
    place(14, :booked),
  ]

  expect explained("ann", places) == """
    ann has 4 strikes, and may book 2 days ahead instead of 14.
      That becomes 7 days on Sat 1970-01-31 10:00 UTC.
      Full privileges return on Mon 1970-02-02 10:00 UTC, unless there's a new strike.
      Credits: 5 spent, 0 returned.
      Strikes:
        Thu 1970-01-01 09:00 UTC  spin  counts until Sat 1970-01-31 10:00 UTC
        Fri 1970-01-02 09:00 UTC  spin  counts until Sun 1970-02-01 10:00 UTC
        Sat 1970-01-03 09:00 UTC  spin  counts until Mon 1970-02-02 10:00 UTC
        Sun 1970-01-04 09:00 UTC  spin  counts until Tue 1970-02-03 10:00 UTC
      Bookings beyond the shortened horizon:
        Thu 1970-01-15 09:00 UTC  spin  within reach from Tue 1970-01-13 09:00 UTC
      Classes:
        Thu 1970-01-01 09:00 UTC  spin  canceled 2h00m ahead, and nobody took the bike: strike
        Fri 1970-01-02 09:00 UTC  spin  canceled after the start, and nobody took the bike: strike
        Sat 1970-01-03 09:00 UTC  spin  didn't come: strike
        Sun 1970-01-04 09:00 UTC  spin  didn't come: strike
        Thu 1970-01-15 09:00 UTC  spin  booked

    """
}

test "the words follow the policy, and the credits that a class costs" {
  policy = Policy {
    late_minutes: 4320,
    strike_days: 45,
    horizon_days: 21,
    ladder: [Rung { strikes: 1, horizon_days: 1 }],
  }

  var places: List<Place> = [place(0, :no_show), place(1, :replaced("bo"), 50h + 7m)]
  for edit each in places { each.outcome.credits_spent = 12 }
  places[1].outcome.credits_returned = 12
  expect text(policy, standing.of(policy, "ann", places, day(10)), Zone.new_utc()) == """
    ann has 1 strike, and may book 1 day ahead instead of 21.
      Full privileges return on Sun 1970-02-15 10:00 UTC, unless there's a new strike.
      Credits: 24 spent, 12 returned.
      Strikes:
        Thu 1970-01-01 09:00 UTC  spin  counts until Sun 1970-02-15 10:00 UTC
      Classes:
        Thu 1970-01-01 09:00 UTC  spin  didn't come: strike
        Fri 1970-01-02 09:00 UTC  spin  canceled 50h07m ahead, but bo took the bike: 12 credits returned

    """
}

test "a name can't add lines to the report" {
  expect explained("a\nb", [place(1, :replaced("c\nd"), 1h)]).lines().size == 4
}

test "a waived place gives its reason, and any refund" {
  var places: List<Place> = [
    place(0, :no_show),
    place(1, :left_empty, 2h),
    place(10, :awaiting_replacement, 10h),
    place(11, :booked),
  ]

  for edit each in places { each.outcome.waiver = "flu" }
  places[1].outcome.credits_returned = 1
  expect explained("ann", places) == """
    ann has 0 strikes, and may book the full 14 days ahead.
      Credits: 4 spent, 1 returned.
      Classes:
        Thu 1970-01-01 09:00 UTC  spin  didn't come: strike waived (flu)
        Fri 1970-01-02 09:00 UTC  spin  canceled 2h00m ahead, and nobody took the bike: strike waived (flu), 1 credit returned
        Sun 1970-01-11 09:00 UTC  spin  canceled 10h00m ahead, and nobody has taken the bike yet: strike waived in advance (flu)
        Mon 1970-01-12 09:00 UTC  spin  booked: strike waived in advance (flu)

    """
}

test "a waiver's reason can't add lines to the report" {
  var missed = place(0, :no_show)
  missed.outcome.waiver = "flu\nand\ra cold"
  expect explained("ann", [missed]).lines().size == 4
}

test "no time is rounded or clamped" {
  expect when(day(0) + 30s, Zone.new_utc()) == "Thu 1970-01-01 00:00:30 UTC"
  expect when(day(0) + 1us, Zone.new_utc()) == "Thu 1970-01-01 00:00:00.000001 UTC"
  expect when(day(3_650_000), Zone.new_utc()).starts_with("+011963-")
}

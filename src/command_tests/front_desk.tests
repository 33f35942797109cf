// Slips at the front desk: late and early check-ins, and events that come twice or too late.
import server/scenarios { CommandResult }
import ./helpers {
  as_of, booked_by, did, evening, lenient_policy, not_accepted, refusal, replaced, report, rode,
  sample_policy, strict_policy, struck, unrestricted, with_tool,
}

fn too_early(line: Int) -> CommandResult {
  refusal(
    1,
    "history: line {line}: the check-in is too early, more than 12 hours before the class starts",
  )
}

test "a check-in after class takes a no-show strike away, from when it's entered" with scenarios {
  with_tool(() => {
    lines: List<Text> = [
      evening("mon-4"),
      evening("thu-14"),
      did("01T09:00", "ann", "booked"),
      did("01T09:05", "ann", "booked", "thu-14"),
      did("04T18:50", "ann", "arrived"),
    ]

    before = """
      ann has 1 strike, and may book 7 days ahead instead of 14.
        Full privileges return on Wed 2027-02-03 18:45 UTC, unless there's a new strike.
        Credits: 2 spent, 0 returned.
        Strikes:
          Mon 2027-01-04 18:00 UTC  mon-4  counts until Wed 2027-02-03 18:45 UTC
        Bookings beyond the shortened horizon:
          Thu 2027-01-14 18:00 UTC  thu-14  within reach from Thu 2027-01-07 18:00 UTC
        Classes:
          Mon 2027-01-04 18:00 UTC  mon-4   didn't come: strike
          Thu 2027-01-14 18:00 UTC  thu-14  booked
      """
    after = """
      ann has 0 strikes, and may book the full 14 days ahead.
        Credits: 2 spent, 0 returned.
        Classes:
          Mon 2027-01-04 18:00 UTC  mon-4   rode
          Thu 2027-01-14 18:00 UTC  thu-14  booked
      """
    expect report(strict_policy, lines, as_of("04T18:49")) == CommandResult { stdout: "{before}\n" }
    expect report(strict_policy, lines, as_of("04T18:50")) == CommandResult { stdout: "{after}\n" }
  })
}

test "a walk-in who's entered days later, and twice, excuses the earliest alone" with scenarios {
  with_tool(() => {
    lines: List<Text> = [
      evening("mon-4"),
      did("01T09:00", "ann", "booked"),
      did("01T09:30", "bo", "booked"),
      did("04T12:00", "bo", "canceled"),
      did("04T13:00", "ann", "canceled"),
      did("06T09:00", "cy", "arrived"),
      did("06T09:01", "cy", "arrived"),
    ]

    riders: List<Text> = [
      struck("ann", "canceled 5h00m ahead, and nobody took the bike", horizon_days: 7),
      replaced("bo", "6h00m", "cy"),
      rode("cy"),
    ]

    expect report(strict_policy, lines, as_of("07T12:00"))
      == CommandResult { stdout: riders.join("\n") }
  })
}

test "a check-in to next week's class is named, and not the booking after it" with scenarios {
  with_tool(() => {
    var lines: List<Text> = [
      evening("mon-4"),
      evening("mon-11"),
      did("02T09:00", "ann", "booked", "mon-4"),
      did("04T17:55", "ann", "arrived", "mon-11"),
    ]

    if each(false, true) { lines.push(did("06T10:00", "ann", "booked", "mon-11")) }
    expect report(lenient_policy, lines, as_of("08T12:00")) == too_early(4)
  })
}

test "a booked rider may check in 12 hours ahead, and no sooner" with scenarios {
  with_tool(() => {
    lines = booked_by(["ann", "bo"], 2) + [did("04T06:00", "ann", "arrived")]
    expect report(lenient_policy, lines, as_of("05T12:00") + " --rider ann")
      == CommandResult { stdout: rode("ann") }
    at = each("2027-01-04T05:59:59Z", "2027-01-04T05:59:59.999999Z")
    expect report(lenient_policy, lines + [did(at, "bo", "arrived")], as_of("05T12:00"))
      == too_early(5)
  })
}

test "of those who accept one bike the first has it, and the rest may try again" with scenarios {
  with_tool(() => {
    lines: List<Text> = [
      evening("mon-4", bikes: 1),
      did("01T09:00", "ann", "booked"),
      did("04T12:00", "ann", "canceled"),
      did("04T12:01", "bo", "offered"),
      did("04T12:01", "cy", "offered"),
      did("04T12:01", "di", "offered"),
      did("04T12:05", "bo", "accepted"),
      did("04T12:06", "cy", "accepted"),
      did("04T12:07", "di", "accepted"),
      did("04T15:00", "bo", "canceled"),
      did("04T16:00", "di", "accepted"),
      did("04T17:55", "di", "arrived"),
    ]

    riders: List<Text> = [
      replaced("ann", "6h00m", "bo"),
      replaced("bo", "3h00m", "di"),
      not_accepted("cy"),
      rode("di"),
    ]

    expect report(strict_policy, lines, as_of("05T12:00"))
      == CommandResult { stdout: riders.join("\n") }
  })
}

test "a cancellation that's sent twice keeps its time, and one after class declines"
    with scenarios {
  with_tool(() => {
    lines: List<Text> = [
      evening("mon-4"),
      did("01T09:00", "ann", "booked"),
      did("01T09:30", "bo", "booked"),
      did("04T06:00", "ann", "canceled"),
      did("04T06:01", "ann", "canceled"),
      did("04T16:00", "bo", "canceled"),
      did("04T16:01", "cy", "offered"),
      did("04T16:01", "di", "offered"),
      did("04T18:45", "cy", "accepted"),
      did("04T19:00", "di", "canceled"),
      did("04T19:30", "bo", "canceled"),
    ]

    riders: List<Text> = [
      unrestricted("ann", 1, 1, "canceled 12h00m ahead, in time: 1 credit returned"),
      struck("bo", "canceled 2h00m ahead, and nobody took the bike", horizon_days: 7),
      not_accepted("cy"),
      not_accepted("di"),
    ]

    expect report(strict_policy, lines, as_of("05T12:00"))
      == CommandResult { stdout: riders.join("\n") }
  })
}

test "a rider who comes back and cancels again has two places, and excuses nobody" with scenarios {
  with_tool(() => {
    lines: List<Text> = [
      evening("mon-4"),
      evening("tue-5"),
      did("02T09:00", "ann", "booked", "mon-4"),
      did("02T09:30", "bo", "booked", "mon-4"),
      did("04T12:00", "ann", "canceled", "mon-4"),
      did("04T13:00", "bo", "canceled", "mon-4"),
      did("04T15:00", "bo", "booked", "mon-4"),
      did("04T18:05", "bo", "canceled", "mon-4"),
      did("05T10:00", "cy", "offered", "tue-5"),
    ]

    expected = """
      ann has 1 strike, and may book the full 14 days ahead.
        Credits: 1 spent, 0 returned.
        Strikes:
          Mon 2027-01-04 18:00 UTC  mon-4  counts until Wed 2027-02-03 18:45 UTC
        Classes:
          Mon 2027-01-04 18:00 UTC  mon-4  canceled 6h00m ahead, and nobody took the bike: strike

      bo has 1 strike, and may book the full 14 days ahead.
        Credits: 2 spent, 1 returned.
        Strikes:
          Mon 2027-01-04 18:00 UTC  mon-4  counts until Wed 2027-02-03 18:45 UTC
        Classes:
          Mon 2027-01-04 18:00 UTC  mon-4  canceled 5h00m ahead, but took the bike back: 1 credit returned
          Mon 2027-01-04 18:00 UTC  mon-4  canceled after the start, and nobody took the bike: strike

      cy has 0 strikes, and may book the full 14 days ahead.
        Credits: 0 spent, 0 returned.
        Classes:
          Tue 2027-01-05 18:00 UTC  tue-5  has a waiting list offer

      """
    expect report(sample_policy, lines, as_of("05T12:00")) == CommandResult { stdout: expected }
  })
}

test "after class, a booking, an offer or any other cancellation still stops it" with scenarios {
  with_tool(() => {
    (rider, event) =
      each(("ann", "canceled"), ("stranger", "canceled"), ("bo", "booked"), ("bo", "offered"))

    lines: List<Text> = [
      evening("mon-4"),
      did("01T09:00", "ann", "booked"),
      did("04T18:45", rider, event),
    ]

    expect report(strict_policy, lines, as_of("05T12:00"))
      == refusal(1, "history: line 3: the class is over")
  })
}

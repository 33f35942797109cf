// Waivers and withdrawals.
import server/scenarios { CommandResult }
import ./helpers {
  as_of, booked_by, class_canceled, did, evening, flu, lenient_policy, period, refunded, refusal,
  report, sample_policy, scheduled, waived, with_tool, withdrawn,
}

test "a waiver lets one rider off one class, once it's entered" with scenarios {
  with_tool(() => {
    lines: List<Text> = [
      evening("mon-4"),
      evening("tue-5"),
      evening("wed-6"),
      evening("mon-18"),
      did("02T09:00", "ann", "booked", "mon-4"),
      did("02T09:00", "ann", "booked", "tue-5"),
      did("02T09:00", "ann", "booked", "wed-6"),
      did("02T09:30", "bo", "booked", "wed-6"),
      did("04T13:00", "ann", "canceled", "mon-4"),
      did("04T18:00", "ann", "booked", "mon-18"),
      waived("07T10:00", "ann", `"class":"wed-6","reason":"flu","refund":true`),
      waived("08T12:01", "ann", `"class":"mon-4","reason":"flu"`),
    ]

    expected = """
      ann has 2 strikes, and may book 7 days ahead instead of 14.
        Full privileges return on Wed 2027-02-03 18:45 UTC, unless there's a new strike.
        Credits: 4 spent, 1 returned.
        Strikes:
          Mon 2027-01-04 18:00 UTC  mon-4  counts until Wed 2027-02-03 18:45 UTC
          Tue 2027-01-05 18:00 UTC  tue-5  counts until Thu 2027-02-04 18:45 UTC
        Bookings beyond the shortened horizon:
          Mon 2027-01-18 18:00 UTC  mon-18  within reach from Mon 2027-01-11 18:00 UTC
        Classes:
          Mon 2027-01-04 18:00 UTC  mon-4   canceled 5h00m ahead, and nobody took the bike: strike
          Tue 2027-01-05 18:00 UTC  tue-5   didn't come: strike
          Wed 2027-01-06 18:00 UTC  wed-6   didn't come: strike waived (flu), 1 credit returned
          Mon 2027-01-18 18:00 UTC  mon-18  booked

      bo has 1 strike, and may book the full 14 days ahead.
        Credits: 1 spent, 0 returned.
        Strikes:
          Wed 2027-01-06 18:00 UTC  wed-6  counts until Fri 2027-02-05 18:45 UTC
        Classes:
          Wed 2027-01-06 18:00 UTC  wed-6  didn't come: strike

      """
    expect report(lenient_policy, lines, as_of("08T12:00")) == CommandResult { stdout: expected }
  })
}

test "a period covers the classes that start in it, even one that's scheduled later"
    with scenarios {
  with_tool(() => {
    classes = ["mon-4", "tue-5", "fri-8", "sat-9", "sun-10"]
    lines = classes.map(class => evening(class))
      + classes.map(class => did("02T09:00", "ann", "booked", class))
      + [
        waived("03T09:00", "ann", period("05T18:00", "10T18:00") + `,"reason":"knee"` + refunded),
        scheduled("04T08:00", "thu-7", "07T18:00", "07T18:45", 2).replace("}", `,"credits":2}`),
        did("04T09:00", "ann", "booked", "thu-7"),
        did("07T16:30", "ann", "canceled", "thu-7"),
        did("08T09:00", "ann", "canceled", "fri-8"),
      ]

    expected = """
      ann has 1 strike, and may book the full 14 days ahead.
        Credits: 7 spent, 3 returned.
        Strikes:
          Mon 2027-01-04 18:00 UTC  mon-4  counts until Wed 2027-02-03 18:45 UTC
        Classes:
          Mon 2027-01-04 18:00 UTC  mon-4   didn't come: strike
          Tue 2027-01-05 18:00 UTC  tue-5   didn't come: strike waived (knee), 1 credit returned
          Thu 2027-01-07 18:00 UTC  thu-7   canceled 1h30m ahead, and nobody took the bike: strike waived (knee), 2 credits returned
          Fri 2027-01-08 18:00 UTC  fri-8   canceled 9h00m ahead, and nobody has taken the bike yet: strike waived in advance (knee)
          Sat 2027-01-09 18:00 UTC  sat-9   booked: strike waived in advance (knee)
          Sun 2027-01-10 18:00 UTC  sun-10  booked

      """
    expect report(lenient_policy, lines, as_of("08T12:00")) == CommandResult { stdout: expected }
  })
}

test "a waived cancellation keeps its turn, and a settled place shows no waiver" with scenarios {
  with_tool(() => {
    classes = ["mon-4", "tue-5", "wed-6"]
    lines = classes.map(class => evening(class))
      + classes.map(class => did("02T09:00", "ann", "booked", class))
      + [
        did("02T09:30", "bo", "booked", "mon-4"),
        did("04T12:00", "ann", "canceled", "mon-4"),
        waived("04T12:05", "ann", period("04T00:00", "07T00:00") + flu + refunded),
        did("04T13:00", "bo", "canceled", "mon-4"),
        did("04T17:55", "cy", "arrived", "mon-4"),
        class_canceled("05T19:00", "tue-5"),
        waived("05T20:00", "ann", `"class":"tue-5"` + flu + refunded),
        did("07T09:00", "ann", "arrived", "wed-6"),
      ]

    expected = """
      ann has 0 strikes, and may book the full 14 days ahead.
        Credits: 3 spent, 2 returned.
        Classes:
          Mon 2027-01-04 18:00 UTC  mon-4  canceled 6h00m ahead, but cy took the bike: 1 credit returned
          Tue 2027-01-05 18:00 UTC  tue-5  canceled by the studio: 1 credit returned
          Wed 2027-01-06 18:00 UTC  wed-6  rode

      bo has 1 strike, and may book the full 14 days ahead.
        Credits: 1 spent, 0 returned.
        Strikes:
          Mon 2027-01-04 18:00 UTC  mon-4  counts until Wed 2027-02-03 18:45 UTC
        Classes:
          Mon 2027-01-04 18:00 UTC  mon-4  canceled 5h00m ahead, and nobody took the bike: strike

      cy has 0 strikes, and may book the full 14 days ahead.
        Credits: 1 spent, 0 returned.
        Classes:
          Mon 2027-01-04 18:00 UTC  mon-4  rode

      """
    expect report(lenient_policy, lines, as_of("08T12:00")) == CommandResult { stdout: expected }
  })
}

test "a withdrawal cuts a period short, and a later waiver counts again" with scenarios {
  with_tool(() => {
    classes = ["mon-4", "tue-5", "wed-6", "thu-7"]
    lines = classes.map(class => evening(class))
      + classes.map(class => did("02T09:00", "ann", "booked", class))
      + [
        waived("04T20:00", "ann", period("04T00:00", "11T00:00") + flu + refunded),
        waived("08T09:00", "ann", `"class":"mon-4","reason":"doctor's note"`),
        withdrawn("08T10:00", "ann", period("06T00:00", "11T00:00")),
        waived("08T10:00", "ann", `"class":"thu-7","reason":"snow","refund":false`),
      ]

    expected = """
      ann has 1 strike, and may book the full 14 days ahead.
        Credits: 4 spent, 2 returned.
        Strikes:
          Wed 2027-01-06 18:00 UTC  wed-6  counts until Fri 2027-02-05 18:45 UTC
        Classes:
          Mon 2027-01-04 18:00 UTC  mon-4  didn't come: strike waived (doctor's note), 1 credit returned
          Tue 2027-01-05 18:00 UTC  tue-5  didn't come: strike waived (flu), 1 credit returned
          Wed 2027-01-06 18:00 UTC  wed-6  didn't come: strike
          Thu 2027-01-07 18:00 UTC  thu-7  didn't come: strike waived (snow)

      """
    expect report(lenient_policy, lines, as_of("08T12:00")) == CommandResult { stdout: expected }
  })
}

test "in JSON, just the waived places gain a field, and their verdicts stay" with scenarios {
  with_tool(() => {
    classes = ["mon-4", "tue-5", "sat-9"]
    lines = classes.map(class => evening(class))
      + classes.map(class => did("02T09:00", "ann", "booked", class))
      + [
        did("04T13:00", "ann", "canceled", "mon-4"),
        waived("06T09:00", "ann", period("04T00:00", "10T00:00") + flu + refunded),
        withdrawn("07T09:00", "ann", `"class":"tue-5"`),
      ]

    expect report(lenient_policy, lines, as_of("08T12:00") + " --json") == CommandResult {
      stdout: `{"rider":"ann","strikes":[{"class":"tue-5","starts":"2027-01-05T18:00:00.000Z",`
        + `"verdict":"no_show","lapses":"2027-02-04T18:45:00.000Z"}],`
        + `"privileges":{"horizon_days":14,"recovery":[]},"affected":[],"credits_spent":3,`
        + `"credits_returned":1,"places":[{"class":"mon-4",`
        + `"starts":"2027-01-04T18:00:00.000Z","ends":"2027-01-04T18:45:00.000Z",`
        + `"outcome":{"rider":"ann","verdict":"left_empty",`
        + `"canceled_at":"2027-01-04T13:00:00.000Z","credits_spent":1,"credits_returned":1,`
        + `"waiver":"flu"}},{"class":"tue-5","starts":"2027-01-05T18:00:00.000Z",`
        + `"ends":"2027-01-05T18:45:00.000Z","outcome":{"rider":"ann","verdict":"no_show",`
        + `"credits_spent":1,"credits_returned":0}},{"class":"sat-9",`
        + `"starts":"2027-01-09T18:00:00.000Z","ends":"2027-01-09T18:45:00.000Z",`
        + `"outcome":{"rider":"ann","verdict":"booked","credits_spent":1,`
        + `"credits_returned":0,"waiver":"flu"}}]}`
        + "\n",
    }
  })
}

test "a waiver for a rider who isn't in its class stops the replay" with scenarios {
  with_tool(() => {
    lines: List<Text> = [
      evening("mon-4"),
      did("02T09:00", "ann", "booked"),
      waived("05T09:00", "anne", `"class":"mon-4","reason":"flu"`),
    ]

    expect report(lenient_policy, lines, as_of("08T12:00"))
      == refusal(1, "history: line 3: the rider hasn't had a place or an offer in the class")
  })
}

test "a misspelled name, or a class as well as a period, names its line" with scenarios {
  with_tool(() => {
    week = period("04T00:00", "11T00:00") + flu
    booked: List<Text> = [evening("mon-4"), did("02T09:00", "ann", "booked")]
    expect report(lenient_policy, booked + [waived("05T09:00", "anne", week)], as_of("08T12:00"))
      == refusal(1, "history: line 3: the rider hasn't had a place or an offer in any class")
    lines = booked + [
      waived("05T09:00", "ann", `"class":"mon-4"` + flu),
      waived("05T09:30", "ann", week + `,"class":"mon-4"`),
    ]

    expect report(lenient_policy, lines, as_of("08T12:00"))
      == refusal(1, "history: line 4: needs either a class, or both from and a later until")
  })
}

test "a withdrawal for a period names its line too, if its rider is misspelled" with scenarios {
  with_tool(() => {
    lines = booked_by(["ann"], 2) + [withdrawn("05T09:00", "anne", period("04T00:00", "11T00:00"))]
    expect report(sample_policy, lines, as_of("05T12:00"))
      == refusal(1, "history: line 3: the rider hasn't had a place or an offer in any class")
  })
}

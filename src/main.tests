// These tests run the real main on a simulated machine.
import server/scenarios { CommandResult, run_command, start_command }
import ./command_tests/helpers {
  as_of, bike_removed, bikes_changed, booked_by, class_canceled, did, evening, flu, lenient_policy,
  period, refunded, refusal, replaced, report, rode, sample_history, scheduled, struck,
  unrestricted, waived, with_tool, withdrawn,
}

const readme: [u8] = embed "../README.md"
const sample = "policy history --at 2027-01-08T12:00:00Z"

test "every rider is reported, in order of name" with scenarios {
  with_tool(() => {
    headings = run_command(sample).stdout.lines().filter(line => line.contains(" may book "))
    expect headings == [
      "ann has 2 strikes, and may book 7 days ahead instead of 14.",
      "bo has 0 strikes, and may book the full 14 days ahead.",
      "cy has 0 strikes, and may book the full 14 days ahead.",
      "di has 0 strikes, and may book the full 14 days ahead.",
    ]
  })
}

test "one rider is reported in local time, or as JSON" with scenarios {
  with_tool(() => {
    expect run_command("{sample} --rider ann --zone America/New_York").stdout.lines()[1]
      == "  Full privileges return on Wed 2027-02-03 13:45 EST, unless there's a new strike."
    expect run_command("{sample} --rider bo --json") == CommandResult {
      stdout: `{"rider":"bo","strikes":[],"privileges":{"horizon_days":14,"recovery":[]},`
        + `"affected":[],"credits_spent":1,"credits_returned":1,"places":[{"class":"mon-4",`
        + `"starts":"2027-01-04T18:00:00.000Z","ends":"2027-01-04T18:45:00.000Z","outcome":`
        + `{"rider":"bo","verdict":{"replaced":"cy"},"canceled_at":"2027-01-04T12:00:00.000Z",`
        + `"credits_spent":1,"credits_returned":1}}]}`
        + "\n",
    }
  })
}

test "the sample gives the report that README.md shows" with scenarios {
  with_tool(() => {
    shown = readme.utf8_lossy().cut_text("```text\n").1 else panic("README.md shows a report")
    expect run_command("{sample} --rider ann") == CommandResult { stdout: shown.cut_text("```").0 }
  })
}

test "--at tells the last microsecond of a strike from the next, at any offset" with scenarios {
  with_tool(() => {
    (at, heading) = each(
      ("2027-02-03T19:44:59.999999+01:00", "ann has 3 strikes, and may book 7 days"),
      ("2027-02-03T19:45:00+01:00", "ann has 2 strikes, and may book 7 days"),
      ("2027-01-06T07:44:59.999999Z", "ann has 1 strike, and may book the full 14 days"),
      ("2027-01-06T07:45:00Z", "ann has 2 strikes, and may book 7 days"),
    )

    expect run_command("policy history --rider ann --at {at}").stdout.starts_with(heading)
  })
}

test "a restricted rider's JSON has their strikes, dates and affected bookings" with scenarios {
  with_tool(() => {
    expect run_command("{sample} --rider ann --json").stdout.cut_text(`,"places":`).0
      == `{"rider":"ann","strikes":[{"class":"mon-4","starts":"2027-01-04T18:00:00.000Z",`
        + `"verdict":"left_empty","lapses":"2027-02-03T18:45:00.000Z"},{"class":"wed-6",`
        + `"starts":"2027-01-06T07:00:00.000Z","verdict":"left_empty",`
        + `"lapses":"2027-02-05T07:45:00.000Z"}],"privileges":{"horizon_days":7,"recovery":`
        + `[{"from":"2027-02-03T18:45:00.000Z","horizon_days":14}],`
        + `"full_from":"2027-02-03T18:45:00.000Z"},"affected":[{"class":"mon-18",`
        + `"starts":"2027-01-18T18:00:00.000Z","within_reach_from":"2027-01-11T18:00:00.000Z"}],`
        + `"credits_spent":4,"credits_returned":1`
  })
}

test "without --at, the report is as of now" with scenarios {
  with_tool(() => {
    now = Clock.now()
    input = scheduled("{now - 1h}", "c", "{now + 1h}", "{now + 2h}", 1)
      + "\n"
      + did("{now - 1h}", "ann", "booked", "c")
    expect run_command("policy -", input: input).stdout.ends_with("c  booked\n")
  })
}

test "an empty history has no riders" with scenarios {
  with_tool(() => {
    expect run_command("policy -", input: "") == CommandResult {}
  })
}

test "bad data exits with 1, and says where" with scenarios {
  with_tool(() => {
    extra = did("02T00:00", "ed", "booked")
    scenarios.write_file("history", concat([sample_history, extra]))
    expect run_command(sample) == refusal(1, "history: line 22: the class is full")
    expect run_command("policy -", input: "\n{extra}")
      == refusal(1, "-: line 2: the class hasn't been scheduled yet")
    schedule = sample_history.utf8_lossy().lines()[0]
    expect run_command("policy -", input: "{schedule}\n{schedule}")
      == refusal(1, "-: line 2: the class is already scheduled")
    expect run_command("policy -", input: "\n[")
      == refusal(1, "-: line 2: must be JSON, but ends too soon")
    scenarios.write_file("history", [u8(255)])
    expect run_command(sample) == refusal(1, "history: not UTF-8")
    scenarios.write_file("policy", "\{}")
    expect run_command(sample) == refusal(1, `policy: "late_minutes": is needed`)
  })
}

test "a bad command exits with 2" with scenarios {
  with_tool(() => {
    expect run_command(each("x history", "policy x")) == refusal(2, `"x": no such file or folder`)
    expect run_command("{sample} --zone Mars") == refusal(2, "Mars isn't a time zone")
    expect run_command("{sample} --rider an") == refusal(2, "an hasn't had a place in any class")
    expect run_command("{sample} --rider ed") == refusal(2, "ed hasn't had a place in any class")
    expect run_command("policy history --at noon").exit_code == 2
  })
}

test "a reader that goes away ends the tool with 141" with scenarios {
  with_tool(() => {
    process = start_command(sample)
    process.close_output()
    expect process.wait_for_exit(1m) == 141
  })
}

test "a waiver lets one rider off one class, once it's entered" with scenarios {
  with_tool(() => {
    lines: List<Text> = [
      evening("mon-4"),
      evening("tue-5"),
      evening("wed-6"),
      evening("mon-18"),
      did("02T09:00", "ann", "booked", "mon-4"),
      did("02T09:00", "ann", "booked", "tue-5"),
      did("02T09:00", "ann", "booked", "wed-6"),
      did("02T09:30", "bo", "booked", "wed-6"),
      did("04T13:00", "ann", "canceled", "mon-4"),
      did("04T18:00", "ann", "booked", "mon-18"),
      waived("07T10:00", "ann", `"class":"wed-6","reason":"flu","refund":true`),
      waived("08T12:01", "ann", `"class":"mon-4","reason":"flu"`),
    ]

    expected = """
      ann has 2 strikes, and may book 7 days ahead instead of 14.
        Full privileges return on Wed 2027-02-03 18:45 UTC, unless there's a new strike.
        Credits: 4 spent, 1 returned.
        Strikes:
          Mon 2027-01-04 18:00 UTC  mon-4  counts until Wed 2027-02-03 18:45 UTC
          Tue 2027-01-05 18:00 UTC  tue-5  counts until Thu 2027-02-04 18:45 UTC
        Bookings beyond the shortened horizon:
          Mon 2027-01-18 18:00 UTC  mon-18  within reach from Mon 2027-01-11 18:00 UTC
        Classes:
          Mon 2027-01-04 18:00 UTC  mon-4   canceled 5h00m ahead, and nobody took the bike: strike
          Tue 2027-01-05 18:00 UTC  tue-5   didn't come: strike
          Wed 2027-01-06 18:00 UTC  wed-6   didn't come: strike waived (flu), 1 credit returned
          Mon 2027-01-18 18:00 UTC  mon-18  booked

      bo has 1 strike, and may book the full 14 days ahead.
        Credits: 1 spent, 0 returned.
        Strikes:
          Wed 2027-01-06 18:00 UTC  wed-6  counts until Fri 2027-02-05 18:45 UTC
        Classes:
          Wed 2027-01-06 18:00 UTC  wed-6  didn't come: strike

      """
    expect report(lenient_policy, lines, as_of("08T12:00")) == CommandResult { stdout: expected }
  })
}

test "a waiver for a rider who isn't in its class stops the replay" with scenarios {
  with_tool(() => {
    lines: List<Text> = [
      evening("mon-4"),
      did("02T09:00", "ann", "booked"),
      waived("05T09:00", "anne", `"class":"mon-4","reason":"flu"`),
    ]

    expect report(lenient_policy, lines, as_of("08T12:00"))
      == refusal(1, "history: line 3: the rider hasn't had a place or an offer in the class")
  })
}

test "a period covers the classes that start in it, even one that's scheduled later"
    with scenarios {
  with_tool(() => {
    classes = ["mon-4", "tue-5", "fri-8", "sat-9", "sun-10"]
    lines = classes.map(class => evening(class))
      + classes.map(class => did("02T09:00", "ann", "booked", class))
      + [
        waived("03T09:00", "ann", period("05T18:00", "10T18:00") + `,"reason":"knee"` + refunded),
        scheduled("04T08:00", "thu-7", "07T18:00", "07T18:45", 2).replace("}", `,"credits":2}`),
        did("04T09:00", "ann", "booked", "thu-7"),
        did("07T16:30", "ann", "canceled", "thu-7"),
        did("08T09:00", "ann", "canceled", "fri-8"),
      ]

    expected = """
      ann has 1 strike, and may book the full 14 days ahead.
        Credits: 7 spent, 3 returned.
        Strikes:
          Mon 2027-01-04 18:00 UTC  mon-4  counts until Wed 2027-02-03 18:45 UTC
        Classes:
          Mon 2027-01-04 18:00 UTC  mon-4   didn't come: strike
          Tue 2027-01-05 18:00 UTC  tue-5   didn't come: strike waived (knee), 1 credit returned
          Thu 2027-01-07 18:00 UTC  thu-7   canceled 1h30m ahead, and nobody took the bike: strike waived (knee), 2 credits returned
          Fri 2027-01-08 18:00 UTC  fri-8   canceled 9h00m ahead, and nobody has taken the bike yet: strike waived in advance (knee)
          Sat 2027-01-09 18:00 UTC  sat-9   booked: strike waived in advance (knee)
          Sun 2027-01-10 18:00 UTC  sun-10  booked

      """
    expect report(lenient_policy, lines, as_of("08T12:00")) == CommandResult { stdout: expected }
  })
}

test "a misspelled name, or a class as well as a period, names its line" with scenarios {
  with_tool(() => {
    week = period("04T00:00", "11T00:00") + flu
    booked: List<Text> = [evening("mon-4"), did("02T09:00", "ann", "booked")]
    expect report(lenient_policy, booked + [waived("05T09:00", "anne", week)], as_of("08T12:00"))
      == refusal(1, "history: line 3: the rider hasn't had a place or an offer in any class")
    lines = booked + [
      waived("05T09:00", "ann", `"class":"mon-4"` + flu),
      waived("05T09:30", "ann", week + `,"class":"mon-4"`),
    ]

    expect report(lenient_policy, lines, as_of("08T12:00"))
      == refusal(1, "history: line 4: needs either a class, or both from and a later until")
  })
}

test "a waived cancellation keeps its turn, and a settled place shows no waiver" with scenarios {
  with_tool(() => {
    classes = ["mon-4", "tue-5", "wed-6"]
    lines = classes.map(class => evening(class))
      + classes.map(class => did("02T09:00", "ann", "booked", class))
      + [
        did("02T09:30", "bo", "booked", "mon-4"),
        did("04T12:00", "ann", "canceled", "mon-4"),
        waived("04T12:05", "ann", period("04T00:00", "07T00:00") + flu + refunded),
        did("04T13:00", "bo", "canceled", "mon-4"),
        did("04T17:55", "cy", "arrived", "mon-4"),
        class_canceled("05T19:00", "tue-5"),
        waived("05T20:00", "ann", `"class":"tue-5"` + flu + refunded),
        did("07T09:00", "ann", "arrived", "wed-6"),
      ]

    expected = """
      ann has 0 strikes, and may book the full 14 days ahead.
        Credits: 3 spent, 2 returned.
        Classes:
          Mon 2027-01-04 18:00 UTC  mon-4  canceled 6h00m ahead, but cy took the bike: 1 credit returned
          Tue 2027-01-05 18:00 UTC  tue-5  canceled by the studio: 1 credit returned
          Wed 2027-01-06 18:00 UTC  wed-6  rode

      bo has 1 strike, and may book the full 14 days ahead.
        Credits: 1 spent, 0 returned.
        Strikes:
          Mon 2027-01-04 18:00 UTC  mon-4  counts until Wed 2027-02-03 18:45 UTC
        Classes:
          Mon 2027-01-04 18:00 UTC  mon-4  canceled 5h00m ahead, and nobody took the bike: strike

      cy has 0 strikes, and may book the full 14 days ahead.
        Credits: 1 spent, 0 returned.
        Classes:
          Mon 2027-01-04 18:00 UTC  mon-4  rode

      """
    expect report(lenient_policy, lines, as_of("08T12:00")) == CommandResult { stdout: expected }
  })
}

test "a withdrawal cuts a period short, and a later waiver counts again" with scenarios {
  with_tool(() => {
    classes = ["mon-4", "tue-5", "wed-6", "thu-7"]
    lines = classes.map(class => evening(class))
      + classes.map(class => did("02T09:00", "ann", "booked", class))
      + [
        waived("04T20:00", "ann", period("04T00:00", "11T00:00") + flu + refunded),
        waived("08T09:00", "ann", `"class":"mon-4","reason":"doctor's note"`),
        withdrawn("08T10:00", "ann", period("06T00:00", "11T00:00")),
        waived("08T10:00", "ann", `"class":"thu-7","reason":"snow","refund":false`),
      ]

    expected = """
      ann has 1 strike, and may book the full 14 days ahead.
        Credits: 4 spent, 2 returned.
        Strikes:
          Wed 2027-01-06 18:00 UTC  wed-6  counts until Fri 2027-02-05 18:45 UTC
        Classes:
          Mon 2027-01-04 18:00 UTC  mon-4  didn't come: strike waived (doctor's note), 1 credit returned
          Tue 2027-01-05 18:00 UTC  tue-5  didn't come: strike waived (flu), 1 credit returned
          Wed 2027-01-06 18:00 UTC  wed-6  didn't come: strike
          Thu 2027-01-07 18:00 UTC  thu-7  didn't come: strike waived (snow)

      """
    expect report(lenient_policy, lines, as_of("08T12:00")) == CommandResult { stdout: expected }
  })
}

test "in JSON, just the waived places gain a field, and their verdicts stay" with scenarios {
  with_tool(() => {
    classes = ["mon-4", "tue-5", "sat-9"]
    lines = classes.map(class => evening(class))
      + classes.map(class => did("02T09:00", "ann", "booked", class))
      + [
        did("04T13:00", "ann", "canceled", "mon-4"),
        waived("06T09:00", "ann", period("04T00:00", "10T00:00") + flu + refunded),
        withdrawn("07T09:00", "ann", `"class":"tue-5"`),
      ]

    expect report(lenient_policy, lines, as_of("08T12:00") + " --json") == CommandResult {
      stdout: `{"rider":"ann","strikes":[{"class":"tue-5","starts":"2027-01-05T18:00:00.000Z",`
        + `"verdict":"no_show","lapses":"2027-02-04T18:45:00.000Z"}],`
        + `"privileges":{"horizon_days":14,"recovery":[]},"affected":[],"credits_spent":3,`
        + `"credits_returned":1,"places":[{"class":"mon-4",`
        + `"starts":"2027-01-04T18:00:00.000Z","ends":"2027-01-04T18:45:00.000Z",`
        + `"outcome":{"rider":"ann","verdict":"left_empty",`
        + `"canceled_at":"2027-01-04T13:00:00.000Z","credits_spent":1,"credits_returned":1,`
        + `"waiver":"flu"}},{"class":"tue-5","starts":"2027-01-05T18:00:00.000Z",`
        + `"ends":"2027-01-05T18:45:00.000Z","outcome":{"rider":"ann","verdict":"no_show",`
        + `"credits_spent":1,"credits_returned":0}},{"class":"sat-9",`
        + `"starts":"2027-01-09T18:00:00.000Z","ends":"2027-01-09T18:45:00.000Z",`
        + `"outcome":{"rider":"ann","verdict":"booked","credits_spent":1,`
        + `"credits_returned":0,"waiver":"flu"}}]}`
        + "\n",
    }
  })
}

test "an added bike can be booked, and whoever takes one is a replacement" with scenarios {
  with_tool(() => {
    lines = booked_by(["ann", "bo"], 2) + [
      bikes_changed("03T10:00", 3),
      did("03T10:00", "cy", "booked"),
      did("04T12:00", "ann", "canceled"),
      did("04T13:00", "bo", "canceled"),
      bikes_changed("04T14:00", 4),
      did("04T15:00", "di", "booked"),
      did("04T17:55", "cy", "arrived"),
      did("04T17:55", "di", "arrived"),
    ]

    riders: List<Text> = [
      replaced("ann", "6h00m", "di"),
      struck("bo", "canceled 5h00m ahead, and nobody took the bike"),
      rode("cy"),
      rode("di"),
    ]

    expect report(lenient_policy, lines, as_of("05T12:00"))
      == CommandResult { stdout: riders.join("\n") }
  })
}

// The JSON for a rider with full privileges and one place, in mon-4.
fn json_line(rider: Str, verdict: Str, spent: Int) -> Text {
  credits = "\"credits_spent\":{spent},\"credits_returned\":0"
  "\{\"rider\":\"{rider}\","
    + `"strikes":[],"privileges":{"horizon_days":14,"recovery":[]},"affected":[],`
    + credits
    + `,"places":[{"class":"mon-4","starts":"2027-01-04T18:00:00.000Z",`
    + `"ends":"2027-01-04T18:45:00.000Z","outcome":`
    + "\{\"rider\":\"{rider}\",\"verdict\":\"{verdict}\",{credits}}}]}\n"
}

test "an acceptance goes by the bikes at its turn, and an added bike books nobody" with scenarios {
  with_tool(() => {
    lines = booked_by(["ann"], 2) + [
      did("04T10:00", "bo", "offered"),
      did("04T10:00", "cy", "offered"),
      did("04T10:00", "di", "offered"),
      bikes_changed("04T11:00", 1),
      did("04T11:30", "bo", "accepted"),
      did("04T12:00", "cy", "accepted"),
      bikes_changed("04T12:00", 3),
      did("04T12:00", "di", "accepted"),
    ]

    expect report(lenient_policy, lines, as_of("04T13:00") + " --json") == CommandResult {
      stdout: json_line("ann", "booked", 1)
        + json_line("bo", "offered", 0)
        + json_line("cy", "offered", 0)
        + json_line("di", "booked", 1),
    }
  })
}

test "with too few bikes, those who check in have ridden and the rest are no-shows" with scenarios {
  with_tool(() => {
    lines = booked_by(["ann", "bo", "cy", "di"], 4) + [
      bikes_changed("04T17:00", 1),
      did("04T17:50", "ann", "arrived"),
      did("04T17:55", "bo", "arrived"),
      waived("04T19:00", "cy", `"class":"mon-4","reason":"broken bike"` + refunded),
    ]

    riders: List<Text> = [
      rode("ann"),
      rode("bo"),
      unrestricted("cy", 1, 1, "didn't come: strike waived (broken bike), 1 credit returned"),
      struck("di", "didn't come"),
    ]

    expect report(lenient_policy, lines, as_of("05T12:00"))
      == CommandResult { stdout: riders.join("\n") }
  })
}

test "a booking in a class that's still full after a cancellation names its line" with scenarios {
  with_tool(() => {
    lines = booked_by(["ann", "bo", "cy"], 3) + [
      bikes_changed("03T09:00", 2),
      did("03T10:00", "ann", "canceled"),
      did("03T11:00", "di", "booked"),
    ]

    expect report(lenient_policy, lines, as_of("05T12:00"))
      == refusal(1, "history: line 7: the class is full")
  })
}

test "a change of bikes is accepted in a class that's over or canceled" with scenarios {
  with_tool(() => {
    lines = booked_by(["ann", "bo"], 2) + [
      evening("tue-5"),
      did("02T09:00", "ann", "booked", "tue-5"),
      did("04T17:55", "ann", "arrived", "mon-4"),
      did("04T17:55", "bo", "arrived", "mon-4"),
      bikes_changed("04T18:45", 1),
      class_canceled("05T08:00", "tue-5"),
      bikes_changed("05T09:00", 5, "tue-5"),
    ]

    ann = unrestricted("ann", 2, 1, "rode")
      + "    Tue 2027-01-05 18:00 UTC  tue-5  canceled by the studio: 1 credit returned\n"
    expect report(lenient_policy, lines, as_of("05T12:00"))
      == CommandResult { stdout: "{ann}\n{rode("bo")}" }
  })
}

test "a change of bikes in a class that isn't scheduled names its line" with scenarios {
  with_tool(() => {
    lines = booked_by(["ann"], 2) + [bikes_changed("03T09:00", 3, "mon-5")]
    expect report(lenient_policy, lines, as_of("05T12:00"))
      == refusal(1, "history: line 3: the class hasn't been scheduled yet")
  })
}

test "a walk-in who gets an added bike no longer replaces anybody" with scenarios {
  with_tool(() => {
    lines = booked_by(["ann", "bo"], 2) + [
      did("04T17:40", "cy", "arrived"),
      did("04T17:45", "di", "arrived"),
      bikes_changed("04T17:50", 3),
      did("04T17:55", "ann", "canceled"),
      did("04T17:58", "bo", "canceled"),
    ]

    riders: List<Text> = [
      replaced("ann", "0h05m", "di"),
      struck("bo", "canceled 0h02m ahead, and nobody took the bike"),
      rode("cy"),
      rode("di"),
    ]

    expect report(lenient_policy, lines, as_of("05T12:00"))
      == CommandResult { stdout: riders.join("\n") }
  })
}

test "a late cancellation whose bike was lost is forgiven, and shows no waiver" with scenarios {
  with_tool(() => {
    var lines = booked_by(["ann", "bo"], 2) + [
      did("04T12:00", "ann", "canceled"),
      bikes_changed("04T13:00", 1),
      did("04T17:55", "bo", "arrived"),
    ]

    if each(true, false) {
      lines.push(waived("04T14:00", "ann", `"class":"mon-4"` + flu))
    }

    expect report(lenient_policy, lines, as_of("05T12:00"))
      == CommandResult { stdout: "{bike_removed("ann", "6h00m")}\n{rode("bo")}" }
    printed = report(lenient_policy, lines, as_of("05T12:00") + " --json --rider ann").stdout
    expect printed.ends_with(
      `"outcome":{"rider":"ann","verdict":"bike_removed","canceled_at":"2027-01-04T12:00:00.000Z",`
        + `"credits_spent":1,"credits_returned":1}}]}`
        + "\n"
    )
  })
}

test "a bike that comes back after the start gives no strike" with scenarios {
  with_tool(() => {
    lines = booked_by(["ann", "bo"], 2) + [
      bikes_changed("04T10:00", 1),
      did("04T12:00", "ann", "canceled"),
      did("04T06:00", "bo", "arrived"),
      bikes_changed(each("04T18:44", "04T18:45"), 2),
    ]

    expect report(lenient_policy, lines, as_of("05T12:00"))
      == CommandResult { stdout: "{bike_removed("ann", "6h00m")}\n{rode("bo")}" }
  })
}

// Ann and then Bo cancel late in a class of three that has dropped to so many bikes, and Cy rides.
fn two_cancellations(bikes: Int) -> List<Text> {
  booked_by(["ann", "bo", "cy"], 3) + [
    bikes_changed("04T10:00", bikes),
    did("04T12:00", "ann", "canceled"),
    did("04T13:00", "bo", "canceled"),
    did("04T17:55", "cy", "arrived"),
  ]
}

test "a bike that's back at the start counts, and one that's back later doesn't" with scenarios {
  with_tool(() => {
    lines = two_cancellations(1) + [bikes_changed("04T18:00", 2), bikes_changed("04T18:01", 3)]

    riders: List<Text> = [
      bike_removed("ann", "6h00m"),
      struck("bo", "canceled 5h00m ahead, and nobody took the bike"),
      rode("cy"),
    ]

    expect report(lenient_policy, lines, as_of("05T12:00"))
      == CommandResult { stdout: riders.join("\n") }
  })
}

test "after a late repair, a replacement takes the earliest and the next is forgiven"
    with scenarios {
  with_tool(() => {
    lines = two_cancellations(2) + [bikes_changed("04T18:30", 3), did("04T19:00", "wu", "arrived")]

    riders: List<Text> = [
      replaced("ann", "6h00m", "wu"),
      bike_removed("bo", "5h00m"),
      rode("cy"),
      rode("wu"),
    ]

    expect report(lenient_policy, lines, as_of("05T12:00"))
      == CommandResult { stdout: riders.join("\n") }
  })
}

// Classes that gain and lose bikes.
import server/scenarios { CommandResult }
import ./helpers {
  as_of, bike_removed, bikes_changed, booked_by, class_canceled, did, evening, flu, lenient_policy,
  refunded, refusal, replaced, report, rode, sample_policy, struck, unrestricted, waived, with_tool,
}

// The JSON for a rider with full privileges and one place, in mon-4.
fn json_line(rider: Str, verdict: Str, spent: Int) -> Text {
  credits = "\"credits_spent\":{spent},\"credits_returned\":0"
  "\{\"rider\":\"{rider}\","
    + `"strikes":[],"privileges":{"horizon_days":14,"recovery":[]},"affected":[],`
    + credits
    + `,"places":[{"class":"mon-4","starts":"2027-01-04T18:00:00.000Z",`
    + `"ends":"2027-01-04T18:45:00.000Z","outcome":`
    + "\{\"rider\":\"{rider}\",\"verdict\":\"{verdict}\",{credits}}}]}\n"
}

// Ann and then Bo cancel late in a class of three that has dropped to so many bikes, and Cy rides.
fn two_cancellations(bikes: Int) -> List<Text> {
  booked_by(["ann", "bo", "cy"], 3) + [
    bikes_changed("04T10:00", bikes),
    did("04T12:00", "ann", "canceled"),
    did("04T13:00", "bo", "canceled"),
    did("04T17:55", "cy", "arrived"),
  ]
}

test "an added bike can be booked, and whoever takes one is a replacement" with scenarios {
  with_tool(() => {
    lines = booked_by(["ann", "bo"], 2) + [
      bikes_changed("03T10:00", 3),
      did("03T10:00", "cy", "booked"),
      did("04T12:00", "ann", "canceled"),
      did("04T13:00", "bo", "canceled"),
      bikes_changed("04T14:00", 4),
      did("04T15:00", "di", "booked"),
      did("04T17:55", "cy", "arrived"),
      did("04T17:55", "di", "arrived"),
    ]

    riders: List<Text> = [
      replaced("ann", "6h00m", "di"),
      struck("bo", "canceled 5h00m ahead, and nobody took the bike"),
      rode("cy"),
      rode("di"),
    ]

    expect report(lenient_policy, lines, as_of("05T12:00"))
      == CommandResult { stdout: riders.join("\n") }
  })
}

test "an acceptance goes by the bikes at its turn, and an added bike books nobody" with scenarios {
  with_tool(() => {
    lines = booked_by(["ann"], 2) + [
      did("04T10:00", "bo", "offered"),
      did("04T10:00", "cy", "offered"),
      did("04T10:00", "di", "offered"),
      bikes_changed("04T11:00", 1),
      did("04T11:30", "bo", "accepted"),
      did("04T12:00", "cy", "accepted"),
      bikes_changed("04T12:00", 3),
      did("04T12:00", "di", "accepted"),
    ]

    expect report(lenient_policy, lines, as_of("04T13:00") + " --json") == CommandResult {
      stdout: json_line("ann", "booked", 1)
        + json_line("bo", "offered", 0)
        + json_line("cy", "offered", 0)
        + json_line("di", "booked", 1),
    }
  })
}

test "a walk-in who gets an added bike no longer replaces anybody" with scenarios {
  with_tool(() => {
    lines = booked_by(["ann", "bo"], 2) + [
      did("04T17:40", "cy", "arrived"),
      did("04T17:45", "di", "arrived"),
      bikes_changed("04T17:50", 3),
      did("04T17:55", "ann", "canceled"),
      did("04T17:58", "bo", "canceled"),
    ]

    riders: List<Text> = [
      replaced("ann", "0h05m", "di"),
      struck("bo", "canceled 0h02m ahead, and nobody took the bike"),
      rode("cy"),
      rode("di"),
    ]

    expect report(lenient_policy, lines, as_of("05T12:00"))
      == CommandResult { stdout: riders.join("\n") }
  })
}

test "with too few bikes, those who check in have ridden and the rest are no-shows" with scenarios {
  with_tool(() => {
    lines = booked_by(["ann", "bo", "cy", "di"], 4) + [
      bikes_changed("04T17:00", 1),
      did("04T17:50", "ann", "arrived"),
      did("04T17:55", "bo", "arrived"),
      waived("04T19:00", "cy", `"class":"mon-4","reason":"broken bike"` + refunded),
    ]

    riders: List<Text> = [
      rode("ann"),
      rode("bo"),
      unrestricted("cy", 1, 1, "didn't come: strike waived (broken bike), 1 credit returned"),
      struck("di", "didn't come"),
    ]

    expect report(lenient_policy, lines, as_of("05T12:00"))
      == CommandResult { stdout: riders.join("\n") }
  })
}

test "a late cancellation whose bike was lost is forgiven, and shows no waiver" with scenarios {
  with_tool(() => {
    var lines = booked_by(["ann", "bo"], 2) + [
      did("04T12:00", "ann", "canceled"),
      bikes_changed("04T13:00", 1),
      did("04T17:55", "bo", "arrived"),
    ]

    if each(true, false) {
      lines.push(waived("04T14:00", "ann", `"class":"mon-4"` + flu))
    }

    expect report(lenient_policy, lines, as_of("05T12:00"))
      == CommandResult { stdout: "{bike_removed("ann", "6h00m")}\n{rode("bo")}" }
    printed = report(lenient_policy, lines, as_of("05T12:00") + " --json --rider ann").stdout
    expect printed.ends_with(
      `"outcome":{"rider":"ann","verdict":"bike_removed","canceled_at":"2027-01-04T12:00:00.000Z",`
        + `"credits_spent":1,"credits_returned":1}}]}`
        + "\n"
    )
  })
}

test "in JSON, a replacement, a lost bike and an empty one take a cancellation each"
    with scenarios {
  with_tool(() => {
    lines: List<Text> = [
      evening("mon-4", bikes: 3).replace("}", `,"credits":2}`),
      did("02T09:00", "ann", "booked"),
      did("02T09:00", "bo", "booked"),
      did("02T09:00", "cy", "booked"),
      did("04T12:00", "ann", "canceled"),
      did("04T13:00", "bo", "canceled"),
      did("04T14:00", "cy", "canceled"),
      bikes_changed("04T15:00", 2),
      did("04T17:55", "di", "arrived"),
    ]

    riders: List<Text> = [
      `{"rider":"ann","strikes":[],"privileges":{"horizon_days":14,"recovery":[]},`
        + `"affected":[],"credits_spent":2,"credits_returned":2,"places":[{"class":"mon-4",`
        + `"starts":"2027-01-04T18:00:00.000Z","ends":"2027-01-04T18:45:00.000Z",`
        + `"outcome":{"rider":"ann","verdict":{"replaced":"di"},`
        + `"canceled_at":"2027-01-04T12:00:00.000Z","credits_spent":2,"credits_returned":2}}]}`,
      `{"rider":"bo","strikes":[],"privileges":{"horizon_days":14,"recovery":[]},`
        + `"affected":[],"credits_spent":2,"credits_returned":2,"places":[{"class":"mon-4",`
        + `"starts":"2027-01-04T18:00:00.000Z","ends":"2027-01-04T18:45:00.000Z",`
        + `"outcome":{"rider":"bo","verdict":"bike_removed",`
        + `"canceled_at":"2027-01-04T13:00:00.000Z","credits_spent":2,"credits_returned":2}}]}`,
      `{"rider":"cy","strikes":[{"class":"mon-4","starts":"2027-01-04T18:00:00.000Z",`
        + `"verdict":"left_empty","lapses":"2027-02-03T18:45:00.000Z"}],`
        + `"privileges":{"horizon_days":14,"recovery":[]},"affected":[],"credits_spent":2,`
        + `"credits_returned":0,"places":[{"class":"mon-4","starts":"2027-01-04T18:00:00.000Z",`
        + `"ends":"2027-01-04T18:45:00.000Z","outcome":{"rider":"cy","verdict":"left_empty",`
        + `"canceled_at":"2027-01-04T14:00:00.000Z","credits_spent":2,"credits_returned":0}}]}`,
      `{"rider":"di","strikes":[],"privileges":{"horizon_days":14,"recovery":[]},`
        + `"affected":[],"credits_spent":2,"credits_returned":0,"places":[{"class":"mon-4",`
        + `"starts":"2027-01-04T18:00:00.000Z","ends":"2027-01-04T18:45:00.000Z",`
        + `"outcome":{"rider":"di","verdict":"rode","credits_spent":2,"credits_returned":0}}]}`,
    ]

    expect report(sample_policy, lines, as_of("05T12:00") + " --json")
      == CommandResult { stdout: riders.join("\n") + "\n" }
  })
}

test "a bike that comes back after the start gives no strike" with scenarios {
  with_tool(() => {
    lines = booked_by(["ann", "bo"], 2) + [
      bikes_changed("04T10:00", 1),
      did("04T12:00", "ann", "canceled"),
      did("04T06:00", "bo", "arrived"),
      bikes_changed(each("04T18:44", "04T18:45"), 2),
    ]

    expect report(lenient_policy, lines, as_of("05T12:00"))
      == CommandResult { stdout: "{bike_removed("ann", "6h00m")}\n{rode("bo")}" }
  })
}

test "a bike that's back at the start counts, and one that's back later doesn't" with scenarios {
  with_tool(() => {
    lines = two_cancellations(1) + [bikes_changed("04T18:00", 2), bikes_changed("04T18:01", 3)]

    riders: List<Text> = [
      bike_removed("ann", "6h00m"),
      struck("bo", "canceled 5h00m ahead, and nobody took the bike"),
      rode("cy"),
    ]

    expect report(lenient_policy, lines, as_of("05T12:00"))
      == CommandResult { stdout: riders.join("\n") }
  })
}

test "after a late repair, a replacement takes the earliest and the next is forgiven"
    with scenarios {
  with_tool(() => {
    lines = two_cancellations(2) + [bikes_changed("04T18:30", 3), did("04T19:00", "wu", "arrived")]

    riders: List<Text> = [
      replaced("ann", "6h00m", "wu"),
      bike_removed("bo", "5h00m"),
      rode("cy"),
      rode("wu"),
    ]

    expect report(lenient_policy, lines, as_of("05T12:00"))
      == CommandResult { stdout: riders.join("\n") }
  })
}

test "a change of bikes is accepted in a class that's over or canceled" with scenarios {
  with_tool(() => {
    lines = booked_by(["ann", "bo"], 2) + [
      evening("tue-5"),
      did("02T09:00", "ann", "booked", "tue-5"),
      did("04T17:55", "ann", "arrived", "mon-4"),
      did("04T17:55", "bo", "arrived", "mon-4"),
      bikes_changed("04T18:45", 1),
      class_canceled("05T08:00", "tue-5"),
      bikes_changed("05T09:00", 5, "tue-5"),
    ]

    ann = unrestricted("ann", 2, 1, "rode")
      + "    Tue 2027-01-05 18:00 UTC  tue-5  canceled by the studio: 1 credit returned\n"
    expect report(lenient_policy, lines, as_of("05T12:00"))
      == CommandResult { stdout: "{ann}\n{rode("bo")}" }
  })
}

test "a booking in a class that's still full after a cancellation names its line" with scenarios {
  with_tool(() => {
    lines = booked_by(["ann", "bo", "cy"], 3) + [
      bikes_changed("03T09:00", 2),
      did("03T10:00", "ann", "canceled"),
      did("03T11:00", "di", "booked"),
    ]

    expect report(lenient_policy, lines, as_of("05T12:00"))
      == refusal(1, "history: line 7: the class is full")
  })
}

test "a change of bikes in a class that isn't scheduled names its line" with scenarios {
  with_tool(() => {
    lines = booked_by(["ann"], 2) + [bikes_changed("03T09:00", 3, "mon-5")]
    expect report(lenient_policy, lines, as_of("05T12:00"))
      == refusal(1, "history: line 3: the class hasn't been scheduled yet")
  })
}

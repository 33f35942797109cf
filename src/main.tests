// The command's reports, options and exit codes. command_tests/ has a file for each other subject.
import server/scenarios { CommandResult, run_command, start_command }
import ./command_tests/helpers {
  as_of, booked_by, did, evening, not_accepted, refusal, report, sample_history, sample_policy,
  scheduled, struck, with_tool,
}

const readme: [u8] = embed "../README.md"
const sample = "policy history --at 2027-01-08T12:00:00Z"

test "every rider is reported, in order of name" with scenarios {
  with_tool(() => {
    headings = run_command(sample).stdout.lines().filter(line => line.contains(" may book "))
    expect headings == [
      "ann has 2 strikes, and may book 7 days ahead instead of 14.",
      "bo has 0 strikes, and may book the full 14 days ahead.",
      "cy has 0 strikes, and may book the full 14 days ahead.",
      "di has 0 strikes, and may book the full 14 days ahead.",
    ]
  })
}

test "one rider is reported in local time, or as JSON" with scenarios {
  with_tool(() => {
    expect run_command("{sample} --rider ann --zone America/New_York").stdout.lines()[1]
      == "  Full privileges return on Wed 2027-02-03 13:45 EST, unless there's a new strike."
    expect run_command("{sample} --rider bo --json") == CommandResult {
      stdout: `{"rider":"bo","strikes":[],"privileges":{"horizon_days":14,"recovery":[]},`
        + `"affected":[],"credits_spent":1,"credits_returned":1,"places":[{"class":"mon-4",`
        + `"starts":"2027-01-04T18:00:00.000Z","ends":"2027-01-04T18:45:00.000Z","outcome":`
        + `{"rider":"bo","verdict":{"replaced":"cy"},"canceled_at":"2027-01-04T12:00:00.000Z",`
        + `"credits_spent":1,"credits_returned":1}}]}`
        + "\n",
    }
  })
}

test "the sample gives the report that README.md shows" with scenarios {
  with_tool(() => {
    shown = readme.utf8_lossy().cut_text("```text\n").1 else panic("README.md shows a report")
    expect run_command("{sample} --rider ann") == CommandResult { stdout: shown.cut_text("```").0 }
  })
}

test "--at tells the last microsecond of a strike from the next, at any offset" with scenarios {
  with_tool(() => {
    (at, heading) = each(
      ("2027-02-03T19:44:59.999999+01:00", "ann has 3 strikes, and may book 7 days"),
      ("2027-02-03T19:45:00+01:00", "ann has 2 strikes, and may book 7 days"),
      ("2027-01-06T07:44:59.999999Z", "ann has 1 strike, and may book the full 14 days"),
      ("2027-01-06T07:45:00Z", "ann has 2 strikes, and may book 7 days"),
    )

    expect run_command("policy history --rider ann --at {at}").stdout.starts_with(heading)
  })
}

test "a restricted rider's JSON has their strikes, dates and affected bookings" with scenarios {
  with_tool(() => {
    expect run_command("{sample} --rider ann --json").stdout.cut_text(`,"places":`).0
      == `{"rider":"ann","strikes":[{"class":"mon-4","starts":"2027-01-04T18:00:00.000Z",`
        + `"verdict":"left_empty","lapses":"2027-02-03T18:45:00.000Z"},{"class":"wed-6",`
        + `"starts":"2027-01-06T07:00:00.000Z","verdict":"left_empty",`
        + `"lapses":"2027-02-05T07:45:00.000Z"}],"privileges":{"horizon_days":7,"recovery":`
        + `[{"from":"2027-02-03T18:45:00.000Z","horizon_days":14}],`
        + `"full_from":"2027-02-03T18:45:00.000Z"},"affected":[{"class":"mon-18",`
        + `"starts":"2027-01-18T18:00:00.000Z","within_reach_from":"2027-01-11T18:00:00.000Z"}],`
        + `"credits_spent":4,"credits_returned":1`
  })
}

test "without --at, the report is as of now" with scenarios {
  with_tool(() => {
    now = Clock.now()
    input = scheduled("{now - 1h}", "c", "{now + 1h}", "{now + 2h}", 1)
      + "\n"
      + did("{now - 1h}", "ann", "booked", "c")
    expect run_command("policy -", input: input).stdout.ends_with("c  booked\n")
  })
}

test "a history on standard input is put in order of time, whatever its offsets" with scenarios {
  with_tool(() => {
    // Ann's offer has just 24 hours' notice, so it's a booking. Bo's comes a second later.
    lines: List<Text> = [
      did("2027-01-03T19:00:01+01:00", "bo", "offered"),
      did("2027-01-03T13:00:00-05:00", "ann", "offered"),
      evening("mon-4"),
    ]

    expect run_command("policy - {as_of("05T12:00")}", input: lines.join("\n"))
      == CommandResult { stdout: "{struck("ann", "didn't come")}\n{not_accepted("bo")}" }
  })
}

test "an empty history has no riders" with scenarios {
  with_tool(() => {
    expect run_command("policy -", input: "") == CommandResult {}
  })
}

test "bad data exits with 1, and says where" with scenarios {
  with_tool(() => {
    extra = did("02T00:00", "ed", "booked")
    scenarios.write_file("history", concat([sample_history, extra]))
    expect run_command(sample) == refusal(1, "history: line 22: the class is full")
    expect run_command("policy -", input: "\n{extra}")
      == refusal(1, "-: line 2: the class hasn't been scheduled yet")
    schedule = sample_history.utf8_lossy().lines()[0]
    expect run_command("policy -", input: "{schedule}\n{schedule}")
      == refusal(1, "-: line 2: the class is already scheduled")
    expect run_command("policy -", input: "\n[")
      == refusal(1, "-: line 2: must be JSON, but ends too soon")
    scenarios.write_file("history", [u8(255)])
    expect run_command(sample) == refusal(1, "history: not UTF-8")
    scenarios.write_file("policy", "\{}")
    expect run_command(sample) == refusal(1, `policy: "late_minutes": is needed`)
  })
}

test "a bad command exits with 2" with scenarios {
  with_tool(() => {
    expect run_command(each("x history", "policy x")) == refusal(2, `"x": no such file or folder`)
    expect run_command("{sample} --zone Mars") == refusal(2, "Mars isn't a time zone")
    expect run_command("{sample} --rider an") == refusal(2, "an hasn't had a place in any class")
    expect run_command("{sample} --rider ed") == refusal(2, "ed hasn't had a place in any class")
    expect run_command("policy history --at noon").exit_code == 2
  })
}

test "a --rider that only begins with a rider's name is unknown" with scenarios {
  with_tool(() => {
    expect report(sample_policy, booked_by(["ann"], 2), as_of("05T12:00") + " --rider anne")
      == refusal(2, "anne hasn't had a place in any class")
  })
}

test "of several mistakes, the one that's reported comes first in a fixed order" with scenarios {
  with_tool(() => {
    // Each command mends the mistake that the one before it was refused for.
    booked: List<Text> = [
      evening("mon-4", year: 2099),
      did("2099-01-02T09:00:00Z", "ann", "booked"),
    ]
    impossible = booked + [did("2099-01-02T09:00:00Z", "bo", "canceled")]
    unreadable = impossible + ["["]
    options = "--at 2099-01-05T12:00:00Z --rider nobody"
    expect report("\{}", unreadable, "{options} --zone Mars")
      == refusal(2, "Mars isn't a time zone")
    expect report("\{}", unreadable, options) == refusal(1, `policy: "late_minutes": is needed`)
    expect report(sample_policy, unreadable, options)
      == refusal(1, "history: line 4: must be JSON, but ends too soon")
    expect report(sample_policy, impossible, options)
      == refusal(1, "history: line 3: the rider has no place to cancel")
    expect report(sample_policy, booked, options).stderr.contains("--at is in the future")
    expect report(sample_policy, booked, options.replace("05T", "03T"))
      == refusal(2, "nobody hasn't had a place in any class")
  })
}

test "a reader that goes away ends the tool with 141" with scenarios {
  with_tool(() => {
    process = start_command(sample)
    process.close_output()
    expect process.wait_for_exit(1m) == 141
  })
}

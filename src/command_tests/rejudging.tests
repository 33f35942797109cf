// How a changed policy, or an export that's newest first, judges the same classes differently.
// These try what README.md warns of, and what it says to do.
import server/scenarios { CommandResult }
import ./helpers {
  as_of, booked_by, did, lenient_policy, not_accepted, refunded, refusal, replaced, report, struck,
  unrestricted, waived, with_tool,
}

fn policy_waiver(rider: Str) -> Text {
  waived("08T09:00", rider, `"class":"mon-4","reason":"old terms"` + refunded)
}

test "a longer cutoff gives a past cancellation a strike, which a waiver mends" with scenarios {
  with_tool(() => {
    lines = booked_by(["ann"], 2) + [did("03T20:00", "ann", "canceled")]
    in_time = unrestricted("ann", 1, 1, "canceled 22h00m ahead, in time: 1 credit returned")
    expect report(lenient_policy, lines, as_of("08T12:00") + " --rider ann")
      == CommandResult { stdout: in_time }
    changed = lenient_policy.replace("720", "1440")
    story = "canceled 22h00m ahead, and nobody took the bike"
    expect report(changed, lines, as_of("08T12:00") + " --rider ann")
      == CommandResult { stdout: struck("ann", story) }
    mended = unrestricted("ann", 1, 1, "{story}: strike waived (old terms), 1 credit returned")
    expect report(changed, lines + [policy_waiver("ann")], as_of("08T12:00") + " --rider ann")
      == CommandResult { stdout: mended }
  })
}

test "a past offer that's no longer last-minute gives a strike, or stops the replay"
    with scenarios {
  with_tool(() => {
    lines = booked_by(["bo"], 2) + [did("03T20:00", "cy", "offered")]
    second = did("03T20:00", "di", "offered")
    expect report(lenient_policy, lines + [second], as_of("08T12:00") + " --rider cy")
      == CommandResult { stdout: not_accepted("cy") }
    changed = lenient_policy.replace("1440", "1080")
    expect report(changed, lines, as_of("08T12:00") + " --rider cy")
      == CommandResult { stdout: struck("cy", "didn't come") }
    mended = unrestricted("cy", 1, 1, "didn't come: strike waived (old terms), 1 credit returned")
    expect report(changed, lines + [policy_waiver("cy")], as_of("08T12:00") + " --rider cy")
      == CommandResult { stdout: mended }
    expect report(changed, lines + [second, policy_waiver("cy")], as_of("08T12:00") + " --rider cy")
      == refusal(1, "history: line 4: the class is full")
  })
}

test "an export that's newest first turns a tie around, and can give a strike" with scenarios {
  with_tool(() => {
    lines = booked_by(["ann"], 2) + [
      did("04T12:00", "ann", "canceled"),
      did("04T12:00", "cy", "booked"),
      did("04T17:55", "cy", "arrived"),
    ]

    expect report(lenient_policy, lines, as_of("08T12:00") + " --rider ann")
      == CommandResult { stdout: replaced("ann", "6h00m", "cy") }
    expect report(lenient_policy, lines.reversed(), as_of("08T12:00") + " --rider ann")
      == CommandResult { stdout: struck("ann", "canceled 6h00m ahead, and nobody took the bike") }
  })
}

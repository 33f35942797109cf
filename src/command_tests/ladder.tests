// A repeat offender's way down the ladder, and back to full privileges.
import server/scenarios { CommandResult }
import ./helpers { as_of, did, evening, refusal, report, sample_policy, scheduled, with_tool }

// Ann books five evenings of October 2026, and misses the first four.
fn four_no_shows() -> List<Text> {
  classes = ["mon-5", "tue-6", "wed-7", "thu-8", "wed-14"]
  schedule = classes.map(class => {
    day = "2026-10-{class[4..].pad_start(2, '0')}"
    scheduled("2026-10-01T08:00:00Z", class, "{day}T18:00:00Z", "{day}T18:45:00Z", 2)
  })

  schedule + classes.map(class => did("2026-10-02T09:00:00Z", "ann", "booked", class))
}

test "the horizon grows a rung at a time, at local times across a change of clocks" with scenarios {
  with_tool(() => {
    expected = """
      ann has 4 strikes, and may book 2 days ahead instead of 14.
        That becomes 7 days on Wed 2026-11-04 19:45 CET.
        Full privileges return on Fri 2026-11-06 19:45 CET, unless there's a new strike.
        Credits: 5 spent, 0 returned.
        Strikes:
          Mon 2026-10-05 20:00 CEST  mon-5  counts until Wed 2026-11-04 19:45 CET
          Tue 2026-10-06 20:00 CEST  tue-6  counts until Thu 2026-11-05 19:45 CET
          Wed 2026-10-07 20:00 CEST  wed-7  counts until Fri 2026-11-06 19:45 CET
          Thu 2026-10-08 20:00 CEST  thu-8  counts until Sat 2026-11-07 19:45 CET
        Bookings beyond the shortened horizon:
          Wed 2026-10-14 20:00 CEST  wed-14  within reach from Mon 2026-10-12 20:00 CEST
        Classes:
          Mon 2026-10-05 20:00 CEST  mon-5   didn't come: strike
          Tue 2026-10-06 20:00 CEST  tue-6   didn't come: strike
          Wed 2026-10-07 20:00 CEST  wed-7   didn't come: strike
          Thu 2026-10-08 20:00 CEST  thu-8   didn't come: strike
          Wed 2026-10-14 20:00 CEST  wed-14  booked

      """
    expect report(sample_policy, four_no_shows(), "--at 2026-10-09T12:00:00Z --zone Europe/Berlin")
      == CommandResult { stdout: expected }
  })
}

test "a rider who asks at the promised time has full privileges" with scenarios {
  with_tool(() => {
    lines = four_no_shows() + [did("2026-10-14T17:55:00Z", "ann", "arrived", "wed-14")]
    expected = """
      ann has 1 strike, and may book the full 14 days ahead.
        Credits: 5 spent, 0 returned.
        Strikes:
          Thu 2026-10-08 18:00 UTC  thu-8  counts until Sat 2026-11-07 18:45 UTC
        Classes:
          Mon 2026-10-05 18:00 UTC  mon-5   didn't come: strike
          Tue 2026-10-06 18:00 UTC  tue-6   didn't come: strike
          Wed 2026-10-07 18:00 UTC  wed-7   didn't come: strike
          Thu 2026-10-08 18:00 UTC  thu-8   didn't come: strike
          Wed 2026-10-14 18:00 UTC  wed-14  rode

      """
    expect report(sample_policy, lines, "--at 2026-11-06T18:45:00Z --rider ann")
      == CommandResult { stdout: expected }
  })
}

test "a ladder whose horizon grows with strikes is refused" with scenarios {
  with_tool(() => {
    policy = `{"late_minutes":720,"last_minute_offer_minutes":1440,"strike_days":30,`
      + `"horizon_days":14,"ladder":[{"strikes":2,"horizon_days":2},{"strikes":4,"horizon_days":7}]}`
    expect report(policy, [evening("mon-4")], as_of("05T12:00")) == refusal(
      1,
      "policy: each rung needs more strikes than the one before, and no longer a horizon",
    )
  })
}

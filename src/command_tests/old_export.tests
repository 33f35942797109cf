// Without --at, the command refuses an export that may have been made before a class.
import random
import server/scenarios { CommandResult }
import ./helpers {
  Note, bikes_changed, did, evening, flu, random_notes, refunded, refusal, report, strict_policy,
  unrestricted, waived, with_tool, withdrawn,
}

fn old_export_refusal(latest: Str) -> CommandResult {
  refusal(
    1,
    "history: this may be an old export, since its latest event is at {latest} and a "
      + "class that ended after that has no check-in. Pass the export's time as --at",
  )
}

fn two_bookings() -> List<Text> {
  [
    evening("mon-4", year: 2021),
    did("2021-01-01T09:00:00Z", "ann", "booked"),
    did("2021-01-01T09:30:00Z", "bo", "booked"),
  ]
}

test "an old export is refused, whichever report is asked for" with scenarios {
  with_tool(() => {
    options = each("", "--json", "--rider ann", "--rider nobody")
    expect report(strict_policy, two_bookings(), options)
      == old_export_refusal("2021-01-01T09:30:00.000Z")
  })
}

test "with --at, an old export is taken as complete" with scenarios {
  with_tool(() => {
    expect report(strict_policy, two_bookings(), "--at {Clock.now()} --rider ann")
      == CommandResult { stdout: unrestricted("ann", 1, 0, "didn't come: strike", year: 2021) }
  })
}

test "the latest event may be on any line, and even after now" with scenarios {
  with_tool(() => {
    at = "2021-01-04T19:44:59.999999+01:00"
    expect report(strict_policy, [did(at, "bo", "canceled")] + two_bookings())
      == old_export_refusal("2021-01-04T18:44:59.999999Z")
    future = did("{Clock.now() + 1h}", "cy", "booked", "elsewhere")
    expect report(strict_policy, [future] + two_bookings(), "--rider ann")
      == CommandResult { stdout: unrestricted("ann", 1, 0, "didn't come: strike", year: 2021) }
  })
}

test "one check-in is enough for a class's no-shows to be believed" with scenarios {
  with_tool(() => {
    expect report(strict_policy, two_bookings() + [did("2021-01-04T17:55:00Z", "ann", "arrived")])
      == CommandResult {
        stdout: unrestricted("ann", 1, 0, "rode", year: 2021)
          + "\n"
          + unrestricted("bo", 1, 0, "didn't come: strike", year: 2021),
      }
  })
}

test "a waiver doesn't make an old export look fresh, or hide its no-show" with scenarios {
  with_tool(() => {
    at = "{each("2021-01-05", "2021-01-03", "2999-01-01")}T09:00:00Z"
    ruling = each(
      waived(at, "ann", `"class":"mon-4"` + flu + refunded),
      withdrawn(at, "ann", `"class":"mon-4"`),
    )

    lines: List<Text> = [
      evening("mon-4", year: 2021),
      did("2021-01-02T09:00:00Z", "ann", "booked"),
      ruling,
    ]

    expect report(strict_policy, lines) == old_export_refusal("2021-01-02T09:00:00.000Z")
  })
}

test "a change of bikes counts in the check for an old export" with scenarios {
  with_tool(() => {
    expect report(strict_policy, two_bookings() + [bikes_changed("2021-01-04T16:20:00Z", 3)])
      == old_export_refusal("2021-01-04T16:20:00.000Z")
    at_the_end = bikes_changed("2021-01-04T18:45:00Z", 3)
    expect report(strict_policy, two_bookings() + [at_the_end]).exit_code == 0
  })
}

test "an export from any time is refused just when it never saw a class that riders had booked" (
  seed: u64,
) with scenarios {
  with_tool(() => {
    var rng = random.new(seed), notes = List<Note>()
    now = Clock.now()
    ends = [now - 48h, now - 24h, now - 24h, now + 24h]
    for class, end in ends { notes.append(random_notes(edit rng, class, now - 99h, end)) }
    exported = notes[rng.below(notes.size)].at
    notes.retain(note => note.at <= exported)
    is_blind = [0, 1, 2].any(class => {
      events = notes.filter(note => note.class == class).map(note => note.event)
      ends[class] > exported
        and not events.has("arrived")
        and not events.has("class_canceled")
        and events.count(event => event == "booked") > events.count(event => event == "canceled")
    })

    lines = notes.map(note => note.line)
    complete = report(strict_policy, lines, "--at {now}")
    expect complete.exit_code == 0
    expect report(strict_policy, lines)
      == if is_blind { old_export_refusal("{exported}") } else { complete }
  })
}

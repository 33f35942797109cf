// The command refuses an --at that would judge a class which hasn't really ended.
import json
import random
import strikes { Standing }
import time
import server/scenarios { CommandResult, run_command }
import ./helpers {
  Note, booked_by, did, flu, random_notes, refusal, report, rode, scheduled, strict_policy,
  timestamp, waived, with_tool,
}

fn future_refusal(class_ends: Str) -> CommandResult {
  refusal(
    2,
    "--at is in the future, and the report would judge a class that doesn't end until {class_ends}",
  )
}

fn set_clock(now: Str) {
  scenarios.move_clock((time.parse(timestamp(now)) else panic("it's a time")) - Clock.now())
}

// Bo rode in mon-4, and Ann has booked a class in 2099.
fn far_booking() -> List<Text> {
  booked_by(["bo"], 2) + [
    scheduled("01T08:00", "far", "2099-01-05T18:00:00Z", "2099-01-05T18:45:00Z", 2),
    did("02T09:00", "ann", "booked", "far"),
    did("04T17:55", "bo", "arrived", "mon-4"),
  ]
}

test "a future --at doesn't make a booking a no-show, in anyone's report" with scenarios {
  with_tool(() => {
    set_clock("09T12:00")
    options = each("", "--json", "--rider ann", "--rider bo", "--rider nobody")
    expect run_command("policy history --at 2027-02-03T18:45:00Z {options}".trim())
      == future_refusal("2027-01-18T18:45:00.000Z")
  })
}

test "a future --at works until the end of a class that it would judge" with scenarios {
  with_tool(() => {
    ann = "ann has 0 strikes, and may book the full 14 days ahead.\n"
      + "  Credits: 1 spent, 0 returned.\n"
      + "  Classes:\n    Mon 2099-01-05 18:00 UTC  far  booked\n"
    expect report(strict_policy, far_booking(), "--at 2099-01-05T18:44:59Z")
      == CommandResult { stdout: "{ann}\n{rode("bo")}" }
    expect report(strict_policy, far_booking(), "--at 2099-01-05T18:45:00Z --rider bo")
      == future_refusal("2099-01-05T18:45:00.000Z")
  })
}

test "a future --at is refused for an empty bike, even if it's waived or lapsed" with scenarios {
  with_tool(() => {
    var lines = far_booking() + [did("2099-01-05T12:00:00Z", "ann", "canceled", "far")]
    if each(true, false) { lines.push(waived("03T10:00", "ann", `"class":"far"` + flu)) }
    expect report(strict_policy, lines, "--at {each("2099", "2100")}-02-01T00:00:00Z")
      == future_refusal("2099-01-05T18:45:00.000Z")
  })
}

test "a mistake in the data is reported before a future --at" with scenarios {
  with_tool(() => {
    lines = far_booking() + [did("2099-01-06T12:00:00Z", "cy", "booked", "far")]
    expect report(strict_policy, lines, "--at 2099-02-01T00:00:00Z")
      == refusal(1, "history: line 6: the class is over")
  })
}

test "any --at is refused just when it would judge a class that has yet to end" (seed: u64)
    with scenarios {
  with_tool(() => {
    var rng = random.new(seed), notes = List<Note>()
    now = Clock.now()
    ends = [now + 48h, now - 24h, now + 1m, now + 24h]
    for class, end in ends { notes.append(random_notes(edit rng, class, now - 99h, end)) }
    at = ends[rng.below(ends.size)] + [-1us, 0s, 1us, 9999h][rng.below(4)]
    lines = notes.map(note => note.line)
    options = "--at {at} {["", "--json", "--rider ann"][rng.below(3)]}"
    early = report(strict_policy, lines, options)

    // The same history is asked about again, once every class has really ended.
    scenarios.move_clock(9999h)
    all = report(strict_policy, lines, "--at {at} --json").stdout
      .lines()
      .map(line => json.decode<Standing>(line))
    judged = all.flat_map(each => each.places).filter(place => {
      place.outcome.verdict is :no_show | :left_empty and place.ends > now
    })

    first_end = judged.map(place => place.ends).min()
    expect early
      == if first_end is some(end) {
        future_refusal("{end}")
      } else {
        report(strict_policy, lines, options)
      }
  })
}

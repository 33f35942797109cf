// What the tests of the command share. They run the real main on a simulated machine.
import random { Rng }
import server/scenarios { CommandResult, run_command }
import ../main

// ---- Running the command

pub const sample_history: [u8] = embed "../../sample/history.jsonl"

// The machine starts with the sample studio, in the files "policy" and "history".
pub fn with_tool(scene: fn()) {
  files = [("policy", sample_policy.bytes), ("history", sample_history)]
  scenarios.run(main.main, autostart: false, files: files, scene)
}

// One strike shortens the horizon from 14 days to 7.
pub const strict_policy = `{"late_minutes":720,"last_minute_offer_minutes":1440,"strike_days":30,`
  + `"horizon_days":14,"ladder":[{"strikes":1,"horizon_days":7}]}`

// That takes two strikes, and three shorten it to 2.
pub const lenient_policy = `{"late_minutes":720,"last_minute_offer_minutes":1440,"strike_days":30,`
  + `"horizon_days":14,"ladder":[{"strikes":2,"horizon_days":7},{"strikes":3,"horizon_days":2}]}`

// Two strikes shorten it to 7 days, and four to 2.
pub const sample_policy: Str = embed "../../sample/policy.json"

// Runs the command on this policy and these lines of history.
pub fn report(policy: Str, lines: [Text], options: Str = "") -> CommandResult {
  scenarios.write_file("policy", policy)
  scenarios.write_file("history", lines.join("\n"))
  run_command("policy history {options}".trim())
}

// A time such as "04T18:00" is short for that day of January 2027, in UTC. Each helper that takes a
// time takes either that or a whole timestamp.
pub fn timestamp(time: Str) -> Text {
  if time.has('-') { time } else { "2027-01-{time}:00Z" }
}

pub fn as_of(time: Str) -> Text { "--at {timestamp(time)}" }

// ---- Lines of history

fn line(at: Str, event: Str, fields: Str) -> Text {
  "\{\"at\":\"{timestamp(at)}\",\"event\":\"{event}\",{fields}}"
}

pub fn scheduled(at: Str, class: Str, starts: Str, ends: Str, bikes: Int) -> Text {
  times = "\"starts\":\"{timestamp(starts)}\",\"ends\":\"{timestamp(ends)}\""
  line(at, "scheduled", "\"class\":\"{class}\",{times},\"bikes\":{bikes}")
}

// A class from 18:00 to 18:45 on the day of January that its name gives, as in "mon-4".
pub fn evening(class: Str, bikes: Int = 2, year: Int = 2027) -> Text {
  day = "{year}-01-{class[4..].pad_start(2, '0')}"
  scheduled("{year}-01-01T08:00:00Z", class, "{day}T18:00:00Z", "{day}T18:45:00Z", bikes)
}

pub fn did(at: Str, rider: Str, event: Str, class: Str = "mon-4") -> Text {
  line(at, event, "\"class\":\"{class}\",\"rider\":\"{rider}\"")
}

// mon-4 is scheduled with so many bikes, and these riders book it well ahead.
pub fn booked_by(riders: [Str], bikes: Int) -> List<Text> {
  [evening("mon-4", bikes)] + riders.map(rider => did("02T09:00", rider, "booked"))
}

pub fn bikes_changed(at: Str, bikes: Int, class: Str = "mon-4") -> Text {
  line(at, "bikes_changed", "\"class\":\"{class}\",\"bikes\":{bikes}")
}

pub fn class_canceled(at: Str, class: Str) -> Text {
  line(at, "class_canceled", "\"class\":\"{class}\"")
}

// `fields` is a class or a `period`, followed by a reason such as `flu`, and perhaps `refunded`.
pub fn waived(at: Str, rider: Str, fields: Str) -> Text {
  line(at, "waived", "\"rider\":\"{rider}\",{fields}")
}

pub fn withdrawn(at: Str, rider: Str, fields: Str) -> Text {
  line(at, "waiver_withdrawn", "\"rider\":\"{rider}\",{fields}")
}

pub fn period(from: Str, until: Str) -> Text {
  "\"from\":\"{timestamp(from)}\",\"until\":\"{timestamp(until)}\""
}

pub const flu = `,"reason":"flu"`
pub const refunded = `,"refund":true`

pub data Note { at: Moment, class: Int, event: Text, line: Text }

// What the desk notes of a class that has two bikes and lasts an hour, up to a while after it.
pub fn random_notes(edit rng: Rng, class: Int, opened: Moment, ends: Moment) -> List<Note> {
  starts = ends - 1h
  opening = scheduled("{opened}", "c{class}", "{starts}", "{ends}", 2)
  var notes: List<Note> = [Note { at: opened, class, event: "scheduled", line: opening }]
  for rider in ["ann", "bo"] {
    steps: List<(Moment, Str)> = match rng.below(5) {
      0 => [(opened, "booked")]
      1 => [(opened, "booked"), (starts, "arrived")]
      2 => [(opened, "booked"), (starts - 1h, "canceled")]
      3 => [(starts - 1h, "offered")]
      else => [(starts, "arrived")]
    }

    for (at, event) in steps {
      notes.push(Note { at, class, event, line: did("{at}", rider, event, "c{class}") })
    }
  }

  // This may be the latest event, a microsecond to either side of the end.
  at = ends + (rng.below(3) - 1) * 1us
  if rng.below(4) == 0 {
    called_off = class_canceled("{at}", "c{class}")
    notes + [Note { at, class, event: "class_canceled", line: called_off }]
  } else {
    next = scheduled("{at}", "next {class}", "{ends + 99h}", "{ends + 100h}", 2)
    notes + [Note { at, class, event: "scheduled", line: next }]
  }
}

// ---- What the command answers

pub fn refusal(exit_code: u8, message: Str) -> CommandResult {
  CommandResult { exit_code, stderr: "strikes: {message}\n" }
}

// ---- The report on a rider who has one place, in mon-4

pub fn unrestricted(rider: Str, spent: Int, returned: Int, story: Str, year: Int = 2027) -> Text {
  "{rider} has 0 strikes, and may book the full 14 days ahead.\n"
    + "  Credits: {spent} spent, {returned} returned.\n"
    + "  Classes:\n    Mon {year}-01-04 18:00 UTC  mon-4  {story}\n"
}

// The place is a strike. That leaves a horizon of 14 days under the lenient policy, and 7 under the
// strict one.
pub fn struck(rider: Str, story: Str, horizon_days: Int = 14) -> Text {
  horizon = if horizon_days == 14 {
    "the full 14 days ahead.\n"
  } else {
    "{horizon_days} days ahead instead of 14.\n"
      + "  Full privileges return on Wed 2027-02-03 18:45 UTC, unless there's a new strike.\n"
  }

  "{rider} has 1 strike, and may book {horizon}"
    + "  Credits: 1 spent, 0 returned.\n"
    + "  Strikes:\n    Mon 2027-01-04 18:00 UTC  mon-4  counts until Wed 2027-02-03 18:45 UTC\n"
    + "  Classes:\n    Mon 2027-01-04 18:00 UTC  mon-4  {story}: strike\n"
}

pub fn rode(rider: Str) -> Text { unrestricted(rider, 1, 0, "rode") }

pub fn replaced(rider: Str, notice: Str, by: Str) -> Text {
  unrestricted(rider, 1, 1, "canceled {notice} ahead, but {by} took the bike: 1 credit returned")
}

pub fn bike_removed(rider: Str, notice: Str) -> Text {
  story = "canceled {notice} ahead, but the bike was taken out of use: 1 credit returned"
  unrestricted(rider, 1, 1, story)
}

pub fn not_accepted(rider: Str) -> Text {
  unrestricted(rider, 0, 0, "didn't accept a waiting list offer")
}

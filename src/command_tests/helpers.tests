// What the tests of the command share. They run the real main on a simulated machine.
import server/scenarios { CommandResult, run_command }
import ../main

// ---- Running the command

const sample_policy: [u8] = embed "../../sample/policy.json"
pub const sample_history: [u8] = embed "../../sample/history.jsonl"

// The machine starts with the sample studio, in the files "policy" and "history".
pub fn with_tool(scene: fn()) {
  files = [("policy", sample_policy), ("history", sample_history)]
  scenarios.run(main.main, autostart: false, files: files, scene)
}

// One strike shortens the horizon from 14 days to 7.
pub const strict_policy = `{"late_minutes":720,"last_minute_offer_minutes":1440,"strike_days":30,`
  + `"horizon_days":14,"ladder":[{"strikes":1,"horizon_days":7}]}`

// That takes two strikes, and three shorten it to 2.
pub const lenient_policy = `{"late_minutes":720,"last_minute_offer_minutes":1440,"strike_days":30,`
  + `"horizon_days":14,"ladder":[{"strikes":2,"horizon_days":7},{"strikes":3,"horizon_days":2}]}`

// Runs the command on this policy and these lines of history.
pub fn report(policy: Str, lines: [Text], options: Str = "") -> CommandResult {
  scenarios.write_file("policy", policy)
  scenarios.write_file("history", lines.join("\n"))
  run_command("policy history {options}".trim())
}

// A time such as "04T18:00" is short for that day of January 2027, in UTC. Each helper that takes a
// time takes either that or a whole timestamp.
pub fn timestamp(time: Str) -> Text {
  if time.has('-') { time } else { "2027-01-{time}:00Z" }
}

pub fn as_of(time: Str) -> Text { "--at {timestamp(time)}" }

// ---- What the command answers

pub fn refusal(exit_code: u8, message: Str) -> CommandResult {
  CommandResult { exit_code, stderr: "strikes: {message}\n" }
}

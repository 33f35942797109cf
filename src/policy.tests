import ./samples { terms }

test "the horizon is that of the highest rung reached" {
  expect [0, 1, 2, 3, 4, 99].map(strikes => terms().horizon_for(strikes)) == [14, 14, 7, 7, 2, 2]
  expect Policy { ..terms(), ladder: [] }.horizon_for(99) == 14
}

test "exactly the required notice is enough" {
  expect not terms().is_late(12h) and terms().is_late(12h - 1us) and terms().is_late(-5m)
  expect not terms().is_last_minute(24h) and terms().is_last_minute(24h - 1us)
}

test "every offer has to be accepted unless the policy says otherwise" {
  expect Policy { ..terms(), last_minute_offer_minutes: none }.is_last_minute(1000h)
}

test "a policy is read as it's written" (
  late_minutes: Minutes,
  offer_minutes: Minutes,
  strike_days: Days,
  horizon_days: Days,
  rung: Rung,
) {
  policy = Policy {
    late_minutes,
    last_minute_offer_minutes: max(late_minutes, offer_minutes),
    strike_days,
    horizon_days: max(horizon_days, rung.horizon_days),
    ladder: [rung],
  }

  source = """
    \{"late_minutes":{late_minutes},"last_minute_offer_minutes":{max(late_minutes, offer_minutes)},
    "strike_days":{strike_days},"horizon_days":{policy.horizon_days},
    "ladder":[\{"strikes":{rung.strikes},"horizon_days":{rung.horizon_days}}]}
    """
  expect parse(source) == policy
}

test "a policy that leaves out last_minute_offer_minutes has none" {
  policy = parse(`{"late_minutes":720,"strike_days":30,"horizon_days":14,"ladder":[]}`)
  expect policy.last_minute_offer_minutes is none
}

fn complaint(rest: Str) -> Text {
  _ = parse(`{"late_minutes":720,"strike_days":30,"horizon_days":14,` + rest + "}") catch e {
    return "{e}"
  }

  "accepted"
}

test "a policy that contradicts itself is refused" {
  expect complaint(`"ladder":[{"strikes":1,"horizon_days":14},{"strikes":3,"horizon_days":0}]`)
    == "accepted"
  expect complaint(`"ladder":[{"strikes":1,"horizon_days":15}]`).contains("longer than the full")
  expect complaint(`"ladder":[{"strikes":2,"horizon_days":7},{"strikes":2,"horizon_days":3}]`)
    .contains("more strikes")
  expect complaint(`"ladder":[{"strikes":2,"horizon_days":3},{"strikes":3,"horizon_days":7}]`)
    .contains("no longer a horizon")
  expect complaint(`"ladder":[{"strikes":0,"horizon_days":3}]`).contains("ladder[0].strikes")
  expect complaint(`"ladder":[],"last_minute_offer_minutes":719`).contains("less than late_minutes")
  expect complaint(`"ladder":[],"last_minute_offer_mins":800`).contains("isn't allowed here")
}

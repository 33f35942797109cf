import tasks

const schedule = `{"at":"1970-01-01T00:00:00Z","event":"scheduled","class":"spin",`
  + `"starts":"1970-01-01T09:00:00+02:00","ends":"1970-01-01T08:00:00Z","bikes":3}`

const booking = `{"at":"1970-01-01T01:00:00Z","event":"booked","class":"spin","rider":"ann"}`
const zero = Moment.epoch()

test "each kind of event is read, with its line number" {
  action = each(Action.all)
  call_off = `{"at":"1970-01-01T02:00:00Z","event":"class_canceled","class":"spin"}`
  plan = Plan { starts: zero + 7h, ends: zero + 8h, bikes: 3, credits: 1 }
  expect parse("{schedule}\r\n\n{booking.replace("booked", action.name)}\n{call_off}") == History {
    events: [
      Event { at: zero, class: "spin", change: :scheduled(plan) },
      Event { at: zero + 1h, class: "spin", change: :place("ann", action) },
      Event { at: zero + 2h, class: "spin", change: :called_off },
    ],
    lines: [1, 3, 4],
  }
}

test "a class's bikes and credits are read as they're written" {
  bikes: Bikes = each(1, 500, Int.max_value())
  credits: u32 = each(0, 4, 4_294_967_295)
  expect parse(schedule.replace(":3}", ":{bikes},\"credits\":{credits}}")).events[0].change
    == :scheduled(Plan { starts: zero + 7h, ends: zero + 8h, bikes, credits })
}

test "a time is read to the microsecond, and rounded down" {
  expect parse(booking.replace(":00Z", ":07.123456999Z")).events[0].at == zero + 1h + 7_123_456us
}

// Microseconds since 1970, for a time that's in the years 0 to 9999 at any offset.
type Micros = Int where -62_000_000_000_000_000 <= it <= 253_000_000_000_000_000

fn moment(micros: Micros) -> Moment { zero + micros * 1us }

// Writes an event as README.md describes it.
fn written(event: Event) -> Text {
  rest = match event.change {
    :scheduled(plan) => "\"scheduled\",\"starts\":\"{plan.starts}\",\"ends\":\"{plan.ends}\","
      + "\"bikes\":{plan.bikes},\"credits\":{plan.credits}"
    :place(rider, action) => "\"{action.name}\",\"rider\":{json.encode(rider)}"
    :called_off => `"class_canceled"`
    :bikes_changed(bikes) => "\"bikes_changed\",\"bikes\":{bikes}"
    :waived(rider, waiver, _) => "\"waived\",\"rider\":{json.encode(rider)},"
      + "\"reason\":{json.encode(waiver.reason)},\"refund\":{waiver.refund}"
    :waiver_withdrawn(rider, _) => "\"waiver_withdrawn\",\"rider\":{json.encode(rider)}"
  }

  scope = match event.change {
    :waived(_, _, some(covered)) | :waiver_withdrawn(_, some(covered)) => {
      "\"from\":\"{covered.from}\",\"until\":\"{covered.until}\""
    }
    else => "\"class\":{json.encode(event.class)}"
  }

  "\{\"at\":\"{event.at}\",{scope},\"event\":{rest}}\n"
}

type Drawn =
  | scheduled(starts: Micros, ends: Micros, bikes: Bikes, credits: u32)
  | place(rider: Name, action: Action)
  | called_off
  | bikes_changed(Bikes)
  | waived(rider: Name, waiver: Waiver, bounds: (Micros, Micros)?)
  | waiver_withdrawn(rider: Name, bounds: (Micros, Micros)?)

fn between(bounds: (Micros, Micros)?) -> Period? {
  (one, other) = try bounds
  Period { from: moment(min(one, other)), until: moment(max(one, other)) + 1us }
}

test "any events are read back as they were written" (drawn: List<(Micros, Name, Drawn)>) {
  events = drawn.map(((at, class, kind)) => {
    change: Change = match kind {
      :scheduled(one, other, bikes, credits) => {
        starts = moment(min(one, other))
        :scheduled(Plan { starts, ends: moment(max(one, other)) + 1us, bikes, credits })
      }
      :place(rider, action) => :place(rider, action)
      :called_off => :called_off
      :bikes_changed(bikes) => :bikes_changed(bikes)
      :waived(rider, waiver, bounds) => :waived(rider, waiver, between(bounds))
      :waiver_withdrawn(rider, bounds) => :waiver_withdrawn(rider, between(bounds))
    }

    has_period = kind is :waived(_, _, some(_)) | :waiver_withdrawn(_, some(_))
    Event { at: moment(at), class: if has_period { none } else { class }, change }
  })

  expect parse(events.map(event => written(event)).join("")).events == events
}

test "names are kept exactly, and a repeated line is read twice" {
  line = booking.replace("ann", " Ann ").replace("spin", "SPIN ")
  event = Event { at: zero + 1h, class: "SPIN ", change: :place(" Ann ", :booked) }
  expect parse("{line}\n{line}").events == [event, event]
}

fn complaint(line: Str) -> Text {
  _ = parse("{booking}\n{line}") catch e { return "{e.line}: {e.reason}" }
  "accepted"
}

test "a line that isn't an event is refused, and the message says why" {
  expect complaint(schedule.replace(":3}", ":0}")) == `2: "bikes": must be at least 1`
  expect complaint(schedule.replace(":3}", `:3,"credit":2}`))
    == "2: credit isn't allowed here. Did you mean credits?"
  expect complaint(schedule.replace(":3}", `:3,"credits":-1}`)).starts_with(`2: "credits": must be`)
  expect complaint(schedule.replace("T08", "T07")) == "2: a class has to end after it starts"
  expect complaint(booking.replace("ann", "")) == `2: "rider": can't be empty`
  expect complaint(booking.replace("booked", "left")).starts_with(`2: "event": must be scheduled`)
  expect complaint(booking.replace(":00Z", ":00")).starts_with(`2: "at": must be`)
  expect complaint(booking.replace("1970", "+012000")).starts_with(`2: "at": must be`)
  expect complaint("oops").starts_with("2: must be JSON")
}

test "a change of bikes needs a whole number that's at least 1, and has no rider" {
  line = `{"at":"1970-01-01T01:00:00Z","event":"bikes_changed","class":"spin","bikes":1}`
  expect parse(line).events == [Event { at: zero + 1h, class: "spin", change: :bikes_changed(1) }]
  expect complaint(line.replace(":1}", each(":0}", ":-1}"))) == `2: "bikes": must be at least 1`
  expect complaint(line.replace(":1}", each(":1.5}", ":null}"))).starts_with(`2: "bikes": `)
  expect complaint(line.replace(`,"bikes":1`, "")) == `2: "bikes": is needed`
  expect complaint(line.replace("}", `,"rider":"ann"}`)).contains("isn't allowed here")
}

const waiving = booking.replace(`"booked"`, `"waived","reason":"flu"`)

test "a waiver needs a reason, and refunds only if it says so" {
  expect parse(waiving).events[0].change
    == :waived("ann", Waiver { reason: "flu", refund: false }, none)
  expect complaint(waiving.replace("flu", "")) == `2: "reason": can't be empty`
  expect complaint(waiving.replace(`,"reason":"flu"`, "")) == `2: "reason": is needed`
  refund = each("null", "1", `"yes"`)
  expect complaint(waiving.replace("}", ",\"refund\":{refund}}")).starts_with(`2: "refund": `)
}

test "a withdrawal has no reason and no refund" {
  withdrawal = booking.replace("booked", "waiver_withdrawn")
  expect complaint(withdrawal) == "accepted"
  expect complaint(withdrawal.replace("}", each(`,"reason":"flu"}`, `,"refund":false}`)))
    .contains("isn't allowed here")
}

test "a waiver or a withdrawal has a class or a period, and nothing in between" {
  line = each(waiving, booking.replace("booked", "waiver_withdrawn"))
  (class, from) = (`"class":"spin",`, `"from":"1970-01-02T00:00:00Z",`)
  until = `"until":"1970-01-02T00:00:00.000001Z",`
  expect complaint(line.replace(class, "{from}{until}")) == "accepted"
  wrong = each(
    "",
    from,
    until,
    "{class}{from}",
    "{class}{until}",
    "{class}{from}{until}",
    "{from}{until.replace(".000001", "")}",
    "{from}{until.replace(".000001", ".0000009")}",
    "{from}{until.replace("-02T", "-01T")}",
  )

  expect complaint(line.replace(class, wrong))
    == "2: needs either a class, or both from and a later until"
  expect complaint(line.replace(class, "\"class\":null,{from}{until}")).starts_with(`2: "class": `)
  expect complaint(line.replace(class, "{class}\"from\":null,")).starts_with(`2: "from": `)
}

test "a waiver's fields are checked in order, and before what it covers" {
  no_reason = waiving.replace(`,"reason":"flu"`, "")
  expect complaint(no_reason.replace(`"class":"spin",`, "")) == `2: "reason": is needed`
  expect complaint(no_reason.replace(`,"rider":"ann"`, "")) == `2: "rider": is needed`
}

test "damaged input doesn't crash or hang the reader" (position: u16, new_byte: u8?) {
  var input = concat([schedule, "\n", booking])
  index = Int(position) % input.size
  if new_byte is some(byte) { input[index] = byte } else { input.truncate(index) }
  _ = tasks.isolated(
    limits: tasks.Limits { cpu: :total(1s), memory: 1 << 28 },
    () => parse(input.utf8_lossy()).events.size catch _ { 0 },
  )
}

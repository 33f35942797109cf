// The events that a studio supplies, and how they're written: one JSON object on each line.
import json { Json }
import time { Timestamp }
import ./class { Action, Bikes, Plan }
import ./coverage { Period, Scope }
import ./waivers { Reason, Ruling, Waiver }

// Names are compared exactly, so they should be the booking system's own ids.
pub type Name = Text where not it.is_empty(), "can't be empty"

// Every event has a class, except a waiver or a withdrawal that has a period instead.
pub data Event { at: Moment, class: Name?, change: Change }
  where (class is none) == (change is :waived(_, _, some(_)) | :waiver_withdrawn(_, some(_))),
    "an event has either a class or a period"

pub type Change =
  | scheduled(Plan)
  | place(rider: Name, action: Action)
  | called_off  // The studio canceled the class.
  | waived(rider: Name, waiver: Waiver, period: Period?)
  | waiver_withdrawn(rider: Name, period: Period?)
  | bikes_changed(Bikes)  // This is the new total.

// The waiver or the withdrawal that this event is, or none if it's neither.
internal fn Event.ruling(self) -> Ruling? {
  claim (result is not none) == @change.is_ruling()

  match @change {
    :waived(rider, waiver, period) => Ruling { rider, scope: try scope_of(@class, period), waiver }
    :waiver_withdrawn(rider, period) => {
      Ruling { rider, scope: try scope_of(@class, period), waiver: none }
    }
    :scheduled(_) | :place(_, _) | :called_off | :bikes_changed(_) => none
  }
}

fn scope_of(class: Name?, period: Period?) -> Scope? {
  if period is some(covered) { :period(covered) } else { :class(try class) }
}

// Waivers and withdrawals are the studio's rulings. A manager types those in, and the booking
// system records the rest.
internal table Change.is_ruling(self) -> Bool {
  :waived(_, _, _) or :waiver_withdrawn(_, _)  => true
  :scheduled(_) or :place(_, _) or :called_off => false
  :bikes_changed(_)                            => false
}

// `lines` has the line number of each event, for messages.
pub data History { events: List<Event>, lines: List<Int> }

pub data BadLine { line: Int, reason: Text }

// Blank lines are skipped. An unknown field is refused, since a misspelled "credits" would
// otherwise get the default.
pub fn parse(source: Str) -> History {
  var history = History { events: [], lines: [] }
  for index, text in source.lines() {
    if text.is_blank() { continue }
    line = index + 1
    written = json.decode_strict<Line>(text) catch e {
      // The JSON reader only sees this line, and so calls it the first.
      fail BadLine { line, reason: "{e}".trim_prefix("line 1: ") }
    }

    event = written.event() catch BadScope {} {
      fail BadLine { line, reason: "needs either a class, or both from and a later until" }
    }

    history.events.push(event)
    history.lines.push(line)
  }

  history
}

type Line =
  | scheduled(ScheduleLine)
  | booked(RiderLine)
  | offered(RiderLine)
  | accepted(RiderLine)
  | canceled(RiderLine)
  | arrived(RiderLine)
  | class_canceled(ClassLine)
  | waived(WaiverLine)
  | waiver_withdrawn(WithdrawalLine)
  | bikes_changed(BikesLine)

Line is Json { tag = :member("event") }

// A Timestamp, unlike a Moment, is limited to the years 0 to 9999.
data RiderLine { at: Timestamp, class: Name, rider: Name }
data ClassLine { at: Timestamp, class: Name }
data BikesLine { at: Timestamp, class: Name, bikes: Bikes }

data ScheduleLine {
  at: Timestamp,
  class: Name,
  starts: Timestamp,
  ends: Timestamp,
  bikes: Bikes,
  credits: u32 = 1,
} where starts.moment() < ends.moment(), "a class has to end after it starts"

// These two are only what the reader fills in, and `ruling_event` checks and converts both. Sharing
// their fields through a `format.Flat` would change which mistake a line is refused for.
data WaiverLine {
  at: Timestamp,
  rider: Name,
  class: Name?,
  from: Timestamp?,
  until: Timestamp?,
  reason: Reason,
  refund: Bool = false,
}

data WithdrawalLine {
  at: Timestamp,
  rider: Name,
  class: Name?,
  from: Timestamp?,
  until: Timestamp?,
}

WaiverLine is Json { null_is_none = false }
WithdrawalLine is Json { null_is_none = false }

fn Line.event(self) -> Event {
  match self {
    :scheduled(line) => {
      plan = Plan {
        starts: line.starts.moment(),
        ends: line.ends.moment(),
        bikes: line.bikes,
        credits: line.credits,
      }

      Event { at: line.at.moment(), class: line.class, change: :scheduled(plan) }
    }
    :booked(line) => line.event(:booked)
    :offered(line) => line.event(:offered)
    :accepted(line) => line.event(:accepted)
    :canceled(line) => line.event(:canceled)
    :arrived(line) => line.event(:arrived)
    :class_canceled(line) => Event { at: line.at.moment(), class: line.class, change: :called_off }
    :waived(line) => {
      waiver = Waiver { reason: line.reason, refund: line.refund }
      ruling_event(line.at, line.rider, line.class, line.from, line.until, waiver)
    }
    :waiver_withdrawn(line) => {
      ruling_event(line.at, line.rider, line.class, line.from, line.until, none)
    }
    :bikes_changed(line) => {
      Event { at: line.at.moment(), class: line.class, change: :bikes_changed(line.bikes) }
    }
  }
}

fn RiderLine.event(self, action: Action) -> Event {
  Event { at: @at.moment(), class: @class, change: :place(@rider, action) }
}

data BadScope {}

// The event for a waiver, or for a withdrawal if `waiver` is none.
fn ruling_event(
  at: Timestamp,
  rider: Name,
  class: Name?,
  from: Timestamp?,
  until: Timestamp?,
  waiver: Waiver?,
) -> Event {
  period: Period? = match (class, from, until) {
    (some(_), none, none) => none
    (none, some(first), some(last)) if first.moment() < last.moment() => {
      Period { from: first.moment(), until: last.moment() }
    }
    else => fail BadScope {}
  }

  change: Change = match waiver {
    some(given) => :waived(rider, given, period)
    none => :waiver_withdrawn(rider, period)
  }

  Event { at: at.moment(), class, change }
}

// The events that a studio supplies, and how they're written: one JSON object on each line.
import json { Json }
import time { Timestamp }
import ./class { Action, Bikes, Plan }
import ./waivers { Reason, Waiver }

// Names are compared exactly, so they should be the booking system's own ids.
pub type Name = Text where not it.is_empty(), "can't be empty"

pub data Event { at: Moment, class: Name, change: Change }

pub type Change =
  | scheduled(Plan)
  | place(rider: Name, action: Action)
  | called_off  // The studio canceled the class.
  | waived(rider: Name, waiver: Waiver)
  | waiver_withdrawn(rider: Name)

// Whether the manager typed this in, rather than the booking system recording it.
pub table Change.is_ruling(self) -> Bool {
  :waived(_, _) or :waiver_withdrawn(_)        => true
  :scheduled(_) or :place(_, _) or :called_off => false
}

// `lines` has the line number of each event, for messages.
pub data History { events: List<Event>, lines: List<Int> }

pub data BadLine { line: Int, reason: Text }

// Blank lines are skipped. An unknown field is refused, since a misspelled "credits" would
// otherwise get the default.
pub fn parse(source: Str) -> History {
  var history = History { events: [], lines: [] }
  for index, text in source.lines() {
    if text.is_blank() { continue }
    line = index + 1
    written = json.decode_strict<Line>(text) catch e {
      // The JSON reader only sees this line, and so calls it the first.
      fail BadLine { line, reason: "{e}".trim_prefix("line 1: ") }
    }

    history.events.push(written.event())
    history.lines.push(line)
  }

  history
}

type Line =
  | scheduled(ScheduleLine)
  | booked(RiderLine)
  | offered(RiderLine)
  | accepted(RiderLine)
  | canceled(RiderLine)
  | arrived(RiderLine)
  | class_canceled(ClassLine)
  | waived(WaiverLine)
  | waiver_withdrawn(RiderLine)

Line is Json { tag = :member("event") }

// A Timestamp, unlike a Moment, is limited to the years 0 to 9999.
data RiderLine { at: Timestamp, class: Name, rider: Name }
data ClassLine { at: Timestamp, class: Name }
data WaiverLine { at: Timestamp, class: Name, rider: Name, reason: Reason, refund: Bool = false }

data ScheduleLine {
  at: Timestamp,
  class: Name,
  starts: Timestamp,
  ends: Timestamp,
  bikes: Bikes,
  credits: u32 = 1,
} where starts.moment() < ends.moment(), "a class has to end after it starts"

fn Line.event(self) -> Event {
  match self {
    :scheduled(line) => {
      plan = Plan {
        starts: line.starts.moment(),
        ends: line.ends.moment(),
        bikes: line.bikes,
        credits: line.credits,
      }

      Event { at: line.at.moment(), class: line.class, change: :scheduled(plan) }
    }
    :booked(line) => line.event(:booked)
    :offered(line) => line.event(:offered)
    :accepted(line) => line.event(:accepted)
    :canceled(line) => line.event(:canceled)
    :arrived(line) => line.event(:arrived)
    :class_canceled(line) => Event { at: line.at.moment(), class: line.class, change: :called_off }
    :waived(line) => {
      waiver = Waiver { reason: line.reason, refund: line.refund }
      Event { at: line.at.moment(), class: line.class, change: :waived(line.rider, waiver) }
    }
    :waiver_withdrawn(line) => {
      Event { at: line.at.moment(), class: line.class, change: :waiver_withdrawn(line.rider) }
    }
  }
}

fn RiderLine.event(self, action: Action) -> Event {
  Event { at: @at.moment(), class: @class, change: :place(@rider, action) }
}

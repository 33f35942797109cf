// Puts a rider's standing into words.
import printf
import time
import unicode
import zone { Zone }
import ./class { Outcome }
import ./policy { Policy }
import ./standing { Place, Standing }

pub fn text(policy: Policy, rider: Standing, local: Zone) -> Text {
  name = printf.replace_control_chars(rider.rider)
  allowed = rider.privileges
  var out = "{name} has {rider.strikes.size.with_noun("strike", "strikes")}, and may book "
  if allowed.full_from is some(full_from) {
    out.add("{days(allowed.horizon_days)} ahead instead of {policy.horizon_days}.\n")
    for step in allowed.recovery.filter(step => step.from < full_from) {
      out.add("  That becomes {days(step.horizon_days)} on {when(step.from, local)}.\n")
    }

    out.add("  Full privileges return on {when(full_from, local)}, unless there's a new strike.\n")
  } else {
    out.add("the full {days(allowed.horizon_days)} ahead.\n")
  }

  out.add("  Credits: {rider.credits_spent} spent, {rider.credits_returned} returned.\n")
  out.add(section("Strikes", rider.strikes.map(strike => {
    [when(strike.starts, local), strike.class, "counts until {when(strike.lapses, local)}"]
  })))

  out.add(section("Bookings beyond the shortened horizon", rider.affected.map(booking => {
    reach = when(booking.within_reach_from, local)
    [when(booking.starts, local), booking.class, "within reach from {reach}"]
  })))

  out.add(section("Classes", rider.places.map(place => {
    [when(place.starts, local), place.class, "{story(place)}{consequence(place.outcome)}"]
  })))

  out
}

fn section(title: Str, rows: [List<Text>]) -> Text {
  if rows.is_empty() { return "" }
  var out = "  {title}:\n"
  for line in unicode.format_table(rows, []).lines() { out.add("    {line}\n") }
  out
}

fn story(place: Place) -> Text {
  canceled = place.outcome.canceled_at.map(at => cancellation(place.starts - at)) else ""
  match place.outcome.verdict {
    :booked => "booked"
    :rode => "rode"
    :no_show => "didn't come"
    :canceled_in_time => "{canceled}, in time"
    :awaiting_replacement => "{canceled}, and nobody has taken the bike yet"
    :replaced(by) => "{canceled}, but {by} took the bike"
    :came_back => "{canceled}, but took the bike back"
    :bike_removed => "{canceled}, but the bike was taken out of use"
    :left_empty => "{canceled}, and nobody took the bike"
    :offered => "has a waiting list offer"
    :not_accepted => "didn't accept a waiting list offer"
    :called_off => "canceled by the studio"
  }
}

fn consequence(outcome: Outcome) -> Text {
  if outcome.is_strike() { return ": strike" }
  reason = outcome.waiver else return refund(": ", outcome)
  if not outcome.verdict.is_strike_unless_waived() {
    return ": strike waived in advance ({reason})"
  }

  ": strike waived ({reason}){refund(", ", outcome)}"
}

fn refund(separator: Str, outcome: Outcome) -> Text {
  if outcome.credits_returned == 0 { return "" }
  "{separator}{Int(outcome.credits_returned).with_noun("credit", "credits")} returned"
}

// The notice is rounded down, so one that was just too short never reads as enough.
fn cancellation(notice: Duration) -> Text {
  if notice < 0s { return "canceled after the start" }
  minutes = notice / 1m
  "canceled {minutes / 60}h{(minutes % 60).zero_pad(2)}m ahead"
}

fn days(count: Int) -> Text { count.with_noun("day", "days") }

fn when(moment: Moment, local: Zone) -> Text {
  // A Zone would show a later year as 9999.
  if moment.ms() > time.max_millis { return "{moment}" }
  is_whole_minute = moment.round_down(1m) == moment
  local.format(if is_whole_minute { "%a %F %R %Z" } else { "%a %F %T%.f %Z" }, moment)
}

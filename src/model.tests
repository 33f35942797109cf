// Compares the replay with a slow model of SPEC.md and NOTES.md, on random histories. The model
// calls nothing of the library's, counts in whole hours, and has the terms of samples.tests built
// in.
import random
import ./class { Action, Plan, Verdict }
import ./history { Event }
import ./samples { terms }
import ./standing { Standing }
import ./studio

const riders: List<Text> = ["ann", "bo", "cy", "di"]
const start_hours: List<Int> = [30, 31, 60, 100, 130, 250, 400]

data Step { hour: Int, rider: Text, action: Action }
data Story { starts: Int, bikes: Int, credits: u32, steps: List<Step>, called_off: Int? }

// A row keeps the verdict that it would have while the class is open.
data Row { rider: Text, verdict: Verdict, is_paid: Bool, has_replaced: Bool = true }

fn holds(row: Row) -> Bool { row.verdict is :booked | :rode }

// Returns the rows after a step, or none if it can't happen. A row that's canceled moves to the
// end.
fn after(take rows: List<Row>, story: Story, step: Step) -> List<Row>? {
  notice = story.starts - step.hour
  if notice < 0 { return none }
  rider = step.rider
  held = rows.find_where(row => row.rider == rider and holds(row))
  offer = rows.find_where(row => row.rider == rider and not row.is_paid)
  is_full = rows.count(row => holds(row)) >= story.bikes
  if held is some(at) {
    match step.action {
      :booked | :offered => return none
      :accepted => {}
      :arrived => rows[at].verdict = :rode
      :canceled => {
        if rows.remove(at).verdict is :rode { return none }
        var verdict: Verdict = if notice < 12 { :awaiting_replacement } else { :canceled_in_time }
        if rows.find_where(row => not row.has_replaced) is some(spare) {
          rows[spare].has_replaced = true
          if notice < 12 { verdict = :replaced(rows[spare].rider) }
        }

        rows.push(Row { rider, verdict, is_paid: true })
      }
    }

    return rows
  }

  if step.action is :canceled {
    rows[try offer].verdict = :not_accepted
    return rows
  }

  if step.action is :accepted and rows[try offer].verdict is not :offered { return none }
  if offer is some(at) { _ = rows.remove(at) }
  if step.action is :offered and notice < 24 {
    return rows + [Row { rider, verdict: :offered, is_paid: false }]
  }

  if is_full and step.action is not :arrived { return none }
  if rows.find_where(row => row.rider == rider and row.verdict is :awaiting_replacement)
      is some(at) {
    rows[at].verdict = :came_back
  } else if rows.find_where(row => row.verdict is :awaiting_replacement) is some(at) {
    rows[at].verdict = :replaced(rider)
  }

  verdict: Verdict = if step.action is :arrived { :rode } else { :booked }
  rows + [Row { rider, verdict, is_paid: true, has_replaced: not is_full }]
}

fn rows_at(story: Story, now: Int) -> List<Row> {
  var rows = List<Row>()
  for step in story.steps.filter(step => step.hour <= now) {
    rows = after(rows, story, step) else panic("a story only has steps that can happen")
  }

  for edit row in rows {
    if story.called_off is some(hour) and hour <= now {
      if row.verdict is not :canceled_in_time | :replaced(_) | :came_back {
        row.verdict = :called_off
      }
    } else if now > story.starts {
      if row.verdict is :booked { row.verdict = :no_show }
      if row.verdict is :awaiting_replacement { row.verdict = :left_empty }
      if row.verdict is :offered { row.verdict = :not_accepted }
    }
  }

  rows
}

fn moment(hour: Int) -> Moment { Moment.epoch() + hour * 1h }

fn events_of(story: Story) -> List<Event> {
  name = "{story.starts}"
  plan = Plan {
    starts: moment(story.starts),
    ends: moment(story.starts + 1),
    bikes: story.bikes,
    credits: story.credits,
  }

  var events: List<Event> = [Event { at: moment(0), class: name, change: :scheduled(plan) }]
  for step in story.steps {
    events.push(Event {
      at: moment(step.hour),
      class: name,
      change: :place(step.rider, step.action),
    })
  }

  if story.called_off is some(hour) {
    events.push(Event { at: moment(hour), class: name, change: :called_off })
  }

  events
}

// Tries random steps, keeps those that the model allows, and expects the others to be refused.
fn random_story(edit rng: random.Rng, starts: Int) -> Story {
  var story = Story {
    starts,
    bikes: 1 + rng.below(4),
    credits: u32(rng.below(3)),
    steps: [],
    called_off: none,
  }

  var rows = List<Row>(), hour = 0
  for notice in [starts, starts, starts, 24, 23, 12, 11, 11, 11, 5, 5, 5, 2, 2, 1, 0, 0, -1] {
    action = Action.all[rng.below(Action.all.size)]
    hour = starts - notice
    for rider in riders {
      if rng.below(3) > 0 or (action is :arrived and notice > 2) { continue }
      step = Step { hour, rider, action }
      story.steps.push(step)
      rows = after(rows, story, step) else {
        expect studio.replay(terms(), events_of(story), moment(hour)) fails studio.BadEvent { .. }
        _ = story.steps.pop()
        continue
      }
    }

    if rng.below(60) == 0 {
      story.called_off = hour + rng.below(2)
      break
    }
  }

  story
}

// Hours, for a rider with strikes from the classes that started at these hours.
fn horizon_at(struck: [Int], hour: Int) -> Int {
  count = struck.count(starts => hour < starts + 1 + 30 * 24)
  24 * if count >= 4 { 2 } else if count >= 2 { 7 } else { 14 }
}

fn first_hour(from: Int, is_wanted: fn(Int) -> Bool) -> Moment {
  var hour = from
  while not is_wanted(hour) { hour += 1 }
  moment(hour)
}

fn check_rider(found: Standing, stories: [Story], now: Int) {
  var struck = List<Int>(), booked = List<Int>(), spent = 0, returned = 0, verdicts = List<Text>()
  for story in stories {
    for row in rows_at(story, now).filter(row => row.rider == found.rider) {
      verdicts.push("{story.starts} {row.verdict}")
      if row.verdict is :no_show | :left_empty { struck.push(story.starts) }
      if row.verdict is :booked { booked.push(story.starts) }
      if not row.is_paid { continue }
      spent += story.credits
      if row.verdict is :canceled_in_time | :replaced(_) | :came_back | :called_off {
        returned += story.credits
      }
    }
  }

  expect found.places.map(each => "{each.class} {each.outcome.verdict}").sorted()
    == verdicts.sorted()
  expect found.credits_spent == spent and found.credits_returned == returned
  expect found.strikes.map(each => each.lapses)
    == struck.map(starts => moment(starts + 721)).filter(lapse => lapse > moment(now))
  horizon = horizon_at(struck, now)
  expect found.privileges.horizon_days * 24 == horizon
  if horizon == 14 * 24 {
    expect found.privileges.full_from is none and found.affected.is_empty()
    return
  }

  expect found.privileges.full_from == first_hour(now, hour => horizon_at(struck, hour) == 14 * 24)
  expect found.affected.map(each => (each.starts, each.within_reach_from))
    == booked.filter(starts => starts - now > horizon).map(starts => {
      (moment(starts), first_hour(now, hour => starts - hour <= horizon_at(struck, hour)))
    })
}

fn check_history(seed: u64) -> List<Standing> {
  var rng = random.new(seed), stories = List<Story>(), all = List<Standing>()
  for starts in start_hours { stories.push(random_story(edit rng, starts)) }
  events = stories.reversed().flat_map(story => events_of(story))
  for now in [29, 131, 401, 751, rng.below(1200)] {
    standings = studio.replay(terms(), events, moment(now))
    expect standings.map(each => each.rider) == riders.filter(
      rider => stories.any(story => rows_at(story, now).any(row => row.rider == rider))
    )
    for found in standings { check_rider(found, stories, now) }
    all.append(standings)
  }

  all
}

test "the replay agrees with the model" (seed: u64) { _ = check_history(seed) }

test "the random histories reach every verdict, every rung and an affected booking" {
  var kinds = Set<Text>(), horizons = Set<Int>(), affected = 0
  for seed in 0..40 {
    for found in check_history(u64(seed)) {
      for place in found.places { kinds.add("{place.outcome.verdict}".cut('(').0) }
      horizons.add(found.privileges.horizon_days)
      affected += found.affected.size
    }
  }

  expect kinds.size == 11 and horizons.size == 3 and affected > 0
}

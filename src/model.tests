// Compares the replay with a slow model of SPEC.md and NOTES.md, on random policies and histories.
// The model calls nothing of the library's, and counts in microseconds.
import random { Rng }
import ./class { Action, Outcome, Plan, Refusal, Verdict }
import ./coverage { Period }
import ./history { Event }
import ./policy { Policy, Rung }
import ./standing { AffectedBooking, Place, Standing, Strike }
import ./studio
import ./waivers { Waiver }

const riders: List<Text> = ["Di", "ann", "anna", "bo"]
const second = 1_000_000
const minute = 60 * second
const hour = 60 * minute
const day = 24 * hour

data Move { at: Int, rider: Text, action: Action }
type Step = move(Move) | bikes(at: Int, total: Int)

fn Step.at(self) -> Int {
  match self {
    :move(move) => move.at
    :bikes(at, _) => at
  }
}

// One class. Its steps are in order of time.
data Story {
  name: Text,
  starts: Int,
  ends: Int,
  bikes: Int,
  credits: u32,
  steps: List<Step> = [],
  called_off: Int? = none,
}

// A row keeps the verdict that it would have while the class is open.
data Row {
  rider: Text,
  verdict: Verdict,
  is_paid: Bool = true,
  canceled_at: Int? = none,
  has_replaced: Bool = true,
}

// `shortfalls` has how many cancellations had no free bike just before each change during class.
data Room { bikes: Int, rows: List<Row> = [], shortfalls: List<Int> = [] }

fn holds(row: Row) -> Bool { row.verdict is :booked | :rode }

// A row that's canceled moves to the end.
fn give_up(edit rows: List<Row>, held: Int, is_late: Bool, at: Int) {
  row = rows.remove(held)
  if row.verdict is :rode { fail Refusal.has_arrived }
  var verdict: Verdict = if is_late { :awaiting_replacement } else { :canceled_in_time }
  if rows.find_where(other => not other.has_replaced) is some(spare) {
    rows[spare].has_replaced = true
    if is_late { verdict = :replaced(rows[spare].rider) }
  }

  rows.push(Row { rider: row.rider, verdict, canceled_at: at })
}

// Returns the rows after a move, or fails with the reason why it can't happen.
fn moved(take rows: List<Row>, terms: Policy, story: Story, bikes: Int, step: Move) -> List<Row> {
  if step.action is :arrived and story.starts - step.at > 12 * hour { fail Refusal.too_early }
  if story.called_off is some(at) and at < step.at {
    if step.action is :canceled { return rows }
    fail Refusal.called_off
  }

  own = rows.filter(row => row.rider == step.rider)
  if step.action is :canceled and not own.is_empty() and not own.any(row => holds(row)) {
    for edit row in rows {
      if row.rider == step.rider and row.verdict is :offered { row.verdict = :not_accepted }
    }

    return rows
  }

  if step.at >= story.ends and step.action is :accepted { return rows }
  if step.at >= story.ends and step.action is not :arrived { fail Refusal.over }
  notice = story.starts - step.at
  rider = step.rider
  if rows.find_where(row => row.rider == rider and holds(row)) is some(held) {
    match step.action {
      :booked | :offered => fail Refusal.has_bike
      :accepted => {}
      :arrived => rows[held].verdict = :rode
      :canceled => give_up(edit rows, held, notice < terms.late_minutes * minute, step.at)
    }

    return rows
  }

  if step.action is :canceled { fail Refusal.no_place }
  offer = rows.find_where(row => row.rider == rider and not row.is_paid)
  is_offered = offer is some(at) and rows[at].verdict is :offered
  if step.action is :accepted and not is_offered { fail Refusal.no_offer }
  is_full = rows.count(row => holds(row)) >= bikes
  if step.action is :accepted and is_full { return rows }
  if offer is some(at) { _ = rows.remove(at) }
  is_early = terms.last_minute_offer_minutes is some(limit) and notice >= limit * minute
  if step.action is :offered and not is_early {
    return rows + [Row { rider, verdict: :offered, is_paid: false }]
  }

  if is_full and step.action is not :arrived { fail Refusal.full }
  has_replaced = not is_full or rows.any(row => row.verdict is :awaiting_replacement)
  if rows.find_where(row => row.rider == rider and row.verdict is :awaiting_replacement)
      is some(at) {
    rows[at].verdict = :came_back
  } else if rows.find_where(row => row.verdict is :awaiting_replacement) is some(at) {
    rows[at].verdict = :replaced(rider)
  }

  verdict: Verdict = if step.action is :arrived { :rode } else { :booked }
  rows + [Row { rider, verdict, has_replaced }]
}

// Added bikes are handed out one at a time.
fn set_bikes(edit room: Room, total: Int) {
  while room.bikes < total {
    booked_lacks_one = room.rows.count(row => holds(row) and row.has_replaced) > room.bikes
    if not booked_lacks_one and room.rows.find_where(row => not row.has_replaced) is some(first) {
      room.rows[first].has_replaced = true
    }

    room.bikes += 1
  }

  room.bikes = total
}

// Each late cancellation that stands is given a bike that nobody holds, while there are any.
fn shortfall(room: Room) -> Int {
  var empty = room.bikes - room.rows.count(row => holds(row)), without = 0
  for _ in room.rows.filter(row => row.verdict is :awaiting_replacement) {
    if empty > 0 { empty -= 1 } else { without += 1 }
  }

  without
}

fn after(take room: Room, terms: Policy, story: Story, step: Step) -> Room {
  match step {
    :move(move) => room.rows = moved(room.rows, terms, story, room.bikes, move)
    :bikes(at, total) => if at < story.ends and at <= (story.called_off else at) {
      if at > story.starts { room.shortfalls.push(shortfall(room)) }
      set_bikes(edit room, total)
    }
  }

  room
}

fn moment(micros: Int) -> Moment { Moment.epoch() + micros * 1us }

fn places_at(terms: Policy, story: Story, now: Int) -> List<Place> {
  var room = Room { bikes: story.bikes }
  for step in story.steps.filter(step => step.at() <= now) {
    room = after(room, terms, story, step) catch _ { panic("a story's steps can all happen") }
  }

  // The earliest cancellations are forgiven for the bikes that were lost.
  var to_forgive = max(shortfall(room), room.shortfalls.max() else 0), rows = room.rows
  for edit row in rows {
    if story.called_off is some(at) and at <= now {
      if row.verdict is not :canceled_in_time | :replaced(_) | :came_back {
        row.verdict = :called_off
      }
    } else if now >= story.ends {
      if row.verdict is :booked { row.verdict = :no_show }
      if row.verdict is :offered { row.verdict = :not_accepted }
      if row.verdict is :awaiting_replacement {
        row.verdict = if to_forgive > 0 { :bike_removed } else { :left_empty }
        to_forgive -= 1
      }
    }
  }

  rows.map(row => {
    spent = if row.is_paid { story.credits } else { 0 }
    is_free = row.verdict is :canceled_in_time | :replaced(_) | :came_back | :called_off
      or row.verdict is :bike_removed
    outcome = Outcome {
      rider: row.rider,
      verdict: row.verdict,
      canceled_at: row.canceled_at.map(at => moment(at)),
      credits_spent: spent,
      credits_returned: if is_free { spent } else { 0 },
    }

    Place { class: story.name, starts: moment(story.starts), ends: moment(story.ends), outcome }
  })
}

// A waiver, or a withdrawal if it has none. It's for a period if it has no class.
data Ruling { at: Int, rider: Text, class: Text?, from: Int, until: Int, waiver: Waiver? }

fn covers(ruling: Ruling, place: Place) -> Bool {
  name = ruling.class else return ruling.from <= place.starts.micros() < ruling.until
  name == place.class
}

fn ruled_on(take place: Place, rulings: [Ruling], now: Int) -> Place {
  var left = List<Waiver>()
  for ruling in rulings.sorted_by(ruling => ruling.at) {
    if ruling.at > now or ruling.rider != place.outcome.rider or not covers(ruling, place) {
      continue
    }

    if ruling.waiver is some(waiver) { left.push(waiver) } else { left.clear() }
  }

  if place.outcome.verdict is :no_show | :left_empty | :booked | :awaiting_replacement {
    place.outcome.waiver = left.last()?.reason
    if moment(now) >= place.ends and left.any(waiver => waiver.refund) {
      place.outcome.credits_returned = place.outcome.credits_spent
    }
  }

  place
}

fn horizon_at(terms: Policy, strikes: [Strike], at: Int) -> Int {
  count = strikes.count(strike => at < strike.lapses.micros())
  terms.ladder.last_where(rung => count >= rung.strikes)?.horizon_days else terms.horizon_days
}

// Finds the first moment of something that stays true once it's true, by halving.
fn first_moment(from: Int, is_wanted: fn(Int) -> Bool) -> Moment {
  var low = from, high = from + 10_000 * day
  while low < high {
    middle = low + (high - low) / 2
    if is_wanted(middle) { high = middle } else { low = middle + 1 }
  }

  moment(low)
}

fn check_privileges(found: Standing, terms: Policy, now: Int) {
  var days = horizon_at(terms, found.strikes, now), full_from: Moment? = none
  expect found.privileges.horizon_days == days
  for step in found.privileges.recovery {
    expect step.from == first_moment(now, at => horizon_at(terms, found.strikes, at) > days)
    days = horizon_at(terms, found.strikes, step.from.micros())
    expect step.horizon_days == days
    full_from = step.from
  }

  expect days == terms.horizon_days and found.privileges.full_from == full_from
  var affected = List<AffectedBooking>()
  for place in found.places.filter(place => place.outcome.verdict is :booked) {
    within_reach_from = first_moment(now, at => {
      place.starts.micros() - at <= horizon_at(terms, found.strikes, at) * day
    })

    if full_from is not none and within_reach_from > moment(now) {
      affected.push(AffectedBooking { class: place.class, starts: place.starts, within_reach_from })
    }
  }

  expect found.affected == affected
}

fn check_rider(found: Standing, terms: Policy, places: [Place], now: Int) {
  // Nothing says which comes first of two places that start together.
  expect found.places.map(place => place.starts).is_sorted()
  expect found.places.size == places.size
  for place in places {
    expect found.places.count(each => each == place) == places.count(each => each == place)
  }

  expect found.credits_spent == places.sum(place => Int(place.outcome.credits_spent))
  expect found.credits_returned == places.sum(place => Int(place.outcome.credits_returned))
  var strikes = List<Strike>()
  for place in found.places {
    verdict = place.outcome.verdict
    lapses = moment(place.ends.micros() + terms.strike_days * day)
    if verdict is :no_show | :left_empty and place.outcome.waiver is none and moment(now) < lapses {
      strikes.push(Strike { class: place.class, starts: place.starts, verdict, lapses })
    }
  }

  expect found.strikes == strikes
  check_privileges(found, terms, now)
}

fn pick(edit rng: Rng, choices: [Int]) -> Int { choices[rng.below(choices.size)] }

// A time at a boundary, or a little to one side of it.
fn near(edit rng: Rng, boundary: Int) -> Int {
  boundary + pick(edit rng, [-1, 1]) * pick(edit rng, [0, 0, 1, 1, 999, 20 * second, 40 * minute])
}

fn random_policy(edit rng: Rng) -> Policy {
  late_minutes = pick(edit rng, [0, 1, 95, 720, 720, 4321])
  offer_minutes = late_minutes + pick(edit rng, [0, 1, 720])
  horizon_days = pick(edit rng, [0, 3, 14, 14, 45, 400])
  var ladder = List<Rung>(), strikes = 0, days = horizon_days
  for _ in 0..pick(edit rng, [0, 1, 2, 3, 4, 5]) {
    strikes += pick(edit rng, [1, 1, 2])
    days = rng.between(days / 3, days)
    ladder.push(Rung { strikes, horizon_days: days })
  }

  Policy {
    late_minutes,
    last_minute_offer_minutes: if rng.below(4) == 0 { none } else { offer_minutes },
    strike_days: pick(edit rng, [0, 1, 7, 30, 31, 90, 1000]),
    horizon_days,
    ladder,
  }
}

fn events_of(story: Story) -> List<Event> {
  plan = Plan {
    starts: moment(story.starts),
    ends: moment(story.ends),
    bikes: story.bikes,
    credits: story.credits,
  }

  var events: List<Event> = [Event { at: moment(0), class: story.name, change: :scheduled(plan) }]
  for step in story.steps {
    change: history.Change = match step {
      :move(move) => :place(move.rider, move.action)
      :bikes(_, total) => :bikes_changed(total)
    }

    events.push(Event { at: moment(step.at()), class: story.name, change })
  }

  if story.called_off is some(at) {
    events.push(Event { at: moment(at), class: story.name, change: :called_off })
  }

  events
}

// Tries random steps, keeps those that the model allows, and expects the others to be refused.
fn add_steps(edit story: Story, edit rng: Rng, terms: Policy) {
  late = story.starts - terms.late_minutes * minute
  last_minute = story.starts - (terms.last_minute_offer_minutes else 0) * minute
  var times = List<Int>(), room = Room { bikes: story.bikes }
  long_after = story.ends + pick(edit rng, [1, 40]) * day
  for boundary in [hour, hour, last_minute, late, late, story.starts, story.ends, long_after] {
    for _ in 0..rng.below(8) { times.push(near(edit rng, boundary)) }
  }

  for _ in 0..rng.below(4) { times.push(near(edit rng, story.starts - 12 * hour)) }

  if rng.below(8) == 0 {
    story.called_off = near(edit rng, pick(edit rng, [late, story.ends]))
  }

  // Half of the classes keep their bikes.
  changes_in_ten = pick(edit rng, [0, 0, 1, 3])
  for at in times.sorted() {
    if rng.below(10) < changes_in_ten {
      change: Step = :bikes(at, 1 + rng.below(4))
      story.steps.push(change)
      room = after(room, terms, story, change)
    }

    may_arrive = at > late or rng.below(2) == 0
    action = Action.all[pick(edit rng, [0, 0, 1, 2, 3, 3, if may_arrive { 4 } else { 0 }])]
    step: Step = :move(Move { at, rider: riders[rng.below(riders.size)], action })
    story.steps.push(step)
    room = after(room, terms, story, step) catch refusal {
      expect studio.replay(terms, events_of(story), moment(at)) fails studio.BadEvent {
        index: story.steps.size,
        problem: :refused(refusal),
      }

      _ = story.steps.pop()
      continue
    }
  }
}

// Classes may start together, overlap, or last for days.
fn random_stories(edit rng: Rng, terms: Policy) -> List<Story> {
  var stories = List<Story>()
  for number in 0..10 {
    starts = near(edit rng, pick(edit rng, [5, 5, 5, 6, 6, 7, 9, 16, 40, 300]) * day)
    var story = Story {
      name: "class {number}",
      starts,
      ends: starts + pick(edit rng, [1, 45 * minute, 45 * minute, 2 * day + second]),
      bikes: 1 + rng.below(4),
      credits: u32(pick(edit rng, [0, 1, 2, 7, 4_294_967_295])),
    }

    add_steps(edit story, edit rng, terms)
    stories.push(story)
  }

  stories
}

// Only events of one class at one moment stay in their order.
fn shuffled_events(edit rng: Rng, stories: [Story]) -> List<Event> {
  var runs = Map<(Text?, Moment), List<Event>>()
  for event in stories.flat_map(story => events_of(story)) {
    runs.get_or_insert((event.class, event.at), []).push(event)
  }

  var shuffled = runs.values()
  rng.shuffle(edit shuffled)
  shuffled.flat_map(run => run)
}

fn event_of(ruling: Ruling) -> Event {
  span = Period { from: moment(ruling.from), until: moment(ruling.until) }
  period: Period? = if ruling.class is none { span } else { none }
  change: history.Change = match ruling.waiver {
    some(waiver) => :waived(ruling.rider, waiver, period)
    none => :waiver_withdrawn(ruling.rider, period)
  }

  Event { at: moment(ruling.at), class: ruling.class, change }
}

// Tries random rulings, keeps those that the model allows, and expects the others to be refused.
fn random_rulings(edit rng: Rng, terms: Policy, stories: [Story], events: [Event]) -> List<Ruling> {
  var rulings = List<Ruling>()
  for number in 0..pick(edit rng, [0, 4, 16, 32]) {
    story = stories[rng.below(stories.size)]
    one = near(edit rng, story.starts)
    other = near(edit rng, stories[rng.below(stories.size)].starts)
    step = rng.choice(story.steps)?.at() else story.starts
    waiver = Waiver { reason: "reason {number}", refund: rng.below(3) == 0 }
    ruling = Ruling {
      at: pick(edit rng, [near(edit rng, step), near(edit rng, story.ends), 2 * hour, 6 * day]),
      rider: riders[rng.below(riders.size)],
      class: if rng.below(2) == 0 { story.name } else { none },
      from: min(one, other),
      until: max(one, other) + pick(edit rng, [1, day]),
      waiver: if rng.below(3) == 0 { none } else { waiver },
    }

    is_known = stories.any(each => {
      (ruling.class is none or ruling.class == each.name)
        and places_at(terms, each, ruling.at).any(place => place.outcome.rider == ruling.rider)
    })

    if is_known {
      rulings.push(ruling)
    } else {
      problem: studio.Problem = if ruling.class is none {
        :unknown_rider
      } else if ruling.at < 0 {
        :unknown_class
      } else {
        :not_in_class
      }

      expect studio.replay(
        terms,
        events + [event_of(ruling)],
        moment(ruling.at),
      ) fails studio.BadEvent { index: events.size, problem }
    }
  }

  rulings
}

// A moment near one at which something changes for this class.
fn random_now(edit rng: Rng, terms: Policy, story: Story) -> Int {
  step = rng.choice(story.steps)?.at() else story.starts
  days = rng.choice(terms.ladder)?.horizon_days else terms.horizon_days
  lapses = story.ends + terms.strike_days * day
  boundaries = [step, story.called_off else step, story.ends, lapses, story.starts - days * day]
  near(edit rng, pick(edit rng, boundaries))
}

fn check_history(seed: u64) -> List<Standing> {
  var rng = random.new(seed), all = List<Standing>()
  terms = random_policy(edit rng)
  stories = random_stories(edit rng, terms)
  recorded = shuffled_events(edit rng, stories)
  rulings = random_rulings(edit rng, terms, stories, recorded)
  events = recorded + rulings.map(ruling => event_of(ruling))
  var times = stories.map(story => random_now(edit rng, terms, story))
  for ruling in rulings.first_items(2) { times.push(near(edit rng, ruling.at)) }
  for now in times {
    places = stories
      .flat_map(story => places_at(terms, story, now))
      .map(place => ruled_on(place, rulings, now))
    standings = studio.replay(terms, events, moment(now))
    expect standings.map(each => each.rider)
      == riders.filter(rider => places.any(place => place.outcome.rider == rider))
    for found in standings {
      check_rider(found, terms, places.filter(place => place.outcome.rider == found.rider), now)
    }

    all.append(standings)
  }

  all
}

test "the replay agrees with the model" (seed: u64) { _ = check_history(seed) }

test "the random histories reach every verdict, a long recovery, an affected booking and a refund" {
  var kinds = Set<Text>(), recoveries = Set<Int>(), affected = 0
  var waived = Set<(Text, Bool)>()
  for seed in 0..40 {
    for found in check_history(u64(seed)) {
      for place in found.places { kinds.add("{place.outcome.verdict}".cut('(').0) }
      for place in found.places.filter(place => place.outcome.waiver is not none) {
        waived.add(("{place.outcome.verdict}", place.outcome.credits_returned > 0))
      }

      recoveries.add(found.privileges.recovery.size)
      affected += found.affected.size
    }
  }

  expect kinds.size == 12 and recoveries.has_all(Set.of([0, 1, 2, 3])) and affected > 0

  // Four verdicts can be waived, and two of those refunded.
  expect waived.size == 6
}

test "a ruling touches only its rider, and a waiver only ever helps" (seed: u64) {
  var rng = random.new(seed)
  terms = random_policy(edit rng)
  stories = random_stories(edit rng, terms)
  var events = shuffled_events(edit rng, stories)
  for ruling in random_rulings(edit rng, terms, stories, events) {
    now = moment(max(ruling.at, random_now(edit rng, terms, stories[rng.below(stories.size)])))
    without = studio.replay(terms, events, now)
    events.push(event_of(ruling))
    ruled = studio.replay(terms, events, now)
    expect ruled.size == without.size
    for index, told in ruled {
      before = without[index]
      expect told.rider == ruling.rider or told == before
      expect told.places.all(place => place.outcome.credits_returned <= place.outcome.credits_spent)
      if ruling.waiver is none { continue }
      expect told.strikes.all(strike => before.strikes.has(strike))
      expect told.privileges.horizon_days >= before.privileges.horizon_days
      expect told.credits_spent == before.credits_spent
      expect told.credits_returned >= before.credits_returned
    }
  }
}

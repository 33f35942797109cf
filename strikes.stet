// Replays a cycling studio's bookings, and explains each rider's standing. This is all that other
// programs can use. It reads no files and no clock.
pub module

// A claim says nothing of a call that crashes, so this rules that out, here and in what's imported.
must only panic explicitly

import json
import zone { Zone }
import ./src/class
import ./src/coverage
import ./src/explain as wording
import ./src/history
import ./src/policy
import ./src/privileges
import ./src/standing
import ./src/studio
import ./src/waivers

// The studio's terms.
pub type Policy = policy.Policy
pub type Rung = policy.Rung
pub type Days = policy.Days
pub type Minutes = policy.Minutes
pub type StrikeCount = policy.StrikeCount

// What has happened.
pub type History = history.History
pub type Event = history.Event
pub type Name = history.Name
pub type Change = history.Change
pub type Plan = class.Plan
pub type Bikes = class.Bikes
pub type Action = class.Action
pub type Waiver = waivers.Waiver
pub type Reason = waivers.Reason
pub type Period = coverage.Period

// What a rider is told.
pub type Standing = standing.Standing
pub type Strike = standing.Strike
pub type AffectedBooking = standing.AffectedBooking
pub type Place = standing.Place
pub type Outcome = class.Outcome
pub type Verdict = class.Verdict
pub type Privileges = privileges.Privileges
pub type Step = privileges.Step

// What can be wrong with a history.
pub type BadLine = history.BadLine
pub type BadEvent = studio.BadEvent
pub type Problem = studio.Problem
pub type Refusal = class.Refusal

// Reads a policy from a JSON object.
pub fn parse_policy(source: [u8]) -> Policy fails json.Error { policy.parse(source) }

// Reads a history that has a JSON object on each line.
pub fn parse_history(source: Str) -> History fails BadLine { history.parse(source) }

// Returns the standing at `now` of everyone who has had a place, in order of name. Events may be in
// any order, and any after `now` are left out. It fails at the first that can't have happened.
pub fn replay(policy: Policy, events: [Event], now: Moment) -> List<Standing> fails BadEvent {
  claim same as studio.replay

  studio.replay(policy, events, now)
}

// Puts a standing into words, with its times in the `local` zone.
pub fn explain(policy: Policy, rider: Standing, local: Zone) -> Text {
  wording.text(policy, rider, local)
}

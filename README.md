# Late cancellations and strikes

Replays a cycling studio's bookings. A late cancellation is forgiven, and its credits are returned, if somebody else takes the bike, or the class loses it. Otherwise it's a strike, and strikes shorten how far ahead the rider may book. The studio can waive a strike, for one class or a spell of illness. The report explains each rider's standing, which of their bookings are affected, and when full privileges return. NOTES.md has the decisions that SPEC.md left open.

## The command

Build it with `stet release -o out/strikes`, and try the sample studio:

    out/strikes sample/policy.json sample/history.jsonl --at 2027-01-08T12:00:00Z --rider ann

```text
ann has 2 strikes, and may book 7 days ahead instead of 14.
  Full privileges return on Wed 2027-02-03 18:45 UTC, unless there's a new strike.
  Credits: 4 spent, 1 returned.
  Strikes:
    Mon 2027-01-04 18:00 UTC  mon-4  counts until Wed 2027-02-03 18:45 UTC
    Wed 2027-01-06 07:00 UTC  wed-6  counts until Fri 2027-02-05 07:45 UTC
  Bookings beyond the shortened horizon:
    Mon 2027-01-18 18:00 UTC  mon-18  within reach from Mon 2027-01-11 18:00 UTC
  Classes:
    Mon 2027-01-04 18:00 UTC  mon-4   canceled 5h00m ahead, and nobody took the bike: strike
    Tue 2027-01-05 18:00 UTC  tue-5   canceled by the studio: 1 credit returned
    Wed 2027-01-06 07:00 UTC  wed-6   canceled 0h30m ahead, and nobody took the bike: strike
    Mon 2027-01-18 18:00 UTC  mon-18  booked
```

Without `--at` the report is as of now, and without `--rider` it covers everyone. `--zone Europe/Berlin` shows local times, `--json` prints a line of JSON for each rider, and a history named `-` is standard input. It exits with 1 for a mistake in the data, 2 for a wrong command or a file that can't be read, and 3 if output was lost.

**Pass an export's time as `--at`.** With it, and in the library, the history is taken as complete, so a missing check-in is a no-show. Without it, the command refuses when anyone would be a no-show in a class that has no check-in at all, and that ended after the history's latest event. It then prints no report, even with `--rider`, gives the time of that event, and exits with 1. Waivers and withdrawals are left out of that check, since they're typed by hand.

It also refuses a fresh export if nobody came to such a class, and `--at` settles that too. And it can't catch every old export. These, for example, still give strikes without a word:
- One that was made after a class's first check-in, but before its last.
- One that lacks a class's check-ins, but has any event from its end or later, other than a waiver or a withdrawal. A single event that's dated in the future is enough.
- One that only lacks the replacement for a late cancellation.

**An `--at` in the future can't judge a class that hasn't ended.** The command refuses when, as of `--at`, anyone would be a no-show or have left a bike empty, waived or not, in a class that ends after now. It then prints no report, even with `--rider`, says when the first such class ends, and exits with 2. A mistake in the data is reported first. Any other future `--at` works. The library reads no clock, so it judges every class that ends by the moment that it's given.

**The policy** is a JSON object, like sample/policy.json.

| Field | Meaning |
|-|-|
| `late_minutes` | A cancellation with less notice than this is late. |
| `last_minute_offer_minutes` | A waiting list place with less notice than this has to be accepted, and an earlier one is a booking. It's at least `late_minutes`. Leave it out if every place has to be accepted. |
| `strike_days` | How long a strike counts, from the end of its class. |
| `horizon_days` | How far ahead a rider with full privileges may book. |
| `ladder` | Rungs of `strikes` and `horizon_days`. Each has more strikes than the last, and no longer a horizon. |

Keep `last_minute_offer_minutes` well above `late_minutes`. If the two are equal, an offer at the cutoff binds a rider who hasn't accepted it, and who has no time left to cancel free.

**Changing the policy judges past classes again, and the command can't warn you.** The input doesn't say when the terms changed, so one policy judges the whole history. Raise `late_minutes`, and a cancellation that was in time can become a strike, and lose its credit. Lower `last_minute_offer_minutes`, and an offer that a rider was free to ignore can become a booking, and so a no-show.

Before you switch, compare the reports under both policies, with the same `--at`, and waive each new strike with a refund. Look at each rider's classes too, since a strike that has lapsed still costs a credit.

    out/strikes old.json history.jsonl --at 2027-01-08T12:00:00Z > before
    out/strikes new.json history.jsonl --at 2027-01-08T12:00:00Z > after
    diff before after

The new policy can also stop the replay, as when two offers of one bike become bookings, and the class is full. No waiver mends that. Correct the history, by taking out the lines of an offer that was never accepted, or keep the old setting.

**The history** has a JSON object on each line, like sample/history.jsonl. Each has `at`, `event` and `class`, though a waiver or a withdrawal may have a period in place of `class`. Times are RFC 3339, with an offset or a Z.

**Export it oldest first.** Events are replayed in order of time, but nothing else can settle a tie, so those at the same time keep the order of their lines. Say that Ann cancels late at 12:00, and Cy books at 12:00. Oldest first, Cy replaces her. Newest first, Cy seems to have booked before she canceled, so Ann gets a strike, or if the class was full, the replay stops. Ties are likeliest where times are only to the minute.

| `event` | Other fields | Meaning |
|-|-|-|
| `scheduled` | `starts`, `ends`, `bikes`, and `credits`, which is 1 by default | A new class. Each needs a name of its own. |
| `booked` | `rider` | The rider takes a bike, and spends the class's credits. |
| `offered` | `rider` | The waiting list offers the rider a place. |
| `accepted` | `rider` | The rider accepts it, which books it. If the class is full or has ended, that changes nothing. The offer stays open until the end, so they may accept again if a bike comes free. |
| `canceled` | `rider` | The rider gives up a booking, or declines an offer. If they've had a place or an offer and hold no bike, it may be sent again, even after the end. The first one keeps its time. |
| `arrived` | `rider` | The rider checks in. Without a booking, that also takes a bike and spends the credits. It counts however long after the class it's entered, and may then take a strike away. One that's more than 12 hours before the start stops the replay. |
| `bikes_changed` | `bikes`, which is at least 1 | The class's new total, which decides from then on whether it's full. Nobody gains or loses a booking. At or after the class's end, or once the studio has canceled it, this changes nothing. |
| `class_canceled` | | The studio cancels the class, before or after it runs. |
| `waived` | `rider`, a `reason` that isn't empty, and `refund`, which is false by default | The rider gets no strike for the class. With `refund`, the place's credits are returned too, once the class has ended. It may be entered before the class or any time after it. |
| `waiver_withdrawn` | `rider` | Undoes the rider's earlier waivers, and their refunds, for just the classes that it covers. |

A class that has lost bikes may end with more late cancellations than free bikes. The extra ones left no bike empty, so they're forgiven, earliest first. Such a place ends in `but the bike was taken out of use: 1 credit returned`, and its verdict in JSON is `bike_removed`. Until the end it awaits a replacement, and keeps its turn. A no-show gets a strike even if there was no bike for them, unless the studio waives it.

A bike that's back by the start can be left empty again, but one that's back later is too late to ride. So a change of bikes after the start never lowers how many are forgiven. At its end, the class forgives the extra ones or, if that's more, the most that had no free bike just before any such change. It takes them earliest first, or all of them if fewer stand.

A period is `from` and a later `until`. It covers every class that starts at or after `from` and before `until`, even one that's scheduled or booked afterward. Here Ann is let off a week, which is then cut short:

    {"at":"2027-01-07T10:00:00Z","event":"waived","rider":"ann","from":"2027-01-04T00:00:00Z","until":"2027-01-11T00:00:00Z","reason":"flu","refund":true}
    {"at":"2027-01-08T10:00:00Z","event":"waiver_withdrawn","rider":"ann","from":"2027-01-06T00:00:00Z","until":"2027-01-11T00:00:00Z"}

A waived place ends in `: strike waived (flu)`, followed by any refund, or in `: strike waived in advance (flu)` until the class ends. In JSON its outcome gains `"waiver":"flu"` and keeps its verdict, so `no_show` or `left_empty` is a strike only if there's no `waiver`.

A check-in to the wrong class is only caught if that class starts more than 12 hours later. One to a nearer class, or to an earlier one, is believed: the rider pays for that class too, and is a no-show in the one that they rode.

Names are compared exactly, so a misspelled name is another rider. At check-in, that rider pays as a walk-in, and the real one gets a no-show strike. A waiver or a withdrawal stops the replay if its rider hasn't yet had a place or an offer in the class, or for a period, in any class.

## The library

To use it in a Stet program, run `stet add DIR studio/strikes` there, where DIR is this folder. `strikes.replay` takes a policy, a list of events and a moment, and returns each rider's `Standing`, which `strikes.explain` puts into words. It reads no files and no clock. Build its inputs as values, or parse them:

```stet
import studio/strikes

pub fn restricted_riders(policy_json: Str, lines: Str, now: Moment) -> List<Text> {
  terms = strikes.parse_policy(policy_json)
  standings = strikes.replay(terms, strikes.parse_history(lines).events, now)
  standings.filter(each => each.privileges.full_from is not none).map(each => each.rider)
}
```

An `Event`'s `class` is none just when it's a waiver or a withdrawal with a `Period`. To ask whether a place gave a strike, call its outcome's `is_strike()`, since its verdict's doesn't know of waivers.

strikes.stet has all that a caller can use. src/studio.stet has the replay, src/class.stet the rules of one class, and src/privileges.stet and src/standing.stet those of one rider. src/waivers.stet has the waivers, and finds them through src/coverage.stet. src/freshness.stet spots an old export, or an `--at` that's too far ahead, for the command. src/claims/ has the terms that the replay's claims use, and src/proofs/ has lemmas.

## What's proved, and what's tested

The replay's proofs start at the policy, events and moment that `strikes.replay` is given, and stop at the standings that it returns. They hold for any such values, but can't tell whether a history is complete: a missing arrival is a no-show.

It's also proved that no index, sum or division in this project's code can crash the library or the command. Either can still run out of memory, and stops if a rider's credits overflow their total, which takes over two billion places.

Proved of the replay:
- Each class gets just its own events up to the report's time, in order of time, and in the order given if they tie.
- It fails only at an event that can't have happened, as NOTES.md lists them. It names the first, and the reason.
- Everyone who has had a place gets one standing, with all their own places and no others, though an offer drops out once they get another or take a bike in that class. Riders are in order of name, and their classes in order of start.

Below, a late cancellation *stands* until somebody takes its bike. A walk-in who's let into a full class where none stands is *standing by*, to replace the next rider who cancels. A bike is *free* if no rider holds it, and a no-show still holds theirs.

Proved of each class, before any waivers:
- A rider who takes a bike while late cancellations stand excuses exactly one: their own if they have one, and otherwise the earliest. Apart from that, only a walk-in who was standing by excuses one, and only once.
- A cancellation that's in time or forgiven is reported as that, with its time and any replacement, and all its credits are returned.
- When the class ends, each no-show and each late cancellation that stands is a strike, and returns nothing, unless the studio cancels. But some cancellations are forgiven, earliest first: as many as have no free bike or, if that's more, the most that had none just before a change of bikes after the start.
- A check-in counts even after the end, and is refused just if the studio has canceled, or it's more than 12 hours before the start. Entering it leaves its rider with no strike for the class, and adds no strike for anyone else. Its place among the other events still matters: a walk-in who's entered after a late cancellation can excuse it, but one who took a free bike before it can't.
- An acceptance that gets no bike changes nothing, and accepting an open offer is refused only if the studio has canceled.
- A rider who has had a place or an offer, and holds no bike, can cancel at any time. That changes no booking, cancellation or payment. Before the end, it declines any open offer.
- A rider pays once for each bike that they take, and nothing for an offer that they haven't accepted.

Proved of changes of bikes:
- No booking, early offer or acceptance takes a class past the number of bikes that it has at that moment. Until the class ends or the studio cancels it, a rider who has no bike can always book a free one.
- A change makes no place, takes none away, touches no offer and spends no credit. It can still decide whether a late cancellation is forgiven, so adding a bike by the start can lead to a strike. At or after the end, or once the studio has canceled, it does nothing.
- Added bikes go first to riders who lack one and aren't standing by, and then to those who are, earliest first. A walk-in who gets one stops standing by.
- After a class's start, a late cancellation that has no free bike never becomes a strike. Whatever follows, its rider gets none for the class, unless they take a bike in it again.
- In a class whose bikes never change, nobody is forgiven for a lost bike.

Proved of waivers:
- A place has a waiver just when one of its own rider's covers the class, no later withdrawal does, and the place is a strike or may still become one. The latest gives the reason. A waived strike doesn't count, and its credits are returned if any of those waivers has `refund`, and otherwise not. Nothing else about a place changes.
- Wherever a waiver or a withdrawal is put in the order of events, every other rider's places are as they would be without it.
- Wherever a waiver is put, no place gains a strike or returns fewer credits. The horizon follows from the strikes, as below.

Proved of each standing:
- Its credits are the totals of its places. Its strikes are just those that haven't lapsed or been waived, and each lapses `strike_days` after its class ends.
- The horizon is the shortest of the rungs that the rider has reached, so more strikes never lengthen it.
- The horizon grows at just the times that are given. Full privileges return exactly when the rider is told, and stay. That supposes no new strike, and one that a withdrawal brings back is new. They may return sooner if a later check-in or waiver takes one away, or the studio cancels a class that gave one.
- The affected bookings are just those beyond a shortened horizon, each with the first moment at which it's within reach.

Proved as a second check on those rules:
- Nobody gets a strike unless they booked, accepted or were given an early place in that class. So a last-minute offer never leads to one by itself.
- Nobody gets two strikes for one class, or one before it ends, or one if they checked in.
- No check-in that's more than 12 hours early is believed, and nobody is said to have ridden in a class that's still more than 12 hours away.
- A class that the studio has canceled gives no strikes, and returns every credit that was spent on it.
- No place returns more credits than were spent on it.
- In a class, no more late cancellations get strikes than there were empty bikes at the end. No-shows have no such limit.
- Nobody is named as a replacement in a class more often than they took a bike in it.

Proved of the check for an old export: given the events and the standings, it objects in just the case described above, and finds the time of the latest event, leaving out waivers and withdrawals.

Proved of the check for a future `--at`: given the standings and the time now, it objects in just the case described above, and finds the first such class's end. Because of that check, which runs on every report, no standing that the command prints has a no-show or an empty bike in a class that ends after the time on the machine's clock.

Checked at run time, as they're read: that a policy doesn't contradict itself, that a class ends after it starts, that a waiver has a reason, that a waiver or a withdrawal has either a class or a period that ends after it starts, and that numbers are in range.

Only tested:
- Reading the policy, the history and the command line, and passing them to the replay. Generated policies and events are written out and read back.
- That the command checks for an old export just when there's no `--at`, and on everyone's standings. That it checks everyone's for a future `--at` too, even with `--rider`, and refuses no other.
- What this page says of a changed policy, and of an export that's newest first.
- Comparing two whole replays, with a waiver or a withdrawal and without it. The proofs compare the places that the two orders of events give.
- That a history with no change of bikes gets the report that it did before there were any.
- Choosing the rider for `--rider`, the text and JSON reports, time zones, messages, line numbers and exit codes.
- Adding the library to another program, where a script runs the example above.
- Speed. A script runs ten years of classes, about 900,000 events, which takes under a second and about 300 MB. It runs them again with 20,000 waivers, which add up to about a tenth of a second, and with 50,000 changes of bikes, which add next to nothing.

The whole replay is also compared with a slow model that shares no logic with it, on random policies and histories, at times a microsecond to either side of each boundary.

# Late cancellations and strikes

This program replays a cycling studio's bookings, to decide which late cancellations really left a bike empty. A late cancellation is forgiven, and its credits are returned, if somebody else takes the bike or the class loses it. Otherwise it's a strike, as a no-show is, and strikes shorten how far ahead the rider may book. The report explains each rider's standing, which of their bookings are affected, and when full privileges return.

It's a Stet library with a small command. NOTES.md has the finer rules.

## Running it

Build the command, and ask about one rider of the sample studio:

    stet release -o out/strikes
    out/strikes sample/policy.json sample/history.jsonl --at 2027-01-08T12:00:00Z --rider ann

```text
ann has 2 strikes, and may book 7 days ahead instead of 14.
  Full privileges return on Wed 2027-02-03 18:45 UTC, unless there's a new strike.
  Credits: 4 spent, 1 returned.
  Strikes:
    Mon 2027-01-04 18:00 UTC  mon-4  counts until Wed 2027-02-03 18:45 UTC
    Wed 2027-01-06 07:00 UTC  wed-6  counts until Fri 2027-02-05 07:45 UTC
  Bookings beyond the shortened horizon:
    Mon 2027-01-18 18:00 UTC  mon-18  within reach from Mon 2027-01-11 18:00 UTC
  Classes:
    Mon 2027-01-04 18:00 UTC  mon-4   canceled 5h00m ahead, and nobody took the bike: strike
    Tue 2027-01-05 18:00 UTC  tue-5   canceled by the studio: 1 credit returned
    Wed 2027-01-06 07:00 UTC  wed-6   canceled 0h30m ahead, and nobody took the bike: strike
    Mon 2027-01-18 18:00 UTC  mon-18  booked
```

Ann's booking beyond her horizon still stands, and it's up to the studio whether to cancel it.

Without `--at` the report is as of now, and without `--rider` it covers everyone. `--zone Europe/Berlin` shows local times, `--json` prints a line of JSON for each rider, and a history named `-` is standard input. The command exits with 1 for a mistake in the data, 2 for a wrong command or a file that can't be read, and 3 if output was lost.

## The policy

The policy holds the studio's terms. It's a JSON object, like sample/policy.json.

| Field | Meaning |
|-|-|
| `late_minutes` | A cancellation with less notice than this is late. |
| `last_minute_offer_minutes` | A waiting list place with less notice than this has to be accepted, and an earlier one is a booking. It's at least `late_minutes`. Leave it out if every place has to be accepted. |
| `strike_days` | How long a strike counts, from the end of its class. |
| `horizon_days` | How far ahead a rider with full privileges may book. |
| `ladder` | Rungs of `strikes` and `horizon_days`. Each has more strikes than the last, and no longer a horizon. |

## The history

The history is an export of what has happened, like sample/history.jsonl. Each line is a JSON object with `at`, `event` and `class`. Times are RFC 3339, with an offset or a Z.

| `event` | Other fields | Meaning |
|-|-|-|
| `scheduled` | `starts`, `ends`, `bikes`, and `credits`, which is 1 by default | The studio adds a class, which needs a name of its own. |
| `booked` | `rider` | The rider takes a bike, and spends the class's credits. |
| `offered` | `rider` | The waiting list offers the rider a place. |
| `accepted` | `rider` | The rider accepts it, which books it. If the class is full or has ended, that changes nothing, but they may accept again until the end. |
| `canceled` | `rider` | The rider gives up a booking, or declines an offer. |
| `arrived` | `rider` | The rider checks in, which takes a bike and spends the credits if they had no booking. It counts however long after the class it's entered. |
| `bikes_changed` | `bikes`, which is at least 1 | The class gets a new total, and nobody gains or loses a booking. This changes nothing once the class has ended or been canceled. |
| `class_canceled` | | The studio cancels the class, before or after it runs. |
| `waived` | `rider`, a `reason` that isn't empty, and `refund`, which is false by default | The rider gets no strike for the class. With `refund`, the credits are returned too, once the class has ended. |
| `waiver_withdrawn` | `rider` | This undoes the rider's earlier waivers and their refunds, for just the classes that it covers. |

**Waivers and withdrawals are the studio's *rulings*.** A manager types them in, before the class or at any time after it. In place of `class`, a ruling may have a period, which is `from` and a later `until`. That covers every class that starts at or after `from` and before `until`, even one that's scheduled or booked afterward. Here Ann is let off a week, which is then cut short:

    {"at":"2027-01-07T10:00:00Z","event":"waived","rider":"ann","from":"2027-01-04T00:00:00Z","until":"2027-01-11T00:00:00Z","reason":"flu","refund":true}
    {"at":"2027-01-08T10:00:00Z","event":"waiver_withdrawn","rider":"ann","from":"2027-01-06T00:00:00Z","until":"2027-01-11T00:00:00Z"}

The report ends a waived place with `strike waived (flu)` and any refund, or with `strike waived in advance (flu)` until the class ends. In JSON its outcome gains `"waiver":"flu"` and keeps its verdict, so `no_show` or `left_empty` is a strike only if there's no `waiver`.

**A class that loses bikes** may end with more late cancellations than free bikes. The extra ones left no bike empty, so they're forgiven at the end, earliest first. The report says that `the bike was taken out of use`, and the verdict in JSON is `bike_removed`. A bike that's back by the start can be left empty again, but one that's back later is too late to ride. So if more had no free bike just before some change of bikes after the start, the class forgives that many, or all that are left.

## Warnings and limits

**Pass an export's time as `--at`.** With it, and in the library, the history is taken as complete, so a missing check-in is a no-show. Without it, the command refuses when anyone would be a no-show in a class that has no check-in at all, and that ended after the history's latest event other than a ruling. It then prints no report, even with `--rider`, gives the time of that event, and exits with 1. It also refuses a fresh export if nobody came to such a class, and `--at` settles that too.

**That check can't catch every old export.** For example, an export still gives strikes without a word in these cases:
- It was made after a class's first check-in, but before its last.
- It lacks a class's check-ins, but has an event other than a ruling from its end or later. A single event that's dated in the future is enough.
- It only lacks the replacement for a late cancellation.

**An `--at` in the future can't judge a class that hasn't ended.** The command refuses when, as of `--at`, anyone would be a no-show or have left a bike empty, waived or not, in a class that ends after now. It then prints no report, even with `--rider`, says when the first such class ends, and exits with 2. Any other future `--at` works. The library reads no clock, so it judges every class that ends by the moment that it's given.

**Export the history oldest first.** Events are replayed in order of time, and those at the same time keep the order of their lines. Say that Ann cancels late at 12:00, and Cy books at 12:00. Oldest first, Cy replaces her. Newest first, Ann gets a strike, or if the class was full, the replay stops. Ties are likeliest where times are only to the minute.

**Changing the policy judges past classes again, and the command can't warn you,** since one policy judges the whole history. Raise `late_minutes`, and a cancellation that was in time can become a strike, and lose its credit. Lower `last_minute_offer_minutes`, and an offer that a rider was free to ignore can become a booking, and so a no-show. Before you switch, compare the two reports, and waive each new strike with a refund. Look at each rider's classes too, since a strike that has lapsed still costs a credit.

    out/strikes old.json history.jsonl --at 2027-01-08T12:00:00Z > before
    out/strikes new.json history.jsonl --at 2027-01-08T12:00:00Z > after
    diff before after

The new policy can also stop the replay, as when two offers of one bike become bookings. No waiver mends that, so take out the lines of an offer that was never accepted, or keep the old setting.

**Keep `last_minute_offer_minutes` well above `late_minutes`.** If the two are equal, an offer at the cutoff binds a rider who hasn't accepted it, and who has no time left to cancel free.

**A check-in to the wrong class is only caught if that class starts more than 12 hours later,** which stops the replay. Any other is believed, so the rider pays for that class too, and is a no-show in the one that they rode.

**A misspelled name is another rider,** since names are compared exactly. At check-in, that rider pays as a walk-in, and the real one gets a no-show strike. A ruling stops the replay if its rider hasn't yet had a place or an offer in the class, or for a period, in any class.

**A no-show gets a strike even if there was no bike for them,** and loses the credit, unless the studio waives it.

**The time zone data is built in,** so a later change to a country's clocks needs a new build.

**A single class with tens of thousands of riders can be slow,** if they have repeated cancellations or waivers. That took 0.3 seconds for 10,000 riders, and 7 seconds for 50,000.

**Numbers have limits.** No period in a policy may be over 10,000 years, and no class may cost over 4,294,967,295 credits. The program can run out of memory, and stops if a rider's credits overflow their total, which takes over two billion places.

## The library

To use it in a Stet program, run `stet add DIR studio/strikes` there, where DIR is this folder. `strikes.replay` takes a policy, a list of events and a moment, and returns each rider's `Standing`, which `strikes.explain` puts into words. It reads no files and no clock. Build its inputs as values, or parse them:

```stet
import studio/strikes

pub fn restricted_riders(policy_json: Str, lines: Str, now: Moment) -> List<Text> {
  terms = strikes.parse_policy(policy_json)
  standings = strikes.replay(terms, strikes.parse_history(lines).events, now)
  standings.filter(each => each.privileges.full_from is not none).map(each => each.rider)
}
```

An `Event`'s `class` is none just when it's a ruling with a `Period`. To ask whether a place gave a strike, call `outcome.is_strike()`. Its `verdict.is_strike()` is true even if the studio has waived the strike.

## What's proved

The proofs start at the policy, events and moment that `strikes.replay` is given, and stop at the standings that it returns. They hold for any such values, but can't tell whether a history is complete.

A studio can rely on these promises:
- Nobody gets a strike unless they booked, accepted or were given an early place in that class. So a last-minute offer never leads to one by itself.
- A rider who takes a bike while late cancellations await a replacement excuses exactly one: their own if they have one, and otherwise the earliest. Nobody is named as a replacement in a class more often than they took a bike in it.
- A class that the studio has canceled gives no strikes, and returns every credit that was spent on it. No place ever returns more credits than were spent on it.
- Nobody gets two strikes for one class, or one before it ends, or one if they checked in. Entering a check-in adds no strike for anyone, though its place among the other events still matters: a walk-in who took a free bike before a late cancellation can't excuse it.
- In a class, no more late cancellations get strikes than there were empty bikes at the end. No-shows have no such limit.
- After a class's start, a late cancellation that has no free bike never becomes a strike. Its rider gets none for the class, unless they take a bike in it again.
- A waiver never adds a strike or takes back a credit, and no ruling changes another rider's places.
- More strikes never lengthen a horizon. Full privileges return exactly when the rider is told, and stay, unless a strike is added or taken away. One that a withdrawal brings back counts as added.

The rules behind those promises are proved too:
- **The replay** gives each class just its own events up to the report's time, in order. It fails only at an event that can't have happened, and names the first, with the reason. No check-in that's more than 12 hours early is believed. Everyone who has had a place gets one standing, with just their own places.
- **A class** follows the rules for bookings, offers, cancellations, check-ins and walk-ins, and gives each place the right verdict and credits. A rider pays once for each bike that they take, and nothing for an offer that they haven't accepted. Only a check-in can take a class past the bikes that it has, and while it's open, a rider with no bike can always book a free one.
- **A change of bikes** makes no place, takes none away, touches no offer and spends no credit. Added bikes go to the right riders, and lost ones forgive the right cancellations, so adding a bike by the start can lead to a strike. In a class whose bikes never change, nobody is forgiven for a lost one.
- **A place has a waiver** just when one of its own rider's covers the class, no later withdrawal does, and the place is a strike or may still become one. The latest of those waivers gives the reason, and any can give the refund. Nothing else about the place changes.
- **A standing** has the right credits, strikes and horizon for its places. The horizon grows at just the times that it gives, and its affected bookings are just those beyond a shortened horizon, each with the first moment at which it's within reach.
- **The checks for an old export and a future `--at`** object in just the cases described above, given the standings, and find the right time for their messages. The second runs on every report, and because of it no standing that the command prints has a no-show or an empty bike in a class that ends after the machine's clock.

It's also proved that no index, sum or division in this project's code can crash the library or the command.

## What's only tested

The inputs are checked as they're read. That refuses a policy that contradicts itself, a class that doesn't end after it starts, a waiver with no reason, a ruling without exactly one class or period, and a number that's out of range.

The rest isn't proved, and rests on the tests:
- They try reading the policy, the history and the command line, and passing those to the replay. Generated policies and events are written out and read back.
- They check that the command looks for an old export just when there's no `--at`, that both of its checks see everyone's standings, and that its refusals come in order.
- They try the text and JSON reports, `--rider`, time zones, messages, line numbers and exit codes.
- They try what this page says of a changed policy, and of an export that's newest first. A script adds the library to another program, and runs the example above.
- They compare two whole replays, with a ruling and without it. The proofs only compare the places that the two orders of events give.
- A script runs ten years of classes, about 900,000 events, which takes under a second and about 300 MB. Adding 20,000 waivers or 50,000 changes of bikes costs a tenth of a second at most.

The whole replay is also compared with a slow model that shares no logic with it, on random policies and histories, at times a microsecond to either side of each boundary.

## The source

| Where | What it has |
|-|-|
| strikes.stet | All that a caller can use |
| src/policy.stet, src/history.stet | The two inputs, and how they're read |
| src/studio.stet | The replay |
| src/class.stet | One class, from booking to verdict |
| src/waivers.stet, src/coverage.stet | The rulings, and which classes they cover |
| src/standing.stet, src/privileges.stet | One rider's strikes and horizon |
| src/explain.stet | The text report |
| src/main.stet | The command, and the order of its refusals |
| src/old_export.stet, src/future_at.stet | The command's two checks |
| src/claims/, src/proofs/ | The terms that claims use, and the lemmas |
| src/*.tests | Each module's tests, what they share (samples.tests) and the slow model (model.tests) |
| src/command_tests/ | The command's tests, by subject |
| tests/, test/ | The library as a caller sees it, and scripts that try the built command and the package |

# Late cancellations and strikes

Replays a cycling studio's bookings. A late cancellation is forgiven, and its credits are returned, if somebody else takes the bike. Otherwise it's a strike, and strikes shorten how far ahead the rider may book. The report explains each rider's standing, which of their bookings are affected, and when full privileges return. NOTES.md has the decisions that SPEC.md left open.

## The command

Build it with `stet release -o out/strikes`, and try the sample studio:

    out/strikes sample/policy.json sample/history.jsonl --at 2027-01-08T12:00:00Z --rider ann

```text
ann has 2 strikes, and may book 7 days ahead instead of 14.
  Full privileges return on Wed 2027-02-03 18:45 UTC, unless there's a new strike.
  Credits: 4 spent, 1 returned.
  Strikes:
    Mon 2027-01-04 18:00 UTC  mon-4  counts until Wed 2027-02-03 18:45 UTC
    Wed 2027-01-06 07:00 UTC  wed-6  counts until Fri 2027-02-05 07:45 UTC
  Bookings beyond the shortened horizon:
    Mon 2027-01-18 18:00 UTC  mon-18  within reach from Mon 2027-01-11 18:00 UTC
  Classes:
    Mon 2027-01-04 18:00 UTC  mon-4   canceled 5h00m ahead, and nobody took the bike: strike
    Tue 2027-01-05 18:00 UTC  tue-5   canceled by the studio: 1 credit returned
    Wed 2027-01-06 07:00 UTC  wed-6   canceled 0h30m ahead, and nobody took the bike: strike
    Mon 2027-01-18 18:00 UTC  mon-18  booked
```

Without `--at` the report is as of now, and without `--rider` it covers everyone. `--zone Europe/Berlin` shows local times, `--json` prints a line of JSON for each rider, and a history named `-` is standard input. It exits with 1 for a mistake in the data, 2 for a wrong command or a file that can't be read, and 3 if output was lost.

**The policy** is a JSON object, like sample/policy.json.

| Field | Meaning |
|-|-|
| `late_minutes` | A cancellation with less notice than this is late. |
| `last_minute_offer_minutes` | A waiting list place with less notice than this has to be accepted, and an earlier one is a booking. It's at least `late_minutes`. Leave it out if every place has to be accepted. |
| `strike_days` | How long a strike counts, from the end of its class. |
| `horizon_days` | How far ahead a rider with full privileges may book. |
| `ladder` | Rungs of `strikes` and `horizon_days`. Each has more strikes than the last, and no longer a horizon. |

**The history** has a JSON object on each line, like sample/history.jsonl. Each has `at`, `event` and `class`. Times are RFC 3339, with an offset or a Z.

| `event` | Other fields | Meaning |
|-|-|-|
| `scheduled` | `starts`, `ends`, `bikes`, and `credits`, which is 1 by default | A new class. Each needs a name of its own. |
| `booked` | `rider` | The rider takes a bike, and spends the class's credits. |
| `offered` | `rider` | The waiting list offers the rider a place. |
| `accepted` | `rider` | The rider accepts it, which books it. |
| `canceled` | `rider` | The rider gives up a booking, or declines an offer. |
| `arrived` | `rider` | The rider checks in. Without a booking, that also takes a bike and spends the credits. |
| `class_canceled` | | The studio cancels the class, before or after it runs. |

## The library

`studio.replay` takes a policy, a list of events and a moment, and returns each rider's `Standing`. It reads no files and no clock. Build its inputs as values, or parse them, as this module in src/ would:

```stet
import ./history
import ./policy
import ./studio

pub fn restricted_riders(policy_json: Str, lines: Str, now: Moment) -> List<Text> {
  standings = studio.replay(policy.parse(policy_json), history.parse(lines).events, now)
  standings.filter(each => each.privileges.full_from is not none).map(each => each.rider)
}
```

src/class.stet has the rules of one class, src/privileges.stet and src/standing.stet those of one rider, and `explain.text` puts a standing into words.

## What's proved, and what's tested

Proved of a class, whatever is recorded in it:
- A rider who takes a bike while late cancellations stand excuses exactly one: their own if they have one, and otherwise the earliest. Apart from that, only a walk-in who was standing by excuses one.
- No more late cancellations get strikes than there were empty bikes.
- Only a rider who booked, accepted or was given an early place can get a strike. A last-minute offer never leads to one by itself.
- Nobody gets two strikes, or one after checking in.
- A rider pays once for each bike that they take. If the studio cancels, every payment is returned in full, and there are no strikes.

Proved of a rider, given the times when their strikes lapse:
- The horizon is the shortest of the rungs that they've reached, so more strikes never lengthen it.
- Full privileges return exactly at the time that's given, and stay until there's a new strike.

Only tested: putting events in order and sending them to their classes, which event is refused and why, how a forgiven cancellation is labeled and refunded in a class that runs, adding up a rider's strikes and credits across classes, when a strike lapses, the steps on the way to full privileges, finding affected bookings, and all reading and printing. The whole replay is compared with a slow model on random histories. A script runs ten years of classes, about 900,000 events, which takes about a second and 250 MB.

# Notes

## Open questions about the spec
None.

## Rules that must always hold
1. Each replacement excuses exactly one late cancellation: their own if one stands, and otherwise the earliest. Each taking of a bike is one replacement.
2. A class never gives more strikes for late cancellations than it had empty bikes, of those that it ended with. After its start, a late cancellation that has no free bike never becomes a strike.
3. Nobody gets a strike for a last-minute waiting list place that they never accepted.
4. A class that the studio cancels returns every credit spent on it, and gives no strikes. No place in any class ever returns more credits than were spent on it.
5. Nobody gets two strikes for one class, or any once their check-in to it is entered, however late. Entering a check-in gives nobody a strike.
6. More strikes never let a rider book further ahead.
7. Full privileges return when the rider is told that they will, unless there's a new strike. One that a withdrawal brings back is new.
8. An acceptance that gets no bike, or a repeated cancellation, changes nobody's strikes or credits.
9. A waiver never adds a strike, shortens a horizon or takes back a credit. No ruling, which is a waiver or a withdrawal, ever changes another rider's standing.
10. No booking, early offer or acceptance ever takes a class past the number of bikes that it has at that moment. A change of that number never makes or takes away a booking, and never spends a credit.
11. The command never gives a strike for a class that hasn't really ended yet.

## Other rules
These are the ones that neither SPEC.md nor README.md gives.

### Bookings and cancellations
- A class takes bookings and cancellations until it ends, and gives its strikes then. Until then a late cancellation awaits a replacement and keeps its turn, even if it's waived or its bike is lost.
- A class is full while it has at least as many riders as it has bikes at that moment. More riders can still check in, and each is charged, and is reported as having ridden.
- A cancellation in time returns its credits. Coming back after a late one returns the first payment, and takes a new one. Credits are totaled, and no balance is checked.
- A rider who has had a place or an offer, and holds no bike, may cancel again, even after the end. The first cancellation keeps its time.
- A last-minute offer holds no bike and excuses nobody, so several riders may be offered one bike. It lasts until it's declined or the class ends. A report lists only a rider's latest offer in a class, and not even that if they took a bike afterward.
- Bookings in the history are facts, and aren't refused for being beyond a horizon. A rider with full privileges has no affected bookings.

### Replacements
- A replacement doesn't have to ride. Booking the bike, accepting it or walking in is enough. One who then drops out answers for the bike, and the rider whom they replaced stays forgiven.
- A newcomer is a replacement even if the class had spare or added bikes. A rider who comes back after being replaced is a newcomer again.
- A walk-in is let into a fully booked class, and replaces the next rider who cancels. If a late cancellation still stands there, because the class has lost bikes, they replace that one instead. A walk-in never excuses a no-show.

### Changes of bikes
- Added bikes go first to booked riders who lack one, and then to walk-ins who were let into a full class, earliest first. A walk-in who gets one excuses nobody, even if the class loses it again.
- In counting the late cancellations that have no free bike, a no-show's bike is held. A bike that's lost during a class counts however soon it's back, even at the same moment.
- What a class forgives for a bike that came back after the start isn't tied to a rider. If a replacement excuses the one who had no bike, the next late cancellation is forgiven instead, even one that's made after the repair.

### Rulings
- A refund is given even if the strike had lapsed. A waiver that refunds a free class doesn't mention credits.
- A withdrawal for a class can undo part of a waiver for a period, and the other way around. A strike that comes back lapses when it always would have.
- A booking that's waived in advance is listed as affected if it's beyond a shortened horizon.
- A ruling isn't refused for being repeated or needless, even in a class that the studio has canceled.
- A reason of only spaces isn't empty. A `null` in a ruling is a mistake, and so is a `reason` or a `refund` in a withdrawal.

### Times and order
- Exactly the required notice is enough, a class exactly at the horizon is within reach, and a strike doesn't count at the moment that it lapses. A day is 24 hours, even when the clocks change.
- Times are read to the microsecond, and any further digits are dropped.
- Events after the report's time have to be well formed, but aren't replayed. So a late check-in or a ruling counts only in reports as of its own time or after.
- Riders are listed by name, and a rider's classes, strikes and affected bookings by when the class starts.

### Refusals
- The command reports only its first refusal, in this order: the command line, the zone, the policy, a line that can't be read, an event that can't have happened, an old export or a future `--at`, and a `--rider` who has had no place. So a ruling for a class or a rider that an old export lacks is reported as a mistake in the data.
- An event that can't have happened stops the replay, and the message names its line. Besides the ruling and the early check-in that README.md warns of, that's any event for an unknown class, a booking or offer in a finished one, scheduling a class twice, a booking or early offer in a full class, a booking or offer for a rider who has a bike, accepting before the end with no bike and no open offer, canceling without ever having had a place or an offer in the class, canceling a bike after arriving or after the end, and a booking, offer, acceptance or check-in in a class that the studio has canceled. A check-in that's too early is called that even in a canceled class.
- Checking in twice, accepting a place that's already held, repeating an open offer, and the studio canceling twice change nothing. Nor does an acceptance after the end by someone who was never offered a place, or any cancellation in a class that the studio has canceled, even with no place or after the end.
- The check for an old export counts a waived no-show too. Its message, and the one for a future `--at`, give their times in UTC, whatever `--zone` says.
- Unknown JSON fields are refused.

# Notes

## Open questions about the spec
None.

## Rules that must always hold
1. Each replacement excuses exactly one late cancellation: their own if one stands, and otherwise the earliest. Each taking of a bike is one replacement.
2. A class never gives more strikes for late cancellations than it had empty bikes, of those that it ended with. After its start, a late cancellation that has no free bike never becomes a strike.
3. Nobody gets a strike for a last-minute waiting list place that they never accepted.
4. A class that the studio cancels returns every credit spent on it, and gives no strikes. No place in any class ever returns more credits than were spent on it.
5. Nobody gets two strikes for one class, or any once their check-in to it is entered, however late. Entering a check-in gives nobody a strike.
6. More strikes never let a rider book further ahead.
7. Full privileges return when the rider is told that they will, unless there's a new strike. One that a withdrawal brings back is new.
8. An acceptance that gets no bike, or a repeated cancellation, changes nobody's strikes or credits.
9. A waiver never adds a strike, shortens a horizon or takes back a credit. Neither a waiver nor a withdrawal ever changes another rider's standing.
10. No booking, early offer or acceptance ever takes a class past the number of bikes that it has at that moment. A change of that number never makes or takes away a booking, and never spends a credit.
11. The command never gives a strike for a class that hasn't really ended yet.

## Other rules
- A replacement doesn't have to ride. Booking the bike, accepting it or walking in is enough. One who then drops out answers for the bike, and the rider whom they replaced stays forgiven.
- Unless it's waived, a no-show gets a strike and loses the credit, even if a walk-in used the bike, or the class had lost it.
- A newcomer is a replacement even if the class had spare or added bikes. Those that were given up late are filled first.
- A rider who cancels late and comes back takes back their own cancellation, even if another is earlier, and excuses nobody else. If they had been replaced already, they're a newcomer again. So someone who takes a bike twice can excuse one cancellation each time.
- The policy says when a waiting list place is last-minute. An earlier place is a booking, with no need to accept it, even if that leaves no time to cancel it free.
- A booking beyond a shortened horizon is listed as affected, and it stands. Whether to cancel it is up to the studio.
- More riders can check in than there are bikes. Each is charged, and is reported as having ridden.
- Exactly the required notice is enough, a class exactly at the horizon is within reach, and a strike doesn't count at the moment that it lapses. A day is 24 hours, even when the clocks change.
- A class takes bookings and cancellations until it ends, and gives its strikes then. Until then a late cancellation is awaiting a replacement. A check-in that's entered later counts just as one during the class does, but only in reports as of its own time or after.
- A cancellation in time returns its credits. Coming back after a late one returns the first payment, and takes a new one. Credits are totaled, and no balance is checked.
- A last-minute offer holds no bike and excuses nobody, so several riders may be offered one bike. It lasts until it's declined or the class ends. A report lists only a rider's latest offer in a class, and not even that if they took a bike afterward.
- A walk-in is let into a fully booked class, and replaces the next rider who cancels, unless they get an added bike first. If a late cancellation still stands there, because the class has lost bikes, they replace that one instead.
- A class is full while it has at least as many riders as it has bikes at that moment. A change of bikes at or after its end, or once the studio has canceled it, changes nothing.
- Added bikes go first to booked riders who lack one, and then to walk-ins who were let into a full class, earliest first. A walk-in who gets one excuses nobody, even if the class loses it again. An open offer still has to be accepted.
- In counting the late cancellations that have no free bike, a no-show's bike is held. A bike that's lost during a class counts however soon it's back, even at the same moment.
- What a class forgives for a bike that came back after the start is a number, and isn't tied to a rider. If a replacement excuses the one who had no bike, the next late cancellation is forgiven instead, even one that's made after the repair.
- A waiver covers one class, or each that starts at or after `from` and before `until`, whenever it was scheduled or booked. It may be entered at any time, and counts in reports as of then or later. The rider gets no strike for a covered class. With `refund`, the place's credits are returned once the class has ended, even if the strike had lapsed.
- A waived cancellation keeps its turn for a replacement. A place that a replacement, a check-in, a lost bike or the studio's cancellation settles, even afterward, is reported and charged as if there were no waiver.
- Of several waivers for a class, the latest gives the reason, and any can give the refund.
- A withdrawal undoes its rider's earlier waivers, and their refunds, for just the classes that it covers, whether each was for a class or a period. A strike that comes back lapses when it always would have. A later waiver counts again, and refunds only if it says so.
- A booking that's waived in advance is still listed as affected if it's beyond a shortened horizon. A waiver that refunds a free class doesn't mention credits.
- A waiver or a withdrawal stops the replay if its class hasn't been scheduled yet, or its rider hasn't yet had a place or an offer in that class (for a period, in any class). Neither is refused for being repeated or needless, even in a class that the studio has canceled.
- A reason of only spaces isn't empty. A `null` in a waiver or a withdrawal is a mistake, and so is a `reason` or a `refund` in a withdrawal.
- Bookings in the history are facts, and aren't refused for being beyond a horizon. A rider with full privileges has no affected bookings.
- Events may be in any order, and those at the same moment keep the order given. Events after the report's time have to be well formed, but aren't replayed.
- For the check for an old export, the history's latest event is the one with the latest time, in any class, even if that's after now. Waivers and withdrawals don't count, but any change of bikes does, and a waived no-show is still a no-show. The message gives the time in UTC, whatever `--zone` says. A mistake in the data is reported first, even if it's a waiver for a class or a rider that an old export lacks.
- The message for a future `--at` gives the class's end in UTC too. It comes before the one for a `--rider` who has had no place.
- An event that can't have happened stops the replay, and the message names its line. That's one for an unknown class, a booking or offer in a finished one, scheduling a class twice, a booking or early offer in a full class, a booking or offer for a rider who has a bike, accepting before the end with no bike and no open offer, canceling without ever having had a place or an offer in the class, canceling a bike after arriving or after the end, a check-in more than 12 hours before the start, and a booking, offer, acceptance or check-in in a class that the studio has canceled. A check-in that's too early is called that even in a canceled class.
- Checking in twice, accepting a place that's already held, repeating an open offer, declining one twice, and the studio canceling twice change nothing. Nor does an acceptance after the end, even by someone who was never offered a place, or any cancellation in a class that the studio has canceled, even with no place or after the end.
- Times are read to the microsecond, and any further digits are dropped.
- Riders are listed by name, and a rider's classes, strikes and affected bookings by when the class starts.
- Names of riders and classes are compared exactly. Unknown JSON fields are refused. No period in a policy may be over 10,000 years, and no class may cost over 4,294,967,295 credits.

# Notes

## Open questions about the spec
Each has the answer that the program gives today.

1. **Does a replacement have to ride?** No. Booking the bike, accepting it or walking in is enough. A replacement who then drops out answers for the bike, so one empty bike never costs two riders a strike.
2. **Does a no-show get a strike?** Yes, and loses the credit, even if a walk-in used the bike. Otherwise staying away would be cheaper than canceling. So the history has to have every arrival.
3. **Is a newcomer a replacement if the class had spare bikes anyway?** Yes. Bikes that were given up late are filled first.
4. **What if a rider cancels late and then comes back?** That takes back their own cancellation, even if another is earlier, and excuses nobody else. If they had been replaced already, they're a newcomer again. So someone who takes a bike twice can excuse one cancellation each time. Counting them once, as SPEC.md's "exactly one" could mean, would give a strike in a full class.
5. **When is a waiting list place last-minute?** The policy says. An earlier place is a booking, with no need to accept it. So if `last_minute_offer_minutes` equals `late_minutes`, a rider can be bound to a place with no time left to cancel it free. If the policy doesn't say, every place has to be accepted.
6. **What happens to a booking beyond a shortened horizon?** It's listed as affected, and it stands. Whether to cancel it is up to the studio.
9. **Can more riders check in than there are bikes?** Yes. Each is charged, and is reported as having ridden. So a misspelled name at check-in makes a new rider who pays, and gives the real one a no-show strike. The alternative is to refuse the check-in that's one too many, which would catch a misspelling only in a full class.

## Rules that must always hold
1. Each replacement excuses exactly one late cancellation, the earliest first.
2. A class never gives more strikes for late cancellations than it had empty bikes.
3. Nobody gets a strike for a last-minute waiting list place that they never accepted.
4. A class that the studio cancels returns every credit spent on it, once, and gives no strikes.
5. Nobody gets two strikes for one class, or any for a class that they rode in.
6. More strikes never let a rider book further ahead.
7. Full privileges return when the rider is told that they will, unless there's a new strike.
8. Once a rider's check-in is entered, however late, they have no strike for that class, and no check-in ever gives anyone a strike.
9. An acceptance that gets no bike, or a repeated cancellation, changes nobody's strikes or credits.

## Other rules
- Exactly the required notice is enough, a class exactly at the horizon is within reach, and a strike doesn't count at the moment that it lapses. A day is 24 hours, even when the clocks change.
- A class takes bookings and cancellations until it ends, and gives its strikes then. Until then a late cancellation is awaiting a replacement. A check-in that's entered later counts just as one during the class does, but only in reports as of its own time or after.
- A cancellation in time returns its credits. Coming back after a late one returns the first payment, and takes a new one. Credits are totaled, and no balance is checked.
- A last-minute offer holds no bike and excuses nobody, so several riders may be offered one bike. It lasts until it's declined or the class ends. A report lists only a rider's latest offer in a class, and not even that if they took a bike afterward.
- A walk-in is let into a fully booked class, and replaces the next rider who cancels.
- Bookings in the history are facts, and aren't refused for being beyond a horizon. A rider with full privileges has no affected bookings.
- Events may be in any order, and those at the same moment keep the order given. Events after the report's time have to be well formed, but aren't replayed.
- For the check for an old export, the history's latest event is the one with the latest time, in any class, even if that's after now. The message gives it in UTC, whatever `--zone` says.
- An event that can't have happened stops the replay, and the message names its line. That's one for an unknown class, a booking or offer in a finished one, scheduling a class twice, a booking or early offer in a full class, a booking or offer for a rider who has a bike, accepting before the end with no bike and no open offer, canceling without ever having had a place or an offer in the class, canceling a bike after arriving or after the end, and a rider's event other than a cancellation in a class that the studio has canceled.
- Checking in twice, accepting a place that's already held, repeating an open offer, declining one twice, and the studio canceling twice change nothing. Nor does an acceptance after the end, even by someone who was never offered a place, or any cancellation in a class that the studio has canceled, even with no place or after the end.
- Times are read to the microsecond, and any further digits are dropped.
- Riders are listed by name, and a rider's classes, strikes and affected bookings by when the class starts.
- Names of riders and classes are compared exactly. Unknown JSON fields are refused. No period in a policy may be over 10,000 years, and no class may cost over 4,294,967,295 credits.

# Notes

## Open questions about the spec
Each has the answer that the program gives today.

1. **Does a replacement have to ride?** No. Booking the bike, accepting it or walking in is enough. A replacement who then drops out answers for the bike, so one empty bike never costs two riders a strike.
2. **Does a no-show get a strike?** Yes, and loses the credit, even if a walk-in used the bike. Otherwise staying away would be cheaper than canceling. So the history has to have every arrival.
3. **Is a newcomer a replacement if the class had spare bikes anyway?** Yes. Bikes that were given up late are filled first.
4. **What if a rider cancels late and then comes back?** That takes back their own cancellation, even if another is earlier, and excuses nobody else. If they had been replaced already, they're a newcomer again. So someone who takes a bike twice can excuse one cancellation each time. Counting them once would give a strike in a full class.
5. **When is a waiting list place last-minute?** The policy says. An earlier place is a booking, with no need to accept it. If the policy doesn't say, every place has to be accepted.
6. **What happens to a booking beyond a shortened horizon?** It's listed as affected, and it stands. Whether to cancel it is up to the studio.

## Rules that must always hold
1. Each replacement excuses exactly one late cancellation, the earliest first.
2. A class never gives more strikes for late cancellations than it had empty bikes.
3. Nobody gets a strike for a last-minute waiting list place that they never accepted.
4. A class that the studio cancels returns every credit spent on it, once, and gives no strikes.
5. Nobody gets two strikes for one class, or any for a class that they rode in.
6. More strikes never let a rider book further ahead.
7. Full privileges return when the rider is told that they will, unless there's a new strike.

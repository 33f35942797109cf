# Reviews

## 2027-01-09, after `bikes_changed` (bcf04ed)

**No bug found.**

### What I tried
- A separate model, written in Python for this review, against the built command: 4,000 random histories of eight classes, each as of three times. They had every kind of event, many ties, shuffled lines, mixed offsets, and times a microsecond from each boundary. Places, credits, strikes, horizons, affected bookings and refused lines all agreed.
- The 1,000 of those with no change of bikes, against the build from before that ticket. Text, JSON, messages and exit codes were identical. The 24 given cases pass too.
- Odd input: a BOM, CRLF, an empty file, a line cut short, a history given twice, repeated and unknown fields, bad numbers and times, control and wide characters, the year 9999, a change of clocks, a link, a folder, and the report piped back in. Each was read rightly, or refused with a message. The library took the furthest times and largest numbers without a crash.
- Size: ten years of classes took 0.5 s, one class with 20,000 late cancellations and replacements 0.4 s, and one rider with 100,000 classes 0.2 s.

### For the owner to decide
I saw each of these. They follow README.md and NOTES.md, but could hurt a rider. The examples use sample/policy.json, and a class of two bikes from 18:00 to 18:45.

1. **A bike that comes back too late to be used gives a strike.** Ann and Bo book, and the class drops to one bike at 10:00. Ann cancels at 12:00. Cy accepts an offer at 12:10, and gets nothing since the class is full. If the bike is back at 18:44, Ann gets a strike and loses her credit, though it was out of use from before she canceled until the last minute. If it's back at 18:45, she's forgiven. Should a bike that comes back after the start count against her? This is NOTES.md's open question.
2. **A loss that's recorded after class is ignored without a word.** Ann and Bo book, Ann cancels late, and a pedal snaps. If the change to one bike is dated 18:50, Ann keeps her strike. The ticket asks for that, but a check-in that's entered at 18:50 does count, so the desk may expect this to. Dating it before the end, or a waiver, mends it.
3. **A no-show gets a strike even if there was no bike for them.** Ann and Bo book, and the class drops to one bike. Bo rides, and Ann, who stays home, gets a strike and loses her credit. Had she canceled late, she'd be forgiven. If both stay home, one empty bike gives two strikes. The ticket asks for that too.
4. **The time of a walk-in's check-in can decide another rider's strike.** Only Ann books, and she cancels at 17:55. If Wu's walk-in is dated 17:50, she gets a strike. If it's dated 19:00, she's forgiven. A walk-in can also shut out her replacement: Wu walks in at 17:40, Ann cancels, the class drops to one bike, Cy accepts in vain, and the bike comes back. Ann gets a strike that she wouldn't have without Wu. So rule 8's "no check-in ever gives anyone a strike" holds as it's entered, and not of the whole history with it and without.
5. **A rider who accepted in a full class is told that they "didn't accept a waiting list offer".** That's Cy in 1. It costs her nothing, and an earlier ticket asks for it, but she'd dispute it.
6. **Some old exports and misspellings still give strikes without a word,** as README.md warns. I saw it with an export made between two check-ins, with "Ann" checking in for "ann", and with one `bikes_changed` dated 2028 by mistake, which turns off the check for an old export until then. Should an event that's dated after now count in that check?
7. **Some desk slips still stop everyone's report,** with the line named: a booking that's sent twice, an acceptance that's sent again after its rider canceled, a check-in after the studio canceled, and an early offer that's made just after the class lost its last free bike.

## 2027-01-09, a second look at the same code (2ceabf0)

**No bug found.** I looked where the review above didn't.

### What I tried
- The text report against the JSON one, by a separate renderer in Python: 4,800 standings from 400 random histories and policies, in three zones, with every verdict. They all agreed. `--rider` gave just that rider's part, and dropping the events after `--at` changed nothing.
- `--zone` in 598 zones, at 1,500 times each, against Python. All but 13 agreed. Those differ only from late 2026, which fits the program's zone data (2026f) being newer than Python's here (2025b). That data is built in, so a later change in a country's clocks needs a new build.
- The command line, policies with zeros, nulls, missing fields and unsorted rungs, leap seconds, exports joined with a BOM in each or no line break, and slow, non-blocking and closed pipes. Each was read rightly, or refused with a message. The time in the message for an old export works as `--at`, to the microsecond.
- The library from another project: standings came back from JSON unchanged, even with times before 1970 or after 9999.
- Size: 500,000 riders took 2 s, and one rider with 50,000 strikes, 50,000 affected bookings and 1,000 rungs 0.6 s. Repeated cancellations and waivers within one class are quadratic, at 0.3 s for 10,000 riders and 7 s for 50,000, which no real class has.

### For the owner to decide
I saw each of these, and none breaks a written rule. The policy and the class are as above, on 4 January, and the numbers go on from there.

8. **Changing the policy judges past classes again, and nothing warns of it.** Ann cancels 22 hours ahead, and gets her credit back. Raise `late_minutes` to 1440 afterward, and that same class gives her a strike and keeps the credit. Cy ignores an offer made 22 hours ahead, which costs nothing. Lower `last_minute_offer_minutes` to 1080, and she's charged and gets a no-show strike, for a place that was last-minute when it was offered. Should a policy have a date from which it applies? Until then, README.md could warn of this.
9. **A check-in to the wrong class is believed, however early, and can't be undone by another event.** Ann books and rides on the 4th, and the desk checks her in to the class on the 11th. As of the 8th she has a strike, has paid twice, and "rode" in a class that hasn't happened. If she then books the 11th, nobody gets a report, and the message names her booking and not the check-in. Should a check-in long before the start be refused?
10. **An export that's newest first can give a strike without a word.** Only Ann has booked. She cancels at 12:00, and Cy books with the same time, and rides. Oldest first, Ann is forgiven. With the lines reversed, she gets a strike, since ties keep the order given. That's likeliest where times are to the minute. README.md could say to export oldest first.
11. **An `--at` in the future makes every booking until then a no-show.** In the sample, Ann is told that full privileges return on 3 February at 18:45. Check that with `--at 2027-02-03T18:45:00Z`, and she's still restricted, for missing a class on the 18th that hasn't happened yet. A mistyped year would do it to everyone. Should an `--at` that's after now be refused, or get a warning?
12. **A rider who's waived for a period can excuse others at no cost.** Cy has a waiver with `refund` for the month. Ann cancels late, and Cy books the bike and stays home. The bike is empty, neither gets a strike, and both get their credits back. That costs the studio rather than a rider.

## The owner's answers
The ticket "Don't judge a class that hasn't happened, or blame a rider for a late repair" settled these. Cases 1, 9 and 11 were fixed, and README.md now warns of 8 and 10. For 4, rule 8 now speaks of entering a check-in. The other cases stand.

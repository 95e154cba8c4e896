# Notes

## Open questions
- **Should data from before zones were remembered be protected from a wrong first `TIME_ZONE`?** It isn't: nothing says which zone its hours were set in, so it runs in UTC and then takes the first that it's given, even with lessons to come. That's as the ticket asks, and is the one exception to rule 17.
- **Should the other routes refuse what they don't read, as a cancellation does?** They still ignore a name in the query that they don't know, and a body if they take none. So a series that's booked with `?skip=…` in the query, where its offers take it, gets 201 and skips nothing. The ticket names only cancellations.

## Rules that must always hold
1. My lesson moves only within the range that I allowed.
2. My lesson never moves after its notice cutoff, even by the coach's hand.
3. The coach always has the day's break between two lessons, and time for the trip if they are in different places. No move takes from that, or from a longer break or trip that the coach has required since, even across midnight. That goes for closing gaps and for a move by hand. No time is sold twice.
4. The count of lessons that still fit in a gap is exact: that many fit, and one more doesn't.
5. I can book a single lesson only at a start that its day offers. The least wasteful starts are always on offer, and more are released as the day nears.
6. Only I and the coach can see or cancel my lesson, and its price never changes.
7. My lesson's range, cutoff and price are those of the shift that I chose, under its day's terms when I booked.
8. A lesson is in the calendar for just as long as its booking isn't canceled.
9. If I say what I expect to pay, I'm booked at exactly that price, or not at all.
10. While a join code is set, nobody gets an account without it.
11. When I, the coach, cancel a lesson without asking to close gaps, no other lesson moves.
12. My series is booked whole or not at all: one lesson on each of its dates, all at the time I chose, even under races or a crash.
13. If some time has room on all of my dates, I'm offered one, and I can book a series only at a time that's on offer for it. Its days alone needn't offer that start yet.
14. Stopping my series cancels none of my earlier lessons, and no lesson outside it.
15. When I, the coach, move a lesson, its start is just the one that I asked for, and nothing else about it or any other lesson changes.
16. A refused move changes nothing.
17. A restart never puts a lesson that's still to come in another time zone, once the data has one.
18. Nobody books while I, the coach, have blocked them.
19. If I say which dates I expect, my series has just those, or isn't booked.

## Other rules that a user would notice
- A date has one stretch of hours, which ends by 23:55. The coach can be at either place when it opens and closes, so there's no trip before the first lesson or after the last.
- A trip isn't a rest: a change of place needs the whole break and the whole trip.
- A start's waste is the teachable time that the day loses, beyond the lesson's own minutes. It's compared with the best start for the same length and place on the same day, so a lesson that fits always has an offer.
- Gaps are closed only after a cancellation, and only if that wins teachable time. Lessons keep their order. Among equally good plans, the fewest lessons move, and then by the least.
- A lesson may move several times before its cutoff, or at the cutoff exactly. Its range stays the one that was booked.
- A move by hand to the start that a lesson already has gets 200 even after its cutoff, or once it has begun. An unknown id or a canceled lesson is refused as such, whatever time is asked for.
- A new booking goes by its day's terms alone. So on a day that kept its old ones, it can leave less than the current break and trip, also beside another day's lesson.
- A move by hand doesn't pin a lesson: closing gaps after a later cancellation may shift it again, even back to where it was.
- The service sends no messages. Students read their lessons, whose starts are final once their cutoffs have passed.
- The discount is earned by allowing a shift, whether or not the lesson moves. It isn't offered once the cutoff has passed. Discounted prices round down.
- A lesson can be canceled until it starts, and its record is kept. Its time goes back on sale even if the coach canceled it, so a coach who's away has to shorten or close the day too. Until then it can be booked, and a later cancellation can shift a lesson into it.
- The coach's cancellation closes gaps only if they ask, even for a lesson that they booked themselves.
- There's no fee for a cancellation, and no limit on them. So a student can reach an unreleased start by booking the best one, booking the one after it and canceling the first, and that's tolerated. So is booking a series and keeping only one of its lessons.
- New terms apply from today, except to a day where they'd leave too little time between booked lessons or beside another day. That day keeps all of its old terms until the coach sets the terms or its hours again and they fit. Until then it stays on sale at its old prices, break and trip, and can be shortened, but not lengthened.
- On a day that kept its old terms, closing gaps still respects the new break and trip: it moves two lessons closer only if that leaves them. If the day's hours are too near another day's for them, it moves nobody, though the coach can still move its lessons by hand.
- New terms never change a booked lesson's price, range or cutoff.
- A booking that doesn't say what it expects to pay gets the price of that moment. One that does is refused for its price only if there's no other reason to refuse it. A `price_cents` of null says nothing.
- Zones are told apart by name, so `Etc/UTC` isn't `UTC`. A day's hours are over once its closing time has passed, whether or not it has lessons. After a change of zone, past lessons are shown by the new clock.
- An opening or closing time that the clocks skip is refused, and one that they repeat means the first.
- A refusal of several weeks' hours has its date at the start of `message`, and as `field`.
- A date that's too near to book is `full` for a series, so that the student knows to skip it.
- A series can't take the second of two times that the clocks repeat. A date with room only then isn't `full`, since a single lesson fits.
- A series' refusals go by kind, and not by date: a length that its last date doesn't sell comes before a cutoff that has passed on its first. As for a single lesson, a time that isn't a multiple of 5 minutes gets `not_offered` before the calendar is looked at.
- A `skip` that's empty or null skips nothing. It may name a date twice, or a covered date that isn't open.
- A series' dates are those that are open when it's booked, which may not be those of the offers that the student saw. Only `dates` guards against that, since other dates may have the same total.
- A series' discounts are rounded down for each lesson, and then added up.
- A day after 9998-12-31 that's already stored keeps its hours and lessons. It can be closed once it has no lessons, but its hours can't be changed.
- Within one date, a student's list is in the order that they booked.
- A student can make 10,000 bookings, counting canceled ones. A series that would go past that is refused whole. Accounts can't be deleted.
- A lesson's or a series' id may show when it was made.
- Wrong join codes aren't limited. Without the join code, a sign-up is told nothing else, such as whether its name is taken. A new code affects only new sign-ups. An empty `JOIN_CODE` counts as too short, and not as unset. The coach's account comes from the settings, and needs no code.
- A blocked student can't see or cancel their lessons, which can still be moved as they allowed. Their old sessions stay ended once they're unblocked. Unblocking a student who isn't blocked changes nothing.
- A new password has to be one that joining would take, and ends all of the account's earlier sessions. After several wrong old passwords, further tries wait or get 429.
- A forgotten password can't be reset.

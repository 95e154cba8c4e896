# Notes

## Rules that must always hold
1. My lesson moves only within the range that I allowed, and never after its notice cutoff, even by the coach's hand.
2. The coach always has the day's break between two lessons, and time for the trip if they are in different places. No move takes from that, or from a longer break or trip that the coach has required since, even across midnight. That goes for closing gaps and for a move by hand. No time is sold twice.
3. The count of lessons that still fit in a gap is exact: that many fit, and one more doesn't.
4. I can book only what's on offer: a start that its day offers, or for a series, a time that's offered for its dates together. If anything has room, the least wasteful is on offer, and more is released as the day nears.
5. Only I and the coach can see or cancel my lesson.
6. My lesson's range, cutoff and price are those of the shift that I chose, under its day's terms when I booked, and they never change.
7. A lesson is in the calendar for just as long as its booking isn't canceled.
8. If I say what I expect to pay, or which dates I expect, I'm booked at exactly that price and on just those dates, or not at all.
9. While a join code is set, nobody gets an account without it.
10. When I, the coach, cancel a lesson without asking to close gaps, no other lesson moves.
11. My series is booked whole or not at all: one lesson on each of its dates, all at the time I chose, even under races or a crash.
12. Stopping my series cancels none of my earlier lessons, and no lesson outside it.
13. When I, the coach, move a lesson, it gets just the start that I asked for, or the move is refused. Either way, nothing else changes.
14. A restart never puts a lesson that's still to come in another time zone, once the data has one.
15. Nobody books while I, the coach, have blocked them.

## Other rules that a user would notice
Hours and terms:
- A date has one stretch of hours, which ends by 23:55. The coach can be at either place when it opens and closes, so there's no trip before the first lesson or after the last.
- An opening or closing time that the clocks skip is refused, and one that they repeat means the first.
- A refusal of several weeks' hours has its date at the start of `message`, and as `field`.
- The coach can shorten a day to any hours that hold its lessons and aren't over, whatever the terms have become.
- Zones are told apart by name, so `Etc/UTC` isn't `UTC`. A day's hours are over once its closing time has passed, whether or not it has lessons. After a change of zone, past lessons are shown by the new clock.

Booking:
- A day that isn't changed loses no offer until its opening time is too near to book.
- A start's waste is compared with that of the best start for the same length and place on the same day.
- The discount is earned by allowing a shift, whether or not the lesson moves. It isn't offered once the cutoff has passed. Each lesson's discounted price is rounded down, before a series' prices are added up.
- A booking is refused for its price only if there's no other reason to refuse it. A `price_cents` of null says nothing.
- A student can make 10,000 bookings, counting canceled ones. A series that would go past that is refused whole.
- Within one date, a student's list is in the order that they booked. A lesson's or a series' id may show when it was made.

Series:
- A series' dates are those that are open when it's booked.
- A date that's too near to book is `full`, so that the student knows to skip it. A date that has room only at the second of two times that the clocks repeat isn't `full`, since a single lesson fits.
- Refusals go by kind, and not by date: a length that the last date doesn't sell comes before a cutoff that has passed on the first. As for a single lesson, a time that isn't a multiple of 5 minutes gets `not_offered` before the calendar is looked at.
- A `skip` that's empty or null skips nothing. It may name a date twice, or a covered date that isn't open.

Canceling and moving:
- A canceled lesson's record is kept. Its time goes back on sale even if the coach canceled it, so a coach who's away has to shorten or close the day too.
- There's no fee for a cancellation, and no limit on them. So a student can reach an unreleased start by booking the best one, booking the one after it and canceling the first, and that's tolerated. So is booking a series and keeping only one of its lessons.
- The coach's cancellation closes gaps only if they ask, even for a lesson that they booked themselves.
- If a day's hours are too near another day's for the current break and trip, its gaps aren't closed. The coach can still move its lessons by hand.
- A lesson may move several times before its cutoff, or at the cutoff exactly. A move by hand doesn't pin it: closing gaps may shift it again, even back to where it was.
- A move by hand to the start that a lesson already has gets 200 even after its cutoff, or once it has begun. An unknown id or a canceled lesson is refused as such, whatever time is asked for.
- The service sends no messages. Students read their lessons, whose starts are final once their cutoffs have passed.

Accounts:
- Without the join code, a sign-up is told nothing else, such as whether its name is taken. A new code affects only new sign-ups. An empty `JOIN_CODE` counts as too short, and not as unset.
- A blocked student can't see or cancel their lessons, which can still be moved as they allowed. Their old sessions stay ended once they're unblocked. Unblocking a student who isn't blocked changes nothing.
- After several wrong old passwords, further tries to change a password wait or get 429.
- A student's forgotten password can't be reset, and an account can't be deleted.

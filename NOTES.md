# Notes

## Open questions
- **Who may be a student?** The spec doesn't say, so anyone who can reach the service may sign up and book. One stranger can take every open hour for free, or use a name that looks like a student's, and the coach can only cancel their lessons one by one. The alternative is invitations, or a limit on lessons to come.
- **How do students hear of a move?** Nothing is sent. They read their lesson, whose start is final once its cutoff has passed.
- **Does a late cancellation cost anything?** The service quotes prices and takes no payments, so it only records who canceled, and when.
- **Is a trip a rest?** Taken as no: a change of place needs the whole break and the whole trip.
- **Should a day that kept its old terms stay on sale?** It does, at the old prices, and new lessons there get only the old break and trip. The alternative is to stop selling it, or to apply the new terms to new lessons alone.
- **Should the coach's own cancellation close gaps?** It does, so another lesson can shift into the time when the coach is away, and the day then can't be shortened past it. The alternative is to move nobody when the coach cancels.
- **May a student reach an unreleased start by booking twice?** They can book the best start, book the one after it, and cancel the first. A fee or a limit on cancellations would deter that.
- **What if the terms change between an offer and its booking?** The booking gets the new price and cutoff, which its reply shows. The alternative is to send the expected price, and be refused if it differs.
- **How is a password changed?** It can't be, even the coach's: a new `COACH_PASSWORD` is ignored after the first start.

## Rules that must always hold
1. My lesson moves only within the range that I allowed.
2. My lesson never moves after its notice cutoff.
3. The coach always has the day's break between two lessons, and time for the trip if they are in different places. Closing gaps never takes from that, or from a longer break or trip that the coach has required since. No time is sold twice.
4. The count of lessons that still fit in a gap is exact: that many fit, and one more doesn't.
5. I can book only a start that is on offer. The least wasteful starts are always on offer, and more are released as the day nears.
6. Only I and the coach can see or cancel my lesson, and its price never changes.
7. My lesson's range, cutoff and price are those of the shift that I chose, under its day's terms when I booked.
8. A lesson is in the calendar for just as long as its booking isn't canceled.

## Other rules that a user would notice
- A date has one stretch of hours, which ends by 23:55. The coach can be at either place when it opens and closes, so there's no trip before the first lesson or after the last.
- A start's waste is the teachable time that the day loses, beyond the lesson's own minutes. It's compared with the best start for the same length and place on the same day, so a lesson that fits always has an offer.
- Gaps are closed only after a cancellation, and only if that wins teachable time. Lessons keep their order. Among equally good plans, the fewest lessons move, and then by the least.
- A lesson may move several times before its cutoff, or at the cutoff exactly. Its range stays the one that was booked.
- The discount is earned by allowing a shift, whether or not the lesson moves. It isn't offered once the cutoff has passed. Discounted prices round down.
- A lesson can be canceled until it starts, and its record is kept. Its time goes back on sale even if the coach canceled it, so a coach who's away has to shorten or close the day too.
- New terms apply from today, except to a day where they'd leave too little time between booked lessons or beside another day. That day keeps all of its old terms until the coach sets the terms or its hours again and they fit. Until then it can be shortened, but not lengthened.
- On a day that kept its old terms, closing gaps still respects the new break and trip: it moves two lessons closer only if that leaves them. If the day's hours are too near another day's for them, it moves nobody.
- New terms never change a booked lesson's price, range or cutoff.
- An opening or closing time that the clocks skip is refused, and one that they repeat means the first.
- Within one date, a student's list is in the order that they booked.
- A student can make 10,000 bookings, counting canceled ones. Accounts can't be deleted.

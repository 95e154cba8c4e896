# Reviews

## 2027-01-09, of 70c8853

**No bug found.** Six gaps that could hurt someone are below, for the owner to decide.

### What I tried
All of it went through the built server.
- About 27,000 random steps of booking, series, canceling, moving, new terms and new hours, compared with a model of my own. They ran in five zones, across clock changes and restarts. Every offer, price, count and closed gap agreed.
- A move half a second before its cutoff and just after it, and canceling a lesson that had just begun.
- Odd dates, times, prices, names, join codes, queries and settings. Another student's ids, cursor and idempotency key, and a key used again for another request.
- Eight requests racing for one 52-week series, with the server killed meanwhile and the keys sent again. A move racing two cancellations.
- Two servers on one data folder, and data files cut short or altered. The server refused to start, or still had the lessons.
- 364 full days with about 28,700 lessons. The slowest request took 90 ms, and a restart 0.3 s.

### For the owner to decide
Each was seen in Europe/Berlin with README.md's terms, on 2030-03-18 or in the weeks from it. Lessons are 60 minutes at home unless it says otherwise. The worst comes first.

1. **Should a new `COACH_NAME` make a second coach?** The coach replaces a leaked password by `POST /password`. After a restart with `COACH_NAME=magnus` and the same `COACH_PASSWORD`, magnus logs in with the leaked password and can set the terms. So can the first account. README.md says that `COACH_PASSWORD` is ignored after the first start, which holds only while the name stays the same. This is the server library's way of starting, and it does let a coach who forgot their password back in.
2. **Should the coach be able to shut a student out?** With two requests, Ann books every hour of 52 weeks of 09:00 to 11:40. She can do that after the join code has changed, too. The coach can cancel her lessons, but has no way to stop her booking again, up to 10,000 times.
3. **Should the service start when `TIME_ZONE` has changed?** Three weeks are open from 09:00 to 11:40. After a restart without the setting, it uses UTC and gives no warning. Ann is offered a series at 08:00, and books it. With the setting back, her lessons are at 09:00, 09:00 and 10:00.
4. **Should a series be booked on dates that its student never saw?** Ann's offers for 4 weeks have 03-18, 03-25 and 04-01, for 15000. The coach closes 03-25 and opens 04-08. Her booking with `price_cents` 15000 gets 201, with a lesson on 04-08 and none on 03-25. NOTES.md says that an expected total guards against changed dates, but it does so only if the total changes.
5. **Should a student be able to undo the coach's move?** The hours are 09:00 to 12:20. Ann has 90 minutes at 09:00, and Bob has 10:40 with a shift of 30. The coach is away until 11:00, so cancels Ann's lesson and moves Bob's to 11:00. Before the day is shortened, Cy books 09:00 and cancels. Bob is now at 10:10, nobody is told, and opening at 11:00 gets 409 `has_lessons`. The ticket and NOTES.md allow this.
6. **Should a move by hand keep the current break and trip toward another day?** 03-18 is open from 22:00 to 23:30, and Ann has 22:00 with a shift of 30. 03-19 opens at 00:10, when Bob has the club. The coach raises the trip to 60, so both days keep their old terms, though those lessons still have the 70 minutes that are now required. Moving Ann's to 22:30 gets 200, and leaves 40. NOTES.md's rule 3 leaves this case out, and README.md now does too.

Two smaller things:
- On a day that kept its old terms, a move may not be reversible. With the lessons of 5 and the break raised to 20, Bob's moves to 11:00, but moving it back to 10:40 gets 409 `cannot_move`. That belongs with NOTES.md's second open question.
- A cancellation with `and_later` in a JSON body, or misspelled in the query, gets 200 and cancels just the one lesson. A booking refuses a field that it doesn't know.

## 2027-01-09, of 5067c68

**No bug found.** The code is the same as in the review above, so I looked where that one didn't. Its six questions are still open, and five more are below.

### What I tried
All of it went through the built server.
- Upgrades from data that a38f841 and 8215265 had saved before being killed. Lessons, sessions and idempotency keys were kept, and old lessons could be moved and canceled. Going back to 8215265 once a series was booked was refused, and lost nothing.
- Six students and two of the coach's clients at once, for about 140,000 requests, with 66 stops and kills meanwhile. They ran from today in three zones, and across the clock changes of Havana, Santiago and Lord Howe. No booking or cancellation was lost or doubled, and every day that I read kept its breaks, ranges and prices.
- Exactly 10,000 bookings for one student, with a series that would pass the limit, and moving, canceling and paging at it. New terms for 7,332 open days took 73 ms.
- A file size limit in place of a full disk, and a data folder that was linked, or was moved, replaced or deleted while in use.
- Other methods, odd paths, repeated fields, damaged cursors, weeks at both ends of the calendar, and 17 values of `TIME_ZONE`.
- Email addresses and look-alikes as names, a `COACH_NAME` that a student already has, and guessing the coach's password. README.md's examples ran as written.

### For the owner to decide
As above, each was seen in Europe/Berlin with README.md's terms, on 2030-03-18, and lessons are 60 minutes at home. The worst comes first.

1. **Should a student be able to join under a name that looks like another's?** With `JOIN_CODE` set, and `ann` already a student, someone who has the code joins as `аnn`, with a Cyrillic first letter. Each books a lesson. The coach's day shows both as "ann", with nothing else to say whose they are, so Ann could be billed for both. README.md warns of this only where there's no join code.
2. **Should a student get a cutoff that they never saw?** Ann is offered 09:00 for 4500 with a shift of 30, while `notice_hours` is 24. The coach sets it to 0. Her booking with `price_cents` 4500 gets 201, and its cutoff is 08:30 on the lesson's own day, not the day before. Offers have no cutoff, and a booking can't say which one it expects.
3. **Should the coach be able to see what was canceled?** Ann books 09:00 and cancels. The coach's `GET /days/2030-03-18` is then just as it was before she booked, and no list of theirs has the lesson. Its record is kept, but the coach can open it only by an id that they noted earlier. So they can't look up who keeps holding hours and dropping them.
4. **Should a day keep its old terms once the reason has gone?** The hours are 09:00 to 12:20, and Ann has 09:00 and 10:10. The coach raises the break to 30 and the price to 9000, and is told that the day keeps its old terms. Ann cancels both, so the day is empty. Bob then books 09:00 and 10:10, for 5000 each, with a break of 10. NOTES.md allows this, and the coach isn't told when setting the terms again would work.
5. **Should `GET /healthz` say when nothing can be saved?** The data files are replaced by copies while the server runs. Every booking then gets 503, and the log says why, but `/healthz` goes on answering 200 `ok`. It did so after a 507 for lack of room, too. So a monitor wouldn't notice that students can't book.

Three smaller things:
- Question 6 above applies to bookings too, as README.md says. With 03-18 open from 22:30 to 23:30, 03-19 from 00:10 to 01:10 and the trip raised to 60, Ann books 22:30 and Bob the club at 00:10. That leaves 40 of the 70 minutes that are now required.
- Started from another folder without `DATA`, the server begins with no data, and takes `COACH_PASSWORD` even if that was replaced. Its log warns of the missing data, and `DATA_THERE=1` makes it refuse to start. README.md mentions neither that setting nor backups.
- A booking sent just as the data folder was moved aside got 201, and was saved only in the moved folder. From 0.2 s after the move, each one got 503.

# Chess Lessons Without Gaps

A JSON service that books one chess coach's lessons so that the rest of each day stays sellable.

For every start that has room, it works out how many minutes of lessons the day could still hold, allowing for breaks and for trips between home and the club. Students are offered the least wasteful starts, and more as the day nears. A student may allow a small shift in return for a discount. After a student cancels, the service uses those shifts to win back as much teachable time as it can, and the coach can use them by hand. A regular can book one time for a whole term.

## Running it

Build it with `stet build`, and start it:

    COACH_NAME=coach COACH_PASSWORD='a long password' TIME_ZONE=Europe/Berlin tmp/main

The first two settings make the coach's account at the first start. After that, `COACH_PASSWORD` is ignored, and the password is changed by `POST /password`. `HOST` defaults to 127.0.0.1, `PORT` to 8080, and `DATA`, the folder for its data, to `data`.

The data remembers its time zone, and uses it when `TIME_ZONE` is unset. For new data, that's UTC unless you set another. While any day's hours aren't over, another zone's name stops the service from starting, with a message that names both. Otherwise the new zone replaces the old. **Data from a version that didn't remember its zone takes the first `TIME_ZONE` that it's given,** and runs in UTC until then, so give it the right one when you upgrade.

Set `JOIN_CODE` too, and give it to your students: joining then needs it. It has to have at least 12 characters, or the service won't start. Choose one that's hard to guess, since wrong tries aren't limited. **Without it, anyone who can reach the service may join.** One stranger could then book every open hour for free, or use a name that looks like a student's, and join again whenever you blocked them.

To stop a student from booking, send their `name` to `POST /students/block`. **Change `JOIN_CODE` too, and restart,** or they can join again under another name. Their lessons stay until you cancel them.

The coach sets the terms, and opens a day:

```sh
api=http://127.0.0.1:8080
day=$(date -d '+14 days' +%F)
token() { sed 's/.*"token":"\([^"]*\)".*/Authorization: Bearer \1/'; }
coach=$(curl -s $api/login --json '{"name": "coach", "password": "a long password"}' | token)

curl -s -X PUT $api/terms -H "$coach" --json '{
  "lessons": [{"minutes": 60, "price_cents": 5000}, {"minutes": 90, "price_cents": 7000}],
  "break_minutes": 10,
  "trip_minutes": 30,
  "lead_hours": 2,
  "releases": [{"hours_before": 72, "extra_waste_minutes": 30},
               {"hours_before": 24, "extra_waste_minutes": 1440}],
  "shifts": [{"minutes": 15, "discount_percent": 5}, {"minutes": 30, "discount_percent": 10}],
  "notice_hours": 24
}'
curl -s -X PUT $api/days/$day -H "$coach" --json '{"opens": "09:00", "closes": "11:40"}'
```

A student is offered 09:00 and 10:40, the only starts that leave room for a 90-minute lesson, and books the first:

```sh
ann=$(curl -s $api/join --json '{"name": "ann", "password": "another password"}' | token)
offers=$(curl -s "$api/days/$day/offers?minutes=60&place=home" -H "$ann")
echo "$offers"
start=$(echo "$offers" | grep -o '"start":"[^"]*"' | head -1)
curl -s $api/days/$day/lessons -H "$ann" --json '{'"$start"', "minutes": 60, "place": "home", "shift_minutes": 30, "price_cents": 4500}'
curl -s $api/days/$day -H "$coach"
```

## Moving a lesson by hand

Ann allowed 30 minutes either way, so the coach can move her lesson to 09:20:

```sh
lesson=$(curl -s $api/lessons -H "$ann" | grep -o '"id":"[^"]*"' | head -1 | cut -d '"' -f 4)
curl -s $api/lessons/$lesson/move -H "$coach" --json '{'"$(echo "$start" | sed s/T09:00/T09:20/)"'}'
```

The new start is a multiple of 5 minutes, in the range that the student allowed, and the lesson's cutoff mustn't have passed. The lesson has to lie within its day's hours, with the break and any trip beside its neighbors, and lessons keep their order. It comes closer to a neighbor only if that leaves the break and any trip of the current terms, even if its day kept older ones, or the neighbor is across midnight. Moving two lessons apart is allowed, even if they're still too close for those.

The start needn't be on offer, and `lead_hours` doesn't apply. No gaps are closed, and the rest of a series stays put. Asking for the start that a lesson already has changes nothing, and gets 200 even without a shift.

## Weekly lessons

The coach opens a 12-week term, one weekday at a time. Ann is going to miss its third week. She's offered the times that have room on the other eleven dates, and books 09:00 for them all:

```sh
first=$(date -d '+21 days' +%F)
away=$(date -d '+35 days' +%F)
curl -s -X PUT $api/weeks/$first -H "$coach" --json '{"weeks": 12, "opens": "09:00", "closes": "11:40"}'
curl -s "$api/weeks/$first/offers?weeks=12&minutes=60&place=home&skip=$away" -H "$ann"
series=$(curl -s $api/weeks/$first/lessons -H "$ann" --json '{"weeks": 12, "skip": ["'$away'"],
  "time": "09:00", "minutes": 60, "place": "home", "shift_minutes": 30, "price_cents": 49500}')
echo "$series"
```

Each is then an ordinary lesson, which moves or is canceled by itself. To stop coming, she cancels the ninth and all that follow it:

```sh
ninth=$(echo "$series" | grep -o '"id":"[^"]*"' | sed -n 9p | cut -d '"' -f 4)
curl -s -X POST "$api/lessons/$ninth/cancel?and_later=true" -H "$ann"
```

`weeks` is 1 to 52, and covers that many dates, seven days apart. A series leaves out those that aren't open, and those in `skip`. Skipping a date that isn't covered gets 400, and a series with no dates gets 404.

The coach may open or close a date after a student has seen the offers. So send the offers' `dates` back with the booking. Unless they're just the series' dates, ignoring order and repeats, it gets 409 `dates_changed` and books nothing. That comes after every other refusal but `price_changed`. Null says nothing.

Times are those of the coach's clock, summer and winter. One that the clocks skip on any date has no room, and one that they repeat means the first. A time has to have room on every date, and not be too near to book. It's offered if no such time wastes less in total, or if every date offers it by itself. So a series may take a start that its day alone wouldn't offer yet.

## The terms

Lengths, breaks, trips, shifts and opening hours are multiples of 5 minutes.

| Field | Meaning |
|-|-|
| `lessons` | Up to 24 lengths, of 15 to 480 minutes, and their prices |
| `break_minutes` | The rest between any two lessons, up to 240 |
| `trip_minutes` | Added to the break when the place changes, up to 240 |
| `lead_hours` | How long before its start a lesson has to be booked |
| `releases` | Once a day opens in under `hours_before`, it also offers starts that waste up to `extra_waste_minutes` more than the best |
| `shifts` | How far a student may let a lesson move either way, up to 60 minutes, and the discount for it |
| `notice_hours` | A lesson's cutoff is this long before the earliest start that its student allowed |

## Routes

| Route | Who | What |
|-|-|-|
| `POST /join`, `POST /login` | anyone | Takes `name` and `password`, and returns a bearer `token`. While `JOIN_CODE` is set, joining needs it as `code`, or gets 403 `bad_code` |
| `POST /logout` | signed in | Ends the session |
| `POST /password` | signed in | Takes `old_password` and `new_password`, ends all of the account's sessions, and returns a new `token`. A wrong old one gets 403 `bad_password`, and a new one that joining would refuse gets 400 `bad_password` |
| `POST /students/block` | coach | Takes a student's `name`, matched as at login, and ends their sessions. Logging in with their right password then gets 403 `shut_out`, and their name stays taken. Returns their `name` and `blocked`, also when repeated. A name that's no student's gets 404 |
| `POST /students/unblock` | coach | Takes and returns the same, and lets them log in again |
| `GET /terms` | signed in | The current terms |
| `PUT /terms` | coach | Sets them, and lists the `days_keeping_old_terms` |
| `GET /days` | signed in | The open days from today, with their hours and terms |
| `PUT /days/:date` | coach | Opens a day, or changes its hours. The last date is 9998-12-31, and a later one gets 400 `bad_hours` |
| `DELETE /days/:date` | coach | Closes a day that has no lessons |
| `GET /days/:date` | coach | Its lessons, and each gap's teachable time and count of lessons that fit |
| `GET /days/:date/offers?minutes=&place=` | signed in | The starts on offer, least wasteful first. The place is `home` or `club` |
| `POST /days/:date/lessons` | signed in | Books `start`, `minutes` and `place`, with an optional `shift_minutes`. If it has `price_cents`, the price expected after any discount, any other price gets 409 `price_changed` |
| `PUT /weeks/:date` | coach | Sets `opens` and `closes` for `weeks` dates, and returns the `days`. If any is refused, none changes, and the refusal is the earliest one's, with that date in its message |
| `GET /weeks/:date/offers?weeks=&minutes=&place=` | signed in | A series' `dates`, those that are `full`, its total `price_cents` and its `offers`, least wasteful and then earliest first. Each has a `time`, its total `wasted_minutes`, and the `discounts` that every date can give. An optional `skip` has dates separated by commas |
| `POST /weeks/:date/lessons` | signed in | Books `weeks`, `time`, `minutes` and `place`, with an optional `skip` list, `shift_minutes`, expected `dates` and expected total `price_cents`. Returns the `series` id, the total and the `lessons`. Its refusals are a single booking's or 409 `dates_changed`, and refuse it all |
| `GET /lessons` | signed in | The caller's lessons by date, from today or from `?from=DATE` |
| `GET /lessons/:id` | its student, coach | The lesson as it stands now. Its `series` is null if it was booked singly |
| `POST /lessons/:id/cancel` | its student, coach | Cancels it. A student's cancellation closes the day's gaps, and the coach's does only with `?close_gaps=true`. With `?and_later=true`, the later lessons of its series that still stand are canceled too, in the same way. For either, any value but `true` or `false` gets 400. So does any other name in the query, or any body but `{}`, and nothing is canceled |
| `POST /lessons/:id/move` | coach | Moves it to `start`, and returns it. A canceled lesson gets 409 `already_canceled`, and a move that can't be made gets 409 `cannot_move`, with the reason as its message |
| `GET /healthz` | anyone | Whether the service is up |

The two lists come in pages of 100: pass a reply's `next` as `?cursor=`. A refusal looks like `{"error": "not_offered", "message": "…"}`. A booking, a cancellation or a move that's sent again with the same `Idempotency-Key` header gets its first reply, for up to a day.

## What's proved, and what isn't

A day's *teachable time* is the most minutes of lessons that it could still sell. A start's *waste* is what the day would lose of that, beyond the lesson's own minutes. A day *keeps its old terms* if new ones would leave too little time between its lessons, or beside another day.

Proved of the planning, for all inputs:
- A day's lessons are always within its hours, with the break, and any trip, between them. That covers booking, canceling, moving, closing gaps and new terms. A day that kept its old terms goes by those.
- A lesson fits in one of a day's gaps just if it has room and isn't too near to book. The `from` and `until` that a gap shows still include the breaks and trips at its ends.
- The count of lessons of one length and place in a gap is exact: the day has room for that many there, and for no more.
- Teachable time is exact, for a gap and for a day. Some mix of the lengths that are sold, in either place, fills that many minutes, and none fills more.
- The offers are exactly the starts with room that waste the least, or only as much more as `releases` allows by then. The least wasteful come first. What each says it leaves and wastes is right, and a lesson that fits always has an offer. A day that isn't changed loses no offer until its opening time is too near to book.
- Closing gaps keeps every lesson, and changes only the starts of those whose cutoff hasn't passed, within their ranges. It brings two of the day's lessons closer only if that leaves the break and trip of the current terms, even on a day that kept older ones.
- No other such arrangement, with the lessons in the same order, has more teachable time, or as much with fewer or shorter moves. Nobody is moved unless that wins time.

Proved of booking and canceling a single lesson:
- A booking is refused just if its day isn't open, its length or shift isn't sold, its start isn't on offer, its shift's cutoff has passed, or it expects another price.
- A student who says what they expect to pay is booked at exactly that price, or nothing changes.
- The new lesson is the caller's, and has exactly the range, cutoff and price of the shift that was asked for. Without a shift, it's fixed and at full price.
- A cancellation is accepted just from the lesson's student or the coach, once, and until the lesson starts. It takes the lesson out of its day.
- When the coach cancels without asking to close gaps, every other lesson stays as it was. Any other cancellation closes that day's gaps, unless the day is too near another for the current break and trip.
- Looking up a lesson by its id shows a student nothing from anyone else's booking record, not even whether there is one.

Proved of moving a lesson by hand:
- The coach's move is accepted just if the lesson isn't canceled, and the start is the one that it has or meets the conditions under "Moving a lesson by hand". Finding its neighbors on other days is only tested.
- The lesson then starts just when the coach asked. Nothing else changes about it, or about any other lesson, booking or day.
- A refused move changes nothing.

Proved of a series:
- Its dates are just those that are covered, open and not skipped.
- Its offers are exactly the times that have room on every date, aren't too near to book, and either waste the least in total or are offered by every date. Their waste and their order are right. If some time has room on all of the dates and isn't too near, one is offered.
- It's booked only at a time that's on offer, with a length and a shift that every date can give. If no total is expected, and no other dates, such a booking is accepted.
- A student who says which dates they expect gets a lesson on each of those and on no other, or nothing changes.
- A booking adds one lesson of the caller's on each of its dates, at the chosen time, with the range, cutoff and price of that day's terms. It changes no other lesson or day. Their prices add up to the total, and to any total that was expected. A refused booking changes nothing.
- Each lesson is booked for the first moment at which the coach's clock shows the chosen time on its date, up to the year 9998.
- Stopping a series at a lesson, with `and_later`, cancels that one and each later one that still stands, and no other. It's accepted just if each of them could be canceled by itself. Other lessons move only on those days, and not at all if it's the coach who stops it without asking to close gaps.

Proved of setting hours:
- When several weeks' hours are accepted, each of those dates has them, and no other date and no lesson changes.
- The coach can shorten a day to any hours that hold its lessons and aren't over, whatever the terms have become. Times that the clocks skip, and dates after 9998-12-31, are refused before that.

Proved of the time zone:
- A new zone is refused just if the data has another and some day's hours aren't over. That changes nothing, and accepting it changes only the zone.

Proved of joining:
- No sign-up goes ahead unless the join code's check has passed in that request. While there's a code, only exactly that text passes.

Proved for every route. All but the last are also checked whenever a change is saved:
- A lesson moves only within its range and by its cutoff, and nothing else about it changes.
- A move takes nothing from the break and trip that the current terms require between a day's lessons.
- A lesson enters a day only with a new booking, and stays there until that booking is canceled, and no longer.
- A new lesson's range, cutoff and price are ones that its day's terms give.
- A booking belongs to the student who made it, its price never changes, and only they or the coach cancel it.
- Only the coach sets terms and hours.
- The data's time zone is never forgotten, and is replaced only once every day's hours are over.
- A new lesson's start had room and wasn't too near to book. Unless it's in a series, its day offered it.

Where the proofs stop:
- They trust sign-in, the machine's clock, the time zone's rules and the store. The rules for every route are about changes, so they don't go back over rows that were saved earlier.
- Where they say that a request is accepted, the store may still refuse to save it, as when the disk is full or a student has made 10,000 bookings.
- They don't rule out a panic, which fails its request and saves nothing.
- Their breaks and trips are those between the lessons of one day, except for a move by hand.
- They begin after a request has been read, and end before its reply is written.

Only checked at every change, which is refused if it fails:
- Days leave time for a break and a trip between them, by those days' own terms. If both kept old terms, a booking can leave less than the current ones require.
- No move, by hand or in closing gaps, takes from the break and trip that the current terms require beside another day's lesson.
- A student makes at most 10,000 bookings.
- No lesson joins a series that's already booked, so a series is one student's. The proof of when stopping is accepted relies on this.

Only tested:
- That each route passes on what was asked, and shows what was worked out. Generated plays compare the replies with a slow, plain model, while the terms and hours change.
- Which refusal comes first, when a booking, a move, a sign-up or several weeks' hours have more than one.
- That only the coach can move a lesson by hand, and the reason that's given for a refused move.
- The `full` dates, price and discounts that are shown with a series' offers, and that a series is accepted at the right expected total.
- That a cancellation with a body or a name that it doesn't know is refused.
- That stopping a series closes each day's gaps as a single cancellation would.
- That a refusal partway through setting hours or stopping a series saves nothing. The store sees to that.
- Which days take new terms, which other hours are refused, which days are too near another to close gaps, and the last date.
- That a day's hours are read, and all times are shown, by the coach's clock. Also that a series treats a time as missing from a date only if the clocks skip it, which the proofs of its offers take for granted.
- That lists, offers, and refused bookings and cancellations don't show who has a lesson, or what they allowed and paid. Students can tell that a time is taken, and that a lesson has moved.
- Which zone a start asks for, and that the service then runs in the one that's remembered.
- Reading the join code from its setting and from a request, and that no reply or log line shows it.
- Changing a password, and that it ends the account's sessions.
- Blocking and unblocking, and that a blocked student books nothing, even by a request that was under way.
- Behavior under races, crashes and disk faults.

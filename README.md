# Chess Lessons Without Gaps

This is a JSON service that books one chess coach's lessons so that the rest of each day stays sellable.

A day's *teachable time* is the most minutes of lessons that it could still sell, allowing for breaks and for trips between home and the club. A start's *waste* is what the day would lose of that, beyond the lesson's own minutes. Students are offered the least wasteful starts, and more as the day nears.

A student may allow a small shift in return for a discount. After a student cancels, the service uses those shifts to win back teachable time, and the coach can use them by hand. A regular student can book one time for a whole term.

## Booking a first lesson

Build the service with `stet build`, and start it. This makes the coach's account, and lets students join if they have the code:

    COACH_NAME=coach COACH_PASSWORD='a long password' JOIN_CODE=knight-to-f3-club TIME_ZONE=Europe/Berlin tmp/main

In another shell, the coach sets the terms and opens a day:

```sh
api=http://127.0.0.1:8080
day=$(date -d '+14 days' +%F)
token() { sed 's/.*"token":"\([^"]*\)".*/Authorization: Bearer \1/'; }
coach=$(curl -s $api/login --json '{"name": "coach", "password": "a long password"}' | token)

curl -s -X PUT $api/terms -H "$coach" --json '{
  "lessons": [{"minutes": 60, "price_cents": 5000}, {"minutes": 90, "price_cents": 7000}],
  "break_minutes": 10,
  "trip_minutes": 30,
  "lead_hours": 2,
  "releases": [{"hours_before": 72, "extra_waste_minutes": 30},
               {"hours_before": 24, "extra_waste_minutes": 1440}],
  "shifts": [{"minutes": 15, "discount_percent": 5}, {"minutes": 30, "discount_percent": 10}],
  "notice_hours": 24
}'
curl -s -X PUT $api/days/$day -H "$coach" --json '{"opens": "09:00", "closes": "11:40"}'
```

Ann joins with the code. She is offered 09:00 and 10:40, the only starts that leave room for a 90-minute lesson, and books the first:

```sh
ann=$(curl -s $api/join --json '{"name": "ann", "password": "another password", "code": "knight-to-f3-club"}' | token)
offers=$(curl -s "$api/days/$day/offers?minutes=60&place=home" -H "$ann")
echo "$offers"
start=$(echo "$offers" | grep -o '"start":"[^"]*"' | head -1)
curl -s $api/days/$day/lessons -H "$ann" --json '{'"$start"', "minutes": 60, "place": "home", "shift_minutes": 30, "price_cents": 4500}'
curl -s $api/days/$day -H "$coach"
```

## Moving a lesson by hand

Ann allowed 30 minutes either way, so the coach can move her lesson to 09:20:

```sh
lesson=$(curl -s $api/lessons -H "$ann" | grep -o '"id":"[^"]*"' | head -1 | cut -d '"' -f 4)
curl -s $api/lessons/$lesson/move -H "$coach" --json '{'"$(echo "$start" | sed s/T09:00/T09:20/)"'}'
```

The new start is a multiple of 5 minutes, in the range that the student allowed, and the lesson's cutoff mustn't have passed. The lesson has to lie within its day's hours, with the break and any trip beside its neighbors, and lessons keep their order. It comes closer to a neighbor only if that leaves the break and any trip of the current terms, even if its day kept older ones, or the neighbor is across midnight. Moving two lessons apart is allowed, even if they're still too close for those.

The start needn't be on offer, and `lead_hours` doesn't apply. No gaps are closed, and the rest of a series stays put. Asking for the start that a lesson already has changes nothing, and gets 200 even without a shift.

## Weekly lessons

The coach opens a 12-week term, one weekday at a time. Ann is going to miss its third week. She's offered the times that have room on the other eleven dates, and books 09:00 for them all:

```sh
first=$(date -d '+21 days' +%F)
away=$(date -d '+35 days' +%F)
curl -s -X PUT $api/weeks/$first -H "$coach" --json '{"weeks": 12, "opens": "09:00", "closes": "11:40"}'
curl -s "$api/weeks/$first/offers?weeks=12&minutes=60&place=home&skip=$away" -H "$ann"
series=$(curl -s $api/weeks/$first/lessons -H "$ann" --json '{"weeks": 12, "skip": ["'$away'"],
  "time": "09:00", "minutes": 60, "place": "home", "shift_minutes": 30, "price_cents": 49500}')
echo "$series"
```

Each is then an ordinary lesson, which moves or is canceled by itself. To stop coming, she cancels the ninth and all that follow it:

```sh
ninth=$(echo "$series" | grep -o '"id":"[^"]*"' | sed -n 9p | cut -d '"' -f 4)
curl -s -X POST "$api/lessons/$ninth/cancel?and_later=true" -H "$ann"
```

`weeks` is 1 to 52, and covers that many dates, seven days apart. A series leaves out those that aren't open, and those in `skip`. Skipping a date that isn't covered gets 400, and a series with no dates gets 404.

The coach may open or close a date after a student has seen the offers. So send the offers' `dates` back with the booking. Unless they're just the series' dates, ignoring order and repeats, it gets 409 `dates_changed` and books nothing. That comes after every other refusal but `price_changed`. A `dates` of null is ignored.

Times are those of the coach's clock, summer and winter. One that the clocks skip on any date has no room, and one that they repeat means the first. A time has to have room on every date, and not be too near to book. It's offered if no such time wastes less in total, or if every date offers it by itself. So a series may take a start that its day alone wouldn't offer yet.

## The terms

Lengths, breaks, trips, shifts and opening hours are multiples of 5 minutes.

| Field | Meaning |
|-|-|
| `lessons` | Up to 24 lengths, of 15 to 480 minutes, and their prices |
| `break_minutes` | The rest between any two lessons, up to 240 |
| `trip_minutes` | Added to the break when the place changes, up to 240 |
| `lead_hours` | How long before its start a lesson has to be booked |
| `releases` | Once a day opens in under `hours_before`, it also offers starts that waste up to `extra_waste_minutes` more than the best |
| `shifts` | How far a student may let a lesson move either way, up to 60 minutes, and the discount for it |
| `notice_hours` | A lesson's cutoff is this long before the earliest start that its student allowed |

New terms apply from today, and never change a booked lesson's price, range or cutoff. A day *keeps its old terms* if the new ones would leave too little time between its lessons, or beside another day. It goes on with all of them, prices included, even once it's empty, until the coach sets the terms or its hours again and the new terms fit. Meanwhile it can be shortened, but not lengthened, and a booking on it can leave less than the current break and trip.

## Looking after the service

| Setting | Meaning |
|-|-|
| `COACH_NAME`, `COACH_PASSWORD` | The coach's account, which is made the first time that the service starts with that name |
| `JOIN_CODE` | What a student needs in order to join. With fewer than 12 characters, the service won't start |
| `TIME_ZONE` | The coach's time zone. If it's unset, the data's own is used, which for new data is UTC |
| `HOST`, `PORT` | Where the service listens, by default 127.0.0.1 and 8080 |
| `DATA` | The folder for its data, by default `data` |
| `DATA_THERE` | If it's 1, the service refuses to start without its data. Set it after the first start, or a mistyped `DATA` starts an empty calendar |

**Back up the data folder,** especially before an upgrade, since an older version may then refuse the data. One way is to stop the service and copy the folder. `GET /healthz` says that the service is up, but not whether anything can be saved.

**Choose a join code that's hard to guess,** since wrong tries aren't limited. Without a code, anyone who can reach the service may join, and one stranger could book every open hour for free. Even with one, someone who has it can use a name that looks like a student's.

**To stop a student from booking,** send their `name` to `POST /students/block`. Change `JOIN_CODE` too, and restart, or they can join again under another name. Their lessons stay until you cancel them.

**Change the coach's password by `POST /password`,** since `COACH_PASSWORD` is ignored once the account exists. Starting with a new `COACH_NAME` makes a second coach, with `COACH_PASSWORD`, and the first stays. That's the only way back in after a forgotten password.

**The data remembers its time zone.** While any day's hours aren't over, another zone's name stops the service from starting, with a message that names both. Otherwise the new zone replaces the old. Data from a version that didn't remember its zone takes the first `TIME_ZONE` that it's given, and runs in UTC until then, so give it the right one when you upgrade.

## Routes

| Route | Who | What |
|-|-|-|
| `POST /join`, `POST /login` | anyone | Takes `name` and `password`, and returns a bearer `token`. While `JOIN_CODE` is set, joining needs it as `code`, or gets 403 `bad_code` |
| `POST /logout` | signed in | Ends the session |
| `POST /password` | signed in | Takes `old_password` and `new_password`, ends all of the account's sessions, and returns a new `token`. A wrong old one gets 403 `bad_password`, and a new one that joining would refuse gets 400 `bad_password` |
| `POST /students/block` | coach | Takes a student's `name`, matched as at login, and ends their sessions. Logging in with their right password then gets 403 `shut_out`, and their name stays taken. Returns their `name` and `blocked`, also when repeated. A name that's no student's gets 404 |
| `POST /students/unblock` | coach | Takes and returns the same, and lets them log in again |
| `GET /terms` | signed in | The current terms |
| `PUT /terms` | coach | Sets them, and lists the `days_keeping_old_terms` |
| `GET /days` | signed in | The open days from today, with their hours and terms |
| `PUT /days/:date` | coach | Opens a day, or changes its hours. The last date is 9998-12-31, and a later one gets 400 `bad_hours` |
| `DELETE /days/:date` | coach | Closes a day that has no lessons |
| `GET /days/:date` | coach | Its lessons, and each gap's teachable time and count of lessons that fit. A gap's `from` and `until` include the breaks and trips at its ends |
| `GET /days/:date/offers?minutes=&place=` | signed in | The starts on offer, least wasteful first. The place is `home` or `club` |
| `POST /days/:date/lessons` | signed in | Books `start`, `minutes` and `place`, with an optional `shift_minutes`. If it has `price_cents`, the price expected after any discount, any other price gets 409 `price_changed` |
| `PUT /weeks/:date` | coach | Sets `opens` and `closes` for `weeks` dates, and returns the `days`. If any is refused, none changes, and the refusal is the earliest one's, with that date in its message |
| `GET /weeks/:date/offers?weeks=&minutes=&place=` | signed in | A series' `dates`, those that are `full`, its total `price_cents` and its `offers`, least wasteful and then earliest first. Each has a `time`, its total `wasted_minutes`, and the `discounts` that every date can give. An optional `skip` has dates separated by commas |
| `POST /weeks/:date/lessons` | signed in | Books `weeks`, `time`, `minutes` and `place`, with an optional `skip` list, `shift_minutes`, expected `dates` and expected total `price_cents`. Returns the `series` id, the total and the `lessons`. Its refusals are a single booking's or 409 `dates_changed`, and refuse it all |
| `GET /lessons` | signed in | The caller's lessons by date, from today or from `?from=DATE` |
| `GET /lessons/:id` | its student, coach | The lesson as it stands now. Its `series` is null if it was booked singly |
| `POST /lessons/:id/cancel` | its student, coach | Cancels it, until it starts. A student's cancellation closes the day's gaps, and the coach's does only with `?close_gaps=true`. With `?and_later=true`, the later lessons of its series that still stand are canceled too, in the same way. For either, any value but `true` or `false` gets 400. So does any other name in the query, or any body but `{}`, and nothing is canceled |
| `POST /lessons/:id/move` | coach | Moves it to `start`, and returns it. A canceled lesson gets 409 `already_canceled`, and a move that can't be made gets 409 `cannot_move`, with the reason as its message |
| `GET /healthz` | anyone | Says that the service is up |

The two lists come in pages of 100: pass a reply's `next` as `?cursor=`. A refusal looks like `{"error": "not_offered", "message": "…"}`. A booking, a cancellation or a move that's sent again with the same `Idempotency-Key` header gets its first reply, for up to a day.

Only a cancellation refuses unknown names in its query, and the other routes ignore what they don't read. In particular, a series' booking takes `skip` in its body, and skips nothing if it's in the query.

## What's proved, and what's only tested

These are proved for all inputs:
- **Breaks.** A day's lessons always lie within its hours, with that day's break and any trip between them. No move takes from the break and trip that the current terms require within a day.
- **Counts.** A gap's count of lessons that fit is exact, and so is the teachable time of a gap and of a day.
- **Offers.** The offers for a lesson or a series are exactly those described above, least wasteful first, and there's always one while something has room and isn't too near to book. Nothing else can be booked.
- **Booking.** A new lesson is its student's, with the range, cutoff and price of the shift that they chose, and those never change. A series gets one lesson on each of its dates, at the chosen time. A student who says what price or dates they expect gets exactly those, and a refused booking changes nothing.
- **Canceling.** Only a lesson's student or the coach can cancel it, and they can until it starts. A lesson stays in its day unless it's canceled. Stopping a series cancels that lesson and the series' later ones, and no other. The coach's cancellation moves nobody unless they ask.
- **Moving.** A lesson moves only within its range and by its cutoff. Closing gaps keeps the lessons in order and wins the most teachable time that it can, with the fewest moves and then the shortest. Given the nearest lessons of other days, a move by hand of a lesson that isn't canceled is accepted just under the conditions above, and changes only that start.
- **Access.** Only the coach sets terms and hours. Nobody signs up without passing the join code's check. Looking up a lesson shows a student nothing of anyone else's booking.
- **The time zone.** The data never forgets its zone, and replaces it only once every day's hours are over.

The proofs trust sign-in, the machine's clock, the time zone's rules and the store. They begin after a request has been read and end before its reply is written, and they don't go back over data that was saved earlier. A request that they accept can still fail and save nothing, as on a full disk or after a panic.

These aren't proved, but every change is checked, and refused if it breaks one:
- Days' hours leave a break and a trip between them, by those days' own terms.
- No move takes from the current break and trip beside another day's lesson.
- A student makes at most 10,000 bookings, and no lesson joins a series that's already booked.

These are only tested:
- Each route passes on what was asked and shows what was worked out, including discounts, `full` dates and times by the coach's clock. Generated plays compare the replies with a slow, plain model.
- The right refusal comes first, only the coach moves a lesson by hand, and a cancellation refuses what it can't read.
- The right days take new terms, the right hours are refused, and the right days are found too near another for their gaps to be closed. The nearest lessons of other days are found.
- A series treats a time as missing from a date only if the clocks skip it, and stopping one closes gaps as single cancellations would.
- Lists, offers and refusals don't show who has a lesson, or what they allowed and paid. Students can tell that a time is taken, and that a lesson has moved.
- The settings are read as described, and the join code never appears in a reply or the log. A new password ends the account's sessions, and a blocked student books nothing.
- A change is saved whole or not at all, even under races, crashes and disk faults.

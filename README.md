# Chess Lessons Without Gaps

A JSON service that books one chess coach's lessons so that the rest of each day stays sellable.

For every start that has room, it works out how many minutes of lessons the day could still hold, allowing for breaks and for trips between home and the club. Students are offered the least wasteful starts, and more as the day nears. A student may allow a small shift in return for a discount. After a cancellation, the service uses those shifts to win back as much teachable time as it can.

## Running it

Build it with `stet build`, and start it:

    COACH_NAME=coach COACH_PASSWORD='a long password' TIME_ZONE=Europe/Berlin tmp/main

The first two settings make the coach's account at the first start. `TIME_ZONE` defaults to UTC, `HOST` to 127.0.0.1, `PORT` to 8080, and `DATA`, the folder for its data, to `data`.

The coach sets the terms, and opens a day:

```sh
api=http://127.0.0.1:8080
day=$(date -d '+14 days' +%F)
token() { sed 's/.*"token":"\([^"]*\)".*/Authorization: Bearer \1/'; }
coach=$(curl -s $api/login --json '{"name": "coach", "password": "a long password"}' | token)

curl -s -X PUT $api/terms -H "$coach" --json '{
  "lessons": [{"minutes": 60, "price_cents": 5000}, {"minutes": 90, "price_cents": 7000}],
  "break_minutes": 10,
  "trip_minutes": 30,
  "lead_hours": 2,
  "releases": [{"hours_before": 72, "extra_waste_minutes": 30},
               {"hours_before": 24, "extra_waste_minutes": 1440}],
  "shifts": [{"minutes": 15, "discount_percent": 5}, {"minutes": 30, "discount_percent": 10}],
  "notice_hours": 24
}'
curl -s -X PUT $api/days/$day -H "$coach" --json '{"opens": "09:00", "closes": "11:40"}'
```

A student is offered 09:00 and 10:40, the only starts that leave room for a 90-minute lesson, and books the first:

```sh
ann=$(curl -s $api/join --json '{"name": "ann", "password": "another password"}' | token)
offers=$(curl -s "$api/days/$day/offers?minutes=60&place=home" -H "$ann")
echo "$offers"
start=$(echo "$offers" | grep -o '"start":"[^"]*"' | head -1)
curl -s $api/days/$day/lessons -H "$ann" --json '{'"$start"', "minutes": 60, "place": "home", "shift_minutes": 30}'
curl -s $api/days/$day -H "$coach"
```

## The terms

Lengths, breaks, trips, shifts and opening hours are multiples of 5 minutes.

| Field | Meaning |
|-|-|
| `lessons` | Up to 24 lengths, of 15 to 480 minutes, and their prices |
| `break_minutes` | The rest between any two lessons, up to 240 |
| `trip_minutes` | Added to the break when the place changes, up to 240 |
| `lead_hours` | How long before its start a lesson has to be booked |
| `releases` | Once a day opens in under `hours_before`, it also offers starts that waste up to `extra_waste_minutes` more than the best |
| `shifts` | How far a student may let a lesson move either way, up to 60 minutes, and the discount for it |
| `notice_hours` | A lesson's cutoff is this long before the earliest start that its student allowed |

## Routes

| Route | Who | What |
|-|-|-|
| `POST /join`, `POST /login` | anyone | Takes `name` and `password`, and returns a bearer `token` |
| `POST /logout` | signed in | Ends the session |
| `GET /terms` | signed in | The current terms |
| `PUT /terms` | coach | Sets them, and lists the `days_keeping_old_terms` |
| `GET /days` | signed in | The open days from today, with their hours and terms |
| `PUT /days/:date` | coach | Opens a day, or changes its hours |
| `DELETE /days/:date` | coach | Closes a day that has no lessons |
| `GET /days/:date` | coach | Its lessons, and each gap's teachable time and count of lessons that fit |
| `GET /days/:date/offers?minutes=&place=` | signed in | The starts on offer, least wasteful first. The place is `home` or `club` |
| `POST /days/:date/lessons` | signed in | Books `start`, `minutes` and `place`, with an optional `shift_minutes` |
| `GET /lessons` | signed in | The caller's lessons by date, from today or from `?from=DATE` |
| `GET /lessons/:id` | its student, coach | The lesson as it stands now |
| `POST /lessons/:id/cancel` | its student, coach | Cancels it, and closes the day's gaps |
| `GET /healthz` | anyone | Whether the service is up |

The two lists come in pages of 100: pass a reply's `next` as `?cursor=`. A refusal looks like `{"error": "not_offered", "message": "…"}`. A booking or a cancellation that's sent again with the same `Idempotency-Key` header gets its first reply.

## What's proved, and what isn't

Proved for all inputs:
- A day's lessons are always within its hours, with the break, and any trip, between them. That covers booking, canceling, closing gaps and new terms.
- Closing gaps keeps every lesson, and changes only the starts of those whose cutoff hasn't passed, within their ranges.
- A lesson's range is its booked start plus or minus the shift, and its cutoff leaves the full notice before every start in that range. The discounted price is right to the cent. Passing the student's choice to those calculations is only tested.
- The count of lessons of one length and place that fit in a gap is exact: that many fit, and no layout fits more. Splitting a day into its gaps is only tested.
- Given each start's waste, the offers are exactly those within the released allowance of the best, least wasteful first. The allowance never shrinks as the day nears. Working out how near the day is, and each waste, is only tested.
- A stored booking is opened only for its student or the coach. This trusts sign-in.

Checked at every change, which is refused if it fails:
- Whichever route acts, a lesson moves only within its range and by its cutoff.
- Only the coach sets terms and hours, and days leave time for a break and a trip between them.
- A booking's price never changes, and only its student or the coach cancels it.

Only tested:
- Teachable time, each start's waste, and that closing gaps finds the best arrangement. These are compared with a slow, exhaustive model.
- That only offered starts can be booked, time zones, the JSON replies, and behavior under races, crashes and disk faults.

#!/usr/bin/env python3
# Runs the built server on its largest term: 52 of the longest days, filled with as many series as
# fit, each with the widest shift. Then stops one, so that every day's lessons all move at once.
import datetime
from largest_setup import call, coach_and_student, kill_and_restart

DATES = [str(datetime.date.today() + datetime.timedelta(days=30, weeks=i)) for i in range(52)]
WEEKS = f"/weeks/{DATES[0]}"
OFFERS = f"{WEEKS}/offers?weeks=52&minutes=15&place=home"
HOURS = {"weeks": 52, "opens": "00:00", "closes": "23:55"}


def book(token, minute):
    clock = f"{minute // 60:02}:{minute % 60:02}"
    series = {"weeks": 52, "time": clock, "minutes": 15, "place": "home", "shift_minutes": 60}
    series["price_cents"] = 52 * 880_000_000
    series["dates"] = DATES[::-1] * 88  # As many repeats as a request has room for.
    return call(token, "POST", f"{WEEKS}/lessons", series, key=clock)


with coach_and_student() as (coach, ann):
    assert [day["date"] for day in call(coach, "PUT", WEEKS, HOURS)["days"]] == DATES
    offers = call(ann, "GET", OFFERS)["offers"]
    assert len(offers) == 285 and all(len(offer["discounts"]) == 12 for offer in offers)

    # This leaves 10 minutes at the start of each day, which are too few to sell.
    booked = [book(ann, minute) for minute in range(10, 1435, 15)]
    assert [lesson["date"] for lesson in booked[-1]["lessons"]] == DATES
    assert book(ann, 10) == booked[0], "a repeat got another reply"
    assert call(ann, "GET", OFFERS)["full"] == DATES
    assert call(ann, "GET", f"{OFFERS}&skip={','.join(DATES[1:])}")["full"] == DATES[:1]
    call(coach, "PUT", WEEKS, HOURS)

    # Winning them back means moving every earlier lesson.
    call(ann, "POST", f"/lessons/{booked[-1]['lessons'][0]['id']}/cancel?and_later=true")
    days = [call(coach, "GET", f"/days/{date}") for date in DATES]
    for day in days:
        assert len(day["lessons"]) == 94 and day["teachable_minutes"] == 25 and len(day["gaps"]) == 1
        assert all(lesson["start"] != lesson["shift"]["booked_start"] for lesson in day["lessons"])

    kill_and_restart()
    assert [call(coach, "GET", f"/days/{date}") for date in DATES] == days, "a restart changed a day"

    # The more room the other lessons have, the more arrangements there are to compare.
    for series in booked[:-1:2]:
        call(ann, "POST", f"/lessons/{series['lessons'][0]['id']}/cancel?and_later=true")
    assert all(len(call(coach, "GET", f"/days/{date}")["lessons"]) == 47 for date in DATES)

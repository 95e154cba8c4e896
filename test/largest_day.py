#!/usr/bin/env python3
# Runs the built server on its hardest input: the longest day, the most lengths of lesson, and as
# many lessons as fit, each with the widest shift. Then checks that a kill loses none of them.
import datetime
from largest_setup import TERMS, call, coach_and_student, kill_and_restart

DATE = datetime.date.today() + datetime.timedelta(days=30)
DAY = f"/days/{DATE}"


def book(token, minute):
    start_time = f"{DATE}T{minute // 60:02}:{minute % 60:02}:00Z"
    lesson = {"start": start_time, "minutes": 15, "place": "home", "shift_minutes": 60}
    lesson["price_cents"] = 880_000_000
    return call(token, "POST", f"{DAY}/lessons", lesson)["id"]


with coach_and_student() as (coach, ann):
    call(coach, "PUT", DAY, {"opens": "00:00", "closes": "23:55"})
    assert len(call(ann, "GET", f"{DAY}/offers?minutes=15&place=home")["offers"]) == 285

    # This leaves 10 minutes at the start of the day, which are too few to sell.
    ids = [book(ann, minute) for minute in range(10, 1435, 15)]
    assert len(ids) == 95 and call(coach, "GET", DAY)["teachable_minutes"] == 0

    # Winning them back means moving every earlier lesson.
    call(ann, "POST", f"/lessons/{ids[-1]}/cancel")
    day = call(coach, "GET", DAY)
    assert day["teachable_minutes"] == 25 and len(day["gaps"]) == 1, day["gaps"]
    assert all(lesson["start"] != lesson["shift"]["booked_start"] for lesson in day["lessons"])
    assert call(coach, "PUT", "/terms", TERMS)["days_keeping_old_terms"] == []
    assert len(call(ann, "GET", "/lessons")["lessons"]) == 95

    kill_and_restart()
    assert call(coach, "GET", DAY) == day, "the day changed in a restart"

    # The coach's cancellation moves nobody, until they ask.
    call(coach, "POST", f"/lessons/{ids[1]}/cancel")
    unmoved = [lesson for lesson in day["lessons"] if lesson["id"] != ids[1]]
    assert call(coach, "GET", DAY)["lessons"] == unmoved
    call(coach, "POST", f"/lessons/{ids[-3]}/cancel?close_gaps=true")
    assert call(coach, "GET", DAY)["teachable_minutes"] == 55

    # The coach moves all but the first lesson up by hand, into the time that's free after that one.
    before = call(coach, "GET", DAY)["lessons"]
    for at, lesson in enumerate(before[1:], 1):
        earlier = datetime.datetime.fromisoformat(lesson["start"]) - datetime.timedelta(minutes=5)
        moved = call(coach, "POST", f"/lessons/{lesson['id']}/move", {"start": earlier.isoformat()})
        assert moved == lesson | {"start": earlier.isoformat()}, moved
        before[at] = moved
    assert call(coach, "GET", DAY)["lessons"] == before

// Plays generated bookings and cancellations against the real server. After each, it checks what
// the API shows against what each student asked for.
import json { Json }
import random
import time
import server/scenarios { TestClient, kill, move_clock, start }
import ./scenes {
  book_lesson, cancel_lesson, coach_with_day, now, sign_up, skip_to, the_day, with_server,
}

data Listed is Json { id: Text, start: Moment, minutes: Int, place: Text }

// What a student asked for, and where their lesson last stood.
data Promise { booked: Moment, shift: Duration, start: Moment }

// The usual terms.
const rest = 10m
const trip = 30m
const notice = 12h

fn book_any(student: TestClient, edit rng: random.Rng, edit promises: Map<Text, Promise>) {
  place = if rng.below(4) == 0 { "club" } else { "home" }
  offers = student.get("{the_day}/offers?minutes=60&place={place}")
  if offers.int_at("offers.size") == 0 { return }
  offer = "offers.{rng.below(offers.int_at("offers.size"))}"
  choice = rng.below(offers.int_at("{offer}.discounts.size") + 1)
  shift: Int? = if choice == 0 {
    none
  } else {
    offers.int_at("{offer}.discounts.{choice - 1}.shift_minutes")
  }

  offered = offers.text_at("{offer}.start")
  booked = time.parse(offered) else panic("that's a timestamp")
  id = book_lesson(student, offered, place, shift: shift).text_at("id")
  promises[id] = Promise { booked, shift: 1m * (shift else 0), start: booked }
}

fn check_day(coach: TestClient, edit promises: Map<Text, Promise>, may_move: Bool, at: Moment) {
  lessons = json.decode<List<Listed>>(coach.get(the_day).json_at("lessons"))
  expect lessons.size == promises.size
  for i, lesson in lessons {
    edit promise = promises.get(lesson.id) else panic("somebody booked it")
    if lesson.start != promise.start {
      expect may_move and at + notice <= min(lesson.start, promise.start)
      expect promise.booked - promise.shift <= lesson.start <= promise.booked + promise.shift
      promise.start = lesson.start
    }

    if lessons.get(i + 1) is some(next) {
      needed = if next.place == lesson.place { rest } else { rest + trip }
      expect next.start - (lesson.start + 1m * lesson.minutes) >= needed
    }
  }
}

test "every lesson keeps its range, its notice and its break" (seed: u32) with scenarios {
  set_time_limit(120s)
  with_server(() => {
    (coach, ann) = (coach_with_day(), sign_up("ann"))
    var rng = random.new(seed), promises = Map<Text, Promise>()

    // The day's cutoffs begin to pass at 20:30. All 30 steps together end before it opens.
    skip_to("2027-03-14T19:00:00+01:00")
    for _ in 0..30 {
      (action, at) = (rng.below(10), now())
      is_cancellation = action < 3 and promises.size > 0
      if is_cancellation {
        id = promises.keys()[rng.below(promises.size)]
        expect cancel_lesson(ann, id).status() == 200
        _ = promises.swap_remove(id)
      } else if action == 9 {
        kill()
        start([])
      } else {
        book_any(ann, edit rng, edit promises)
      }

      check_day(coach, edit promises, is_cancellation, at)
      move_clock(1m * rng.below(25))
    }
  })
}

// Which moves a day allows, with no server. move_routes.tests makes moves on the real one.
import ./gaps { Place }
import ./leeway { Leeway }
import ./samples { at, day_with, sample_terms, slot }

// Any of the day's hours will do, and more, until minute 0.
const wide = Leeway { earliest: at(8), latest: at(18), cutoff: 0 }

fn obstacle(
  day: Day,
  id: Str,
  start: Minute,
  now: Minute = 0,
  current: Terms = sample_terms,
  around: Around = Around {},
) -> Obstacle? {
  moved = move_lesson(day, around, current, id, start, now) catch found { return found }
  expect moved.lesson(id)?.slot.start == start
  none
}

test "a move changes only that lesson's start" {
  day = day_with([slot(at(10)), slot(at(12), 90, :club), slot(at(15))], leeway: wide)
  expect move_lesson(day, Around {}, sample_terms, "1", at(12, 30), 0)
    == day_with([slot(at(10)), slot(at(12, 30), 90, :club), slot(at(15))], leeway: wide)
}

test "a lesson moves only within its range, and by its cutoff" {
  narrow = Leeway { earliest: at(11, 45), latest: at(12, 15), cutoff: 0 }
  day = day_with([slot(at(12))], leeway: narrow)
  expect obstacle(day, "0", each(at(11, 45), at(12, 15))) is none
  expect obstacle(day, "0", each(at(11, 40), at(12, 20))) == :out_of_range
  expect obstacle(day, "0", at(12, 5), now: 1) == :past_cutoff
  expect obstacle(day_with([slot(at(12))]), "0", at(12, 5)) == :no_shift
}

test "any lesson may stay where it is, at any time" {
  day = day_with([slot(at(12))], leeway: each(some(wide), none))
  expect move_lesson(day, Around {}, sample_terms, "0", at(12), each(0, at(13))) == day
}

test "a lesson stays within its day's hours" {
  day = day_with([slot(at(12))], leeway: wide)
  expect obstacle(day, "0", each(at(9), at(16))) is none
  expect obstacle(day, "0", each(at(8, 55), at(16, 5))) == :out_of_hours
}

// The lessons beside it are at home, from 10:30 to 11:30 and from 14:30 to 15:30.
fn obstacle_between(start: Minute, place: Place) -> Obstacle? {
  slots = [slot(at(10, 30)), slot(at(12, 30), 60, place), slot(at(14, 30))]
  obstacle(day_with(slots, leeway: wide), "1", start)
}

test obstacle_between {
  at(9), :home      => :out_of_order
  at(10, 30), :home => :too_close
  at(11, 35), :home => :too_close
  at(11, 40), :home => none
  at(12, 5), :club  => :too_close
  at(12, 10), :club => none
  at(12, 50), :club => none
  at(12, 55), :club => :too_close
  at(13, 20), :home => none
  at(13, 25), :home => :too_close
  at(16), :home     => :out_of_order
}

test "a move takes nothing from a break that has been lengthened since, but may add to it" {
  current = Terms { ..sample_terms, break_minutes: 30 }
  day = day_with([slot(at(10)), slot(at(11, 20)), slot(at(13))], leeway: wide)
  expect obstacle(day, "1", each(at(11, 25), at(11, 30)), current: current) is none
  expect obstacle(day, "1", each(at(11, 15), at(11, 35)), current: current)
    == :too_close_for_new_terms
}

test "a day's own break holds, even if the current one is shorter" {
  current = Terms { ..sample_terms, break_minutes: 0 }
  day = day_with([slot(at(10)), slot(at(12))], leeway: wide)
  expect obstacle(day, "1", at(11, 5), current: current) == :too_close
}

test "the first and last lessons keep the current break and trip beside other days' lessons" {
  current = Terms { ..sample_terms, trip_minutes: 120 }
  around = Around { previous: slot(at(6, 30), 60, :club), next: slot(at(18), 60, :club) }
  day = day_with([slot(at(10)), slot(at(14))], leeway: wide)
  (id, allowed, refused) = each(("0", at(9, 40), at(9, 35)), ("1", at(14, 50), at(14, 55)))
  expect obstacle(day, id, allowed, current: current, around: around) is none
  expect obstacle(day, id, refused, current: current, around: around) == :too_close_for_new_terms
}

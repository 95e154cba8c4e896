// Changes to the coach's calendar.
import error
import time { Date, TimeOfDay }
import zone { Zone }
import ./day { Day, Lesson, is_workable }
import ./local_time { minute_at }
import ./minutes { Minute }
import ./neighbors { hours_leave_break }
import ./state { State }
import ./terms { Length, Product, Shift, ShiftMinutes, Terms }
import ./weeks { Week, are_in_order }

pub fn find_day(state: State, date: Date) -> Day {
  state.days.get(date) else fail error.not_found("the coach isn't teaching that day")
}

// A series leaves out the dates that aren't open.
pub fn find_weeks(state: State, dates: [Date]) -> List<Week> {
  claim succeeds == not open_weeks(state, dates).is_empty()
  claim if succeeds { result == open_weeks(state, dates) }

  var weeks = List<Week>()
  for done, date in dates {
    invariant weeks == open_weeks(state, dates[..done])

    if state.days.get(date) is some(day) { weeks.push(Week { date, day }) }
  }

  if weeks.is_empty() {
    fail error.not_found("the coach isn't teaching on any of those dates")
  }

  weeks
}

pub fn find_product(day: Day, minutes: Length) -> Product {
  day.terms.lessons.first_where(product => product.minutes == minutes)
    else fail error.bad_request("there are no lessons of that length", code: "no_such_length")
}

pub fn find_shift(day: Day, minutes: ShiftMinutes) -> Shift {
  day.terms.shifts.first_where(shift => shift.minutes == minutes)
    else fail error.bad_request("there's no shift of that size", code: "no_such_shift")
}

// Applies new terms to today and the days after it. Returns the dates that have to keep their old
// terms, since the new ones would leave too little time between lessons or beside another day.
pub fn set_terms(edit state: State, terms: Terms, today: Date) -> List<Date> {
  claim state.terms == terms and identical(state.bookings, (old state).bookings)
  claim every date: Date { has_same_lessons(state, old state, date) }

  state.terms = terms
  var kept = List<Date>()
  for (date, was) in state.days.all().from(today).to_list() {
    if Day.of(terms, was.opens, was.closes, was.lessons) is some(day)
        and hours_leave_break(state, date, day, terms) {
      state.days.put(date, day)
    } else {
      kept.push(date)
    }
  }

  kept
}

// Opens a day under the current terms, or changes its hours and keeps its lessons. A day that
// the current terms don't fit keeps its own, and can only be shortened.
pub fn set_hours(edit state: State, date: Date, opens: Minute, closes: Minute, now: Minute) {
  // The coach can always take time off sale at either end of a day, if no lesson is in it.
  claim if (old state).terms is not none
      and (old state).days.row(date) is some(was)
      and was.opens <= opens
      and now <= closes <= was.closes
      and is_workable(was.terms, opens, closes, was.lessons) {
    succeeds
  }

  claim if succeeds {
    state.days.row(date) is some(day) and day.opens == opens and day.closes == closes
  }

  terms = state.terms else fail error.conflict("set the terms first", code: "no_terms")
  error.check(opens < closes, "a day has to open before it closes", code: "bad_hours")
  if closes < now {
    fail error.conflict("those hours are over", code: "too_late")
  }

  was = state.days.get(date)
  renewed = Day.of(terms, opens, closes, was?.lessons else [])
  if renewed is some(day) and hours_leave_break(state, date, day, terms) {
    state.days.put(date, day)
  } else if shortened(was, opens, closes) is some(day) {
    state.days.put(date, day)
  } else if renewed is none {
    fail error.conflict(
      "the booked lessons don't fit those hours and the current terms",
      code: "has_lessons",
    )
  } else {
    fail error.conflict("leave time for a break and a trip between days", code: "too_close")
  }
}

// Each date is dealt with in full before the next, so a refusal is the earliest date's. Its message
// begins with that date. The store undoes the dates before it, as it does any change that fails.
pub fn set_hours_of_all(
  edit state: State,
  local: Zone,
  dates: [Date],
  opens: TimeOfDay,
  closes: TimeOfDay,
  now: Minute,
) {
  claim if succeeds {
    every date in dates {
      state.days.row(date) is some(day)
        and day.opens == minute_at(local, date, opens)
        and day.closes == minute_at(local, date, closes)
    }
  }

  claim every date: Date {
    dates.has(date) or state.days.row(date) == (old state).days.row(date)
  }

  claim state.terms == (old state).terms and identical(state.bookings, (old state).bookings)
  claim every date: Date { lessons_on(state, date) == lessons_on(old state, date) }

  for date in dates {
    set_hours(
      edit state,
      date,
      minute_at(local, date, opens),
      minute_at(local, date, closes),
      now,
    ) catch refusal {
      fail error.with_field(refusal, "{date}")
    }
  }
}

// The day under its own terms. Returns none if the hours would add time, or cut into a lesson.
fn shortened(was: Day?, opens: Minute, closes: Minute) -> Day? {
  day = try was
  if opens < day.opens or closes > day.closes { return none }
  Day.of(day.terms, opens, closes, day.lessons)
}

pub fn close_day(edit state: State, date: Date) {
  if not find_day(state, date).lessons.is_empty() {
    fail error.conflict("cancel the day's lessons first", code: "has_lessons")
  }

  state.days.remove(date)
}

// Those of the dates that are open, in their order.
pub spec fn open_weeks(state: State, dates: [Date]) -> [Week] {
  claim every week in result {
    dates.has(week.date) and state.days.row(week.date) == week.day
  }

  claim every date in dates {
    if state.days.row(date) is some(day) { result.has(Week { date, day }) }
  }

  claim if are_in_order(dates) { are_in_order(result.map(week => week.date)) }

  date = dates.last() else return []
  earlier = open_weeks(state, dates[..dates.size - 1])
  if state.days.row(date) is some(day) { earlier + [Week { date, day }] } else { earlier }
}

spec fn lessons_on(state: State, date: Date) -> [Lesson] { state.days.row(date)?.lessons else [] }

spec fn has_same_lessons(state: State, before: State, date: Date) -> Bool {
  state.days.row(date)?.lessons == before.days.row(date)?.lessons
}

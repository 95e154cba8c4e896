// The dates that a weekly request is about.
import error
import time { Date }
import ./day { Day }

pub type WeekCount = Int where 1 <= it <= 52

// One of a series' dates, and its day as it stands.
pub data Week { date: Date, day: Day }

// That many dates, seven days apart. There are fewer only where the calendar ends, in 9999.
pub fn covered_dates(first: Date, weeks: WeekCount) -> List<Date> {
  claim every week, date in result { date.day_number() == first.day_number() + 7 * week }
  claim result.size == weeks or (result.size < weeks and first.plus_days(7 * result.size) is none)
  claim are_in_order(result)

  var dates = List<Date>()
  for week in 0..weeks { dates.push(first.plus_days(7 * week) else break) }

  dates
}

// The dates that a student wants, whether or not they're open.
pub fn wanted_dates(first: Date, weeks: WeekCount, skip: [Date]) -> List<Date> {
  claim if succeeds {
    are_in_order(result) and every date: Date {
      result.has(date) == (covered_dates(first, weeks).has(date) and not skip.has(date))
    }
  }

  covered = covered_dates(first, weeks)
  error.check(skip.all(date => covered.has(date)), "skip has a date that isn't one of those weeks")
  covered.filter(date => not skip.has(date))
}

// So no date comes twice.
pub spec fn are_in_order(dates: [Date]) -> Bool {
  every j in 0..dates.size {
    every i in 0..j { dates[i].day_number() < dates[j].day_number() }
  }
}

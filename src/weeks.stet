// The dates that a weekly request is about.
import time { Date }
import ./day { Day }

pub type WeekCount = Int where 1 <= it <= 52

// One of a series' dates, and its day as it stands.
pub data Week { date: Date, day: Day }

// That many dates, seven days apart. There are fewer only where the calendar ends, in 9999.
pub fn covered_dates(first: Date, weeks: WeekCount) -> List<Date> {
  var dates = List<Date>()
  for week in 0..weeks { dates.push(first.plus_days(7 * week) else break) }
  dates
}

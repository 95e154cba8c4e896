// Which times a student may book for every week of a series.
import zone { Zone }
import ./gaps { Place }
import ./local_time { ClockTime, start_at }
import ./minutes { Minute }
import ./offers { choices, offers }
import ./terms { Length, step }
import ./weeks { Week }

// A time that has room on every date. `wasted` is summed over them.
pub data WeeklyChoice { time: ClockTime, wasted: Int = 0, is_offered_by_each: Bool = true }

// The length has to be one that every day's terms sell.
pub fn series_offers(
  local: Zone,
  weeks: [Week],
  minutes: Length,
  place: Place,
  now: Minute,
) -> List<WeeklyChoice> {
  var all = List.filled_by(24 * 60 / step, i => WeeklyChoice { time: i * step })
  for week in weeks { all = narrowed(all, local, week, minutes, place, now) }

  best = all.min_by(choice => choice.wasted) else return []
  all
    .filter(choice => choice.wasted == best.wasted or choice.is_offered_by_each)
    .sorted_by(choice => (choice.wasted, choice.time))
}

// Keeps the times that have room in one more week, and adds what they waste there.
fn narrowed(
  so_far: [WeeklyChoice],
  local: Zone,
  week: Week,
  minutes: Length,
  place: Place,
  now: Minute,
) -> List<WeeklyChoice> {
  with_room = choices(week.day, minutes, place, now)
  on_offer = offers(week.day, minutes, place, now)
  var kept = List<WeeklyChoice>()
  for earlier in so_far {
    start = start_at(local, week.date, earlier.time) else continue
    here = with_room.first_where(choice => choice.start == start) else continue
    kept.push(WeeklyChoice {
      time: earlier.time,
      wasted: earlier.wasted + here.wasted,
      is_offered_by_each: earlier.is_offered_by_each
        and on_offer.any(offer => offer.start == start),
    })
  }

  kept
}

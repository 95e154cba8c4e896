// Which times a student may book for every week of a series.
import time { Date }
import zone { Zone }
import ./day { is_for_sale }
import ./gaps { Place, Slot }
import ./local_time { ClockTime, start_at }
import ./minutes { Minute }
import ./offers { choices, is_on_offer, offers, waste }
import ./terms { Length, step }
import ./weeks { Week }

// A time that has room on every date. `wasted` is summed over them.
pub data WeeklyChoice { time: ClockTime, wasted: Int = 0, is_offered_by_each: Bool = true }

// The length has to be one that every day's terms sell.
pub fn series_offers(
  local: Zone,
  weeks: [Week],
  minutes: Length,
  place: Place,
  now: Minute,
) -> List<WeeklyChoice> {
  claim every time: ClockTime {
    result.any(offer => offer.time == time)
      == is_on_offer_weekly(local, weeks, time, minutes, place, now)
  }

  claim every offer in result {
    offer.wasted == total_waste(local, weeks, offer.time, minutes, place, now)
  }

  claim every i in 1..result.size {
    (result[i - 1].wasted, result[i - 1].time) <= (result[i].wasted, result[i].time)
  }

  // A student is never turned away while some time has room on all of their dates.
  claim every time: ClockTime {
    if has_room_weekly(local, weeks, time, minutes, place, now) { not result.is_empty() }
  }

  all = weekly_choices(local, weeks, minutes, place, now)

  best = all.min_by(choice => choice.wasted) else return []
  all
    .filter(choice => choice.wasted == best.wasted or choice.is_offered_by_each)
    .sorted_by(choice => (choice.wasted, choice.time))
}

// The dates on which no start has room for the lesson.
pub fn full_dates(weeks: [Week], minutes: Length, place: Place, now: Minute) -> List<Date> {
  weeks.filter(week => choices(week.day, minutes, place, now).is_empty()).map(week => week.date)
}

// Every time that has room in all of the weeks.
fn weekly_choices(
  local: Zone,
  weeks: [Week],
  minutes: Length,
  place: Place,
  now: Minute,
) -> List<WeeklyChoice> {
  claim every choice in result { is_true_of(local, weeks, choice, minutes, place, now) }
  claim every time: ClockTime {
    if has_room_weekly(local, weeks, time, minutes, place, now) { has_time(result, time) }
  }

  var all = List.filled_by(24 * 60 / step, i => WeeklyChoice { time: i * step })
  prove every time: ClockTime { all[time / step].time == time }
  for done, week in weeks {
    invariant every choice in all {
      is_true_of(local, weeks[..done], choice, minutes, place, now)
    }

    all = narrowed(all, local, week, minutes, place, now)
  }

  all
}

// Keeps the times that have room in one more week, and adds what they waste there.
fn narrowed(
  so_far: [WeeklyChoice],
  local: Zone,
  week: Week,
  minutes: Length,
  place: Place,
  now: Minute,
) -> List<WeeklyChoice> {
  claim every choice in result {
    any earlier in so_far { goes_on(local, week, earlier, choice, minutes, place, now) }
  }

  claim every earlier in so_far {
    if has_room_in(local, week, earlier.time, minutes, place, now) {
      has_time(result, earlier.time)
    }
  }

  with_room = choices(week.day, minutes, place, now)
  on_offer = offers(week.day, minutes, place, now)
  var kept = List<WeeklyChoice>()
  for earlier in so_far {
    start = start_at(local, week.date, earlier.time) else continue
    here = with_room.first_where(choice => choice.start == start) else continue
    kept.push(WeeklyChoice {
      time: earlier.time,
      wasted: earlier.wasted + here.wasted,
      is_offered_by_each: earlier.is_offered_by_each
        and on_offer.any(offer => offer.start == start),
    })
  }

  kept
}

// What follows says what should be on offer. It's kept apart from the code above, which it judges.

// The time has room in every week. No other such time wastes less, or else each day offers it.
pub spec fn is_on_offer_weekly(
  local: Zone,
  weeks: [Week],
  time: ClockTime,
  minutes: Length,
  place: Place,
  now: Minute,
) -> Bool {
  has_room_weekly(local, weeks, time, minutes, place, now)
    and ((every week in weeks { is_offered_in(local, week, time, minutes, place, now) })
      or every other: ClockTime {
        if has_room_weekly(local, weeks, other, minutes, place, now) {
          total_waste(local, weeks, time, minutes, place, now)
            <= total_waste(local, weeks, other, minutes, place, now)
        }
      })
}

spec fn has_room_weekly(
  local: Zone,
  weeks: [Week],
  time: ClockTime,
  minutes: Length,
  place: Place,
  now: Minute,
) -> Bool {
  every week in weeks { has_room_in(local, week, time, minutes, place, now) }
}

spec fn total_waste(
  local: Zone,
  weeks: [Week],
  time: ClockTime,
  minutes: Length,
  place: Place,
  now: Minute,
) -> Int {
  weeks.sum(week => waste_in(local, week, time, minutes, place, now))
}

spec fn has_room_in(
  local: Zone,
  week: Week,
  time: ClockTime,
  minutes: Length,
  place: Place,
  now: Minute,
) -> Bool {
  start_at(local, week.date, time) is some(start)
    and is_for_sale(week.day, Slot { start, minutes, place }, now)
}

spec fn is_offered_in(
  local: Zone,
  week: Week,
  time: ClockTime,
  minutes: Length,
  place: Place,
  now: Minute,
) -> Bool {
  start_at(local, week.date, time) is some(start)
    and is_on_offer(week.day, Slot { start, minutes, place }, now)
}

spec fn waste_in(
  local: Zone,
  week: Week,
  time: ClockTime,
  minutes: Length,
  place: Place,
  now: Minute,
) -> Int {
  start = start_at(local, week.date, time) else return 0
  waste(week.day, Slot { start, minutes, place }, now)
}

spec fn is_true_of(
  local: Zone,
  weeks: [Week],
  choice: WeeklyChoice,
  minutes: Length,
  place: Place,
  now: Minute,
) -> Bool {
  has_room_weekly(local, weeks, choice.time, minutes, place, now)
    and choice.wasted == total_waste(local, weeks, choice.time, minutes, place, now)
    and choice.is_offered_by_each
      == every week in weeks { is_offered_in(local, week, choice.time, minutes, place, now) }
}

spec fn goes_on(
  local: Zone,
  week: Week,
  earlier: WeeklyChoice,
  choice: WeeklyChoice,
  minutes: Length,
  place: Place,
  now: Minute,
) -> Bool {
  choice.time == earlier.time
    and has_room_in(local, week, choice.time, minutes, place, now)
    and choice.wasted == earlier.wasted + waste_in(local, week, choice.time, minutes, place, now)
    and choice.is_offered_by_each
      == (earlier.is_offered_by_each
        and is_offered_in(local, week, choice.time, minutes, place, now))
}

spec fn has_time(found: [WeeklyChoice], time: ClockTime) -> Bool {
  any choice in found { choice.time == time }
}

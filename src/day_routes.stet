// The coach opens days, and sees what's left of them. Students see only their hours.
import json { Json }
import time { Date, TimeOfDay }
import zone { Zone }
import server/http { Request, Response, SignedIn, Staff }
import server/verbs { Verbs }
import ./access
import ./calendar
import ./day { Day }
import ./lesson_view { LessonView, lesson_view }
import ./local_time { coach_zone, minute_at, timestamp }
import ./minutes { Minute, minute_of }
import ./state { database }
import ./teachable { Packings }
import ./terms { Terms }
import ./weeks { WeekCount, covered_dates }

pub fn add_routes(edit router: http.Router<Text>) {
  router.read("GET /days", list)
  router.read("GET /days/:date", show)
  router.write("PUT /days/:date", set_hours)
  router.write("DELETE /days/:date", close)
  router.write("PUT /weeks/:date", set_weekly_hours)
}

data HoursView is Json { date: Date, opens: Text, closes: Text, terms: Terms }

fn hours_view(local: Zone, date: Date, day: Day) -> HoursView {
  HoursView {
    date,
    opens: timestamp(local, day.opens),
    closes: timestamp(local, day.closes),
    terms: day.terms,
  }
}

data DaysPage { days: List<HoursView>, next: Text? }
DaysPage is Json { writes_null = true }

data PageWanted is http.Query { cursor: Text = "" }

fn list(_: SignedIn<Text>, request: Request, wanted: PageWanted) -> DaysPage {
  local = coach_zone()
  today = local.to_local(Clock.now()).date
  database.read(request, state => {
    upcoming = state.days.all().from(today)
    page = upcoming.page(wanted.cursor, 100, (date, day) => hours_view(local, date, day))
    DaysPage { days: page.items, next: page.next }
  })
}

data Hours is Json { opens: TimeOfDay, closes: TimeOfDay }

fn set_hours(coach: Staff<Text>, request: Request, date: Date, hours: Hours) -> Response {
  local = coach_zone()
  (opens, closes) = (minute_at(local, date, hours.opens), minute_at(local, date, hours.closes))
  database.write(request, coach, (state, tx) => {
    calendar.set_hours(edit state, date, opens, closes, minute_of(tx.now))
    http.json_of(200, hours_view(local, date, calendar.find_day(state, date)))
  })
}

data WeeklyHours is Json { weeks: WeekCount, opens: TimeOfDay, closes: TimeOfDay }
data DaysSet is Json { days: List<HoursView> }

fn set_weekly_hours(
  coach: Staff<Text>,
  request: Request,
  date: Date,
  hours: WeeklyHours,
) -> Response {
  local = coach_zone()
  dates = covered_dates(date, hours.weeks)
  database.write(request, coach, (state, tx) => {
    calendar.set_hours_of_all(
      edit state,
      local,
      dates,
      hours.opens,
      hours.closes,
      minute_of(tx.now),
    )
    days = dates.map(covered => hours_view(local, covered, calendar.find_day(state, covered)))
    http.json_of(200, DaysSet { days })
  })
}

fn close(coach: Staff<Text>, request: Request, date: Date) -> Response {
  database.write(request, coach, (state, _) => {
    calendar.close_day(edit state, date)
    http.empty(204)
  })
}

data DayView is Json {
  day: HoursView,
  lessons: List<LessonView>,
  teachable_minutes: Int,
  gaps: List<GapView>,
}

data GapView is Json { from: Text, until: Text, teachable_minutes: Int, fits: List<FitView> }

// How many lessons of this length fit, if they're all at home or all at the club.
data FitView is Json { minutes: Int, home: Int, club: Int }

fn show(coach: Staff<Text>, request: Request, date: Date) -> DayView {
  (local, now) = (coach_zone(), minute_of(Clock.now()))
  database.read(request, state => {
    day = calendar.find_day(state, date)
    viewer = access.viewer_for(http.caller_of_staff(coach))
    gaps = gap_views(local, day, now)
    DayView {
      day: hours_view(local, date, day),
      lessons: day.lessons.map(lesson => lesson_view(local, state, viewer, lesson.id)),
      teachable_minutes: gaps.sum(gap => gap.teachable_minutes),
      gaps,
    }
  })
}

// Leaves out the gaps that are empty or have passed.
fn gap_views(local: Zone, day: Day, now: Minute) -> List<GapView> {
  packings = Packings(day.terms, day.closes - day.opens)
  day.gaps_for_sale(now).filter(gap => gap.start() < gap.end()).map(gap => GapView {
    from: timestamp(local, gap.start()),
    until: timestamp(local, gap.end()),
    teachable_minutes: packings.teachable(gap),
    fits: day.terms.lessons.map(product => FitView {
      minutes: product.minutes,
      home: gap.count_fitting(day.terms, product.minutes, :home),
      club: gap.count_fitting(day.terms, product.minutes, :club),
    }),
  })
}

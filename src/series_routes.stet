// Students choose and book one time for a run of weeks.
import error
import json { Json }
import time { Date, TimeOfDay }
import server/http { Created, Reply, Request, Response, SignedIn }
import server/verbs { Verbs }
import ./access
import ./booking
import ./calendar
import ./discounts { Discount, series_discounts }
import ./gaps { Place }
import ./lesson_view { LessonView, lesson_view }
import ./local_time { clock_text, clock_time, coach_zone }
import ./minutes { minute_of }
import ./series { Order }
import ./series_offers { full_dates, series_offers }
import ./state { database }
import ./terms { Length, ShiftMinutes }
import ./weeks { WeekCount, wanted_dates }

pub fn add_routes(edit router: http.Router<Text>) {
  router.read("GET /weeks/:date/offers", list_offers)
  router.write("POST /weeks/:date/lessons", create)
}

data SeriesWanted is http.Query { weeks: WeekCount, minutes: Length, place: Place, skip: Text = "" }

data OfferView is Json { time: Text, wasted_minutes: Int, discounts: List<Discount> }

data OffersView is Json {
  dates: List<Date>,
  full: List<Date>,
  price_cents: Int,
  offers: List<OfferView>,
}

fn list_offers(
  _: SignedIn<Text>,
  request: Request,
  date: Date,
  wanted: SeriesWanted,
) -> OffersView {
  (local, now) = (coach_zone(), minute_of(Clock.now()))
  dates = wanted_dates(date, wanted.weeks, parse_dates(wanted.skip))
  database.read(request, state => {
    weeks = calendar.find_weeks(state, dates)
    prices = weeks.map(week => calendar.find_product(week.day, wanted.minutes).price_cents)
    OffersView {
      dates: weeks.map(week => week.date),
      full: full_dates(weeks, wanted.minutes, wanted.place, now),
      price_cents: prices.sum(price => Int(price)),
      offers: series_offers(local, weeks, wanted.minutes, wanted.place, now)
        .map(offer => OfferView {
          time: clock_text(offer.time),
          wasted_minutes: offer.wasted,
          discounts: series_discounts(local, weeks, prices, offer.time, now),
        }),
    }
  })
}

fn parse_dates(list: Str) -> List<Date> {
  if list.is_empty() { return [] }
  list.split(',').map(date => {
    Date.parse(date) else fail error.bad_request("skip has to be dates, separated by commas")
  })
}

data NewSeries is Json {
  weeks: WeekCount,
  time: TimeOfDay,
  minutes: Length,
  place: Place,
  skip: List<Date>? = none,
  shift_minutes: ShiftMinutes? = none,
  price_cents: Int? = none,   // What the student expects to pay in all, after any discount.
  dates: List<Date>? = none,  // The dates that they expect, in any order.
}

data SeriesView is Json { series: Text, price_cents: Int, lessons: List<LessonView> }

fn create(student: SignedIn<Text>, request: Request, date: Date, new: NewSeries) -> Response {
  local = coach_zone()
  database.write(request, student, (state, tx) => {
    dates = wanted_dates(date, new.weeks, new.skip else [])
    time = clock_time(new.time) else fail booking.not_offered()
    order = Order { time, minutes: new.minutes, place: new.place, shift_minutes: new.shift_minutes }
    booked = series.book(edit state, edit tx, local, dates, order, new.price_cents, new.dates)
    viewer = access.writer_for(tx)
    lessons = booked.lesson_ids.map(id => lesson_view(local, state, viewer, id))
    Created(SeriesView { series: booked.id, price_cents: booked.price_cents, lessons }).respond()
  })
}

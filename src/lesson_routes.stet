// Students choose, book and look up their lessons.
import json { Json }
import time { Date }
import server/http { Created, Reply, Request, Response, SignedIn }
import server/verbs { Verbs }
import ./access
import ./booking
import ./calendar
import ./discounts { Discount, lesson_discounts }
import ./gaps { Place, Slot }
import ./lesson_view { LessonView, lesson_view }
import ./local_time { coach_zone, timestamp }
import ./minutes { minute_of, on_step }
import ./offers { offers }
import ./state { database }
import ./terms { Length, ShiftMinutes }

pub fn add_routes(edit router: http.Router<Text>) {
  router.read("GET /days/:date/offers", list_offers)
  router.write("POST /days/:date/lessons", create)
  router.read("GET /lessons", list)
  router.read("GET /lessons/:id", show)
}

data LessonWanted is http.Query { minutes: Length, place: Place }

data OfferView is Json {
  start: Text,
  teachable_minutes_left: Int,
  wasted_minutes: Int,
  discounts: List<Discount>,
}

data OffersView is Json { price_cents: Int, offers: List<OfferView> }

fn list_offers(
  _: SignedIn<Text>,
  request: Request,
  date: Date,
  wanted: LessonWanted,
) -> OffersView {
  (local, now) = (coach_zone(), minute_of(Clock.now()))
  database.read(request, state => {
    day = calendar.find_day(state, date)
    price_cents = calendar.find_product(day, wanted.minutes).price_cents
    OffersView {
      price_cents,
      offers: offers(day, wanted.minutes, wanted.place, now).map(offer => OfferView {
        start: timestamp(local, offer.start),
        teachable_minutes_left: offer.teachable_left,
        wasted_minutes: offer.wasted,
        discounts: lesson_discounts(day.terms, price_cents, offer.start, now),
      }),
    }
  })
}

data NewLesson is Json {
  start: Moment,
  minutes: Length,
  place: Place,
  shift_minutes: ShiftMinutes? = none,
  price_cents: Int? = none,  // What the student expects to pay, after any discount.
}

fn create(student: SignedIn<Text>, request: Request, date: Date, new: NewLesson) -> Response {
  local = coach_zone()
  start = on_step(new.start) else fail booking.not_offered()
  slot = Slot { start, minutes: new.minutes, place: new.place }
  database.write(request, student, (state, tx) => {
    id = booking.book(edit state, edit tx, date, slot, new.shift_minutes, new.price_cents)
    Created(lesson_view(local, state, access.writer_for(tx), id)).respond()
  })
}

data LessonsWanted is http.Query { from: Date? = none, cursor: Text = "" }

data LessonsPage { lessons: List<LessonView>, next: Text? }
LessonsPage is Json { writes_null = true }

// The caller's own lessons by date, from today unless they ask for another.
fn list(student: SignedIn<Text>, request: Request, wanted: LessonsWanted) -> LessonsPage {
  local = coach_zone()

  // A cursor says where to go on from, which may be before today.
  today = local.to_local(Clock.now()).date
  from: Date? = if wanted.cursor.is_empty() { wanted.from else today } else { wanted.from }
  database.read(request, state => {
    viewer = access.viewer_for(student)
    var own = state.bookings.all_by(it => it.student_and_date).under(viewer.id)
    if from is some(date) { own = own.from((viewer.id, date)) }
    page = own.page(wanted.cursor, 100, (id, _) => lesson_view(local, state, viewer, id))
    LessonsPage { lessons: page.items, next: page.next }
  })
}

fn show(caller: SignedIn<Text>, request: Request, id: Str) -> LessonView {
  local = coach_zone()
  database.read(request, state => lesson_view(local, state, access.viewer_for(caller), id))
}

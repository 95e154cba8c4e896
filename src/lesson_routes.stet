// Students choose and book their lessons.
import json { Json }
import time { Date }
import server/http { Request, SignedIn }
import server/verbs { Verbs }
import ./calendar
import ./gaps { Place }
import ./local_time { coach_zone, timestamp }
import ./minutes { minute_of }
import ./offers { offers }
import ./state { database }
import ./terms { Length }

pub fn add_routes(edit router: http.Router<Text>) {
  router.read("GET /days/:date/offers", list_offers)
}

data LessonWanted is http.Query { minutes: Length, place: Place }
data OfferView is Json { start: Text, teachable_minutes_left: Int, wasted_minutes: Int }
data OffersView is Json { price_cents: Int, offers: List<OfferView> }

fn list_offers(
  _: SignedIn<Text>,
  request: Request,
  date: Date,
  wanted: LessonWanted,
) -> OffersView {
  (local, now) = (coach_zone(), minute_of(Clock.now()))
  database.read(request, state => {
    day = calendar.find_day(state, date)
    OffersView {
      price_cents: calendar.find_product(day, wanted.minutes).price_cents,
      offers: offers(day, wanted.minutes, wanted.place, now).map(offer => OfferView {
        start: timestamp(local, offer.start),
        teachable_minutes_left: offer.teachable_left,
        wasted_minutes: offer.wasted,
      }),
    }
  })
}

// Plays generated bookings, cancellations and moves against the real server, while the coach keeps
// changing the terms and the hours. A plain record of what was agreed predicts the replies.
import json { Json }
import random { Rng }
import server/scenarios { Reply, TestClient, kill, start }
import ./gaps { Place, Slot }
import ./minutes { moment_of }
import ./model
import ./samples { at }
import ./scenes {
  book_lesson, cancel_lesson, hours, log_in, move_to, put_terms, refusal, sign_up, skip_to, the_day,
  with_server,
}
import ./terms { Product, Release, Shift, Terms }

with scenarios

// Times here are minutes since the day's midnight, which is this many since 1970.
const midnight = 30_084_420

fn moment(minute: Int) -> Moment { moment_of(midnight + minute) }
fn minute(time: Moment) -> Int { time.seconds() / 60 - midnight }
fn clock(minute: Int) -> Text { "{(minute / 60).zero_pad(2)}:{(minute % 60).zero_pad(2)}" }

// What a student agreed to, and where their lesson last stood.
data Promise { student: Int, price_cents: Int, booked: Int, shift: Int, cutoff: Int, slot: Slot }

data Play {
  coach: TestClient,
  students: List<TestClient>,
  rng: Rng,
  now: Int,
  newest_terms: Terms,
  terms: Terms,  // The day's own, which may be older.
  opens: Int = at(9),
  closes: Int = at(13),
  promises: Map<Text, Promise> = Map(),
  seen: Set<Event> = Set(),
  changed_since_booking: Set<Text> = Set(),
}

// What a play has to reach, if it's to test much.
type Event =
  | moved_after_change
  | old_terms_kept
  | shortened_on_old_terms
  | hours_refused
  | cutoff_passed
  | price_refused
  | lesson_begun
  | moved_by_hand
  | move_refused_for_cutoff
  | move_refused_for_room
  | move_refused_for_new_terms

fn any_terms(edit rng: Rng) -> Terms {
  shortest = 20 + rng.below(5) * 5
  lengths = [shortest, shortest + 5 + rng.below(8) * 5]
  Terms {
    lessons: lengths.map(minutes => Product { minutes, price_cents: rng.below(10_000) }),
    break_minutes: rng.below(4) * 5,
    trip_minutes: rng.below(5) * 5,
    lead_hours: rng.below(2),
    releases: [Release { hours_before: rng.below(12), extra_waste_minutes: rng.below(60) }],
    shifts: [5 + rng.below(4) * 5, 30 + rng.below(7) * 5].map(minutes => Shift {
      minutes,
      discount_percent: 1 + rng.below(100),
    }),
    notice_hours: rng.below(4),
  }
}

fn Play.slots(self) -> List<Slot> { @promises.values().map(promise => promise.slot) }

fn Play.fit(self, terms: Terms, opens: Int, closes: Int) -> Bool {
  slots = @slots()
  for i, slot in slots {
    if slot.start < opens or slot.start + slot.minutes > closes { return false }
    if not model.is_free(terms, slots[..i], slot) { return false }
  }

  true
}

fn Play.change_terms(edit self) {
  @newest_terms = any_terms(edit @rng)
  applies = @fit(@newest_terms, @opens, @closes)
  expect put_terms(@coach, @newest_terms).json_at("days_keeping_old_terms")
    == if applies { "[]" } else { `["2027-03-15"]` }
  if applies { @apply_newest_terms() } else { @seen.add(:old_terms_kept) }
}

fn Play.change_hours(edit self) {
  (opens, closes) = if @rng.below(2) == 0 {
    (at(8, 30) + @rng.below(9) * 5, at(12, 30) + @rng.below(13) * 5)
  } else {
    (@opens + @rng.below(2) * 5, @closes - @rng.below(2) * 5)
  }

  reply = @coach.put(the_day, hours(clock(opens), clock(closes)))
  if closes < @now {
    expect reply.text_at("error") == "too_late"
  } else if @fit(@newest_terms, opens, closes) {
    expect reply.status() == 200
    (@opens, @closes) = (opens, closes)
    @apply_newest_terms()
  } else if @opens <= opens and closes <= @closes and @fit(@terms, opens, closes) {
    expect reply.status() == 200
    (@opens, @closes) = (opens, closes)
    @seen.add(:shortened_on_old_terms)
  } else {
    expect reply.text_at("error") == "has_lessons"
    @seen.add(:hours_refused)
  }
}

fn Play.apply_newest_terms(edit self) {
  @terms = @newest_terms
  @changed_since_booking.extend(@promises.keys())
}

fn Play.first_for_sale(self) -> Int { max(@opens, @now + @terms.lead_hours * 60) }

data Offer is Json {
  start: Moment,
  teachable_minutes_left: Int,
  wasted_minutes: Int,
  discounts: List<Discount>,
}

data Discount is Json { shift_minutes: Int, price_cents: Int }

fn Play.book(edit self) {
  (student, place) = (@rng.below(2), Place.all[@rng.below(2)])
  Product { minutes, price_cents: full_price } = @terms.lessons[@rng.below(2)]
  reply = @students[student].get("{the_day}/offers?minutes={minutes}&place={place.name}")
  offers = json.decode<List<Offer>>(reply.json_at("offers"))
  expect offers.is_empty() == (@count_fitting(@first_for_sale(), @closes, minutes, place) == 0)
  offer = @rng.choice(offers) else return

  slot = Slot { start: minute(offer.start), minutes, place }
  expect offer.teachable_minutes_left
    == model.teachable(@terms, @slots() + [slot], @first_for_sale(), @closes)

  expect offer.teachable_minutes_left + minutes + offer.wasted_minutes
    == model.teachable(@terms, @slots(), @first_for_sale(), @closes)

  chosen = @terms.shifts.get(@rng.below(5) / 2)
  shift = chosen?.minutes else 0
  price_cents = full_price * (100 - (chosen?.discount_percent else 0)) / 100
  cutoff = slot.start - shift - @terms.notice_hours * 60
  expect offer.discounts.has(Discount { shift_minutes: shift, price_cents })
    == (shift > 0 and @now <= cutoff)

  expected: Int? = match @rng.below(8) {
    0..=2 => none
    3 => @newest_terms.lessons[0].price_cents
    else => price_cents
  }

  booked =
    book_lesson(@students[student], "{offer.start}", place.name, minutes, chosen?.minutes, expected)
  if shift > 0 and @now > cutoff {
    expect booked.text_at("error") == "past_cutoff"
    @seen.add(:cutoff_passed)
  } else if expected is some(cents) and cents != price_cents {
    expect booked.text_at("error") == "price_changed"
    @seen.add(:price_refused)
  } else {
    @promises[booked.text_at("id")] = Promise {
      student,
      price_cents,
      booked: slot.start,
      shift,
      cutoff,
      slot,
    }
  }
}

fn Play.cancel(edit self) {
  ids = @promises.keys()
  id = @rng.choice(ids) else return
  promise = @promises.get(id) else panic("that's one of its keys")
  expect cancel_lesson(@students[1 - promise.student], id).status() == 404
  is_by_coach = @rng.below(3) == 0
  query = ["", "?close_gaps=false", "?close_gaps=true"][@rng.below(3)]
  reply = cancel_lesson(if is_by_coach { @coach } else { @students[promise.student] }, id, query)
  if @now > promise.slot.start {
    expect reply.text_at("error") == "too_late"
    @seen.add(:lesson_begun)
    return
  }

  expect reply.status() == 200
  _ = @promises.swap_remove(id)
  if not is_by_coach or query == "?close_gaps=true" { @note_moves() }
}

fn Play.move(edit self) {
  ids = @promises.keys()
  id = @rng.choice(ids) else return
  promise = @promises.get(id) else panic("that's one of its keys")
  was = promise.slot
  reach = promise.shift / 5 + 1
  slot = Slot { ..was, start: promise.booked + (@rng.below(2 * reach + 1) - reach) * 5 }
  reply = move_to(@coach, id, "{moment(slot.start)}")

  others = @slots().filter(other => other != was)
  is_in_range = (slot.start - promise.booked).abs() <= promise.shift
  is_in_time = @now <= promise.cutoff
  has_room = @opens <= slot.start
    and slot.start + slot.minutes <= @closes
    and model.is_free(@terms, others, slot)
    and others.all(other => (other.start < was.start) == (other.start < slot.start))
  keeps_current_break = model.lesson_keeps_break(@newest_terms, others, was, slot)
  if slot == was or (is_in_range and is_in_time and has_room and keeps_current_break) {
    expect reply.status() == 200
    @promises[id] = Promise { ..promise, slot }
    if slot != was { @seen.add(:moved_by_hand) }
    return
  }

  expect refusal(reply) == "409 cannot_move"
  match (is_in_range, is_in_time, has_room, keeps_current_break) {
    (true, false, true, true) => @seen.add(:move_refused_for_cutoff)
    (true, true, false, _) => @seen.add(:move_refused_for_room)
    (true, true, true, false) => @seen.add(:move_refused_for_new_terms)
    else => {}
  }
}

data Shown is Json {
  id: Text,
  start: Moment,
  minutes: Int,
  place: Text,
  price_cents: Int,
  shift: Range?,
}

data Range is Json { booked_start: Moment, earliest: Moment, latest: Moment, cutoff: Moment }

fn lessons_in(day: Reply) -> List<Shown> { json.decode<List<Shown>>(day.json_at("lessons")) }

// Unless the coach moves them, lessons move only here, as gaps are closed, and only if that wins
// teachable time.
fn Play.note_moves(edit self) {
  before = @slots()
  for lesson in lessons_in(@coach.get(the_day)) {
    edit promise = @promises.get(lesson.id) else panic("somebody booked it")
    moved_to = minute(lesson.start)
    if moved_to == promise.slot.start { continue }
    expect @now <= promise.cutoff and (moved_to - promise.booked).abs() <= promise.shift
    promise.slot.start = moved_to
    if @changed_since_booking.has(lesson.id) { @seen.add(:moved_after_change) }
  }

  expect @slots() == before
    or model.teachable(@terms, @slots(), @first_for_sale(), @closes)
      > model.teachable(@terms, before, @first_for_sale(), @closes)
}

// Adds lessons at the earliest free starts, for as long as there are any.
fn Play.count_fitting(self, from: Int, until: Int, minutes: Int, place: Place) -> Int {
  var booked = @slots()
  for first in from..=until - minutes by 5 {
    new = Slot { start: first, minutes, place }
    if model.is_free(@terms, booked, new) { booked.push(new) }
  }

  booked.size - @promises.size
}

data ShownGap is Json { from: Moment, until: Moment, fits: List<Fit> }
data Fit is Json { minutes: Int, home: Int, club: Int }

fn Play.check_day(self) {
  day = @coach.get(the_day)
  expect day.json_at("day.terms") == json.encode(@terms)
  expect @fit(@terms, @opens, @closes)

  lessons = lessons_in(day)
  expect lessons.size == @promises.size
  for lesson in lessons {
    Promise { price_cents, booked, shift, cutoff, slot, .. } =
      @promises.get(lesson.id) else panic("somebody booked it")
    expect minute(lesson.start) == slot.start and lesson.minutes == slot.minutes
    expect lesson.place == slot.place.name and lesson.price_cents == price_cents
    agreed = Range {
      booked_start: moment(booked),
      earliest: moment(booked - shift),
      latest: moment(booked + shift),
      cutoff: moment(cutoff),
    }

    expect lesson.shift == if shift > 0 { some(agreed) } else { none }
  }

  from = @first_for_sale()
  expect day.int_at("teachable_minutes") == model.teachable(@terms, @slots(), from, @closes)
  gaps = json.decode<List<ShownGap>>(day.json_at("gaps"))
  for i, Product { minutes, .. } in @terms.lessons {
    // No gap with room is left out.
    expect gaps.sum(gap => gap.fits[i].home) == @count_fitting(from, @closes, minutes, :home)
    expect gaps.sum(gap => gap.fits[i].club) == @count_fitting(from, @closes, minutes, :club)
    for gap in gaps {
      (first, last) = (minute(gap.from), minute(gap.until))
      expect gap.fits[i] == Fit {
        minutes,
        home: @count_fitting(first, last, minutes, :home),
        club: @count_fitting(first, last, minutes, :club),
      }
    }
  }
}

// It runs from 03:00 on the day, through its cutoffs, and often into its first lessons.
fn play(seed: u32) -> Set<Event> {
  var rng = random.new(seed)
  terms = any_terms(edit rng)
  var game = Play {
    coach: log_in("coach"),
    students: [sign_up("ann"), sign_up("bo")],
    rng,
    now: at(3),
    newest_terms: terms,
    terms,
  }

  expect put_terms(game.coach, terms).status() == 200
  expect game.coach.put(the_day, hours(clock(game.opens), clock(game.closes))).status() == 200
  for _ in 0..48 {
    // The server rounds the time up, so the whole of this step happens in one minute.
    game.now += 5 + game.rng.below(3) * 5
    skip_to("{moment(game.now) - 50s}")
    match game.rng.below(12) {
      0..=4 => game.book()
      5..=7 => game.cancel()
      8 | 9 => game.change_terms()
      10 => game.change_hours()
      else => {
        kill()
        start([])
      }
    }

    game.check_day()
    if game.rng.below(2) == 0 {
      game.move()
      game.check_day()
    }
  }

  game.seen
}

test "what was agreed holds, however the terms and hours change" (seed: u32) {
  set_time_limit(5m)
  with_server(() => { _ = play(seed) })
}

test "the play reaches each of the cases that it's for" {
  set_time_limit(5m)
  var seen = Set<Event>()
  for seed in 0..12 { with_server(() => seen.add_all(play(u32(seed)))) }
  expect seen == Set.of(Event.all)
}

// Students share a calendar, so they can tell that a time is taken. They mustn't learn more.
import server/scenarios { anonymous }
import server/two_worlds
import ./scenes {
  book_lesson, book_series, cancel_lesson, coach_with_day, coach_with_weeks, new_password,
  on_monday, on_the_day, sign_up, the_day, the_weeks, with_server,
}

with scenarios

const offers: List<Text> = [
  "{the_day}/offers?minutes=60&place=home",
  "{the_day}/offers?minutes=90&place=club",
]

test "Bo can't tell who has a lesson, or what they allowed and paid" {
  set_time_limit(5m)
  two_worlds.run(with_server, worlds => {
    _ = coach_with_day("09:00", "11:10")
    (ann, bo, cy) = (sign_up("ann"), sign_up("bo"), sign_up("cy"))
    id = worlds
      .secretly_either(
        owner: ann,
        outsiders: [bo, anonymous()],
        () => book_lesson(ann, on_the_day("09:00"), shift: 30),
        () => book_lesson(cy, on_the_day("09:00")),
      )
      .text_at("id")

    expect cancel_lesson(bo, id).status() == 404
    expect new_password(bo, "ann password", "a newer password").status() == 403
    expect book_lesson(bo, on_the_day("09:00")).text_at("error") == "not_offered"
    expect book_lesson(bo, on_the_day("10:10")).status() == 201
    worlds.also_get(offers)
  })
}

test "Bo can't tell that Ann booked a lesson and canceled it" {
  set_time_limit(5m)
  two_worlds.run(with_server, worlds => {
    _ = coach_with_day("09:00", "11:10")
    (ann, bo) = (sign_up("ann"), sign_up("bo"))
    id = worlds
      .secretly(
        owner: ann,
        outsiders: [bo, anonymous()],
        () => cancel_lesson(ann, book_lesson(ann, on_the_day("09:00"), shift: 30).text_at("id")),
      )
      .text_at("id")

    expect cancel_lesson(bo, id).status() == 404
    expect new_password(bo, "ann password", "a newer password").status() == 403
    worlds.also_get(offers)
  })
}

test "Bo can't tell whose lessons narrow his series, or that they're a series too" {
  set_time_limit(5m)
  two_worlds.run(with_server, worlds => {
    _ = coach_with_weeks(1, "09:00", "11:10")
    (ann, bo, cy) = (sign_up("ann"), sign_up("bo"), sign_up("cy"))
    _ = worlds.secretly_either(
      owner: ann,
      outsiders: [bo, anonymous()],
      () => book_series(ann, 2, "09:00", shift: 30),
      () => book_lesson(cy, on_monday("09:00")),
    )

    expect new_password(bo, "ann password", "a newer password").status() == 403
    expect book_series(bo, 2, "09:00").text_at("error") == "not_offered"
    worlds.also_get(["{the_weeks}/offers?weeks=2&minutes=60&place=home"])
  })
}

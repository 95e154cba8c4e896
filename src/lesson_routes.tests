import server/scenarios { Reply, TestClient }
import ./scenes { coach_with_day, on_the_day, sign_up, skip_to, the_day, with_server }

with scenarios

fn hour_offers(student: TestClient) -> Reply {
  student.get("{the_day}/offers?minutes=60&place=home")
}

test "more starts are released as the day nears" {
  with_server(() => {
    // This has room for 60 and 90 minutes, with a break.
    _ = coach_with_day("09:00", "11:40")
    ann = sign_up("ann")
    skip_to("2027-03-12T08:59:00+01:00")
    expect hour_offers(ann).int_at("offers.size") == 2
    expect hour_offers(ann).text_at("offers.1.start") == on_the_day("10:40")
    expect hour_offers(ann).int_at("offers.1.teachable_minutes_left") == 90

    skip_to("2027-03-12T09:00:01+01:00")
    expect hour_offers(ann).int_at("offers.size") == 14
    expect hour_offers(ann).int_at("offers.2.wasted_minutes") == 30

    skip_to("2027-03-14T09:00:01+01:00")
    expect hour_offers(ann).int_at("offers.size") == 21
  })
}

test "offers need an open day, a length that's sold and a place" {
  with_server(() => {
    _ = coach_with_day()
    ann = sign_up("ann")
    expect ann.get("/days/2027-03-16/offers?minutes=60&place=home").status() == 404
    expect ann.get("{the_day}/offers?minutes=45&place=home").text_at("error") == "no_such_length"
    expect ann.get("{the_day}/offers?minutes=60&place=park").status() == 400
  })
}

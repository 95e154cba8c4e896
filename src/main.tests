// Tests of the whole server, which find each route by themselves.
import server/access_test { Customer }
import server/request_search
import server/scenarios
import ./scenes { coach_with_day, log_in, sign_up, the_day, with_server }

fn set_up_student(name: Str) -> Customer {
  coach = coach_with_day()
  (student, spare) = (sign_up(name), log_in(name))
  expect student.get("{the_day}/offers?minutes=60&place=home").status() == 200
  Customer {
    people: [student],
    staff: [coach],
    staff_only: ["PUT /terms", "GET PUT DELETE /days/:date"],
    leavers: [(spare, spare.new_request("POST", "/logout", ""))],
  }
}

test "each route keeps students apart" with scenarios {
  set_time_limit(5m)
  access_test.run(with_server, set_up_student)
}

test "no sequence of requests breaks a rule" (seed: request_search.Seed) with scenarios {
  request_search.run(with_server, seed, set_up_student)
}

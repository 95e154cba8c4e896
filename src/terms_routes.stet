// The coach sets the terms, and students read them.
import error
import json { Json }
import time { Date }
import server/http { Request, Response, SignedIn, Staff }
import server/verbs { Verbs }
import ./calendar
import ./local_time { coach_zone }
import ./state { database }
import ./terms { Terms }

pub fn add_routes(edit router: http.Router<Text>) {
  router.read("GET /terms", show)

  // allow(mass-assignment): the coach is meant to set every field of the terms.
  router.write("PUT /terms", set)
}

fn show(_: SignedIn<Text>) -> Terms { error.found(database.state().terms) }

data TermsSet is Json { days_keeping_old_terms: List<Date> }

fn set(coach: Staff<Text>, request: Request, new: Terms) -> Response {
  local = coach_zone()
  database.write(request, coach, (state, tx) => {
    kept = calendar.set_terms(edit state, new, local.to_local(tx.now).date)
    http.json_of(200, TermsSet { days_keeping_old_terms: kept })
  })
}

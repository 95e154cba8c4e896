// The coach sets the terms, and students read them.
import error
import server/http { Request, Response, SignedIn, Staff }
import server/verbs { Verbs }
import ./state { database }
import ./terms { Terms }

pub fn add_routes(edit router: http.Router<Text>) {
  router.read("GET /terms", show)

  // allow(mass-assignment): the coach is meant to set every field of the terms.
  router.write("PUT /terms", set)
}

fn show(_: SignedIn<Text>) -> Terms { error.found(database.state().terms) }

fn set(coach: Staff<Text>, request: Request, new: Terms) -> Response {
  database.write(request, coach, (state, _) => {
    state.terms = new
    http.json_of(200, new)
  })
}

// A student or the coach cancels a lesson, or the rest of its series.
import error
import format
import json { Json }
import url
import server/http { Request, Response, SignedIn }
import server/verbs { Verbs }
import ./access
import ./canceling
import ./lesson_view { lesson_view }
import ./local_time { coach_zone }
import ./state { database }

pub fn add_routes(edit router: http.Router<Text>) {
  router.write("POST /lessons/:id/cancel", cancel)
}

// The body is taken twice, since it may be left out: `body` shows whether there is one, and
// `as_object` reads it as any other route's JSON is read.
fn cancel(
  caller: SignedIn<Text>,
  request: Request,
  id: Str,
  query: http.Later<CancelOptions>,
  body: http.Body,
  as_object: http.Later<EmptyObject>,
) -> Response {
  options = read_options(request, query, body, as_object)
  asks_to_close_gaps = options.close_gaps == "true"
  local = coach_zone()
  database.write(request, caller, (state, tx) => {
    if options.and_later == "true" {
      canceling.stop_series(edit state, tx, id, asks_to_close_gaps)
    } else {
      canceling.cancel(edit state, tx, id, asks_to_close_gaps)
    }

    http.json_of(200, lesson_view(local, state, access.writer_for(tx), id))
  })
}

// A query's Bool would take other spellings too, such as 1.
type TrueOrFalse = Text where it == "true" or it == "false", "must be true or false"

data CancelOptions is http.Query {
  close_gaps: TrueOrFalse = "false",
  and_later: TrueOrFalse = "false",
}

data EmptyObject is Json {}

// Refuses any other name in the query, and any body but `{}`, before it looks at the options'
// values. If those were ignored, the caller would think that all they asked was done.
fn read_options(
  request: Request,
  query: http.Later<CancelOptions>,
  body: http.Body,
  as_object: http.Later<EmptyObject>,
) -> CancelOptions {
  params = url.parse_query(request.target().cut('?').1 else "")
  if params.any(param => not option_names.has(param.name)) { fail not_understood() }
  if not body.bytes.is_empty() {
    _ = as_object.read() catch _ { fail not_understood() }
  }

  query.read()
}

const option_names = format.names_of<CancelOptions, http.InQuery>()

fn not_understood() -> error.Error {
  error.bad_request(
    "send no body, and put any options in the query, as ?and_later=true or ?close_gaps=true"
  )
}

// The coach moves a lesson by hand.
import json { Json }
import server/http { Request, Response, Staff }
import server/verbs { Verbs }
import ./access
import ./lesson_view { lesson_view }
import ./local_time { coach_zone }
import ./moving
import ./state { database }

pub fn add_routes(edit router: http.Router<Text>) { router.write("POST /lessons/:id/move", move) }

data NewStart is Json { start: Moment }

fn move(coach: Staff<Text>, request: Request, id: Str, new: NewStart) -> Response {
  local = coach_zone()
  database.write(request, coach, (state, tx) => {
    moving.move(edit state, tx, id, new.start)
    http.json_of(200, lesson_view(local, state, access.writer_for(tx), id))
  })
}

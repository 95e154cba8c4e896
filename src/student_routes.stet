// The coach blocks a student, and lets them back in. Their lessons stay as they are.
import error
import json { Json }
import server/http { Request, Response, Staff }
import server/members { Member }
import server/saved_state { Tx }
import server/verbs { Verbs }
import ./state { coach_role, database }

pub fn add_routes(edit router: http.Router<Text>) {
  router.write("POST /students/block", block)
  router.write("POST /students/unblock", unblock)
}

data Named is Json { name: Text }
data StudentView is Json { name: Text, blocked: Bool }

// The store refuses any change of theirs that's saved after this one, even if it's under way.
fn block(coach: Staff<Text>, request: Request, named: Named) -> Response {
  database.write(request, coach, (_, tx) => {
    student = find_student(tx, named.name)
    members.disable(edit tx, student.id, members.as_staff(coach), database)
    http.json_of(200, StudentView { name: student.name, blocked: true })
  })
}

fn unblock(coach: Staff<Text>, request: Request, named: Named) -> Response {
  database.write(request, coach, (_, tx) => {
    student = find_student(tx, named.name)
    members.enable(edit tx, student.id, members.as_staff(coach), database)
    http.json_of(200, StudentView { name: student.name, blocked: false })
  })
}

fn find_student(tx: Tx, name: Str) -> Member {
  // `by_name` would miss a student whose name looks like an email address, though they can log in.
  if tx.members.any_by_name(name) is some(member) and member.role < coach_role { return member }
  fail error.not_found("no student has that name")
}

// The office's routes for writing exams.
import json { Json }
import server/http { Created, Request, Response }
import server/verbs { Verbs }
import ./access { Office }
import ./exam { Exam }
import ./state { database }

pub fn add_routes(edit router: http.Router<Text>) {
  // The largest exam fits even if each of its bytes is sent as a six-byte JSON escape.
  router.with(
    http.Options { max_body: 8 << 20, cpu: 2s },
    // allow(mass-assignment): the office writes every field of an Exam.
    group => group.write("POST /exams", create),
  )
}

data CreatedExam is Json { id: Text }

fn create(office: Office, request: Request, exam: Exam) -> Response {
  database.write(request, office, (state, tx) => {
    id = tx.new_id()
    state.exams.insert(id, exam)
    Created(CreatedExam { id }).respond()
  })
}

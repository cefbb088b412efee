// Closing an exam, which makes its key and scores its applicants in one change.
import error
import json { Json }
import server/http { Request, Response }
import server/verbs { Verbs }
import ./access { Office }
import ./key { build_key }
import ./scoring { is_marked }
import ./state { Closing, State, database, min_teachers }

pub fn add_routes(edit router: http.Router<Text>) {
  router.with(http.Options { cpu: 5s }, group => group.write("POST /exams/:exam_id/close", close))
}

data Closed is Json { closed_at: Moment, teachers: Int, applicants: Int }

fn close(office: Office, request: Request, exam_id: Str) -> Response {
  database.write(request, office, (state, tx) => {
    close_exam(edit state, exam_id, tx.now)
    closed = Closed {
      closed_at: tx.now,
      teachers: state.vault.count(exam_id, :teacher),
      applicants: state.vault.count(exam_id, :applicant),
    }

    http.json_of(200, closed)
  })
}

fn close_exam(edit state: State, exam_id: Str, now: Moment) {
  claim if succeeds {
    state.exams.row(exam_id) is some(exam)
      and state.closings.row(exam_id) is some(closing)
      and closing.key == build_key(exam, state.vault.panel(exam_id))
      and state.vault.panel(exam_id).size >= 3
  }

  claim if succeeds {
    state.closings.row(exam_id) is some(closing) and every id: Text {
      match state.vault.sheet_of(exam_id, id, :applicant) {
        some(sheet) =>
          state.marks.row((exam_id, id)) is some(marks) and is_marked(marks, closing.key, sheet)
        none => state.marks.row((exam_id, id)) == (old state).marks.row((exam_id, id))
      }
    }
  }

  exam = state.open_exam(exam_id)
  if state.vault.count(exam_id, :teacher) < min_teachers {
    fail error.conflict(
      "At least {min_teachers} teachers have to hand in first.",
      code: "too_few_teachers",
    )
  }

  key = state.vault.key(exam_id, exam)
  for (id, marks) in state.vault.mark_applicants(exam_id, key) {
    state.marks.insert((exam_id, id), marks)
  }

  state.closings.insert(exam_id, Closing { closed_at: now, key })
}

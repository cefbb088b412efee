// The office's routes for reading a closed exam's results.
import error
import json { Json }
import server/http { Request }
import server/verbs { Verbs }
import ./access { Office }
import ./exam { Exam }
import ./key_report { SituationReport, situation_reports }
import ./state { Closing, State, database }

pub fn add_routes(edit router: http.Router<Text>) {
  router.read("GET /exams/:exam_id/key", show_key)
  router.read("GET /exams/:exam_id/report", show_report)
}

fn closed_exam(state: State, exam_id: Str) -> (Exam, Closing) {
  exam = error.found(state.exams.get(exam_id))
  closing = state.closings.get(exam_id)
    else fail error.conflict("There's no key until the exam is closed.", code: "not_closed")

  (exam, closing)
}

data AnswerKey is Json { situations: List<SituationReport> }

fn show_key(_: Office, request: Request, exam_id: Str) -> AnswerKey {
  database.read(request, state => {
    (exam, closing) = closed_exam(state, exam_id)
    AnswerKey { situations: situation_reports(exam, closing.key) }
  })
}

data Report is Json {
  title: Text,
  closed_at: Moment,
  teachers: Int,
  applicants: Int,
  needs_rewriting: List<SituationReport>,
}

fn show_report(_: Office, request: Request, exam_id: Str) -> Report {
  database.read(request, state => {
    (exam, closing) = closed_exam(state, exam_id)
    Report {
      title: exam.title,
      closed_at: closing.closed_at,
      teachers: state.vault.count(exam_id, :teacher),
      applicants: state.vault.count(exam_id, :applicant),
      needs_rewriting: situation_reports(exam, closing.key).filter(it => it.verdict is not :kept),
    }
  })
}

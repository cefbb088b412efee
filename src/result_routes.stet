// The office's routes for reading a closed exam's results.
import error
import json { Json }
import server/http { Request }
import server/verbs { Verbs }
import ./access { Office }
import ./exam { Exam }
import ./key_report { SituationReport, needs_rewriting, situation_reports }
import ./paging { PageQuery }
import ./score_report { ApplicantResult, BandCount, TopicSummary }
import ./state { Closing, State, database }
import ./topics { topics_of }

pub fn add_routes(edit router: http.Router<Text>) {
  router.read("GET /exams/:exam_id/key", show_key)
  router.read("GET /exams/:exam_id/report", show_report)
  router.read("GET /exams/:exam_id/scores", list_scores)
}

fn closed_exam(state: State, exam_id: Str) -> (Exam, Closing) {
  exam = error.found(state.exams.get(exam_id))
  closing = state.closings.get(exam_id)
    else fail error.conflict("There's no key until the exam is closed.", code: "not_closed")

  (exam, closing)
}

data AnswerKey is Json { situations: List<SituationReport> }

fn show_key(_: Office, request: Request, exam_id: Str) -> AnswerKey {
  database.read(request, state => {
    (exam, closing) = closed_exam(state, exam_id)
    AnswerKey { situations: situation_reports(exam, closing.key) }
  })
}

data Report is Json {
  title: Text,
  closed_at: Moment,
  teachers: Int,
  applicants: Int,
  bands: List<BandCount>,
  topics: List<TopicSummary>,
  needs_rewriting: List<SituationReport>,
}

fn show_report(_: Office, request: Request, exam_id: Str) -> Report {
  database.read(request, state => {
    (exam, closing) = closed_exam(state, exam_id)
    everyone = state.marks.all().under(exam_id).values()
    Report {
      title: exam.title,
      closed_at: closing.closed_at,
      teachers: state.vault.count(exam_id, :teacher),
      applicants: everyone.size,
      bands: score_report.band_counts(exam.bands, everyone),
      topics: topics_of(exam, closing.key)
        .map(topic => score_report.topic_summary(topic, everyone)),
      needs_rewriting: needs_rewriting(exam, closing.key),
    }
  })
}

data ScorePage { applicants: List<ApplicantResult>, next: Text? }
ScorePage is Json { writes_null = true }

fn list_scores(_: Office, request: Request, exam_id: Str, query: PageQuery) -> ScorePage {
  database.read(request, state => {
    (exam, closing) = closed_exam(state, exam_id)
    topics = topics_of(exam, closing.key)
    page = state.marks.all().under(exam_id).page(query.from, query.limit, ((_, id), marks) => {
      person = state.participants.get(id) else panic("nobody is withdrawn from a closed exam")
      score_report.applicant_result(id, person.name, marks, exam.bands, closing.key, topics)
    })

    ScorePage { applicants: page.items, next: page.next }
  })
}

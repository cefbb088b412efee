// The office's routes for reading a closed exam's results.
import json { Json }
import server/http { Request }
import server/verbs { Verbs }
import ./access { Office }
import ./by_exam
import ./key_report { SituationReport, lists_the_dropped, needs_rewriting, situation_reports }
import ./lookups { closed_exam }
import ./paging { PageQuery }
import ./score_report {
  ApplicantResult, BandCount, Rubric, TopicSummary, counts_bands, rubric_of, summarizes,
}
import ./score_rows { is_own_row, score_row }
import ./state { State, database }
import ./topics { topics_of }
import ./turnout { turnout_of }

pub fn add_routes(edit router: http.Router<Text>) {
  router.read("GET /exams/:exam_id/key", show_key)
  router.read("GET /exams/:exam_id/report", show_report)
  router.read("GET /exams/:exam_id/scores", list_scores)
}

data AnswerKey is Json { situations: List<SituationReport> }

fn show_key(_: Office, request: Request, exam_id: Str) -> AnswerKey {
  database.read(request, state => answer_key(state, exam_id))
}

fn answer_key(state: State, exam_id: Str) -> AnswerKey {
  claim succeeds == state.is_closed(exam_id)
  claim if succeeds and closed_exam(state, exam_id) returns (exam, closing) {
    result.situations == situation_reports(exam, closing.key)
  }

  (exam, closing) = closed_exam(state, exam_id)
  AnswerKey { situations: situation_reports(exam, closing.key) }
}

data Report is Json {
  title: Text,
  closed_at: Moment,
  teachers: Int,
  applicants: Int,
  bands: List<BandCount>,
  topics: List<TopicSummary>,
  needs_rewriting: List<SituationReport>,
}

fn show_report(_: Office, request: Request, exam_id: Str) -> Report {
  database.read(request, state => report_on(state, exam_id))
}

fn report_on(state: State, exam_id: Str) -> Report {
  claim succeeds == state.is_closed(exam_id)
  claim if succeeds and closed_exam(state, exam_id) returns (exam, closing) {
    saved = state.marks.entries().filter(row => row.0.0 == exam_id).map(row => row.1)
    topics = topics_of(exam, closing.key)
    result.applicants == saved.size
      and counts_bands(result.bands, exam.bands, saved)
      and result.topics.size == topics.size
      and every at, topic in topics { summarizes(result.topics[at], topic, saved) }
      and lists_the_dropped(result.needs_rewriting, exam, closing.key)
  }

  (exam, closing) = closed_exam(state, exam_id)
  everyone = by_exam.rows_of(state.marks, exam_id).map(row => row.1)
  Report {
    title: exam.title,
    closed_at: closing.closed_at,
    teachers: turnout_of(state, exam_id, :teacher).handed_in,
    applicants: everyone.size,
    bands: score_report.band_counts(exam.bands, everyone),
    topics: topics_of(exam, closing.key).map(topic => score_report.topic_summary(topic, everyone)),
    needs_rewriting: needs_rewriting(exam, closing.key),
  }
}

data ScorePage { applicants: List<ApplicantResult>, next: Text? }
ScorePage is Json { writes_null = true }

fn list_scores(
  _: Office<PageQuery>,
  request: Request,
  exam_id: Str,
  query: PageQuery,
) -> ScorePage {
  database.read(request, state => score_page(state, exam_id, query))
}

fn score_page(state: State, exam_id: Str, query: PageQuery) -> ScorePage {
  claim succeeds == state.is_closed(exam_id)

  // Which rows are on a page is only tested.
  claim if succeeds and closed_exam(state, exam_id) returns (exam, closing) {
    saved = Rubric { bands: exam.bands, key: closing.key, topics: topics_of(exam, closing.key) }
    every shown in result.applicants { is_own_row(shown, state, exam_id, saved) }
  }

  (exam, closing) = closed_exam(state, exam_id)
  rubric = rubric_of(exam, closing.key)
  page = state.marks.all()
    .under(exam_id)
    .page(query.from, query.limit, (row_key, _) => { score_row(state, exam_id, row_key.1, rubric) })

  ScorePage { applicants: page.items, next: page.next }
}

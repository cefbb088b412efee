// The office's routes for reading a closed exam's results.
import json { Json }
import server/http { Request }
import server/verbs { Verbs }
import ./access { Office }
import ./bands { Bands }
import ./by_exam
import ./key { Key }
import ./key_report { SituationReport, lists_the_dropped, needs_rewriting, situation_reports }
import ./lookups { closed_exam }
import ./paging { PageQuery, Paged }
import ./score_report {
  ApplicantResult, BandCount, TopicSummary, counts_bands, shows_band, shows_marks, summarizes,
}
import ./state { State, database }
import ./topics { Topic, topics_of }

pub fn add_routes(edit router: http.Router<Text>) {
  router.read("GET /exams/:exam_id/key", show_key)
  router.read("GET /exams/:exam_id/report", show_report)
  router.read("GET /exams/:exam_id/scores", list_scores)
}

data AnswerKey is Json { situations: List<SituationReport> }

fn show_key(_: Office, request: Request, exam_id: Str) -> AnswerKey {
  database.read(request, state => answer_key(state, exam_id))
}

fn answer_key(state: State, exam_id: Str) -> AnswerKey {
  claim succeeds == state.is_closed(exam_id)
  claim if succeeds and closed_exam(state, exam_id) returns (exam, closing) {
    result.situations == situation_reports(exam, closing.key)
  }

  (exam, closing) = closed_exam(state, exam_id)
  AnswerKey { situations: situation_reports(exam, closing.key) }
}

data Report is Json {
  title: Text,
  closed_at: Moment,
  teachers: Int,
  applicants: Int,
  bands: List<BandCount>,
  topics: List<TopicSummary>,
  needs_rewriting: List<SituationReport>,
}

fn show_report(_: Office, request: Request, exam_id: Str) -> Report {
  database.read(request, state => report_on(state, exam_id))
}

fn report_on(state: State, exam_id: Str) -> Report {
  claim succeeds == state.is_closed(exam_id)
  claim if succeeds and closed_exam(state, exam_id) returns (exam, closing) {
    saved = state.marks.entries().filter(row => row.0.0 == exam_id).map(row => row.1)
    topics = topics_of(exam, closing.key)
    result.applicants == saved.size
      and counts_bands(result.bands, exam.bands, saved)
      and result.topics.size == topics.size
      and every at, topic in topics { summarizes(result.topics[at], topic, saved) }
      and lists_the_dropped(result.needs_rewriting, exam, closing.key)
  }

  (exam, closing) = closed_exam(state, exam_id)
  everyone = by_exam.rows_of(state.marks, exam_id).map(row => row.1)
  Report {
    title: exam.title,
    closed_at: closing.closed_at,
    teachers: state.vault.count(exam.round_of else exam_id, :teacher),
    applicants: everyone.size,
    bands: score_report.band_counts(exam.bands, everyone),
    topics: topics_of(exam, closing.key).map(topic => score_report.topic_summary(topic, everyone)),
    needs_rewriting: needs_rewriting(exam, closing.key),
  }
}

data ScorePage { applicants: List<ApplicantResult>, next: Text? }
ScorePage is Json { writes_null = true }

fn list_scores(_: Office<Paged>, request: Request, exam_id: Str, query: PageQuery) -> ScorePage {
  database.read(request, state => score_page(state, exam_id, query))
}

// Whether the row has the name, marks and band of the applicant whose id it has.
pub spec fn is_own_row(
  shown: ApplicantResult,
  state: State,
  exam_id: Str,
  bands: Bands,
  key: Key,
  topics: [Topic],
) -> Bool {
  state.participants.row(shown.id)?.name == shown.name
    and state.marks.row((exam_id, shown.id)) is some(marks)
    and shows_marks(shown, marks, key, topics)
    and shows_band(shown, bands)
}

fn score_page(state: State, exam_id: Str, query: PageQuery) -> ScorePage {
  claim succeeds == state.is_closed(exam_id)

  // Which rows are on a page is only tested.
  claim if succeeds and closed_exam(state, exam_id) returns (exam, closing) {
    topics = topics_of(exam, closing.key)
    every shown in result.applicants {
      is_own_row(shown, state, exam_id, exam.bands, closing.key, topics)
    }
  }

  (exam, closing) = closed_exam(state, exam_id)
  topics = topics_of(exam, closing.key)
  page = state.marks.all().under(exam_id).page(query.from, query.limit, (row_key, _) => {
    score_row(state, exam_id, row_key.1, exam.bands, closing.key, topics)
  })

  ScorePage { applicants: page.items, next: page.next }
}

pub fn score_row(
  state: State,
  exam_id: Str,
  id: Str,
  bands: Bands,
  key: Key,
  topics: [Topic],
) -> ApplicantResult? {
  claim (result is none) == (state.marks.row((exam_id, id)) is none)
  claim if result is some(shown) {
    shown.id == id and is_own_row(shown, state, exam_id, bands, key, topics)
  }

  marks = try state.marks.get((exam_id, id))
  person = state.participants.get(id) else panic("nobody is withdrawn from a closed exam")
  score_report.applicant_result(id, person.name, marks, bands, key, topics)
}

// The office's routes for creating and finding exams and their rounds.
import error
import json { Json }
import server/http { Created, Request, Response }
import server/verbs { Verbs }
import ./access { Office }
import ./bands { Band }
import ./exam { Exam, find_doubled }
import ./label { Label }
import ./lookups { closed_exam, find_series_id }
import ./new_exam { NewExam }
import ./paging { PageQuery }
import ./paper { Question }
import ./ranking { Letter }
import ./scoring { possible_points }
import ./state { State, database }
import ./text_rule { New }
import ./turnout { Turnout, turnout_of }

pub fn add_routes(edit router: http.Router<Text>) {
  router.read("GET /exams", list)
  router.read("GET /exams/:exam_id", show)

  // The largest exam fits even if each of its bytes is sent as a six-byte JSON escape.
  router.with(
    http.Options { max_body: 8 << 20, cpu: 2s },
    group => group.write("POST /exams", create),
  )

  // A round's body is small, but its texts are checked as a new exam's are.
  router.with(
    http.Options { cpu: 2s },
    group => group.write("POST /exams/:exam_id/rounds", start_round),
  )
}

data CreatedExam is Json { id: Text }

fn create(office: Office, request: Request, new: NewExam) -> Response {
  database.write(request, office.staff, (state, tx) => {
    exam = new.to_exam()
    check_distinct_responses(exam)
    id = tx.new_id()
    state.exams.insert(id, exam)
    Created(CreatedExam { id }).respond()
  })
}

fn check_distinct_responses(exam: Exam) {
  claim succeeds == exam.has_distinct_responses()

  for at, situation in exam.situations {
    if find_doubled(situation.responses) is some((earlier, later)) {
      problem = error.bad_request("{Letter.all[earlier]} and {Letter.all[later]} read the same")
      fail error.with_field(problem, "situations[{at}].responses")
    }
  }
}

data NewRound is Json { title: Label<New> }

fn start_round(office: Office, request: Request, exam_id: Str, new: NewRound) -> Response {
  database.write(request, office.staff, (state, tx) => {
    round = new_round(state, exam_id, new.title)
    id = tx.new_id()
    state.exams.insert(id, round)
    Created(CreatedExam { id }).respond()
  })
}

fn new_round(state: State, exam_id: Str, title: Label<New>) -> Exam {
  // A round is refused for just these reasons.
  claim succeeds
    == (state.exams.row(exam_id) is some(asked)
      and state.exams.row(asked.round_of else exam_id) is some(exam)
      and state.closings.row(asked.round_of else exam_id) is some(closed)
      and closed.key.sum(finding => finding.counted().size) > 0
      and exam.has_visible_texts()
      and exam.has_distinct_responses())
  claim if succeeds {
    result.has_visible_texts() and result.has_distinct_responses()
  }

  series_id = find_series_id(state, exam_id)
  (first, closing) = closed_exam(state, series_id)
  if possible_points(closing.key) == 0 {
    fail error.conflict("The exam has no points to earn.", code: "not_reusable")
  }

  if not first.has_visible_texts() or not first.has_distinct_responses() {
    fail error.conflict(
      "The exam has a blank text, or two responses that read the same.",
      code: "not_reusable",
    )
  }

  Exam { ..first, title, round_of: series_id }
}

data ExamEntry { id: Text, title: Text, is_open: Bool, round_of: Text? }
ExamEntry is Json { writes_null = true }

data ExamPage { exams: List<ExamEntry>, next: Text? }
ExamPage is Json { writes_null = true }

fn list(_: Office<PageQuery>, request: Request, query: PageQuery) -> ExamPage {
  database.read(request, state => {
    page = state.exams.all().page(query.from, query.limit, (id, exam) => ExamEntry {
      id,
      title: exam.title,
      is_open: not state.closings.has(id),
      round_of: exam.round_of,
    })

    ExamPage { exams: page.items, next: page.next }
  })
}

data ExamDetails {
  id: Text,
  title: Text,
  is_open: Bool,
  round_of: Text?,
  agreement_percent: Int,
  bands: List<Band>,
  teachers: Turnout,
  applicants: Turnout,
  situations: List<Question>,
}

ExamDetails is Json { writes_null = true }

fn show(_: Office, request: Request, exam_id: Str) -> ExamDetails {
  database.read(request, state => {
    exam = error.found(state.exams.get(exam_id))
    ExamDetails {
      id: exam_id,
      title: exam.title,
      is_open: not state.closings.has(exam_id),
      round_of: exam.round_of,
      agreement_percent: exam.agreement_percent,
      bands: exam.bands,
      teachers: turnout_of(state, exam_id, :teacher),
      applicants: turnout_of(state, exam_id, :applicant),
      situations: paper.questions(exam),
    }
  })
}

// The office's routes for creating and finding exams.
import error
import json { Json }
import server/http { Created, Request, Response }
import server/verbs { Verbs }
import ./access { Office }
import ./bands { Band }
import ./exam { Exam, find_doubled }
import ./new_exam { NewExam }
import ./paging { PageQuery }
import ./paper { Question }
import ./participant { Role }
import ./ranking { Letter }
import ./state { State, database }

pub fn add_routes(edit router: http.Router<Text>) {
  router.read("GET /exams", list)
  router.read("GET /exams/:exam_id", show)

  // The largest exam fits even if each of its bytes is sent as a six-byte JSON escape.
  router.with(
    http.Options { max_body: 8 << 20, cpu: 2s },
    group => group.write("POST /exams", create),
  )
}

data CreatedExam is Json { id: Text }

fn create(office: Office, request: Request, new: NewExam) -> Response {
  database.write(request, office, (state, tx) => {
    exam = new.to_exam()
    check_distinct_responses(exam)
    id = tx.new_id()
    state.exams.insert(id, exam)
    Created(CreatedExam { id }).respond()
  })
}

fn check_distinct_responses(exam: Exam) {
  claim succeeds == exam.has_distinct_responses()

  for at, situation in exam.situations {
    if find_doubled(situation.responses) is some((earlier, later)) {
      problem = error.bad_request("{Letter.all[earlier]} and {Letter.all[later]} read the same")
      fail error.with_field(problem, "situations[{at}].responses")
    }
  }
}

data ExamEntry is Json { id: Text, title: Text, is_open: Bool }

data ExamPage { exams: List<ExamEntry>, next: Text? }
ExamPage is Json { writes_null = true }

fn list(_: Office, request: Request, query: PageQuery) -> ExamPage {
  database.read(request, state => {
    page = state.exams.all().page(query.from, query.limit, (id, exam) => ExamEntry {
      id,
      title: exam.title,
      is_open: not state.closings.has(id),
    })

    ExamPage { exams: page.items, next: page.next }
  })
}

data Turnout is Json { invited: Int, handed_in: Int }

data ExamDetails is Json {
  id: Text,
  title: Text,
  is_open: Bool,
  agreement_percent: Int,
  bands: List<Band>,
  teachers: Turnout,
  applicants: Turnout,
  situations: List<Question>,
}

fn show(_: Office, request: Request, exam_id: Str) -> ExamDetails {
  database.read(request, state => {
    exam = error.found(state.exams.get(exam_id))
    ExamDetails {
      id: exam_id,
      title: exam.title,
      is_open: not state.closings.has(exam_id),
      agreement_percent: exam.agreement_percent,
      bands: exam.bands,
      teachers: turnout(state, exam_id, :teacher),
      applicants: turnout(state, exam_id, :applicant),
      situations: paper.questions(exam),
    }
  })
}

fn turnout(state: State, exam_id: Str, role: Role) -> Turnout {
  Turnout {
    invited: state.invited_count(exam_id, role),
    handed_in: state.vault.count(exam_id, role),
  }
}

// The teachers' and applicants' routes.
import error
import json { Json }
import server/http { Request, Response, SignedIn }
import server/verbs { Verbs }
import ./access
import ./exam { Exam }
import ./lookups { open_exam }
import ./paper { Question, shows_exam }
import ./participant { Participant, Role }
import ./ranking { Sheet, is_complete, ranks_all }
import ./state { State, database }

pub fn add_routes(edit router: http.Router<Text>) {
  router.read("GET /paper", show_paper)

  // Unless it's `sensitive`, a request's hash is kept with its idempotency key, and a repeat of the
  // key then tells whether a guess at the rankings is right.
  router.with(http.Options { sensitive: true }, group => group.write("POST /answers", hand_in))
}

// This never has the caller's own rankings, since the office has seen their token.
data Paper is Json {
  title: Text,
  name: Text,
  role: Role,
  is_open: Bool,
  handed_in: Bool,
  situations: List<Question>,
}

fn show_paper(caller: SignedIn<Text>, request: Request) -> Paper {
  database.read(request, state => {
    paper_for(state, caller.id, access.invitation_of(state, caller.id, caller.role))
  })
}

fn paper_for(state: State, id: Str, person: Participant) -> Paper {
  // Teachers and applicants have to mean the same response by the same letter.
  claim state.exams.row(person.exam_id) is some(exam)
    and (state.is_closed(person.exam_id) or shows_exam(result.situations, exam))

  // Nobody can study a closed exam or round for a later round, which asks the same.
  claim if state.is_closed(person.exam_id) { result.situations.is_empty() }

  exam = state.exams.get(person.exam_id) else panic("an exam is never removed")
  is_open = not state.closings.has(person.exam_id)
  Paper {
    title: exam.title,
    name: person.name,
    role: person.role,
    is_open,
    handed_in: state.vault.has_sheet(id, person),
    situations: if is_open { paper.questions(exam) } else { [] },
  }
}

data Answers is Json { rankings: Sheet }

fn hand_in(caller: SignedIn<Text>, request: Request, answers: Answers) -> Response {
  database.write(request, caller, (state, tx) => {
    person = access.invitation_of(state, tx.user_id, tx.role)
    accept_sheet(edit state, tx.user_id, person, answers.rankings)
    http.empty(204)
  })
}

fn accept_sheet(edit state: State, id: Str, person: Participant, sheet: Sheet) {
  // A first, complete sheet for an open exam is always taken, and is saved as it was sent.
  claim succeeds
    == (old state.vault.sheet_of(person.exam_id, id, person.role) is none
      and old state.closings.row(person.exam_id) is none
      and old state.exams.row(person.exam_id) is some(exam)
      and is_complete(sheet, exam))
  claim if succeeds {
    state.vault.sheet_of(person.exam_id, id, person.role) == some(sheet)
  }

  if state.vault.has_sheet(id, person) {
    fail error.conflict("Your rankings are already sealed.", code: "already_handed_in")
  }

  check_complete(open_exam(state, person.exam_id), sheet)
  state.vault.seal(id, person, sheet)
}

fn check_complete(exam: Exam, sheet: Sheet) {
  claim succeeds == is_complete(sheet, exam)

  if sheet.size != exam.situations.size {
    problem = error.bad_request("must have {exam.situations.size} rankings, one for each situation")
    fail error.with_field(problem, "rankings")
  }

  for at, ranking in sheet {
    response_count = exam.situations[at].responses.size
    if not ranks_all(ranking, response_count) {
      problem = error.bad_request("must have each of the situation's {response_count} letters")
      fail error.with_field(problem, "rankings[{at}]")
    }
  }
}

// The teachers' and applicants' routes.
import error
import json { Json }
import server/http { Request, Response, SignedIn }
import server/verbs { Verbs }
import ./access
import ./exam { Exam }
import ./paper { Question }
import ./participant { Role }
import ./ranking { Sheet, ranks_all }
import ./state { database }

pub fn add_routes(edit router: http.Router<Text>) {
  router.read("GET /paper", show_paper)
  router.write("POST /answers", hand_in)
}

// This never has the caller's own rankings, since the office has seen their token.
data Paper is Json {
  title: Text,
  name: Text,
  role: Role,
  is_open: Bool,
  handed_in: Bool,
  situations: List<Question>,
}

fn show_paper(caller: SignedIn<Text>, request: Request) -> Paper {
  database.read(request, state => {
    person = access.invitation_of(state, caller.id, caller.role)
    exam = state.exams.get(person.exam_id) else panic("an exam is never removed")
    Paper {
      title: exam.title,
      name: person.name,
      role: person.role,
      is_open: not state.closings.has(person.exam_id),
      handed_in: state.vault.has_sheet(caller.id, person),
      situations: paper.questions(exam),
    }
  })
}

data Answers is Json { rankings: Sheet }

fn hand_in(caller: SignedIn<Text>, request: Request, answers: Answers) -> Response {
  database.write(request, caller, (state, tx) => {
    person = access.invitation_of(state, tx.user_id, tx.role)
    if state.vault.has_sheet(tx.user_id, person) {
      fail error.conflict("Your rankings are already sealed.", code: "already_handed_in")
    }

    check_complete(state.open_exam(person.exam_id), answers.rankings)
    state.vault.seal(tx.user_id, person, answers.rankings)
    http.empty(204)
  })
}

fn check_complete(exam: Exam, sheet: Sheet) {
  claim succeeds
    == (sheet.size == exam.situations.size
      and every at, ranking in sheet { ranks_all(ranking, exam.situations[at].responses.size) })

  if sheet.size != exam.situations.size {
    problem = error.bad_request("must have {exam.situations.size} rankings, one for each situation")
    fail error.with_field(problem, "rankings")
  }

  for at, ranking in sheet {
    response_count = exam.situations[at].responses.size
    if not ranks_all(ranking, response_count) {
      problem = error.bad_request("must have each of the situation's {response_count} letters")
      fail error.with_field(problem, "rankings[{at}]")
    }
  }
}

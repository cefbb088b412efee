// The teachers' and applicants' routes.
import json { Json }
import server/http { Request, SignedIn }
import server/verbs { Verbs }
import ./access
import ./paper { Question }
import ./participant { Role }
import ./state { database }

pub fn add_routes(edit router: http.Router<Text>) { router.read("GET /paper", show_paper) }

data Paper is Json { title: Text, name: Text, role: Role, situations: List<Question> }

fn show_paper(caller: SignedIn<Text>, request: Request) -> Paper {
  database.read(request, state => {
    person = access.invitation_of(state, caller)
    exam = state.exams.get(person.exam_id) else panic("an exam is never removed")
    Paper {
      title: exam.title,
      name: person.name,
      role: person.role,
      situations: paper.questions(exam),
    }
  })
}

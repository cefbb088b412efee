// The office's routes for choosing who takes part in an exam.
import error
import json { Json }
import server/auth
import server/http { Created, Request, Response }
import server/verbs { Verbs }
import ./access { Office }
import ./label { Label }
import ./lookups { open_exam }
import ./paging { PageQuery }
import ./participant { Participant, Role, name_in_exam }
import ./state { State, database }
import ./text_rule { New }

pub fn add_routes(edit router: http.Router<Text>) {
  router.write("POST /exams/:exam_id/participants", invite)
  router.read("GET /exams/:exam_id/participants", list)
  router.write("DELETE /exams/:exam_id/participants/:id", withdraw)
}

data Invitation is Json { name: Label<New>, role: Role }
data ParticipantEntry is Json { id: Text, name: Text, role: Role, handed_in: Bool }

fn invite(office: Office, request: Request, exam_id: Str, invitation: Invitation) -> Response {
  database.write(request, office.staff, (state, tx) => {
    exam = open_exam(state, exam_id)
    Invitation { name, role } = invitation
    if role is :teacher and exam.round_of is not none {
      fail error.conflict("A round is scored by the first exam's teachers.", code: "panel_is_fixed")
    }

    (id, token) = (tx.new_id(), auth.new_token())
    person = Participant { exam_id, role, name, token_hash: token.hash, round_of: exam.round_of }
    if is_name_taken(state, id, person) {
      fail error.conflict("Someone of that name is already invited.", code: "already_invited")
    }

    state.participants.insert(id, person)
    Created(ParticipantEntry { id, name, role, handed_in: false })
      .respond()
      .with_token("token", token)
  })
}

// In a valid state, `has_namesake` finds the names in this exam too, since nobody has missed an
// open exam. But the rule on names in one exam is proved from any rows at all, even ones that are
// filed under the wrong series, and that proof needs the first test.
fn is_name_taken(state: State, id: Str, person: Participant) -> Bool {
  state.participants.count_by(it => it.name, name_in_exam(person)) > 0
    or state.has_namesake(id, person)
}

data ParticipantPage { participants: List<ParticipantEntry>, next: Text? }
ParticipantPage is Json { writes_null = true }

fn list(_: Office<PageQuery>, request: Request, exam_id: Str, query: PageQuery) -> ParticipantPage {
  database.read(request, state => {
    if not state.exams.has(exam_id) { fail error.not_found() }

    page = state.participants
      .all_with_key(it => it.exam, exam_id)
      .page(query.from, query.limit, (id, person) => {
        ParticipantEntry {
          id,
          name: person.name,
          role: person.role,
          handed_in: state.vault.has_sheet(id, person),
        }
      })

    ParticipantPage { participants: page.items, next: page.next }
  })
}

fn withdraw(office: Office, request: Request, exam_id: Str, id: Str) -> Response {
  database.write(request, office.staff, (state, _) => {
    person = error.found(state.participants.get(id))
    if person.exam_id != exam_id { fail error.not_found() }

    _ = open_exam(state, exam_id)
    state.vault.discard(id, person)
    state.participants.remove(id)
    http.empty(204)
  })
}

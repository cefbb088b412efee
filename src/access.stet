// Who is calling: the office by a token from the settings, or a participant by their invitation's.
import error
import url
import server/auth
import server/config
import server/http
import server/verbs
import ./participant { Participant }
import ./state { State, database }

pub const office_role = 1
const participant_role = 0

// The query parameters that one of the office's routes reads.
pub trait Parameters { const names: List<Text> }

pub type NoParameters {}
pub NoParameters is Parameters { names = [] }

// A member of the hiring office, whose address has no parameter but P's. Any other would be
// ignored, and a slip could then close an exam for good. They all see every exam.
pub check Office<P = NoParameters> { pub readonly staff: http.Staff<Text> }

pub Office<P: Parameters> is verbs.Caller<Text> {
  checks = ["known parameters"]

  fn enter(_by: http.Staff<Text>, request: http.Request) {
    (_, query) = request.target().cut('?')
    for parameter in url.parse_query(query else "") {
      if not P.names.has(parameter.name) {
        problem = error.bad_request("isn't a query parameter that this route takes")
        fail error.with_field(problem, parameter.name)
      }
    }
  }

  fn admit(take by: http.Staff<Text>, _given: (), edit _tx: verbs.NoDatabase) -> Office<P> {
    Office { staff: by }
  }
}

pub fn sign_in(office_tokens: config.Tokens, request: http.SignInRequest) -> auth.SignIn<Text> {
  if auth.verify_token(request.bearer(), office_tokens) is some(proof) {
    return auth.by_proof(proof, office_role)
  }

  auth.by_hash(request.bearer(), hash => {
    (id, _) = database.state().participants.find(it => it.token, hash) else return :unknown
    :found(id, participant_role)
  })
}

// Participants' routes take no ids. They act on this invitation, so there's no other to ask for.
pub fn invitation_of(state: State, caller_id: Str, caller_role: Int) -> Participant {
  if caller_role != participant_role {
    fail error.forbidden(
      "This needs a teacher's or an applicant's token.",
      code: "not_a_participant",
    )
  }

  state.participants.get(caller_id)
    else fail error.new(401, "This invitation was withdrawn.", code: "withdrawn")
}

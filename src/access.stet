// Who is calling: the office by a token from the settings, or a participant by their invitation's.
import error
import format
import url
import server/auth
import server/config
import server/http
import server/verbs
import ./participant { Participant }
import ./state { State, database }

pub const office_role = 1
const participant_role = 0

pub data NoQuery is http.Query {}

// The query parameters that a record reads, which are its fields.
const parameters_of<Q: http.Query>: List<Str> = format.names_of<Q, http.InQuery>()

// A member of the hiring office. They all see every exam.
// Q and R are the query records that the handler takes, and an address with any other parameter is
// refused. It would otherwise be ignored, and a slip could then close an exam for good.
pub check Office<Q = NoQuery, R = NoQuery> { pub readonly staff: http.Staff<Text> }

pub Office<Q: http.Query, R: http.Query> is verbs.Caller<Text> {
  checks = ["known parameters"]

  fn enter(_by: http.Staff<Text>, request: http.Request) {
    (_, query) = request.target().cut('?')
    for parameter in url.parse_query(query else "") {
      if not parameters_of<Q>.has(parameter.name) and not parameters_of<R>.has(parameter.name) {
        problem = error.bad_request("isn't a query parameter that this route takes")
        fail error.with_field(problem, parameter.name)
      }
    }
  }

  fn admit(take by: http.Staff<Text>, _given: (), edit _tx: verbs.NoDatabase) -> Office<Q, R> {
    Office { staff: by }
  }
}

pub fn sign_in(office_tokens: config.Tokens, request: http.SignInRequest) -> auth.SignIn<Text> {
  if auth.verify_token(request.bearer(), office_tokens) is some(proof) {
    return auth.by_proof(proof, office_role)
  }

  auth.by_hash(request.bearer(), hash => {
    (id, _) = database.state().participants.find(it => it.token, hash) else return :unknown
    :found(id, participant_role)
  })
}

// Participants' routes take no ids. They act on this invitation, so there's no other to ask for.
pub fn invitation_of(state: State, caller_id: Str, caller_role: Int) -> Participant {
  if caller_role != participant_role {
    fail error.forbidden(
      "This needs a teacher's or an applicant's token.",
      code: "not_a_participant",
    )
  }

  state.participants.get(caller_id)
    else fail error.new(401, "This invitation was withdrawn.", code: "withdrawn")
}

// Who is calling: the office by a token from the settings, or a participant by their invitation's.
import error
import server/auth
import server/config
import server/http
import ./participant { Participant }
import ./state { State, database }

pub const office_role = 1
const participant_role = 0

// A member of the hiring office. They all see every exam.
pub type Office = http.Staff<Text>

pub fn sign_in(office_tokens: config.Tokens, request: http.SignInRequest) -> auth.SignIn<Text> {
  if auth.verify_token(request.bearer(), office_tokens) is some(proof) {
    return auth.by_proof(proof, office_role)
  }

  auth.by_hash(request.bearer(), hash => {
    (id, _) = database.state().participants.find(it => it.token, hash) else return :unknown
    :found(id, participant_role)
  })
}

// Participants' routes take no ids. They act on this invitation, so there's no other to ask for.
pub fn invitation_of(state: State, caller_id: Str, caller_role: Int) -> Participant {
  if caller_role != participant_role {
    fail error.forbidden(
      "This needs a teacher's or an applicant's token.",
      code: "not_a_participant",
    )
  }

  state.participants.get(caller_id)
    else fail error.new(401, "This invitation was withdrawn.", code: "withdrawn")
}

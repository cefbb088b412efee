// Who is calling.
import server/auth
import server/config
import server/http

pub const office_role = 1

// A member of the hiring office. They all see every exam.
pub type Office = http.Staff<Text>

pub fn sign_in(office_tokens: config.Tokens, request: http.SignInRequest) -> auth.SignIn<Text> {
  auth.by_proof(auth.verify_token(request.bearer(), office_tokens), office_role)
}

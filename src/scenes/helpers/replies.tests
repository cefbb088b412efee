// Reading what the server sends back, in forms that are short to compare.
import server/scenarios { Reply }
import ./calls { office }

pub fn is_refused(reply: Reply, code: Str) -> Bool {
  reply.status() == 409 and reply.text_at("error") == code
}

pub fn is_already_invited(reply: Reply) -> Bool { is_refused(reply, "already_invited") }

pub fn is_bad_field(reply: Reply, field: Str) -> Bool {
  reply.status() == 400 and reply.text_at("field") == field
}

// Returns the field and the message with which this exam is refused.
pub fn refusal_of(body: Str) -> (Text, Text) {
  exams = office().get("/exams").body
  reply = office().post("/exams", body)
  expect reply.status() == 400 and reply.text_at("error") == "bad_request"
  expect office().get("/exams").body == exams
  (reply.text_at("field"), reply.text_at("message"))
}

// Returns the names on a page of participants.
pub fn names_on(page: Reply) -> List<Text> {
  List.filled_by(page.int_at("participants.size"), at => page.text_at("participants.{at}.name"))
}

pub fn names_in(exam: Str) -> List<Text> { names_on(office().get("{exam}/participants")) }

pub fn results_of(exam: Str) -> List<Text> {
  ["key", "scores", "report"].map(page => {
    reply = office().get("{exam}/{page}")
    expect reply.status() == 200
    reply.body
  })
}

// Returns each row of the scores, as in "Dee 2 5 40 low" for 2 of 5 points.
pub fn scores_of(exam: Str) -> List<Text> {
  page = office().get("{exam}/scores")
  List.filled_by(page.int_at("applicants.size"), at => {
    fields = ["name", "earned", "possible", "score", "band"]
    fields.map(field => page.json_at("applicants.{at}.{field}").replace("\"", "")).join(" ")
  })
}

// Returns each row of a page of the shortlist, as in "Dee 1" for Dee in first place.
pub fn places_on(page: Reply) -> List<Text> {
  List.filled_by(page.int_at("applicants.size"), at => {
    "{page.text_at("applicants.{at}.name")} {page.int_at("applicants.{at}.place")}"
  })
}

// The requests that scenes send. An exam or a round goes by its path.
import json
import server/scenarios { Reply, TestClient, as_user }
import ../../main { office_token }
import ./setups { exam_json }

pub fn office() -> TestClient {
  as_user("office").with_header("authorization", "Bearer {office_token}")
}

pub fn id_in(path: Str) -> Text { path.cut_last('/').1 else panic("not a path") }

// Returns the new exam's path.
pub fn create_exam(body: Str = exam_json) -> Text {
  "/exams/{office().post("/exams", body).text_at("id")}"
}

pub fn send_invitation(exam: Str, name: Str, role: Str) -> Reply {
  office().post("{exam}/participants", json.object().put("name", name).put("role", role).finish())
}

// `path` is where the office withdraws them.
pub data Person { client: TestClient, path: Text }

pub fn invite(exam: Str, name: Str, role: Str) -> Person {
  reply = send_invitation(exam, name, role)
  Person {
    client: as_user(name).with_login(reply),
    path: "{exam}/participants/{reply.text_at("id")}",
  }
}

// `words` has a ranking for each situation, as in "abc cab bca".
pub fn Person.hand_in(self, words: Str) -> Reply {
  rankings = words.words().map(word => word.chars.map(letter => "{letter}"))
  @client.post("/answers", json.object().put("rankings", rankings).finish())
}

// The same person, whose client sends an idempotency key so that it can retry safely.
pub fn Person.with_retry_key(self) -> Person {
  Person { ..self, client: @client.with_header("idempotency-key", "my-answers") }
}

// Invites this person, and has them hand in.
pub fn sit(exam: Str, name: Str, words: Str, role: Str = "applicant") -> Person {
  person = invite(exam, name, role)
  expect person.hand_in(words).status() == 204
  person
}

pub fn close(exam: Str, body: Str = "") -> Reply { office().post("{exam}/close", body) }

pub fn leaving_out(numbers: List<Int>) -> Text { json.object().put("leave_out", numbers).finish() }

pub fn send_round(exam: Str, title: Str = "Autumn") -> Reply {
  office().post("{exam}/rounds", json.object().put("title", title).finish())
}

// Returns the new round's path.
pub fn start_round(exam: Str, title: Str = "Autumn") -> Text {
  reply = send_round(exam, title)
  expect reply.status() == 201
  "/exams/{reply.text_at("id")}"
}

pub fn shortlist_of(exam: Str, query: Str = "") -> Reply { office().get("{exam}/shortlist{query}") }

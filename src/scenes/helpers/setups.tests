// Exams to send, and exams that are ready for a scene.
import json { Json }
import ../../plain_closing { PlainBand, PlainSituation }
import ./calls { Person, close, create_exam, invite, sit, start_round }

pub const exam_json = `
  {"title":"Spring hiring","situations":[
  {"topic":"Safety","prompt":"The fire alarm rings.","responses":["Leave","Phone","Wait"]},
  {"topic":"Conduct","prompt":"Two pupils argue.","responses":["Part them","Talk","Ignore it"]},
  {"topic":"Safety","prompt":"A pupil feels faint.","responses":["Nurse","Water","Carry on"]}]}
  `

pub fn exam_with_bands(bands: Str) -> Text {
  exam_json.replace(`"title"`, `"bands":` + bands + `,"title"`)
}

pub const pass_or_fail = `[{"name":"pass","min_score":66},{"name":"fail","min_score":0}]`

pub fn situation(
  topic: Str = "Safety",
  responses: List<Text> = ["Leave", "Phone", "Wait"],
) -> PlainSituation {
  PlainSituation { topic, prompt: "What now?", responses }
}

// An exam to send. A setting that's none is left out, so that it gets its default.
pub data Draft is Json {
  title: Text = "Spring",
  agreement_percent: Int? = none,
  bands: List<PlainBand>? = none,
  situations: List<PlainSituation> = [situation()],
}

pub fn Draft.body(self) -> Text { json.encode(self) }

// An exam with a situation for each of these lists of responses.
pub fn exam_with_responses(lists: [List<Text>]) -> Text {
  Draft { situations: lists.map(responses => situation(responses: responses)) }.body()
}

// An exam with a situation for each of these topics.
pub fn exam_with_topics(topics: [Text]) -> Text {
  Draft { situations: topics.map(topic => situation(topic)) }.body()
}

// On `exam_json`, these are unanimous, then clear only that a is best, and then divided.
pub const panel = ["abc abc abc", "abc abc cab", "abc acb abc", "abc acb cab"]

// Returns the path of an exam to which a teacher or an applicant has handed in each of these
// sheets.
pub fn open_exam(teachers: [Str], applicants: [Str] = [], body: Str = exam_json) -> Text {
  exam = create_exam(body)
  for at, sheet in teachers { _ = sit(exam, "teacher {at}", sheet, "teacher") }
  for at, sheet in applicants { _ = sit(exam, "applicant {at}", sheet) }
  exam
}

pub fn closed_exam(teachers: [Str], applicants: [Str], body: Str = exam_json) -> Text {
  exam = open_exam(teachers, applicants, body)
  expect close(exam).status() == 200
  exam
}

// Returns an open exam with a situation for each topic, all of which three teachers ranked abc.
pub fn unanimous_exam(topics: [Text]) -> Text {
  sheet = "abc ".repeat(topics.size)
  open_exam([sheet, sheet, sheet], body: exam_with_topics(topics))
}

pub fn exam_without_points() -> Text {
  closed_exam(["abc", "bca", "cab"], ["abc"], Draft {}.body())
}

// Dee has handed in, and Fay hasn't.
pub data FirstExam { path: Text, dee: Person, fay: Person }

// Returns an exam that's ready to close. Its third situation is divided, which leaves 5 points.
pub fn first_exam() -> FirstExam {
  path = create_exam(exam_json.replace(`"Safety","prompt":"A pupil`, `"Conduct","prompt":"A pupil`))
  for (name, words) in [("Ann Lee", "abc abc abc"), ("Bo", "abc abc bca"), ("Cy", "abc acb cab")] {
    _ = sit(path, name, words, "teacher")
  }

  dee = sit(path, "Dee", "abc acb cba")
  _ = sit(path, "Eli", "bac abc abc")
  _ = invite(path, "Gus", "teacher")
  FirstExam { path, dee, fay: invite(path, "Fay", "applicant") }
}

pub fn closed_first_exam() -> FirstExam {
  first = first_exam()
  expect close(first.path).status() == 200
  first
}

// Returns a round that Hal, Fay and Ivy have handed in to.
pub fn autumn_round(first: Str) -> Text {
  round = start_round(first)
  for (name, words) in [("Hal", "bac abc abc"), ("Fay", "cba bac abc"), ("Ivy", "abc abc abc")] {
    _ = sit(round, name, words)
  }

  round
}

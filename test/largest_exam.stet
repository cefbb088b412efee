// Takes the largest exam that the limits allow through the built server, from creation to results,
// and then fills its series with rounds. A second such exam has situations left out.
// The runner supplies PROGRAM, PORT and URL, and an empty folder.
import error
import exec
import json { Json }
import settings
import tasks
import web

const office_token: Literal = "the-hiring-office-test-token"
const teacher_count = 200
const applicant_count = 5_000
const round_count = 3
const situation_count = 100
const letters: List<Text> = ["a", "b", "c", "d", "e", "f", "g", "h"]

data Situation is Json { topic: Text, prompt: Text, responses: List<Text> }
data Exam is Json { title: Text, situations: List<Situation> }
data Created is Json { id: Text }
data Invited is Json { token: Text }
data Answers is Json { rankings: List<List<Text>> }
data Closed is Json { teachers: Int, applicants: Int }
data Counted is Json { applicants: Int }

data Report is Json {
  bands: List<Counted>,
  topics: List<json.RawJson>,
  needs_rewriting: List<json.RawJson>,
}

data Listed is Json { situations: List<json.RawJson> }
data Scored is Json { name: Text, score: Int }
data Placed is Json { id: Text, name: Text, score: Int, place: Int }
data Shortlist is Json { applicants: List<Placed>, next: Text? }
data Scores is Json { applicants: List<Scored>, next: Text? }

fn check(is_true: Bool, what: Str) {
  if not is_true { fail error.other("wrong: {what}") }
}

// Starts the server, and waits until it says that it's ready.
fn start() -> exec.Child {
  program = settings.program("PROGRAM") else panic("PROGRAM isn't set")
  options = exec.Start {
    output: :pipe,
    overrides: exec.any_environment(),
    settings: [exec.EnvVar { name: "OFFICE_TOKENS", value: "office:{office_token}" }],
  }

  :started(server) = exec.start(program, options) else panic("the server didn't start")
  if Exec.stream(server, :output)?.next() is none { panic("the server didn't start") }
  server
}

fn client_for(token: Str, url: Url) -> web.Client {
  web.Client { site: web.site(url), auth: web.bearer_from_secret(copy token, url) }
}

// JSON writes this character as six bytes, which makes the largest body too.
fn filler(size: Size) -> Text { "\u{1}".repeat(size) }

// Responses have to differ, so each ends with another such character.
fn response(at: Int) -> Text { filler(999) + "{Char(u8(0x10 + at))}" }

fn largest_exam() -> Exam {
  situations = List.filled_by(situation_count, at => Situation {
    topic: at.zero_pad(200),
    prompt: filler(4_000),
    responses: List.filled_by(letters.size, response),
  })

  Exam { title: filler(200), situations }
}

// Has this person rank the first `right` situations from a to h, and the rest backward.
fn sit(office: web.Client, url: Url, exam: Str, name: Str, role: Str, right: Int) {
  invitation = json.object().put("name", name).put("role", role).finish()
  token = office.post_json<Invited>("/exams/{exam}/participants", invitation).token
  rankings =
    List.filled_by(situation_count, at => if at < right { letters } else { letters.reversed() })
  _ = client_for(token, url).post("/answers", :json(json.encode(Answers { rankings })))
}

// Returns the id of an open exam of the largest size, to which everyone has handed in.
fn hold_exam(office: web.Client, url: Url) -> Text {
  exam = office.post_json<Created>("/exams", json.encode(largest_exam())).id
  _ = tasks.map_index(
    teacher_count,
    16,
    n => sit(office, url, exam, "teacher {n}", "teacher", situation_count),
  )
  _ = tasks.map_index(applicant_count, 16, n => sit(office, url, exam, "{n}", "applicant", n % 101))
  exam
}

// Applicant n is to score n % 101.
fn check_scores(office: web.Client, exam: Str) {
  var from = "", seen = 0
  loop {
    page = office.get_json<Scores>("/exams/{exam}/scores?limit=200&from={from}")
    for it in page.applicants {
      check(it.name.to_int().map(n => n % 101) == it.score, "a score")
    }

    seen += page.applicants.size
    from = page.next else break
  }

  check(seen == applicant_count, "the number of scores")
}

fn start_round(office: web.Client, exam: Str) -> Text {
  office.post_json<Created>(
    "/exams/{exam}/rounds",
    json.object().put("title", filler(200)).finish(),
  ).id
}

fn hold_round(office: web.Client, url: Url, exam: Str, first_number: Int) {
  round = start_round(office, exam)
  _ = tasks.map_index(applicant_count, 16, at => {
    n = first_number + at
    sit(office, url, round, "{n}", "applicant", n % 101)
  })

  closed = office.post_json<Closed>("/exams/{round}/close", "\{}")
  check(
    closed == Closed { teachers: teacher_count, applicants: applicant_count },
    "a round's turnout",
  )
}

fn check_series_is_full(office: web.Client, exam: Str) {
  path: Url = "/exams/{start_round(office, exam)}/participants"
  request = web.Request { method: "POST", body: :json(`{"name":"One more","role":"applicant"}`) }
  :response(reply) = office.send(path, request) else fail error.other("no response")
  check(reply.status == 409 and reply.body.contains("no room"), "the series' limit")
}

fn check_shortlist(office: web.Client, exam: Str) {
  var from = "", rows = List<Placed>()
  loop {
    page = office.get_json<Shortlist>("/exams/{exam}/shortlist?limit=200&from={from}")
    rows.extend(page.applicants)
    from = page.next else break
  }

  check(rows.size == (1 + round_count) * applicant_count, "the shortlist's length")
  var place = 1
  for at, row in rows {
    if rows.get(at - 1) is some(above) {
      check((-above.score, above.id[..]) < (-row.score, row.id[..]), "the shortlist's order")
      if row.score < above.score { place = at + 1 }
    }

    check(row.name.to_int().map(n => n % 101) == row.score and row.place == place, "a place")
  }
}

// Closes another exam of the largest size with the longest list, which keeps only situation 1.
fn check_leaving_out(office: web.Client, url: Url) {
  exam = hold_exam(office, url)
  numbers = List.filled_by(situation_count - 1, at => situation_count - at)
  began = Clock.monotonic()
  _ = office.post_json<Closed>(
    "/exams/{exam}/close",
    json.object().put("leave_out", numbers).finish(),
  )
  Log.line("closing with a list took {Clock.monotonic() - began}")

  // Only those who ranked every situation backward lose that one's points, and they lose them all.
  backward = applicant_count.ceil_div(101)
  report = office.get_json<Report>("/exams/{exam}/report")
  check(
    report.bands.map(band => band.applicants) == [applicant_count - backward, 0, 0, backward],
    "the bands, with a list",
  )
  check(report.needs_rewriting.size == numbers.size, "what needs rewriting")
}

fn main() {
  url = settings.url("URL") else panic("URL isn't set")
  office = client_for(office_token, url)
  var server = start()
  exam = hold_exam(office, url)

  began = Clock.monotonic()
  closed = office.post_json<Closed>("/exams/{exam}/close", "\{}")
  Log.line("closing took {Clock.monotonic() - began}")
  check(closed == Closed { teachers: teacher_count, applicants: applicant_count }, "the turnout")

  for round in 1..=round_count { hold_round(office, url, exam, round * applicant_count) }

  // The results are really on the disk.
  _ = exec.stop(server, :kill, 0s)
  server = start()
  report = office.get_json<Report>("/exams/{exam}/report")
  check(report.bands.sum(band => band.applicants) == applicant_count, "the bands")
  check(report.topics.size == situation_count, "the topics")
  check(office.get_json<Listed>("/exams/{exam}").situations.size == situation_count, "the exam")
  check(office.get_json<Listed>("/exams/{exam}/key").situations.size == situation_count, "the key")
  check_scores(office, exam)
  check_shortlist(office, exam)
  check_series_is_full(office, exam)
  check_leaving_out(office, url)
  check(exec.stop(server, :term, 10s) is :exited(0), "how the server stopped")
}

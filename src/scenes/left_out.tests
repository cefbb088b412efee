// Leaving situations out at closing.
import tasks
import server/scenarios { power_loss, start }
import ../main { with_server }
import ./helpers/calls {
  close, create_exam, leaving_out, office, send_round, shortlist_of, sit, start_round,
}
import ./helpers/replies { is_bad_field, is_refused, places_on, results_of, scores_of }
import ./helpers/setups { closed_exam, exam_with_topics, open_exam, panel }

const spoiled_panel = ["abc abc abc cba", "abc abc bca cba", "abc acb cab cba"]

// Returns an open exam of four situations, which are worth 3, 2, 0 and 3 points once all of
// `spoiled_panel` have handed in. Dee, Eli and Fay each earn 5 of those.
fn spoiled_exam(teachers: [Str] = spoiled_panel) -> Text {
  exam = open_exam(teachers, body: exam_with_topics(["Safety", "Conduct", "Conduct", "Conduct"]))
  _ = sit(exam, "Dee", "abc acb cba abc")
  _ = sit(exam, "Eli", "cba abc abc cba")
  _ = sit(exam, "Fay", "bac bac abc cab")
  exam
}

fn verdicts_of(exam: Str) -> List<Text> {
  key = office().get("{exam}/key")
  List.filled_by(key.int_at("situations.size"), at => key.text_at("situations.{at}.verdict"))
}

// Returns each situation that needs rewriting, as in "3 divided".
fn rewrites_of(exam: Str) -> List<Text> {
  report = office().get("{exam}/report")
  List.filled_by(report.int_at("needs_rewriting.size"), at => {
    listed = "needs_rewriting.{at}"
    "{report.int_at("{listed}.number")} {report.text_at("{listed}.verdict")}"
  })
}

// These three check how a `spoiled_exam()` was closed.
fn expect_nothing_left_out(exam: Str) {
  expect verdicts_of(exam) == ["kept", "kept", "divided", "kept"]
  expect scores_of(exam) == ["Dee", "Eli", "Fay"].map(name => "{name} 5 8 62 borderline")
}

pub fn expect_first_left_out(exam: Str) {
  expect verdicts_of(exam) == ["left_out", "kept", "divided", "kept"]
  expect scores_of(exam) == ["Dee 2 5 40 low", "Eli 5 5 100 strong", "Fay 3 5 60 borderline"]
}

fn expect_last_left_out(exam: Str) {
  expect verdicts_of(exam) == ["kept", "kept", "divided", "left_out"]
  expect scores_of(exam) == ["Dee 5 5 100 strong", "Eli 2 5 40 low", "Fay 3 5 60 borderline"]
}

test "with no body, no list or an empty one, a closing leaves nothing out" with scenarios {
  with_server(() => {
    exam = spoiled_exam()
    expect close(exam, each("", `{}`, `{"leave_out": []}`)).status() == 200
    expect_nothing_left_out(exam)
  })
}

test "a situation that's left out counts for nobody and needs rewriting, for good" with scenarios {
  with_server(() => {
    exam = spoiled_exam()
    closed = close(exam, `{"leave_out": [1]}`)
    expect closed.int_at("teachers") == 3 and closed.int_at("applicants") == 3
    expect_first_left_out(exam)
    expect rewrites_of(exam) == ["1 left_out", "3 divided"]
    expect places_on(shortlist_of(exam)) == ["Eli 1", "Fay 2", "Dee 3"]

    (key, report) = (office().get("{exam}/key"), office().get("{exam}/report"))
    expect key.int_at("situations.0.agreed.size") == 3
    expect report.json_at("needs_rewriting.0") == key.json_at("situations.0")
    expect report.json_at("topics.0") == `{"topic":"Safety","possible":0,"average_score":null}`
    expect report.json_at("topics.1") == `{"topic":"Conduct","possible":5,"average_score":66}`
    for at in 0..3 {
      expect office().get("{exam}/scores").json_at("applicants.{at}.topics.0")
        == `{"topic":"Safety","earned":0,"possible":0,"score":null}`
    }

    before = results_of(exam)
    expect is_refused(close(exam, leaving_out([2])), "closed")
    power_loss()
    start([])
    expect results_of(exam) == before
  })
}

test "situations are left out in any order, and a divided one keeps its verdict" with scenarios {
  with_server(() => {
    exam = spoiled_exam()
    expect close(exam, leaving_out([4, 3])).status() == 200
    expect_last_left_out(exam)
    expect rewrites_of(exam) == ["3 divided", "4 left_out"]
    report = office().get("{exam}/report")
    expect [0, 1].map(at => report.int_at("topics.{at}.average_score")) == [55, 83]
  })
}

test "if what's left has no points, the exam closes and nobody has a score" with scenarios {
  with_server(() => {
    exam = spoiled_exam()
    expect close(exam, leaving_out([1, 2, 4])).status() == 200
    expect scores_of(exam) == ["Dee", "Eli", "Fay"].map(name => "{name} 0 0 null null")
    expect rewrites_of(exam) == ["1 left_out", "2 left_out", "3 divided", "4 left_out"]
    expect places_on(shortlist_of(exam)).is_empty()
    expect is_refused(send_round(exam), "not_reusable")
  })
}

test "a slip in a closing's body closes nothing" with scenarios {
  with_server(() => {
    exam = spoiled_exam()
    lists: List<List<Int>> = [
      [0],
      [5],
      [-1],
      [Int.min_value()],
      [1, 5],
      [2, 2],
      [2, 1, 2],
      [1, 2, 3, 4],
      [4, 3, 2, 1],
    ]
    for numbers in lists {
      expect is_bad_field(close(exam, leaving_out(numbers)), "leave_out")
    }

    for body in [
      `{"leave_out": 1}`,
      `{"leave_out": [1.5]}`,
      `{"leaveout": [1]}`,
      `{"leave_out": null}`,
      `{"leave_out": ["1"]}`,
      `{"leave_out": [99999999999999999999]}`,
      `{"leave_out": [1], "leave_out": []}`,
      `{"leave_out": [1]`,
      "[1]",
      "null",
      " ",
    ] {
      expect close(exam, body).status() == 400
    }

    expect office().post("{exam}/close", "leave_out=1", :form).status() == 400
    expect office().get(exam).json_at("is_open") == "true"
    expect is_refused(office().get("{exam}/key"), "not_closed")
    expect close(exam).status() == 200
    expect_nothing_left_out(exam)
  })
}

test "a closing that's refused for too few teachers doesn't keep its list" with scenarios {
  with_server(() => {
    exam = spoiled_exam(spoiled_panel[..2])
    expect is_refused(close(exam, leaving_out([1])), "too_few_teachers")
    _ = sit(exam, "third", spoiled_panel[2], "teacher")
    expect close(exam).status() == 200
    expect_nothing_left_out(exam)
  })
}

test "a body's form is looked at first, and its numbers once the exam is known to be open"
    with scenarios {
  with_server(() => {
    closed = closed_exam(panel, [])
    for exam in ["/exams/missing", closed] { expect close(exam, "[1]").status() == 400 }
    expect close("/exams/missing", leaving_out([9])).status() == 404
    expect is_refused(close(closed, leaving_out([9])), "closed")
    expect is_bad_field(close(create_exam(), leaving_out([9])), "leave_out")
  })
}

// Returns an exam that left its first situation out, and an open round that Hal has handed in to.
fn round_of_spoiled_exam() -> (Text, Text) {
  first = spoiled_exam()
  expect close(first, leaving_out([1])).status() == 200
  round = start_round(first)
  hal = sit(round, "Hal", "abc abc abc cba")
  expect hal.client.get("/paper").int_at("situations.size") == 4
  (first, round)
}

test "a round leaves out what its first exam did, whether or not that's listed again"
    with scenarios {
  with_server(() => {
    (first, round) = round_of_spoiled_exam()
    expect close(round, each("", `{"leave_out": [1]}`, `{"leave_out": [3, 1]}`)).status() == 200
    expect office().get("{round}/key").body == office().get("{first}/key").body
    expect scores_of(round) == ["Hal 5 5 100 strong"]
    expect places_on(shortlist_of(round)) == ["Eli 1", "Hal 1", "Fay 3", "Dee 4"]
  })
}

test "a round can't leave out a situation that counts in its series" with scenarios {
  with_server(() => {
    (first, round) = round_of_spoiled_exam()
    before = results_of(first)
    expect is_refused(close(round, leaving_out([2])), "key_is_fixed")
    expect is_refused(close(round, leaving_out([1, 3, 4])), "key_is_fixed")
    expect is_bad_field(close(round, leaving_out([2, 5])), "leave_out")
    expect is_bad_field(close(round, leaving_out([1, 1])), "leave_out")
    expect is_bad_field(close(round, leaving_out([1, 2, 3, 4])), "leave_out")

    expect office().get(round).json_at("is_open") == "true"
    expect close(round).status() == 200
    expect scores_of(round) == ["Hal 5 5 100 strong"] and results_of(first) == before
  })
}

test "of closings that are sent at once, only the list of the one that's accepted counts"
    with scenarios {
  with_server(() => {
    (exam, numbers) = (spoiled_exam(), [1, 4, 5])
    statuses = simulate(only: [], () => {
      tasks.map_index(3, at => close(exam, leaving_out([numbers[at]])).status())
    })

    expect statuses[..2].sorted() == [200, 409] and statuses[2] is 400 | 409
    if statuses[0] == 200 { expect_first_left_out(exam) } else { expect_last_left_out(exam) }
  })
}

test "whatever fails, a list is saved with its closing or not at all" with scenarios {
  set_time_limit(120s)
  with_server(() => {
    exam = spoiled_exam()
    closed = simulate(() => close(exam, leaving_out([1])))
    if office().get(exam).json_at("is_open") == "true" {
      expect closed.end is not :status(200)
      expect close(exam).status() == 200
      expect_nothing_left_out(exam)
    } else {
      expect_first_left_out(exam)
    }
  })
}

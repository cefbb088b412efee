// Closings of drawn exams, compared with the model in ../plain_closing.
import json
import random
import server/scenarios { power_loss, start }
import ../drawn { draw_exam, draw_leave_out, draw_words }
import ../main { with_server }
import ../plain_closing { Outcome, Sitter, Sitting }
import ./helpers/calls { close, create_exam, id_in, invite, leaving_out, office }

// Follows every page of a list of applicants, and returns each one's JSON.
pub fn all_applicants(list: Str, filter: Str = "") -> List<Text> {
  var rows = List<Text>(), from = ""
  loop {
    page = office().get("{list}?limit=3&from={from}{filter}")
    for at in 0..page.int_at("applicants.size") { rows.push(page.json_at("applicants.{at}")) }
    if page.json_at("next") == "null" { return rows }
    from = page.text_at("next")
  }
}

pub fn expect_outcome(exam: Str, sitting: Sitting) -> Outcome {
  outcome = sitting.outcome()
  expect office().get("{exam}/key").json_at("situations") == json.encode(outcome.key)
  expect all_applicants("{exam}/scores") == outcome.results.map(it => json.encode(it))

  report = office().get("{exam}/report")
  expect report.int_at("teachers") == sitting.teachers.size
  expect report.int_at("applicants") == sitting.applicants.size
  expect report.json_at("bands") == json.encode(outcome.bands)
  expect report.json_at("topics") == json.encode(outcome.topics)
  expect report.json_at("needs_rewriting")
    == json.encode(outcome.key.filter(it => it.verdict != "kept"))
  outcome
}

// Holds two drawn exams at once, at which some people are absent and some are withdrawn after
// handing in. Returns the outcomes of those that had enough teachers to close.
fn compare_with_model(seed: u64) -> List<Outcome> {
  var rng = random.new(seed)
  var sittings = [Sitting { exam: draw_exam(edit rng) }, Sitting { exam: draw_exam(edit rng) }]
  exams = sittings.map(sitting => create_exam(json.encode(sitting.exam)))
  for number in 0..16 + rng.below(24) {
    (at, is_teacher, name) = (rng.below(2), rng.below(2) == 0, "{rng.below(100)} {number}")
    person = invite(exams[at], name, if is_teacher { "teacher" } else { "applicant" })
    if rng.below(8) == 0 { continue }

    edit sitting = sittings[at]
    edit sitters = if is_teacher { sitting.teachers } else { sitting.applicants }
    words = draw_words(edit rng, sitting.exam, sitters.size)
    expect person.hand_in(words.join(" ")).status() == 204
    if rng.below(8) == 0 {
      expect office().delete(person.path).status() == 204
    } else {
      sitters.push(Sitter { id: id_in(person.path), name, words })
    }
  }

  for at, exam in exams {
    edit sitting = sittings[at]
    sitting.leave_out = draw_leave_out(edit rng, sitting.exam)
    reply = close(exam, leaving_out(sitting.leave_out))
    expect reply.status() == if sitting.teachers.size < 3 { 409 } else { 200 }
  }

  power_loss()
  start([])
  var outcomes = List<Outcome>()
  for at, sitting in sittings {
    if sitting.teachers.size >= 3 { outcomes.push(expect_outcome(exams[at], sitting)) }
  }

  outcomes
}

test "a whole closing matches a plain model" (seed: u64) with scenarios {
  set_time_limit(120s)
  with_server(() => { _ = compare_with_model(seed) })
}

test "the model's exams reach every verdict, no score at all, and a second page" with scenarios {
  set_time_limit(120s)
  with_server(() => {
    var outcomes = List<Outcome>()
    for seed in 0..12 { outcomes.append(compare_with_model(u64(seed))) }

    for verdict in ["kept", "divided", "circular", "left_out"] {
      expect outcomes.any(outcome => outcome.key.any(it => it.verdict == verdict))
    }

    expect outcomes.any(outcome => outcome.results.any(it => it.score is none))
    expect outcomes.any(outcome => outcome.results.size > 3)
  })
}

// These tests break each rule in `State.rules` on purpose. The routes never do, so nothing else
// would notice if a rule were weakened or removed.
import sha256
import ./bands { Band }
import ./exam { Situation }
import ./participant { Role }
import ./samples { rankings_in }
import ./scoring { Marks }

// Returns the name of the rule that refuses this edit, if any does.
fn broken_rule(before: State, user_id: Str, make_edit: fn(edit State)) -> Text? {
  var after = copy before, tx = saved_state.fake_tx(user_id, Moment.epoch())
  make_edit(edit after)
  saved_state.run_rules(before, after, edit tx)
  tx.broken_rule.map(rule => "{rule}")
}

fn sample_exam(title: Str) -> Exam {
  Exam {
    title,
    situations: [Situation { topic: "Safety", prompt: "Fire", responses: ["Go", "Stay"] }],
    topic_match: :by_reading,
  }
}

fn with_exam() -> State {
  var state = State {}
  state.exams.insert("exam", sample_exam("Spring"))
  state
}

test "an exam is never edited" {
  rule = "an exam is never edited"
  expect broken_rule(with_exam(), "office", state => state.exams.put("new", sample_exam("Fall")))
    is none
  expect broken_rule(with_exam(), "office", state => state.exams.put("exam", sample_exam("Fall")))
    == rule
  expect broken_rule(with_exam(), "office", state => state.exams.remove("exam")) == rule
}

test "no two responses of a new situation read the same" {
  var exam = sample_exam("Fall")
  exam.situations.push(exam.situations[0])
  expect broken_rule(with_exam(), "office", state => state.exams.put("new", exam)) is none

  exam.situations[1].responses.push("g\u{ad}o")
  expect broken_rule(with_exam(), "office", state => state.exams.put("new", exam))
    == "no two responses of a new situation read the same"
}

test "a new first exam joins topics that read the same" {
  exam = Exam { ..sample_exam("Fall"), topic_match: :by_label }
  expect broken_rule(with_exam(), "office", state => state.exams.put("new", exam))
    == "a new first exam joins topics that read the same"
}

fn person_named(id: Str, role: Role) -> Participant {
  Participant { exam_id: "exam", role, name: id, token_hash: sha256.sha256(id) }
}

fn invite(edit state: State, id: Str, role: Role) {
  state.participants.put(id, person_named(id, role))
}

test "an invitation is never edited" {
  var before = with_exam()
  invite(edit before, "ann", :applicant)
  expect broken_rule(before, "office", state => state.participants.remove("ann")) is none
  expect broken_rule(before, "office", state => invite(edit state, "ann", :teacher))
    == "an invitation is never edited"
}

test "a new name reads differently from every other in its exam" {
  rule = "a new name reads differently from every other in its exam"
  role = each(Role.all)
  var before = with_exam()
  for id in ["ann lee", "ann  lee"] { invite(edit before, id, :teacher) }

  expect broken_rule(before, "office", state => invite(edit state, "bo lee", role)) is none
  expect broken_rule(before, "office", state => state.participants.remove("ann lee")) is none
  expect broken_rule(before, "office", state => invite(edit state, "ann\tlee", role)) == rule
  expect broken_rule(before, "office", state => {
    for id in ["bo lee", "bo  lee"] { invite(edit state, id, role) }
  }) == rule
}

test "no new text is invisible" {
  (rule, invisible) = ("no new text is invisible", " \u{200b}")
  expect broken_rule(with_exam(), "office", state => invite(edit state, invisible, :teacher))
    == rule

  var exam = sample_exam("Fall")
  match each(0..5) {
    0 => exam.title = invisible
    1 => exam.bands = [Band { name: invisible, min_score: 0 }]
    2 => exam.situations[0].topic = invisible
    3 => exam.situations[0].prompt = invisible
    else => exam.situations[0].responses[1] = invisible
  }

  expect broken_rule(with_exam(), "office", state => state.exams.put("new", exam)) == rule
}

test "an exam has room for 200 teachers and 5,000 applicants" {
  (role, limit) = each((Role.teacher, 200), (Role.applicant, 5_000))
  var before = with_exam()
  for number in 1..limit { invite(edit before, "{number}", role) }

  expect broken_rule(before, "office", state => invite(edit state, "ann", role)) is none
  expect broken_rule(
    before,
    "office",
    state => for id in ["ann", "bo"] { invite(edit state, id, role) },
  ) == "The exam has no room for more people in that role."
}

test "people hand in only their own sheet, in their own role" {
  rule = "people hand in only their own sheet, in their own role"
  var before = with_exam()
  invite(edit before, "ann", :applicant)
  (ann, sheet) = (person_named("ann", :applicant), rankings_in("ab"))

  expect broken_rule(before, "ann", state => state.vault.seal("ann", ann, sheet)) is none
  expect broken_rule(before, "office", state => state.vault.seal("ann", ann, sheet)) == rule
  expect broken_rule(before, "bo", state => state.vault.seal("bo", ann, sheet)) == rule
  for forged in [Participant { ..ann, role: :teacher }, Participant { ..ann, exam_id: "other" }] {
    expect broken_rule(before, "ann", state => state.vault.seal("ann", forged, sheet)) == rule
  }
}

test "a sheet ranks every response of every situation" {
  ann = person_named("ann", each(Role.all))
  var before = with_exam()
  invite(edit before, "ann", ann.role)

  expect broken_rule(before, "ann", state => state.vault.seal("ann", ann, rankings_in("ba")))
    is none
  sheet = rankings_in(each("", "a", "ac", "abc", "ab ab"))
  expect broken_rule(before, "ann", state => state.vault.seal("ann", ann, sheet))
    == "a sheet ranks every response of every situation"
}

test "a sheet goes with its invitation, and otherwise stays as it is" {
  rule = "a sheet stays as it is unless its invitation is withdrawn"
  ann = person_named("ann", each(Role.all))
  var before = with_exam()
  invite(edit before, "ann", ann.role)
  before.vault.seal("ann", ann, rankings_in("ab"))

  expect broken_rule(before, "ann", state => state.vault.discard("ann", ann)) == rule
  expect broken_rule(before, "ann", state => {
    state.vault.discard("ann", ann)
    state.vault.seal("ann", ann, rankings_in("ba"))
  }) == rule

  expect broken_rule(before, "office", state => state.participants.remove("ann"))
    == "a withdrawn person's sheet is discarded"
}

// Ann has handed in, and Bo hasn't.
fn with_applicants() -> State {
  var state = with_exam()
  for id in ["ann", "bo"] { invite(edit state, id, :applicant) }
  state.vault.seal("ann", person_named("ann", :applicant), rankings_in("ab"))
  state
}

fn save_key(edit state: State) {
  state.closings.put("exam", Closing { closed_at: Moment.epoch(), key: [] })
}

fn save_marks(edit state: State, score: Int) {
  state.marks.put(("exam", "ann"), Marks { points: [], score })
}

test "a key and all of its scores are saved together" {
  (rule, before) = ("a key and all of its scores are saved together", with_applicants())
  expect broken_rule(before, "office", state => {
    save_key(edit state)
    save_marks(edit state, 50)
  }) is none

  expect broken_rule(before, "office", state => save_key(edit state)) == rule
  expect broken_rule(before, "office", state => save_marks(edit state, 50)) == rule
}

test "nothing about a closed exam changes" {
  rule = "nothing about a closed exam changes"
  var closed = with_applicants()
  save_key(edit closed)
  save_marks(edit closed, 50)
  bo = person_named("bo", :applicant)

  expect broken_rule(closed, "office", state => invite(edit state, "cy", :teacher)) == rule
  expect broken_rule(closed, "office", state => state.participants.remove("bo")) == rule
  expect broken_rule(closed, "bo", state => state.vault.seal("bo", bo, rankings_in("ab"))) == rule
  expect broken_rule(closed, "office", state => state.closings.remove("exam")) == rule
  expect broken_rule(closed, "office", state => save_marks(edit state, 51)) == rule
}

fn sample_round(series_id: Str = "exam") -> Exam {
  Exam { ..sample_exam("Fall"), round_of: series_id }
}

// The first exam is closed, and has two open rounds.
fn with_rounds() -> State {
  var state = with_applicants()
  save_key(edit state)
  save_marks(edit state, 50)
  for id in ["round", "other round"] { state.exams.insert(id, sample_round()) }
  state
}

test "a round repeats a first exam that's closed" {
  rule = "a round repeats a first exam that's closed"
  var before = with_rounds(), round = sample_round()
  before.closings.put("round", Closing { closed_at: Moment.epoch(), key: [] })
  before.exams.insert("open", sample_exam("Winter"))
  expect broken_rule(before, "office", state => state.exams.put("new", round)) is none

  match each(0..5) {
    0 => round.round_of = each("missing", "open", "round")
    1 => round.agreement_percent = 60
    2 => round.bands = [Band { name: "all", min_score: 0 }]
    3 => round.topic_match = :by_label
    else => round.situations[0].responses.reverse()
  }

  expect broken_rule(before, "office", state => state.exams.put("new", round)) == rule
}

fn invite_to_round(edit state: State, exam_id: Str, name: Str, role: Role = :applicant) {
  id = "{name} in {exam_id}"
  state.participants.put(id, Participant {
    ..person_named(id, role),
    exam_id,
    name,
    round_of: "exam",
  })
}

test "a round has no teachers" {
  before = with_rounds()
  expect broken_rule(before, "office", state => invite_to_round(edit state, "round", "zed")) is none
  expect broken_rule(
    before,
    "office",
    state => invite_to_round(edit state, "round", "zed", :teacher),
  ) == "a round has no teachers"
}

test "an invitation is in its exam's series" {
  (exam_id, round_of) = each(("round", none), ("round", some("other round")), ("missing", none))
  person = Participant { ..person_named("zed", :applicant), exam_id, round_of }
  expect broken_rule(with_rounds(), "office", state => state.participants.put("zed", person))
    == "an invitation is in its exam's series"
}

test "a round takes nobody who has taught, sat or may still sit in its series" {
  rule = "a round takes nobody who has taught, sat or may still sit in its series"
  var before = with_rounds()
  invite(edit before, "cy", :teacher)
  invite_to_round(edit before, "other round", "dee")

  expect broken_rule(before, "office", state => invite_to_round(edit state, "round", "BO")) is none
  for name in ["ANN", "CY", "DEE"] {
    expect broken_rule(before, "office", state => invite_to_round(edit state, "round", name))
      == rule
  }

  expect broken_rule(before, "office", state => {
    for round in ["round", "other round"] { invite_to_round(edit state, round, "bo") }
  }) == rule
}

test "a round has room for 5,000 applicants, and a series for 20,000" {
  set_time_limit(120s)
  full = "The exam has no room for more people in that role."

  // The first exam's two applicants count, though Bo missed it. Its teacher doesn't.
  var before = with_rounds()
  invite(edit before, "cy", :teacher)
  for number in 0..19_997 {
    round = "round {number / 5_000}"
    if not before.exams.has(round) { before.exams.insert(round, sample_round()) }
    invite_to_round(edit before, round, "{number}")
  }

  expect broken_rule(before, "office", state => invite_to_round(edit state, "round 0", "dee"))
    == full
  expect broken_rule(before, "office", state => invite_to_round(edit state, "round", "dee")) is none

  invite_to_round(edit before, "round", "dee")
  expect broken_rule(before, "office", state => invite_to_round(edit state, "round", "eli")) == full

  before.participants.remove("dee in round")
  expect broken_rule(before, "office", state => invite_to_round(edit state, "round", "eli")) is none
}

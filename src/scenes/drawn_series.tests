// Drawn series of rounds, compared with the model in ../plain_series.
import json
import random { Rng }
import server/scenarios
import ../drawn { draw_exam, draw_leave_out, draw_words }
import ../main { with_server }
import ../pasted { draw_spelling, near_misses }
import ../plain_series { Invited, PlainRound, PlainSeries }
import ./drawn_closings { all_applicants, expect_outcome }
import ./helpers/calls {
  Person, close, create_exam, id_in, invite, leaving_out, office, send_invitation, send_round,
  start_round,
}
import ./helpers/replies { is_refused }

// A series on the server, and its model. `people` has each invitation in `model.invited`.
data Drawn {
  model: PlainSeries,
  people: List<Person> = [],
  refusals: Set<Text> = Set(),
  closing_refusals: Set<Text> = Set(),
}

fn Drawn.path_of(self, round: Int) -> Text { "/exams/{@model.rounds[round].id}" }

fn Drawn.invite(edit self, edit rng: Rng, round: Int, person: Str, is_teacher: Bool) {
  (name, exam) = (draw_spelling(edit rng, person), @path_of(round))
  role = if is_teacher { "teacher" } else { "applicant" }
  if @model.refusal(round, person, is_teacher) is some(code) {
    expect is_refused(send_invitation(exam, name, role), code)
    @refusals.add(code)
    return
  }

  invited = invite(exam, name, role)
  @model.invited.push(Invited { id: id_in(invited.path), person, name, round, is_teacher })
  @people.push(invited)
}

fn Drawn.hand_in(edit self, edit rng: Rng, at: Int) {
  words = draw_words(edit rng, @model.exam, at)
  reply = @people[at].hand_in(words.join(" "))
  if @model.invited[at].words is not none {
    expect is_refused(reply, "already_handed_in")
  } else if not @model.rounds[@model.invited[at].round].is_open {
    expect is_refused(reply, "closed")
  } else {
    expect reply.status() == 204
    @model.invited[at].words = words
  }
}

fn Drawn.withdraw(edit self, at: Int) {
  is_open = @model.rounds[@model.invited[at].round].is_open
  expect office().delete(@people[at].path).status() == if is_open { 204 } else { 409 }
  if is_open {
    _ = @model.invited.remove(at)
    _ = @people.remove(at)
  }
}

// If the closing's drawn list is refused, it's tried again with none.
fn Drawn.close(edit self, edit rng: Rng, round: Int) {
  (exam, leave_out) = (@path_of(round), draw_leave_out(edit rng, @model.exam))
  if round == 0 and @model.rounds[0].is_open { @model.leave_out = leave_out }

  reply = close(exam, leaving_out(leave_out))
  if @model.closing_refusal(round, leave_out) is some(code) {
    expect is_refused(reply, code)
    @closing_refusals.add(code)
    expect close(exam).status() == if @model.rounds[round].is_open { 200 } else { 409 }
  } else {
    expect reply.status() == 200
  }

  @model.rounds[round].is_open = false
}

// Returns a series whose first exam is closed. Its people come from a few names, and some missed
// it.
fn draw_first_exam(edit rng: Rng) -> Drawn {
  exam = draw_exam(edit rng)
  first = PlainRound { id: id_in(create_exam(json.encode(exam))) }
  var drawn = Drawn { model: PlainSeries { exam, rounds: [first] } }
  for at, person in ["cy", "gus", "bo", "dee", "eli", "fay"] {
    drawn.invite(edit rng, 0, person, at < 3 or rng.below(4) == 0)
    if at < 3 or rng.below(2) == 0 { drawn.hand_in(edit rng, at) }
  }

  drawn.close(edit rng, 0)
  drawn
}

fn Drawn.take_step(edit self, edit rng: Rng) {
  persons = near_misses + ["bo", "dee", "eli", "fay"]
  (rounds, people) = (@model.rounds.size, @people.size)
  round = rounds - 1 - rng.below(min(rounds, 3))
  match rng.below(24) {
    0..=2 => @model.rounds.push(PlainRound { id: id_in(start_round(@path_of(round))) })
    3 => @close(edit rng, round)
    4 => @withdraw(rng.below(people))
    5..=12 => @hand_in(edit rng, people - 1 - rng.below(2))
    else => @invite(edit rng, round, persons[rng.below(persons.size)], rng.below(10) == 0)
  }
}

fn has_repeat(invited: [Invited]) -> Bool {
  Set.of(invited.map(it => it.person)).size < invited.size
}

// Has two series take drawn steps by turns, and then compares all of their results with the
// model's.
fn compare_series_with_model(seed: u64) -> List<Drawn> {
  var rng = random.new(seed), reusable = List<Drawn>()
  for _ in 0..2 {
    drawn = draw_first_exam(edit rng)
    if drawn.model.sitting(0).outcome().topics.any(topic => topic.possible > 0) {
      reusable.push(drawn)
    } else {
      expect is_refused(send_round(drawn.path_of(0)), "not_reusable")
    }
  }

  for _ in 0..70 {
    for edit drawn in reusable { drawn.take_step(edit rng) }
  }

  for edit drawn in reusable {
    for round in 0..drawn.model.rounds.size {
      if rng.below(4) > 0 { drawn.close(edit rng, round) }
      if not drawn.model.rounds[round].is_open {
        _ = expect_outcome(drawn.path_of(round), drawn.model.sitting(round))
      }
    }

    shortlist = "{drawn.path_of(rng.below(drawn.model.rounds.size))}/shortlist"
    expect all_applicants(shortlist) == drawn.model.shortlist(0)
    band = drawn.model.exam.bands[rng.below(drawn.model.exam.bands.size)]
    expect all_applicants(shortlist, "&band={band.name.percent_encode()}")
      == drawn.model.shortlist(band.min_score)

    for at, person in drawn.people {
      expect person.client.get("/paper").int_at("situations.size") == drawn.model.paper_size(at)
    }

    // Whatever the rules for inviting say, nobody has two sheets.
    expect not has_repeat(drawn.model.invited.filter(it => it.words is not none))
  }

  reusable
}

test "a whole series matches a plain model" (seed: u64) with scenarios {
  set_time_limit(120s)
  with_server(() => { _ = compare_series_with_model(seed) })
}

test "the model's series reach every refusal, a second invitation, and a second page"
    with scenarios {
  set_time_limit(120s)
  with_server(() => {
    var all_drawn = List<Drawn>()
    for seed in 0..6 { all_drawn.append(compare_series_with_model(u64(seed))) }

    expect all_drawn.any(it => it.refusals.size == 3)
    expect all_drawn.any(it => it.closing_refusals.size == 2)
    expect all_drawn.any(
      it => it.model.sitting(0).outcome().key.any(shown => shown.verdict == "left_out")
    )
    expect all_drawn.any(it => has_repeat(it.model.invited))
    expect all_drawn.any(it => it.model.shortlist(0).size > 6)
  })
}

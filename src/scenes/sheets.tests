// Papers, and handing in a sheet.
import tasks
import server/scenarios { power_loss, start }
import ../main { with_server }
import ./helpers/calls { Person, close, create_exam, invite, office, sit, start_round }
import ./helpers/replies { is_bad_field, is_refused }
import ./helpers/setups { unanimous_exam }

// Returns what this person's paper shows, as in "2 open, not handed in" for two situations.
fn Person.paper(self) -> Text {
  paper = @client.get("/paper")
  expect paper.status() == 200
  state = if paper.json_at("is_open") == "true" { "open" } else { "closed" }
  sheet = if paper.json_at("handed_in") == "true" { "handed in" } else { "not handed in" }
  "{paper.int_at("situations.size")} {state}, {sheet}"
}

test "a paper has no situations once its exam or round is closed" with scenarios {
  with_server(() => {
    first = unanimous_exam(["Safety", "Conduct"])
    gus = invite(first, "Gus", "applicant")
    expect gus.paper() == "2 open, not handed in"
    sitters = [sit(first, "Dee", "abc abc"), sit(first, "Di", "abc abc", "teacher")]
    expect close(first).status() == 200
    for person in sitters { expect person.paper() == "0 closed, handed in" }
    expect gus.client.get("/paper").body
      == `{"title":"Spring","name":"Gus","role":"applicant","is_open":false,"handed_in":false,`
        + `"situations":[]}`

    round = start_round(first)
    gus_again = invite(round, "Gus", "applicant")
    expect gus_again.paper() == "2 open, not handed in" and gus.paper() == "0 closed, not handed in"
    expect close(round).status() == 200
    for person in [gus, gus_again] { expect person.paper() == "0 closed, not handed in" }

    power_loss()
    start([])
    for person in [gus, gus_again] { expect person.paper() == "0 closed, not handed in" }
    expect office().get(round).int_at("situations.size") == 2
  })
}

test "a sheet is handed in once, and goes when its owner is withdrawn" with scenarios {
  with_server(() => {
    (exam, role) = (create_exam(), each("teacher", "applicant"))
    ann = invite(exam, "ann", role)
    expect ann.client.get("/paper").json_at("handed_in") == "false"
    expect ann.hand_in("abc abc abc").status() == 204
    expect is_refused(ann.hand_in("cba cba cba"), "already_handed_in")
    expect ann.client.get("/paper").json_at("handed_in") == "true"
    expect office().get("{exam}/participants").json_at("participants.0.handed_in") == "true"
    expect office().get(exam).json_at("{role}s") == `{"invited":1,"handed_in":1}`

    expect office().delete(ann.path).status() == 204
    expect office().get(exam).json_at("{role}s") == `{"invited":0,"handed_in":0}`
  })
}

test "a sheet has to rank every response of every situation just once" with scenarios {
  with_server(() => {
    ann = invite(create_exam(), "ann", "applicant")
    for (words, field) in [
      ("", "rankings"),
      ("abc abc", "rankings"),
      ("abc abc abc abc", "rankings"),
      ("abc ab abc", "rankings[1]"),
      ("abc abcd abc", "rankings[1]"),
      ("abc abc abd", "rankings[2]"),
      ("aab abc abc", "rankings[0]"),
      ("abz abc abc", "rankings[0][2]"),
    ] {
      expect is_bad_field(ann.hand_in(words), field)
    }

    expect ann.hand_in("abc abc abc").status() == 204
  })
}

test "of two sheets that one person sends at once, only one is taken" with scenarios {
  with_server(() => {
    ann = invite(create_exam(), "ann", "teacher")
    sheets = ["abc abc abc", "cba cba cba"]
    statuses = simulate(only: [], () => tasks.map_index(2, at => ann.hand_in(sheets[at]).status()))
    expect statuses.sorted() == [204, 409]
  })
}

test "a sheet that races with its owner's withdrawal isn't kept" with scenarios {
  with_server(() => {
    exam = create_exam()
    ann = invite(exam, "ann", "teacher")
    statuses = simulate(only: [], () => tasks.map_index(2, at => {
      if at == 0 { office().delete(ann.path).status() } else { ann.hand_in("abc abc abc").status() }
    }))

    expect statuses[0] == 204 and statuses[1] is 204 | 401
    expect office().get(exam).int_at("teachers.handed_in") == 0
  })
}

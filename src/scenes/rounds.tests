// Starting and closing later rounds of an exam.
import server/scenarios { power_loss, start }
import ../main { with_server }
import ./helpers/calls {
  close, id_in, invite, office, send_invitation, send_round, shortlist_of, start_round,
}
import ./helpers/replies { is_bad_field, is_refused, names_in, places_on, results_of }
import ./helpers/setups {
  FirstExam, autumn_round, closed_exam, closed_first_exam, exam_with_bands, exam_without_points,
  first_exam, panel, pass_or_fail,
}

test "only the office starts a round, with a title alone, once the first exam is closed"
    with scenarios {
  with_server(() => {
    FirstExam { path: first, dee, .. } = first_exam()
    expect is_refused(send_round(first), "not_closed")
    expect close(first).status() == 200

    for title in ["\u{200b}", " ", "x".repeat(201)] {
      expect is_bad_field(send_round(first, title), "title")
    }

    expect office().post("{first}/rounds", `{"title":"Easy","agreement_percent":60}`).status()
      == 400
    expect send_round("/exams/missing").status() == 404
    expect dee.client.post("{first}/rounds", `{"title":"Again"}`).status() == 403
    expect office().get("/exams").int_at("exams.size") == 1
    expect send_round(first).status() == 201
  })
}

test "a round is an open exam, with the first one's numbers of teachers" with scenarios {
  with_server(() => {
    first = closed_first_exam().path
    round = start_round(first)
    (listed, shown) = (office().get("/exams"), office().get(round))
    expect listed.json_at("exams.0.round_of") == "null"
    expect office().get(first).json_at("round_of") == "null"
    expect listed.text_at("exams.1.round_of") == id_in(first)
    expect listed.json_at("exams.1.is_open") == "true"
    expect shown.text_at("round_of") == id_in(first) and shown.text_at("title") == "Autumn"
    expect shown.json_at("teachers") == `{"invited":4,"handed_in":3}`
    expect shown.json_at("applicants") == `{"invited":0,"handed_in":0}`
    expect names_in(round).is_empty()

    for page in ["key", "scores", "report"] {
      expect is_refused(office().get("{round}/{page}"), "not_closed")
      expect office().get("{first}/{page}").status() == 200
    }
  })
}

test "a round repeats the first exam, even if it's started from another round" with scenarios {
  with_server(() => {
    body = exam_with_bands(pass_or_fail).replace(`"title"`, `"agreement_percent":70,"title"`)
    first = closed_exam(panel, [], body)
    round = start_round(start_round(first, "Summer"))
    expect office().get(round).text_at("round_of") == id_in(first)
    for field in ["situations", "agreement_percent", "bands"] {
      expect office().get(round).json_at(field) == office().get(first).json_at(field)
    }

    paper = invite(round, "Hal", "applicant").client.get("/paper")
    expect paper.text_at("title") == "Autumn" and paper.int_at("situations.size") == 3
    expect paper.json_at("situations") == office().get(first).json_at("situations")
  })
}

test "an exam with no points to earn has no rounds" with scenarios {
  with_server(() => {
    expect is_refused(send_round(exam_without_points()), "not_reusable")
  })
}

test "a round takes no teacher, whatever the name" with scenarios {
  with_server(() => {
    round = start_round(closed_first_exam().path)
    _ = invite(round, "Hal", "applicant")
    for name in ["Zed", "Ann Lee", "Hal"] {
      expect is_refused(send_invitation(round, name, "teacher"), "panel_is_fixed")
    }

    expect names_in(round) == ["Hal"]
  })
}

test "closing a round scores its own applicants by the first exam's key" with scenarios {
  with_server(() => {
    FirstExam { path: first, fay, .. } = closed_first_exam()
    before = results_of(first)
    round = autumn_round(first)
    expect is_refused(fay.hand_in("abc abc abc"), "closed")
    closed = close(round)
    expect closed.int_at("teachers") == 3 and closed.int_at("applicants") == 3

    scores = office().get("{round}/scores")
    expect scores.int_at("applicants.size") == 3
    for at, (name, score, band) in [
      ("Hal", 80, "good"),
      ("Fay", 20, "low"),
      ("Ivy", 100, "strong"),
    ] {
      expect scores.text_at("applicants.{at}.name") == name
      expect scores.int_at("applicants.{at}.score") == score
      expect scores.text_at("applicants.{at}.band") == band
    }

    report = office().get("{round}/report")
    expect report.int_at("teachers") == 3 and report.int_at("applicants") == 3
    expect [0, 1, 2, 3].map(at => report.int_at("bands.{at}.applicants")) == [1, 1, 0, 1]
    expect report.json_at("topics.0") == `{"topic":"Safety","possible":3,"average_score":55}`
    expect report.json_at("topics.1") == `{"topic":"Conduct","possible":2,"average_score":83}`
    expect report.int_at("needs_rewriting.size") == 1
    expect report.int_at("needs_rewriting.0.number") == 3
    expect office().get("{round}/key").body == office().get("{first}/key").body
    expect results_of(first) == before
  })
}

test "a round may close with nobody in it, and then refuses every change" with scenarios {
  with_server(() => {
    round = start_round(closed_first_exam().path)
    late = invite(round, "Hal", "applicant")
    closed = close(round)
    expect closed.int_at("teachers") == 3 and closed.int_at("applicants") == 0
    expect office().get("{round}/scores").int_at("applicants.size") == 0
    for reply in [
      late.hand_in("abc abc abc"),
      office().delete(late.path),
      send_invitation(round, "later", each("teacher", "applicant")),
      close(round),
    ] {
      expect is_refused(reply, "closed")
    }
  })
}

test "whatever fails, a round's scores reach the shortlist all at once or not at all"
    with scenarios {
  set_time_limit(120s)
  with_server(() => {
    first = closed_first_exam().path
    (before, round) = (results_of(first), autumn_round(first))
    (closed, started) = simulate(() => (close(round), send_round(round, "Winter")))

    if office().get(round).json_at("is_open") == "true" {
      expect closed.end is not :status(200)
      expect places_on(shortlist_of(first)) == ["Dee 1", "Eli 2"]
      expect close(round).status() == 200
    }

    power_loss()
    start([])
    expect places_on(shortlist_of(first)) == ["Dee 1", "Ivy 1", "Eli 3", "Hal 3", "Fay 5"]
    expect results_of(first) == before
    if started.end is :status(201) {
      expect office().get("/exams").text_at("exams.2.round_of") == id_in(first)
    }
  })
}

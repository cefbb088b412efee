// Closing a first exam, and its key, scores and report.
import tasks
import server/scenarios { power_loss, start }
import ../main { with_server }
import ../plain_closing { letters }
import ./helpers/calls { close, invite, office, send_invitation }
import ./helpers/replies { is_refused, scores_of }
import ./helpers/setups {
  Draft, closed_exam, exam_json, exam_with_responses, open_exam, panel, situation,
}

test "closing needs three teachers' sheets, whoever else is invited or has handed in"
    with scenarios {
  with_server(() => {
    exam = open_exam(panel[..2], panel)
    _ = open_exam(panel)
    third = invite(exam, "third", "teacher")
    expect is_refused(close(exam), "too_few_teachers")
    expect office().get(exam).json_at("is_open") == "true"

    expect third.hand_in("abc abc abc").status() == 204
    closed = close(exam)
    expect closed.int_at("teachers") == 3 and closed.int_at("applicants") == 4
    expect office().get(exam).json_at("is_open") == "false"
    expect close("/exams/missing").status() == 404
  })
}

test "a closed exam refuses every change" with scenarios {
  with_server(() => {
    exam = open_exam(panel)
    late = invite(exam, "late", each("teacher", "applicant"))
    expect close(exam).status() == 200
    expect late.client.get("/paper").json_at("is_open") == "false"
    for reply in [
      late.hand_in("abc abc abc"),
      office().delete(late.path),
      send_invitation(exam, "later", "applicant"),
      close(exam),
    ] {
      expect is_refused(reply, "closed")
    }
  })
}

test "there's no key until closing, and then it has what the teachers agreed on" with scenarios {
  with_server(() => {
    exam = open_exam(panel)
    for page in ["key", "report", "scores"] {
      expect is_refused(office().get("{exam}/{page}"), "not_closed")
    }

    expect close(exam).status() == 200
    key = office().get("{exam}/key")
    expect [0, 1, 2].map(at => key.text_at("situations.{at}.verdict"))
      == ["kept", "kept", "divided"]
    expect key.json_at("situations.1.agreed")
      == `[{"better":"a","worse":"b"},{"better":"a","worse":"c"}]`
    expect key.json_at("situations.1.undecided") == `[["b","c"]]`
  })
}

test "a crowd of applicants who all disagree with the teachers leaves the key as it was"
    with scenarios {
  with_server(() => {
    (alone, crowded) =
      (closed_exam(panel, []), closed_exam(panel, List.filled(12, "cba cba cab"[..])))
    expect office().get("{alone}/key").body == office().get("{crowded}/key").body
  })
}

test "circular and divided situations are listed for rewriting" with scenarios {
  with_server(() => {
    body = exam_json.replace(`"title"`, `"agreement_percent":60,"title"`)
    circular =
      office().get("{closed_exam(["abc abc abc", "bca abc abc", "cab abc abc"], [], body)}/report")
    expect circular.int_at("needs_rewriting.size") == 1
    expect circular.text_at("needs_rewriting.0.verdict") == "circular"
    expect circular.text_at("needs_rewriting.0.prompt") == "The fire alarm rings."

    divided = office().get("{closed_exam(panel, [])}/report")
    expect divided.int_at("needs_rewriting.size") == 1
      and divided.int_at("needs_rewriting.0.number") == 3
    expect divided.json_at("needs_rewriting.0.undecided") == `[["a","c"],["b","c"]]`
  })
}

test "only clear preferences make a circle" with scenarios {
  with_server(() => {
    (teachers, applicants) = (["abcde", "bcade", "cabde"], ["cbade", "abdce"])
    draft = Draft { situations: [situation(responses: letters[..5])] }
    kept = closed_exam(teachers, applicants, draft.body())
    key = office().get("{kept}/key")
    expect key.text_at("situations.0.verdict") == "kept"
    expect key.json_at("situations.0.undecided") == `[["a","b"],["a","c"],["b","c"]]`
    expect scores_of(kept) == ["applicant 0 7 7 100 strong", "applicant 1 6 7 85 strong"]

    circular = closed_exam(teachers, applicants, Draft { ..draft, agreement_percent: 66 }.body())
    expect office().get("{circular}/key").text_at("situations.0.verdict") == "circular"
    expect scores_of(circular) == ["applicant 0 0 0 null null", "applicant 1 0 0 null null"]
  })
}

test "a situation with more responses weighs more" with scenarios {
  with_server(() => {
    body = exam_with_responses([letters, letters[..2]])
    exam = closed_exam(List.filled(3, "abcdefgh ab"[..]), ["abcdefgh ba", "hgfedcba ab"], body)
    expect scores_of(exam) == ["applicant 0 28 29 96 strong", "applicant 1 1 29 3 low"]
  })
}

test "each applicant who handed in gets a score, a band and results by topic" with scenarios {
  with_server(() => {
    exam = open_exam(panel, ["abc acb cba", "bac cab abc", "abc cba abc", "cba cba abc"])
    _ = invite(exam, "absent", "applicant")
    expect close(exam).status() == 200

    scores = office().get("{exam}/scores")
    expect scores.int_at("applicants.size") == 4
    for at, (score, band) in [(100, "strong"), (60, "borderline"), (60, "borderline"), (0, "low")] {
      expect scores.text_at("applicants.{at}.name") == "applicant {at}"
      expect scores.int_at("applicants.{at}.score") == score
      expect scores.text_at("applicants.{at}.band") == band
    }

    expect scores.int_at("applicants.1.earned") == 3 and scores.int_at("applicants.1.possible") == 5
    expect scores.json_at("applicants.1.topics.0")
      == `{"topic":"Safety","earned":2,"possible":3,"score":66}`
    expect scores.json_at("applicants.1.topics.1")
      == `{"topic":"Conduct","earned":1,"possible":2,"score":50}`

    next = office().get("{exam}/scores?limit=3").text_at("next")
    expect office().get("{exam}/scores?from={next}").text_at("applicants.0.name") == "applicant 3"

    report = office().get("{exam}/report")
    expect report.int_at("teachers") == 4 and report.int_at("applicants") == 4
    expect [0, 1, 2, 3].map(at => report.int_at("bands.{at}.applicants")) == [1, 0, 2, 1]
    expect report.json_at("topics.0") == `{"topic":"Safety","possible":3,"average_score":66}`
    expect report.json_at("topics.1") == `{"topic":"Conduct","possible":2,"average_score":37}`
  })
}

test "if every situation is dropped, nobody gets a score or a band" with scenarios {
  with_server(() => {
    exam = closed_exam(["abc abc abc", "abc abc abc", "cba cba cba"], ["abc abc abc"])
    (scores, report) = (office().get("{exam}/scores"), office().get("{exam}/report"))
    for field in ["score", "band", "topics.0.score"] {
      expect scores.json_at("applicants.0.{field}") == "null"
    }

    expect report.int_at("needs_rewriting.size") == 3 and report.int_at("bands.3.applicants") == 0
    expect report.json_at("topics.0.average_score") == "null"
  })
}

test "a sheet that races with the closing is either counted or refused" with scenarios {
  with_server(() => {
    // A fourth vote for a over b would make that clear in the first situation.
    exam = open_exam(["abc abc abc", "abc abc abc", "bac abc abc"])
    late = [invite(exam, "ann", "teacher"), invite(exam, "bo", "applicant")]
    statuses = simulate(only: [], () => tasks.map_index(4, at => {
      if at < 2 { late[at].hand_in("abc abc abc").status() } else { close(exam).status() }
    }))

    expect statuses[0] is 204 | 409 and statuses[1] is 204 | 409
    expect statuses[2..].sorted() == [200, 409]
    agreed = office().get("{exam}/key").int_at("situations.0.agreed.size")
    expect agreed == if statuses[0] == 204 { 3 } else { 2 }
    scored = office().get("{exam}/scores").int_at("applicants.size")
    expect scored == if statuses[1] == 204 { 1 } else { 0 }
  })
}

test "whatever fails, an acknowledged sheet is scored and a closing is whole or absent"
    with scenarios {
  set_time_limit(120s)
  with_server(() => {
    exam = open_exam(panel, ["bac cab abc"])
    ann = invite(exam, "ann", "applicant")
    (handed_in, closed) = simulate(() => (ann.hand_in("abc abc abc"), close(exam)))

    if office().get(exam).json_at("is_open") == "true" {
      expect closed.end is not :status(200)
      expect office().get("{exam}/key").status() == 409
      expect close(exam).status() == 200
    }

    scores = office().get("{exam}/scores")
    expect scores.int_at("applicants.size") == office().get(exam).int_at("applicants.handed_in")
    expect scores.int_at("applicants.0.score") == 60
    if handed_in.end is :status(204) { expect scores.int_at("applicants.1.score") == 100 }

    power_loss()
    start([])
    expect office().get("{exam}/scores").body == scores.body
  })
}

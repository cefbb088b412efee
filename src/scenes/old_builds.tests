// Data folders that older builds wrote. Don't write any of them again with a later build.
import server/scenarios { as_user, power_loss, start }
import ../main { with_server }
import ./helpers/calls {
  Person, close, invite, leaving_out, office, send_invitation, send_round, shortlist_of, sit,
  start_round,
}
import ./helpers/replies {
  is_already_invited, is_refused, names_in, places_on, results_of, scores_of,
}
import ./left_out { expect_first_left_out }
import ./topics { topic_results, twin_topics_sheet }

// A data folder that the build of commit 32a4f7a wrote. Both of its exams have responses and names
// that read the same, and texts that are invisible.
const old_data = embed "../../test/old_data/"
const old_open_exam = "/exams/0664a2a5fb209002eaf57edec2642a01"
const old_closed_exam = "/exams/0664a2a5fb5f1091078d4352dd310fa0"

test "an open exam that an older build saved still takes answers and closes" with scenarios {
  with_server(old_data, () => {
    exam = old_open_exam
    expect office().get(exam).text_at("title") == "\u{200b}"
    expect names_in(exam) == ["Ann Lee", "Ann  Lee", "Bo", "Dee"]
    expect is_already_invited(send_invitation(exam, "Ann\tLee", "teacher"))

    eli = invite(exam, "Eli", "applicant")
    paper = eli.client.get("/paper")
    expect [0, 1, 2].map(at => paper.text_at("situations.0.responses.{at}.text"))
      == ["Lead the class out", "Phone the office", "Phone the office"]
    expect eli.hand_in("acb").status() == 204
    expect close(exam).int_at("teachers") == 3

    scores = office().get("{exam}/scores")
    for at, (name, score, band) in [("Dee", 100, "strong"), ("Eli", 66, "borderline")] {
      expect scores.text_at("applicants.{at}.name") == name
      expect scores.int_at("applicants.{at}.score") == score
      expect scores.text_at("applicants.{at}.band") == band
    }
  })
}

// What that build sent for `old_closed_exam`, in a file for each page.
const old_replies = embed "../../test/old_replies/"

test "a closed exam that an older build saved has the same key, scores and report" with scenarios {
  with_server(old_data, () => {
    expect old_replies.size == 3
    for (name, body) in old_replies {
      expect office().get("{old_closed_exam}/{name.trim_suffix(".json")}").bytes() == body
    }
  })
}

test "a name that an older build saved twice is taken until both are withdrawn" with scenarios {
  with_server(old_data, () => {
    exam = old_open_exam
    for _ in ["Ann Lee", "Ann  Lee"] {
      expect is_already_invited(send_invitation(exam, "Ann Lee", "teacher"))
      id = office().get("{exam}/participants").text_at("participants.0.id")
      expect office().delete("{exam}/participants/{id}").status() == 204
    }

    expect send_invitation(exam, "Ann Lee", "teacher").status() == 201
  })
}

test "an old exam's bands can be asked for, even if they're invisible or read the same"
    with scenarios {
  with_server(old_data, () => {
    expect is_refused(send_round(old_closed_exam), "not_reusable")
    listed = ["pass", "pass%E2%80%8B", "%E2%80%8B"].map(band => {
      shortlist_of(old_closed_exam, "?band={band}").int_at("applicants.size")
    })

    expect listed == [0, 1, 2]
  })
}

// Another folder from the build of commit 32a4f7a. Each exam has one situation of three responses,
// which its three teachers and Eli ranked abc. The last two have only the fault in their names.
const old_first_exams = embed "../../test/old_first_exams/"
const old_sound_exam = "/exams/0664a305eb08803804fdb144a29a7456"
const old_doubled_exam = "/exams/0664a305eb664046ae66e95ab3a6ce99"
const old_untitled_exam = "/exams/0664a305eba0d8986e0757a3ab8b569d"

test "a closed exam that an older build saved has rounds and a shortlist" with scenarios {
  with_server(old_first_exams, () => {
    first = old_sound_exam
    before = results_of(first)
    expect places_on(shortlist_of(first)) == ["Eli 1", "Dee  Roy 2"]

    // Dee was invited under two spellings, and handed in only under the second.
    expect names_in(first)[3..] == ["Dee Roy", "Dee  Roy", "\u{200b}", "Fay", "Eli"]
    round = start_round(first)
    for name in ["Dee Roy", "Ann Lee", "Eli"] {
      expect is_already_invited(send_invitation(round, name, "applicant"))
    }

    _ = sit(round, "Fay", "acb")
    expect close(round).int_at("teachers") == 3
    power_loss()
    start([])
    expect places_on(shortlist_of(round)) == ["Eli 1", "Dee  Roy 2", "Fay 2"]
    expect results_of(first) == before
  })
}

test "an old exam whose texts would now be refused has a shortlist, but no rounds" with scenarios {
  with_server(old_first_exams, () => {
    expect is_refused(send_round(old_doubled_exam), "not_closed")
    expect close(old_doubled_exam).status() == 200
    for exam in [old_doubled_exam, old_untitled_exam] {
      expect is_refused(send_round(exam), "not_reusable")
      expect places_on(shortlist_of(exam)) == ["Eli 1"]
    }
  })
}

// A folder from the build of commit 5f548c2, which has an open exam like `spoiled_exam()`'s.
const old_spoiled_data = embed "../../test/old_spoiled_exam/"
const old_spoiled_exam = "/exams/0664a37c951d90385d750f570d3b88dd"

test "an open exam that an older build saved can have a situation left out" with scenarios {
  with_server(old_spoiled_data, () => {
    expect close(old_spoiled_exam, leaving_out([1])).status() == 200
    power_loss()
    start([])
    expect_first_left_out(old_spoiled_exam)
  })
}

// A folder from the build of commit 6c47677, to which ı and İ were letters of their own, and which
// kept topics apart that only read the same. Its panels are as in `unanimous_exam`.
const old_spellings = embed "../../test/old_spellings/"

// Only Ali Yıldız is invited to this one.
const exam_with_ali = "/exams/0664a4856e00ea72bf7225ce22763e2b"

// Ayşe Yılmaz is invited to this one twice, the second time in capitals, and hasn't handed in.
const exam_with_ayse_twice = "/exams/0664a4856e04d1217871b238d92ee554"
const ayses_first_token = "665a847e8f22188071e05029ffb80456"
const ayses_second_token = "6782f23123a12cd69dbb78e62d305dc9"

// She sat this round's first exam, and is invited again in capitals.
const round_with_ayse_again = "/exams/0664a4856e1858a7810c6f19e23c5603"
const ayses_round_token = "29dafeeffa90709a2cf11e6fb9673a84"

// Two of this round's responses differ only in how an i is written. Nobody is invited to it.
const round_with_doubled_response = "/exams/0664a4856e202934e47d24dc0a5c1be3"

// Each of these has `twin_topics`, and one applicant, who handed in `twin_topics_sheet`.
const closed_twin_topics_exam = "/exams/0664a4856de1a8092975118f9b9c08b9"
const open_twin_topics_exam = "/exams/0664a4856df530901cb53558b94b700e"
const open_twin_topics_round = "/exams/0664a4856e00e8052f24e67b3a54e06d"

// Has whoever holds this token hand in.
fn hand_in_with(token: Str, words: Str) {
  client = as_user(token).with_header("authorization", "Bearer {token}")
  expect Person { client, path: "" }.hand_in(words).status() == 204
}

test "a Turkish name that an older build saved is taken in capitals too" with scenarios {
  with_server(old_spellings, () => {
    exam = exam_with_ali
    expect is_already_invited(send_invitation(exam, "ALI YILDIZ", "teacher"))
    expect names_in(exam) == ["Ali Yıldız"]
  })
}

test "two spellings that an older build invited to one exam are both scored" with scenarios {
  with_server(old_spellings, () => {
    exam = exam_with_ayse_twice
    hand_in_with(ayses_first_token, "abc")
    hand_in_with(ayses_second_token, "cba")
    expect close(exam).status() == 200
    expect scores_of(exam) == ["Ayşe Yılmaz 3 3 100 strong", "AYŞE YILMAZ 0 3 0 low"]
  })
}

test "a second sitting that an older build gave goes ahead, but there's no third" with scenarios {
  with_server(old_spellings, () => {
    round = round_with_ayse_again
    hand_in_with(ayses_round_token, "abc")
    expect close(round).status() == 200
    expect places_on(shortlist_of(round)) == ["AYŞE YILMAZ 1", "Ayşe Yılmaz 2"]
    expect is_already_invited(send_invitation(start_round(round), "Ayşe Yilmaz", "applicant"))
  })
}

test "an old round with a response in two Turkish spellings goes on, but is the last"
    with scenarios {
  with_server(old_spellings, () => {
    round = round_with_doubled_response
    _ = sit(round, "Hal", "abc")
    expect close(round).status() == 200 and scores_of(round) == ["Hal 3 3 100 strong"]
    expect is_refused(send_round(round), "not_reusable")
  })
}

test "an exam that an older build saved keeps its topics apart, and so do all of its rounds"
    with scenarios {
  with_server(old_spellings, () => {
    (closed, open) = (closed_twin_topics_exam, open_twin_topics_exam)
    open_round = open_twin_topics_round
    for exam in [open, open_round] { expect close(exam).status() == 200 }

    rounds = [start_round(closed), start_round(open)]
    for round in rounds {
      _ = sit(round, "Hal", twin_topics_sheet)
      expect close(round).status() == 200
    }

    power_loss()
    start([])
    for exam in [closed, open, open_round, rounds[0], rounds[1]] {
      expect topic_results(exam)
        == ["Sınıf 3 3 100", "SINIF 0 3 0", "Class rules 3 3 100", "Class  rules 2 3 66"]
      expect shortlist_of(exam).int_at("applicants.0.topics.size") == 4
    }
  })
}

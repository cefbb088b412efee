// Whose name is taken, in one exam and across a series.
import random
import tasks
import server/scenarios
import ../main { with_server }
import ../pasted { draw_spelling, near_misses }
import ./helpers/calls {
  Person, close, create_exam, invite, office, send_invitation, sit, start_round,
}
import ./helpers/replies { is_already_invited, names_in, refusal_of }
import ./helpers/setups {
  autumn_round, closed_exam, closed_first_exam, exam_with_responses, panel, unanimous_exam,
}

test "nobody is invited to an exam twice, in either role" with scenarios {
  with_server(() => {
    exam = create_exam()
    _ = invite(exam, "Ann Lee", "teacher")
    expect is_already_invited(send_invitation(exam, " ann lee", each("teacher", "applicant")))
    expect send_invitation(create_exam(), "Ann Lee", "teacher").status() == 201
    expect send_invitation("/exams/missing", "Bo", "teacher").status() == 404
  })
}

test "a name that reads the same as one in the exam is refused, until that one is withdrawn"
    with scenarios {
  with_server(() => {
    (exam, role) = (create_exam(), each("teacher", "applicant"))
    ann = invite(exam, "Ann Lee", "teacher")
    for name in [
      "Ann  Lee",
      "ann\u{a0}lee",
      "Ann\tLee",
      "\u{feff}Ann Lee",
      "Ann Lee\u{200b}",
      "Ann \u{200b} Lee",
    ] {
      expect is_already_invited(send_invitation(exam, name, role))
    }

    for name in ["AnnLee", "Ann Lée"] { expect send_invitation(exam, name, role).status() == 201 }
    expect send_invitation(create_exam(), "Ann  Lee", role).status() == 201

    expect office().delete(ann.path).status() == 204
    expect send_invitation(exam, "Ann  Lee", role).status() == 201
    expect names_in(exam) == ["AnnLee", "Ann Lée", "Ann  Lee"]
    expect is_already_invited(send_invitation(exam, "Ann Lee", role))
  })
}

test "however names are pasted, an exam has each person once" (seed: u64) with scenarios {
  with_server(() => {
    var rng = random.new(seed), invited = Map<(Text, Text), Person>()
    exams = [create_exam(), create_exam()]
    for _ in 0..20 {
      (exam, meant) = (exams[rng.below(2)], near_misses[rng.below(near_misses.size)])
      (name, role) = (draw_spelling(edit rng, meant), ["teacher", "applicant"][rng.below(2)])
      if not invited.has((exam, meant)) {
        invited[(exam, meant)] = invite(exam, name, role)
        expect names_in(exam).last() == name
      } else if rng.below(3) > 0 {
        expect is_already_invited(send_invitation(exam, name, role))
      } else if invited.swap_remove((exam, meant)) is some(person) {
        expect office().delete(person.path).status() == 204
      }
    }
  })
}

test "of two spellings of a name that are sent at once, only one is invited" with scenarios {
  with_server(() => {
    (exam, names) = (create_exam(), ["Ann  Lee", "Ann Lee\u{200b}"])
    statuses = simulate(only: [], () => {
      tasks.map_index(2, at => send_invitation(exam, names[at], "teacher").status())
    })

    expect statuses.sorted() == [201, 409] and names_in(exam).size == 1
  })
}

test "a Turkish name in capitals gets no second vote, and makes no second response" with scenarios {
  with_server(() => {
    exam = create_exam()
    _ = invite(exam, "Ali Yıldız", "teacher")
    for name in ["ALI YILDIZ", "ALİ YILDIZ", "ali\u{307} yildiz"] {
      expect is_already_invited(send_invitation(exam, name, "teacher"))
    }

    doubled = exam_with_responses([["Call Mr. Yılmaz", "CALL MR. YILMAZ", "Wait"]])
    expect refusal_of(doubled).0 == "situations[0].responses"
  })
}

test "a round refuses the first exam's teachers and sitters, but takes those who missed it"
    with scenarios {
  with_server(() => {
    round = start_round(closed_first_exam().path)
    for name in ["ann  lee", "Gus", "DEE"] {
      expect is_already_invited(send_invitation(round, name, "applicant"))
    }

    expect invite(round, "Fay", "applicant").client.get("/paper").text_at("title") == "Autumn"

    // Another series knows nothing of them.
    other = start_round(closed_exam(panel, []))
    for name in ["Ann Lee", "Dee", "Fay"] {
      expect send_invitation(other, name, "applicant").status() == 201
    }
  })
}

test "a Turkish name in capitals gets no second sitting" with scenarios {
  with_server(() => {
    first = unanimous_exam(["Safety"])
    _ = sit(first, "Ayşe Yılmaz", "cba")
    expect close(first).status() == 200

    round = start_round(first)
    for name in ["AYŞE YILMAZ", "Ayşe Yilmaz"] {
      expect is_already_invited(send_invitation(round, name, "applicant"))
    }

    expect send_invitation(round, "Ayse Yilmaz", "applicant").status() == 201
  })
}

test "a name in one round is refused in another, unless it's withdrawn or misses the closing"
    with scenarios {
  with_server(() => {
    autumn = autumn_round(closed_first_exam().path)
    winter = start_round(autumn, "Winter")
    expect is_already_invited(send_invitation(winter, "Hal", "applicant"))

    jo = invite(autumn, "Jo", "applicant")
    expect is_already_invited(send_invitation(winter, "Jo", "applicant"))
    expect jo.hand_in("cba cba cba").status() == 204 and office().delete(jo.path).status() == 204
    _ = sit(winter, "Jo", "abc abc abc")

    _ = invite(autumn, "Lou", "applicant")
    expect close(autumn).status() == 200
    expect is_already_invited(send_invitation(winter, "Fay", "applicant"))
    expect send_invitation(winter, "Lou", "applicant").status() == 201
  })
}

test "of one name that's sent to two rounds at once, only one is invited" with scenarios {
  with_server(() => {
    first = closed_first_exam().path
    (rounds, names) = ([start_round(first), start_round(first)], ["Jo  Lee", "jo lee\u{200b}"])
    statuses = simulate(only: [], () => {
      tasks.map_index(2, at => send_invitation(rounds[at], names[at], "applicant").status())
    })

    expect statuses.sorted() == [201, 409] and rounds.sum(round => names_in(round).size) == 1
  })
}

test "someone who hands in as their round closes is either scored or free to come again"
    with scenarios {
  with_server(() => {
    first = closed_first_exam().path
    (autumn, winter) = (start_round(first), start_round(first, "Winter"))
    jo = invite(autumn, "Jo", "applicant")
    statuses = simulate(only: [], () => tasks.map_index(3, at => match at {
      0 => jo.hand_in("abc abc abc").status()
      1 => close(autumn).status()
      else => send_invitation(winter, "Jo", "applicant").status()
    }))

    expect statuses[1] == 200
    expect (statuses[0], statuses[2]) is (204, 409) | (409, 201) | (409, 409)
    scored = office().get("{autumn}/scores").int_at("applicants.size")
    _ = send_invitation(winter, "Jo", "applicant")
    expect (scored, names_in(winter).size) == if statuses[0] == 204 { (1, 0) } else { (0, 1) }
  })
}

// Creating, showing and listing exams, and the rules for their texts.
import json
import random
import server/scenarios { anonymous }
import ../main { with_server }
import ../pasted { draw_blank, draw_spelling, invisibles, near_misses }
import ../plain_closing { PlainSituation, letters }
import ./helpers/calls { create_exam, office, send_invitation }
import ./helpers/replies { is_bad_field, refusal_of }
import ./helpers/setups {
  Draft, closed_exam, exam_json, exam_with_bands, exam_with_responses, panel, pass_or_fail,
  situation,
}

test "only the office creates an exam" with scenarios {
  with_server(() => {
    expect office().post("/exams", exam_json).status() == 201
    expect anonymous().post("/exams", exam_json).status() == 401
    guesser = anonymous().with_header("authorization", "Bearer [REDACTED]")
    expect guesser.post("/exams", exam_json).status() == 401
  })
}

test "an exam that can't be given is refused, with the field at fault" with scenarios {
  with_server(() => {
    for (from, to, field) in [
      (`"Spring hiring"`, `" "`, "title"),
      (`"Conduct"`, `""`, "situations[1].topic"),
      (`"Leave","Phone",`, "", "situations[0].responses"),
      (`"Leave"`, `"1","2","3","4","5","6","7"`, "situations[0].responses"),
      (`"title"`, `"agreement_percent":59,"title"`, "agreement_percent"),
      (`"title"`, `"agreement_percent":101,"title"`, "agreement_percent"),
    ] {
      expect is_bad_field(office().post("/exams", exam_json.replace(from, to)), field)
    }

    expect office().post("/exams", `{"title":"Empty","situations":[]}`).status() == 400
  })
}

test "texts' sizes are in bytes, and an exam has at most 100 situations" with scenarios {
  with_server(() => {
    (title, prompt, response) = ("é".repeat(100), "é".repeat(2_000), "é".repeat(500))
    longest = PlainSituation { ..situation(responses: [response, "Phone", "Wait"]), prompt }
    body = Draft { title, situations: [longest] }.body()
    expect office().post("/exams", body).status() == 201
    for (text, field) in [
      (title, "title"),
      (prompt, "situations[0].prompt"),
      (response, "situations[0].responses[0]"),
    ] {
      expect refusal_of(body.replace("\"{text}\"", "\"{text}x\"")).0 == field
    }

    expect refusal_of(Draft { situations: List.filled(101, situation()) }.body()).0 == "situations"
  })
}

test "bands have to give every score exactly one name" with scenarios {
  with_server(() => {
    expect office().post("/exams", exam_with_bands(pass_or_fail)).status() == 201
    for bands in [
      "[]",
      pass_or_fail.replace(":0", ":1"),
      pass_or_fail.replace(":66", ":0"),
      pass_or_fail.replace("fail", "PASS "),
      pass_or_fail.replace("[", `[{"name":"near","min_score":60},`),
    ] {
      expect is_bad_field(office().post("/exams", exam_with_bands(bands)), "bands")
    }
  })
}

test "bands' names that only read the same are still different" with scenarios {
  with_server(() => {
    bands = pass_or_fail.replace("fail", "pass\u{200b}")
    report = office().get("{closed_exam(panel, [], exam_with_bands(bands))}/report")
    expect [0, 1].map(at => report.text_at("bands.{at}.name")) == ["pass", "pass\u{200b}"]
  })
}

test "an exam is refused at its first situation with two responses that read the same"
    with scenarios {
  with_server(() => {
    sound: List<Text> = ["Phone the office", "Phone the office.", "Wait"]
    expect office().post("/exams", exam_with_responses([sound, sound])).status() == 201

    doubled = exam_with_responses([["Lead the class out", "Phone the office", "Phone the office"]])
    expect refusal_of(doubled)
      == ("situations[0].responses", "situations[0].responses: b and c read the same")

    disguised = exam_with_responses([
      sound,
      ["Phone the office", "Wait", " phone  the\u{a0}of\u{ad}fice"],
      ["Wait", "Wait"],
    ])
    expect refusal_of(disguised)
      == ("situations[1].responses", "situations[1].responses: a and c read the same")
  })
}

test "however responses are pasted, an exam is refused just if a situation has one twice" (
  seed: u64,
) with scenarios {
  with_server(() => {
    var rng = random.new(seed)
    meant = List.filled_by(1 + rng.below(3), _ => {
      List.filled_by(2 + rng.below(3), _ => near_misses[rng.below(near_misses.size)])
    })

    pasted = meant.map(responses => responses.map(it => draw_spelling(edit rng, it)))
    body = exam_with_responses(pasted)
    if meant.find_where(responses => Set.of(responses).size < responses.size) is some(at) {
      (field, message) = refusal_of(body)
      expect field == "situations[{at}].responses"
      named = message.words().filter_map(word => letters.find(word))
      expect named is [one, other] and one != other and meant[at][one] == meant[at][other]
    } else {
      shown = office().get(create_exam(body))
      for at, responses in pasted {
        for place, response in responses {
          expect shown.text_at("situations.{at}.responses.{place}.text") == response
        }
      }
    }
  })
}

test "a text of only white space and invisible characters is refused as blank" with scenarios {
  with_server(() => {
    for (from, to, field) in [
      ("Spring hiring", " \u{feff} ", "title"),
      ("Conduct", "\u{200b}", "situations[1].topic"),
      ("Two pupils argue.", "\u{200b}", "situations[1].prompt"),
      ("Ignore it", "\u{200b}", "situations[1].responses[2]"),
      ("fail", "\u{200b}", "bands[1].name"),
    ] {
      expect refusal_of(exam_with_bands(pass_or_fail).replace(from, to)).0 == field
    }

    exam = create_exam(exam_json.replace("Spring hiring", "\u{feff}Spring"))
    expect office().get(exam).text_at("title") == "\u{feff}Spring"
    expect is_bad_field(send_invitation(exam, "\u{200b}", "teacher"), "name")
  })
}

test "invisible texts get just the refusal that spaces do, whatever else is wrong" (seed: u64)
    with scenarios {
  with_server(() => {
    var rng = random.new(seed)
    blank = "{draw_blank(edit rng)}{invisibles[rng.below(invisibles.size)]}{draw_blank(edit rng)}"

    // Some of the exam's texts are to be blank, and it may have another fault too.
    var body = exam_with_bands(pass_or_fail)
    texts = ["pass", "fail", "Spring hiring", "Safety", "Two pupils argue.", "Part them", "Talk"]
    for _ in 0..1 + rng.below(3) { body = body.replace(texts[rng.below(texts.size)], "BLANK") }
    (from, to) = each(("Water", "Water"), ("Water", ""), (":0", ":1"), ("Phone", "Leave"))
    body = body.replace(from, to)
    expect refusal_of(body.replace(`"BLANK"`, json.quote(blank)))
      == refusal_of(body.replace("BLANK", " "))

    for exam in [create_exam(), "/exams/missing"] {
      reply = send_invitation(exam, blank, "teacher")
      expect reply.status() == 400 and reply.body == send_invitation(exam, " ", "teacher").body
    }
  })
}

test "an exam is shown with its defaults, numbers and letters" with scenarios {
  with_server(() => {
    shown = office().get(create_exam())
    expect shown.int_at("agreement_percent") == 75 and shown.int_at("bands.size") == 4
    expect shown.int_at("situations.1.number") == 2
    expect shown.json_at("situations.1.responses.2") == `{"letter":"c","text":"Ignore it"}`
    expect office().get("/exams/missing").status() == 404
  })
}

test "exams are listed in pages, oldest first" with scenarios {
  with_server(() => {
    for title in ["One", "Two", "Three"] {
      _ = create_exam(exam_json.replace("Spring hiring", title))
    }

    first = office().get("/exams?limit=2")
    expect first.int_at("exams.size") == 2 and first.text_at("exams.0.title") == "One"
    second = office().get("/exams?limit=2&from={first.text_at("next")}")
    expect second.text_at("exams.0.title") == "Three" and second.json_at("next") == "null"
  })
}

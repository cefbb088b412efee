// A series' shortlist, and cutting it at a band.
import random
import server/scenarios { power_loss, start }
import ../main { with_server }
import ../plain_closing { PlainBand }
import ./helpers/calls { close, create_exam, id_in, office, shortlist_of, sit, start_round }
import ./helpers/replies { is_bad_field, is_refused, places_on }
import ./helpers/setups {
  Draft, FirstExam, autumn_round, closed_exam, closed_first_exam, exam_with_bands,
  exam_without_points, first_exam, open_exam, panel, pass_or_fail,
}

test "the shortlist is the office's, and has only closed exams and rounds" with scenarios {
  with_server(() => {
    FirstExam { path: first, dee, .. } = first_exam()
    expect is_refused(shortlist_of(first), "not_closed")
    expect shortlist_of("/exams/missing").status() == 404
    expect close(first).status() == 200
    expect dee.client.get("{first}/shortlist").status() == 403

    (shortlist, scores) = (shortlist_of(first), office().get("{first}/scores"))
    expect places_on(shortlist) == ["Dee 1", "Eli 2"] and shortlist.json_at("next") == "null"
    for at, (score, band) in [(100, "strong"), (80, "good")] {
      expect shortlist.int_at("applicants.{at}.score") == score
      expect shortlist.int_at("applicants.{at}.possible") == 5
      expect shortlist.text_at("applicants.{at}.band") == band
      row = scores.json_at("applicants.{at}").trim_suffix("}")
      expect shortlist.json_at("applicants.{at}")
        == "{row},\"exam\":\"{id_in(first)}\",\"place\":{at + 1}}"
    }

    round = autumn_round(first)
    _ = closed_exam(panel, panel)
    for exam in [first, round] { expect shortlist_of(exam).body == shortlist.body }
  })
}

// The first exam and the autumn round are closed. Jo and Kit have handed in to the winter round.
data Series { first: Text, autumn: Text, winter: Text }

fn series_in_winter() -> Series {
  first = closed_first_exam().path
  autumn = autumn_round(first)
  winter = start_round(autumn, "Winter")
  _ = sit(winter, "Jo", "abc abc abc")
  _ = sit(winter, "Kit", "acb bac abc")
  expect close(autumn).status() == 200
  Series { first, autumn, winter }
}

test "a series has one shortlist, in which equal scores share a place" with scenarios {
  with_server(() => {
    Series { first, autumn, winter } = series_in_winter()
    shortlist = shortlist_of(first)
    expect places_on(shortlist) == ["Dee 1", "Ivy 1", "Eli 3", "Hal 3", "Fay 5"]
    for at, exam in [first, autumn, first, autumn, autumn] {
      expect shortlist.text_at("applicants.{at}.exam") == id_in(exam)
    }

    for round in [autumn, winter] { expect shortlist_of(round).body == shortlist.body }
  })
}

test "equal scores go in the order of invitation, and not that of their rounds" with scenarios {
  with_server(() => {
    first = closed_exam(panel, [])
    rounds = [start_round(first), start_round(first)]
    for (at, name) in [(1, "Zed"), (0, "Yan"), (1, "Xia")] {
      _ = sit(rounds[at], name, "abc abc abc")
    }

    for round in rounds { expect close(round).status() == 200 }
    expect places_on(shortlist_of(first)) == ["Zed 1", "Yan 1", "Xia 1"]
  })
}

test "a round that closes between two pages of the shortlist repeats and skips nobody"
    with scenarios {
  with_server(() => {
    Series { first, winter, .. } = series_in_winter()
    page = shortlist_of(first, "?limit=3")
    expect places_on(page) == ["Dee 1", "Ivy 1", "Eli 3"]
    expect close(winter).status() == 200
    rest = shortlist_of(each(first, winter), "?limit=3&from={page.text_at("next")}")
    expect places_on(rest) == ["Hal 4", "Kit 6", "Fay 7"] and rest.json_at("next") == "null"

    power_loss()
    start([])
    whole = shortlist_of(first)
    expect places_on(whole) == ["Dee 1", "Ivy 1", "Jo 1", "Eli 4", "Hal 4", "Kit 6", "Fay 7"]
    expect whole.int_at("applicants.5.score") == 60
    expect whole.text_at("applicants.5.band") == "borderline"

    empty = close(start_round(first))
    expect empty.int_at("teachers") == 3 and empty.int_at("applicants") == 0
    expect shortlist_of(first).body == whole.body
  })
}

test "an exam with no points to earn has an empty shortlist" with scenarios {
  with_server(() => {
    expect shortlist_of(exam_without_points()).body == `{"applicants":[],"next":null}`
  })
}

test "the shortlist can be cut at a band, which keeps those above it too" with scenarios {
  with_server(() => {
    Series { first, autumn, winter } = series_in_winter()
    exam = each(first, autumn, winter)
    for band in ["GOOD", "%09good%C2%A0", "borderline"] {
      expect places_on(shortlist_of(exam, "?band={band}")) == ["Dee 1", "Ivy 1", "Eli 3", "Hal 3"]
    }

    expect shortlist_of(exam, "?band=low").body == shortlist_of(exam).body
    strong = shortlist_of(exam, "?band=strong&limit=2")
    expect places_on(strong) == ["Dee 1", "Ivy 1"] and strong.json_at("next") == "null"
    next = shortlist_of(exam, "?band=good&limit=3").text_at("next")
    expect places_on(shortlist_of(exam, "?band=good&from={next}")) == ["Hal 3"]

    for band in ["great", "good%E2%80%8B", "", "%20good%20"] {
      expect is_bad_field(shortlist_of(exam, "?band={band}"), "band")
    }
  })
}

test "a score that's just at a band's min_score makes that band's shortlist" with scenarios {
  with_server(() => {
    (min_score, listed) = each((80, 1), (81, 0))
    body = exam_with_bands(pass_or_fail.replace("66", "{min_score}"))
    exam = closed_exam(panel, ["bac abc abc"], body)
    expect shortlist_of(exam, "?band=pass").int_at("applicants.size") == listed
  })
}

test "an unknown band isn't looked at until the first exam is closed" with scenarios {
  with_server(() => {
    expect is_refused(shortlist_of(create_exam(), "?band=great"), "not_closed")
    expect is_bad_field(shortlist_of(exam_without_points(), "?band=great"), "band")
  })
}

// Returns an open exam with these bands, in which Dee is to score 100, Eli 66 and Fay 0.
fn exam_of_three_scores(names_and_scores: [(Str, Int)]) -> Text {
  bands = names_and_scores.map(((name, min_score)) => PlainBand { name, min_score })
  exam = open_exam(["abc", "abc", "abc"], body: Draft { bands }.body())
  for (name, words) in [("Dee", "abc"), ("Eli", "acb"), ("Fay", "cba")] {
    _ = sit(exam, name, words)
  }

  exam
}

test "the band A+ isn't taken for A" with scenarios {
  with_server(() => {
    exam = exam_of_three_scores([("A+", 90), ("A", 60), ("no hire", 0)])
    expect is_refused(shortlist_of(exam, "?band=A+"), "not_closed")
    expect close(exam).status() == 200
    for band in ["A+", "%20A", "+"] {
      reply = shortlist_of(exam, "?band={band}")
      expect is_bad_field(reply, "band") and reply.text_at("message").contains("%2B")
    }

    expect places_on(shortlist_of(exam, "?band=A%2B")) == ["Dee 1"]
    expect places_on(shortlist_of(exam, "?band=a")) == ["Dee 1", "Eli 2"]
    expect places_on(shortlist_of(exam, "?band=no+hire")) == ["Dee 1", "Eli 2", "Fay 3"]
  })
}

test "a plus inside a band's name is a space unless it's escaped, and İ isn't i there"
    with scenarios {
  with_server(() => {
    exam = exam_of_three_scores([("A+B", 90), ("A B", 60), (" İyi ", 0)])
    expect close(exam).status() == 200
    expect places_on(shortlist_of(exam, "?band=A%2BB")) == ["Dee 1"]
    expect places_on(shortlist_of(exam, "?band=A+B")) == ["Dee 1", "Eli 2"]
    expect places_on(shortlist_of(exam, "?band=%C4%B0yi")) == ["Dee 1", "Eli 2", "Fay 3"]
    for query in ["?band=iyi", "?band=A+B&band=A+B"] {
      expect is_bad_field(shortlist_of(exam, query), "band")
    }
  })
}

test "a band's name, escaped or not, never gives another band's shortlist" (seed: u64)
    with scenarios {
  with_server(() => {
    var rng = random.new(seed)
    var names: List<Text> = ["A", "A+", "A++", "+A", "+A+", "+", "A-", "A +", "A B", "B+B", "B"]
    rng.shuffle(edit names)

    // One applicant is in each band.
    bands = List.filled_by(4, at => PlainBand { name: names[at], min_score: 99 - 33 * at })
    body = Draft { bands }.body()
    exam = closed_exam(["abc", "abc", "abc"], ["abc", "acb", "bca", "cba"], body)
    for at, name in names {
      escaped = shortlist_of(exam, "?band={name.percent_encode()}")
      if at < 4 {
        expect escaped.int_at("applicants.size") == at + 1
      } else {
        expect is_bad_field(escaped, "band")
      }

      typed = shortlist_of(exam, "?band={name.replace(" ", "+")}")
      expect if name.has('+') { is_bad_field(typed, "band") } else { typed.body == escaped.body }
    }
  })
}

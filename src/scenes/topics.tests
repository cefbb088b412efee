// Which topics are one.
import server/scenarios
import ../main { with_server }
import ./helpers/calls { close, office, sit, start_round }
import ./helpers/replies { scores_of }
import ./helpers/setups { closed_exam, exam_with_bands, pass_or_fail, unanimous_exam }

test "a topic adds up its situations however it's spelled, and the office's bands are used"
    with scenarios {
  with_server(() => {
    body = exam_with_bands(pass_or_fail).replace("Conduct", " SAFETY")
    exam = closed_exam(List.filled(3, "abc abc abc"[..]), ["abc abc cba", "bac bac bca"], body)
    scores = office().get("{exam}/scores")
    expect scores.json_at("applicants.0.topics")
      == `[{"topic":"Safety","earned":6,"possible":9,"score":66}]`
    expect [0, 1].map(at => scores.text_at("applicants.{at}.band")) == ["pass", "fail"]
  })
}

const twin_topics: List<Text> = ["Sınıf", "SINIF", "Class rules", "Class  rules"]
pub const twin_topics_sheet = "abc cba abc bac"

// Returns the first applicant's topics, as in "Safety 3 6 50" for 3 of 6 points. The report has to
// agree, so they have to be the only applicant.
pub fn topic_results(exam: Str) -> List<Text> {
  (scores, report) = (office().get("{exam}/scores"), office().get("{exam}/report"))
  expect scores.int_at("applicants.0.topics.size") == report.int_at("topics.size")
  List.filled_by(report.int_at("topics.size"), at => {
    fields = ["topic", "earned", "possible", "score"]
    own = fields.map(field => scores.json_at("applicants.0.topics.{at}.{field}"))
    expect ["topic", "possible", "average_score"].map(it => report.json_at("topics.{at}.{it}"))
      == [own[0], own[2], own[3]]
    own.join(" ").replace("\"", "")
  })
}

test "topics that read the same are one, in a new exam and its rounds" with scenarios {
  with_server(() => {
    first = unanimous_exam(twin_topics)
    paper = sit(first, "Dee", twin_topics_sheet).client.get("/paper")
    expect close(first).status() == 200
    expect scores_of(first) == ["Dee 8 12 66 borderline"]

    round = start_round(first)
    _ = sit(round, "Hal", twin_topics_sheet)
    expect close(round).status() == 200
    for exam in [first, round] {
      expect topic_results(exam) == ["Sınıf 3 6 50", "Class rules 5 6 83"]
    }

    for shown in [paper, office().get("{first}/key")] {
      for at, topic in twin_topics { expect shown.text_at("situations.{at}.topic") == topic }
    }
  })
}

// What the office is told about the key. It has no counts of votes.
import json { Json }
import ./exam { Exam, ResponseCount }
import ./key { Comparison, Finding, Key, Verdict }
import ./ranking { Letter }

pub data SituationReport is Json {
  number: Int,
  topic: Text,
  prompt: Text,
  verdict: Verdict,
  agreed: List<Comparison>,
  undecided: List<(Letter, Letter)>,
}

// Whether the report shows the situation that has its number, and what the key says about that.
pub spec fn is_faithful(report: SituationReport, exam: Exam, key: Key) -> Bool {
  exam.situations.get(report.number - 1) is some(situation)
    and key.get(report.number - 1) is some(finding)
    and report.topic == situation.topic
    and report.prompt == situation.prompt
    and report.verdict == finding.verdict
    and report.agreed == finding.clear
    and every pair: (Letter, Letter) {
      report.undecided.has(pair) == is_undecided(finding, situation.responses.size, pair)
    }
}

spec fn is_undecided(finding: Finding, response_count: Int, pair: (Letter, Letter)) -> Bool {
  Int(pair.0) < Int(pair.1) < response_count
    and not finding.clear.has(Comparison { better: pair.0, worse: pair.1 })
    and not finding.clear.has(Comparison { better: pair.1, worse: pair.0 })
}

// Whether the list has just the situations that were dropped, in order.
pub spec fn lists_the_dropped(reports: [SituationReport], exam: Exam, key: Key) -> Bool {
  reports.map(report => report.number - 1)
      == range_list(0, key.size).filter(at => key[at].verdict is not :kept)
    and every report in reports { is_faithful(report, exam, key) }
}

pub fn needs_rewriting(exam: Exam, key: Key) -> List<SituationReport> {
  claim lists_the_dropped(result, exam, key)

  situation_reports(exam, key).filter(report => report.verdict is not :kept)
}

pub fn situation_reports(exam: Exam, key: Key) -> List<SituationReport> {
  claim result.size == key.size
  claim every at, report in result { report.number == at + 1 and is_faithful(report, exam, key) }

  List.filled_by(key.size, at => {
    (situation, finding) = (exam.situations[at], key[at])
    SituationReport {
      number: at + 1,
      topic: situation.topic,
      prompt: situation.prompt,
      verdict: finding.verdict,
      agreed: finding.clear,
      undecided: undecided_pairs(finding, situation.responses.size),
    }
  })
}

fn undecided_pairs(finding: Finding, response_count: ResponseCount) -> List<(Letter, Letter)> {
  claim every pair: (Letter, Letter) {
    result.has(pair) == is_undecided(finding, response_count, pair)
  }

  letters = Letter.all[..response_count]
  var pairs = List<(Letter, Letter)>()
  for at, first in letters {
    for done, second in letters[at + 1..] {
      invariant every pair: (Letter, Letter) {
        is_done = Int(pair.0) < at or (Int(pair.0) == at and Int(pair.1) <= at + done)
        pairs.has(pair) == (is_undecided(finding, response_count, pair) and is_done)
      }

      is_decided = finding.clear.has(Comparison { better: first, worse: second })
        or finding.clear.has(Comparison { better: second, worse: first })
      if not is_decided { pairs.push((first, second)) }
    }
  }

  pairs
}

// What the office is told about the key. It has no counts of votes.
import json { Json }
import ./exam { Exam }
import ./key { Comparison, Finding, Key, Verdict }
import ./ranking { Letter }

pub data SituationReport is Json {
  number: Int,
  topic: Text,
  prompt: Text,
  verdict: Verdict,
  agreed: List<Comparison>,
  undecided: List<(Letter, Letter)>,
}

pub fn situation_reports(exam: Exam, key: Key) -> List<SituationReport> {
  List.filled_by(key.size, at => {
    (situation, finding) = (exam.situations[at], key[at])
    SituationReport {
      number: at + 1,
      topic: situation.topic,
      prompt: situation.prompt,
      verdict: finding.verdict,
      agreed: finding.clear,
      undecided: undecided_pairs(finding, Letter.all[..situation.responses.size]),
    }
  })
}

fn undecided_pairs(finding: Finding, letters: [Letter]) -> List<(Letter, Letter)> {
  var pairs = List<(Letter, Letter)>()
  for at, first in letters {
    for second in letters[at + 1..] {
      is_decided = finding.clear.has(Comparison { better: first, worse: second })
        or finding.clear.has(Comparison { better: second, worse: first })
      if not is_decided { pairs.push((first, second)) }
    }
  }

  pairs
}

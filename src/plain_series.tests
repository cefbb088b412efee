// A slow, plain model of a series, written from README.md and NOTES.md. Like ./plain_closing, it
// imports nothing from the program.
import json
import ./plain_closing { PlainExam, PlainResult, Sitter, Sitting }

// `person` is who is meant, however `name` was pasted. `round` is 0 for the first exam.
pub data Invited {
  id: Text,
  person: Text,
  name: Text,
  round: Int,
  is_teacher: Bool,
  words: List<Text>? = none,
}

pub data PlainRound { id: Text, is_open: Bool = true }

// `invited` is in the order of invitation, and has nobody who was withdrawn.
// `leave_out` is what the first exam is closed with.
pub data PlainSeries {
  exam: PlainExam,
  rounds: List<PlainRound>,
  invited: List<Invited> = [],
  leave_out: List<Int> = [],
}

// Returns the error with which this invitation is refused, if it is.
pub fn PlainSeries.refusal(self, round: Int, person: Str, is_teacher: Bool) -> Text? {
  if not @rounds[round].is_open { return "closed" }
  if is_teacher and round > 0 { return "panel_is_fixed" }

  for it in @invited {
    if it.person != person { continue }
    if it.is_teacher or it.words is not none or @rounds[it.round].is_open {
      return "already_invited"
    }
  }

  none
}

// Returns the error with which a closing with this well-formed list is refused, if it is.
pub fn PlainSeries.closing_refusal(self, round: Int, leave_out: [Int]) -> Text? {
  if not @rounds[round].is_open { return "closed" }

  kept = @sitting(0).outcome().key.filter(it => it.verdict == "kept")
  if round > 0 and kept.any(it => leave_out.has(it.number)) { "key_is_fixed" } else { none }
}

// Returns how many situations are shown to whoever holds this invitation.
pub fn PlainSeries.paper_size(self, at: Int) -> Int {
  if @rounds[@invited[at].round].is_open { @exam.situations.size } else { 0 }
}

pub fn PlainSeries.sitting(self, round: Int) -> Sitting {
  var sitting = Sitting { exam: @exam, leave_out: @leave_out }
  for it in @invited {
    sitter = Sitter { id: it.id, name: it.name, words: it.words else continue }
    if it.is_teacher {
      sitting.teachers.push(sitter)
    } else if it.round == round {
      sitting.applicants.push(sitter)
    }
  }

  sitting
}

// Returns the JSON of each row whose score is at least `min_score`.
pub fn PlainSeries.shortlist(self, min_score: Int) -> List<Text> {
  var scored = List<(PlainResult, Text)>()
  for at, round in @rounds {
    if round.is_open { continue }
    for result in @sitting(at).outcome().results { scored.push((result, round.id)) }
  }

  var rows = List<Text>()
  for score in reverse min_score..101 {
    place = rows.size + 1
    for it in @invited {
      (result, exam) = scored.first_where(((result, _)) => result.id == it.id) else continue
      if result.score != score { continue }
      fields = json.encode(result).trim_suffix("}")
      rows.push("{fields},\"exam\":{json.quote(exam)},\"place\":{place}}")
    }
  }

  rows
}

// Building the answer key. Nothing here is given an applicant's answers.
import ./exam { AgreementPercent, Exam, ResponseCount }
import ./ranking { Letter, Ranking, Sheet, puts_above }

pub data Comparison { better: Letter, worse: Letter }

// How many of these rankings make the comparison.
pub spec fn votes_for(rankings: [Ranking], comparison: Comparison) -> Int {
  rankings.count(ranking => puts_above(ranking, comparison.better, comparison.worse))
}

// What "clearly agree" means in every claim: the share of the teachers who make the comparison, as
// a percentage that's rounded down, reaches the exam's. A panel of nobody agrees on nothing.
pub spec fn is_agreed(rankings: [Ranking], percent: Int, comparison: Comparison) -> Bool {
  rankings.size > 0 and 100 * votes_for(rankings, comparison) / rankings.size >= percent
}

// Whether enough of the teachers' rankings of one situation make this comparison.
fn is_clear(rankings: [Ranking], percent: AgreementPercent, comparison: Comparison) -> Bool {
  claim result == is_agreed(rankings, percent, comparison)

  votes = rankings.count(ranking => puts_above(ranking, comparison.better, comparison.worse))
  votes > 0 and votes * 100 >= percent * rankings.size
}

// The teachers can't clearly prefer each of two responses to the other, and a preference that half
// of them don't share is never clear.
pub proof fn clear_means_a_majority(
  rankings: [Ranking],
  percent: AgreementPercent,
  comparison: Comparison,
) {
  require is_agreed(rankings, percent, comparison)

  claim 2 * votes_for(rankings, comparison) > rankings.size
  claim not is_agreed(rankings, percent, Comparison {
    better: comparison.worse,
    worse: comparison.better,
  })
}

// However strict the exam, a preference that every teacher shares is clear.
pub proof fn unanimity_is_clear(
  rankings: [Ranking],
  percent: AgreementPercent,
  comparison: Comparison,
) {
  require rankings.size > 0
  require every ranking in rankings { puts_above(ranking, comparison.better, comparison.worse) }

  claim is_agreed(rankings, percent, comparison)
}

// Each pair is judged by itself. A preference isn't inferred from two others.
fn clear_comparisons(rankings: [Ranking], percent: AgreementPercent) -> List<Comparison> {
  claim every comparison: Comparison {
    result.has(comparison) == is_agreed(rankings, percent, comparison)
  }

  claim every comparison: Comparison { result.count(other => other == comparison) <= 1 }

  all_comparisons().filter(comparison => is_clear(rankings, percent, comparison))
}

fn all_comparisons() -> List<Comparison> {
  claim every comparison: Comparison { result.count(other => other == comparison) == 1 }

  Letter.all.flat_map(better => Letter.all.map(worse => Comparison { better, worse }))
}

// Preferences are circular if there's a group of responses in which each loses to another member.
// Going from each loser to its winner then has to come back to a response that was already visited.
pub spec fn is_circle(comparisons: [Comparison], group: [Letter]) -> Bool {
  group.size > 0 and every worse in group {
    any comparison in comparisons { comparison.worse == worse and group.has(comparison.better) }
  }
}

// Sets aside the responses that lose to none of the rest, for as long as there are any.
fn is_circular(comparisons: [Comparison]) -> Bool {
  claim result == any group: [Letter] { is_circle(comparisons, group) }

  var left: List<Letter> = copy Letter.all
  loop {
    invariant every group: [Letter] {
      if is_circle(comparisons, group) {
        every letter in group { left.has(letter) }
      }
    }

    decreases left.size

    losers =
      left.filter(letter => comparisons.any(it => it.worse == letter and left.has(it.better)))
    if losers.size == left.size { break }
    left = losers
  }

  // Each response that's left loses to another that's left.
  prove left.is_empty() or is_circle(comparisons, left)
  not left.is_empty()
}

// Only the office makes a situation `left_out`, and only one that would have been kept.
pub type Verdict = kept | divided | circular | left_out

// What the teachers made of one situation, and whether it counts.
pub data Finding { verdict: Verdict, clear: List<Comparison> }

// The comparisons that applicants are scored on.
pub fn Finding.counted(self) -> [Comparison] {
  claim result == if @verdict is :kept { @clear[..] } else { [] }

  if @verdict is :kept { @clear } else { [] }
}

pub fn judge(
  rankings: [Ranking],
  response_count: ResponseCount,
  percent: AgreementPercent,
) -> Finding {
  claim every comparison: Comparison {
    result.clear.has(comparison) == is_agreed(rankings, percent, comparison)
  }

  // No comparison is worth two points, or counts twice toward keeping the situation.
  claim every comparison: Comparison { result.clear.count(other => other == comparison) <= 1 }

  claim result.verdict is not :left_out
  claim (result.verdict is :circular) == any group: [Letter] { is_circle(result.clear, group) }
  claim if result.verdict is not :circular {
    (result.verdict is :kept) == (4 * result.clear.size >= response_count * (response_count - 1))
  }

  clear = clear_comparisons(rankings, percent)
  pair_count = response_count * (response_count - 1) / 2
  verdict: Verdict = if is_circular(clear) {
    :circular
  } else if 2 * clear.size < pair_count {
    :divided
  } else {
    :kept
  }

  Finding { verdict, clear }
}

// However long the circle, nobody is scored on a situation that has one. In `circle`, the teachers
// clearly prefer each response to the next, and the last to the first.
pub proof fn a_circle_counts_for_nobody(
  rankings: [Ranking],
  response_count: ResponseCount,
  percent: AgreementPercent,
  circle: [Letter],
) {
  require circle.size > 0
  require every at in 0..circle.size {
    is_agreed(rankings, percent, Comparison {
      better: circle[if at == 0 { circle.size - 1 } else { at - 1 }],
      worse: circle[at],
    })
  }

  claim judge(rankings, response_count, percent).counted().is_empty()

  prove is_circle(judge(rankings, response_count, percent).clear, circle)
}

// A finding for each of the exam's situations, in order.
pub type Key = List<Finding>

pub fn rankings_of(panel: [Sheet], situation: Size) -> List<Ranking> {
  claim result.size == panel.size
    and every at in 0..panel.size { result[at] == panel[at][situation] }

  panel.map(sheet => sheet[situation])
}

// `panel` is the teachers' sheets.
pub fn build_key(exam: Exam, panel: [Sheet]) -> Key {
  claim result.size == exam.situations.size
  claim every at, situation in exam.situations {
    result[at] == judge(rankings_of(panel, at), situation.responses.size, exam.agreement_percent)
  }

  var key = Key()
  for at, situation in exam.situations {
    key.push(judge(rankings_of(panel, at), situation.responses.size, exam.agreement_percent))
  }

  key
}

// Whether `key` is what the teachers made of each situation, except that some of those that they
// kept may be left out.
pub spec fn is_from_teachers(key: Key, judged: Key) -> Bool {
  key.size == judged.size and every at, finding in judged {
    key[at].clear == finding.clear
      and (key[at].verdict == finding.verdict
        or (finding.verdict is :kept and key[at].verdict is :left_out))
  }
}

// Whether, besides, none of these situations counts, and every other is as the teachers left it.
pub spec fn leaves_out_just(key: Key, judged: Key, numbers: [Int]) -> Bool {
  is_from_teachers(key, judged) and every at, finding in judged {
    if numbers.has(at + 1) { key[at].verdict is not :kept } else { key[at] == finding }
  }
}

// Drops the situations that have these numbers, which count from 1 as on the paper.
pub fn with_left_out(key: Key, numbers: [Int]) -> Key {
  claim leaves_out_just(result, key, numbers)

  List.filled_by(key.size, at => {
    finding = key[at]
    is_left_out = finding.verdict is :kept and numbers.has(at + 1)
    Finding { ..finding, verdict: if is_left_out { :left_out } else { finding.verdict } }
  })
}

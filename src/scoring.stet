// Scoring an applicant's sheet against the key. Each comparison that counts is worth one point.
import ./bands { Score }
import ./exam { AgreementPercent, Exam, ResponseCount }
import ./key { Comparison, Finding, Key, build_key, is_agreed, judge, rankings_of, with_left_out }
import ./ranking { Ranking, Sheet, order_table, puts_above }

// Rounds down, so that 100 means that no point was lost. With no points to earn, there's no score.
pub spec fn is_percentage(score: Score?, earned: Int, possible: Int) -> Bool {
  match score {
    some(percent) => percent * possible <= 100 * earned < (percent + 1) * possible
    none => possible == 0
  }
}

pub fn score_of(earned: Size, possible: Size) -> Score? {
  require earned <= possible

  claim is_percentage(result, earned, possible)

  if possible == 0 { none } else { 100 * earned / possible }
}

spec fn follows(ranking: Ranking, comparison: Comparison) -> Bool {
  puts_above(ranking, comparison.better, comparison.worse)
}

fn points_for(finding: Finding, ranking: Ranking) -> Size {
  claim result == finding.counted().count(comparison => follows(ranking, comparison))
  claim result <= finding.counted().size

  is_above = order_table(ranking)
  finding.counted().count(comparison => is_above[Int(comparison.better)][Int(comparison.worse)])
}

pub fn possible_points(key: Key) -> Size { key.sum(finding => finding.counted().size) }

pub data Marks {
  points: List<Size>,  // earned on each situation
  score: Score?,
  round_of: Text? = none,  // the same as their exam's, so that an index can go by series
}

// Whether these are the marks that this sheet earns: a point for each counted comparison that it
// follows, and their percentage of all the points, rounded down.
pub spec fn is_marked(marks: Marks, key: Key, sheet: Sheet) -> Bool {
  possible = key.sum(finding => finding.counted().size)
  sheet.size == key.size
    and marks.points.size == key.size
    and every at, finding in key {
      marks.points[at] == finding.counted().count(comparison => follows(sheet[at], comparison))
    }
    and is_percentage(marks.score, marks.points.sum(), possible)
}

pub fn mark(key: Key, sheet: Sheet) -> Marks {
  require sheet.size == key.size

  claim is_marked(result, key, sheet)

  var points = List<Size>()
  for at, finding in key { points.push(points_for(finding, sheet[at])) }

  Marks { score: score_of(points.sum(), possible_points(key)), points, round_of: none }
}

// Nobody loses a point where the teachers didn't clearly agree: if two applicants differ only on
// such comparisons, they earn the same.
pub proof fn unclear_comparisons_cost_nothing(
  teachers: [Ranking],
  response_count: ResponseCount,
  percent: AgreementPercent,
  mine: Ranking,
  yours: Ranking,
) {
  require every comparison: Comparison {
    if is_agreed(teachers, percent, comparison) {
      follows(mine, comparison) == follows(yours, comparison)
    }
  }

  spec finding = judge(teachers, response_count, percent)
  claim points_for(finding, mine) == points_for(finding, yours)
}

// An applicant who never goes against a clear preference gets 100, if the exam has a score at all.
pub proof fn agreeing_with_the_teachers_scores_100(
  exam: Exam,
  panel: [Sheet],
  left_out: [Int],
  sheet: Sheet,
) {
  require sheet.size == exam.situations.size
  require every other in panel { other.size == sheet.size }
  require every at, ranking in sheet {
    every comparison: Comparison {
      if is_agreed(rankings_of(panel, at), exam.agreement_percent, comparison) {
        follows(ranking, comparison)
      }
    }
  }

  claim if build_key(exam, panel) returns judged
      and with_left_out(judged, left_out) returns key
      and mark(key, sheet) returns marks {
    marks.score is none | some(100)
  }

  if build_key(exam, panel) returns judged and with_left_out(judged, left_out) returns key {
    prove every at, finding in key { points_for(finding, sheet[at]) == finding.counted().size }
  }
}

// A situation that's left out earns me nothing and isn't among the points possible. If you and I
// differ only on such situations, we get the same points and score.
pub proof fn left_out_neither_earns_nor_costs(
  judged: Key,
  left_out: [Int],
  mine: Sheet,
  yours: Sheet,
) {
  require mine.size == judged.size and yours.size == judged.size
  require every at, ranking in mine { left_out.has(at + 1) or ranking == yours[at] }

  claim if with_left_out(judged, left_out) returns key
      and mark(key, mine) returns my_marks
      and mark(key, yours) returns your_marks {
    my_marks.points == your_marks.points
      and my_marks.score == your_marks.score
      and every at, finding in key {
        if left_out.has(at + 1) { my_marks.points[at] == 0 and finding.counted().is_empty() }
      }
  }
}

// On every other situation, I earn what I would have, of as many points.
pub proof fn leaving_out_changes_no_other_points(judged: Key, left_out: [Int], sheet: Sheet) {
  require sheet.size == judged.size

  claim if with_left_out(judged, left_out) returns key
      and mark(key, sheet) returns marks
      and mark(judged, sheet) returns whole {
    every at, finding in key {
      if not left_out.has(at + 1) {
        marks.points[at] == whole.points[at] and finding.counted() == judged[at].counted()
      }
    }
  }
}

// What teachers and applicants hand in: an order of the responses, for each situation.
import ./exam { Exam }

// A situation's responses are lettered in the order in which the office wrote them.
pub type Letter = a | b | c | d | e | f | g | h

// The best response comes first.
pub type Ranking = List<Letter>
  where every later in 0..it.size {
    every earlier in 0..later { it[earlier] != it[later] }
  }, "must not repeat a letter"

// One person's rankings, in the order of the exam's situations.
pub type Sheet = List<Ranking>

pub fn puts_above(ranking: Ranking, better: Letter, worse: Letter) -> Bool {
  claim result == any later in 0..ranking.size {
    ranking[later] == worse and any earlier in 0..later { ranking[earlier] == better }
  }

  ranking.find(better) is some(first) and ranking.find(worse) is some(second) and first < second
}

// Works out `puts_above` for every pair in one pass. Closing makes millions of comparisons in a
// change that other writers wait for, and this lets each be a lookup.
pub fn order_table(ranking: Ranking) -> [[Bool; 8]; 8] {
  claim every better: Letter {
    every worse: Letter {
      result[Int(better)][Int(worse)] == puts_above(ranking, better, worse)
    }
  }

  var is_above = [[false; 8]; 8], is_lower = [false; 8]
  for at, letter in reverse ranking {
    invariant every worse: Letter { is_lower[Int(worse)] == ranking[at..].has(worse) }

    is_above[Int(letter)] = is_lower
    is_lower[Int(letter)] = true
  }

  is_above
}

// Since a ranking repeats no letter, this means that it has each of the situation's just once.
pub fn ranks_all(ranking: Ranking, response_count: Size) -> Bool {
  ranking.size == response_count and ranking.all(letter => Int(letter) < response_count)
}

pub fn is_complete(sheet: Sheet, exam: Exam) -> Bool {
  sheet.size == exam.situations.size
    and every at, ranking in sheet { ranks_all(ranking, exam.situations[at].responses.size) }
}

// So nobody loses a point by leaving a response out: every pair is ranked one way or the other.
pub proof fn a_complete_ranking_orders_every_pair(
  ranking: Ranking,
  response_count: Size,
  one: Letter,
  other: Letter,
) {
  require ranks_all(ranking, response_count)
  require Int(one) < Int(other) < response_count

  claim puts_above(ranking, one, other) != puts_above(ranking, other, one)

  // Both letters are in the ranking, and so one of them comes first.
  has_each_letter(ranking, response_count, one)
  has_each_letter(ranking, response_count, other)
}

proof fn has_each_letter(ranking: Ranking, response_count: Size, letter: Letter) {
  require ranks_all(ranking, response_count) and Int(letter) < response_count

  claim ranking.has(letter)

  if not ranking.has(letter) {
    pigeonhole_in_range(ranking + [letter], it => Int(it), 0, response_count)
  }
}

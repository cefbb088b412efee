// What teachers and applicants hand in: an order of the responses, for each situation.

// A situation's responses are lettered in the order in which the office wrote them.
pub type Letter = a | b | c | d | e | f | g | h

// The best response comes first.
pub type Ranking = List<Letter>
  where every later in 0..it.size {
    every earlier in 0..later { it[earlier] != it[later] }
  }, "must not repeat a letter"

// One person's rankings, in the order of the exam's situations.
pub type Sheet = List<Ranking>

pub fn puts_above(ranking: Ranking, better: Letter, worse: Letter) -> Bool {
  claim result == any later in 0..ranking.size {
    ranking[later] == worse and any earlier in 0..later { ranking[earlier] == better }
  }

  ranking.find(better) is some(first) and ranking.find(worse) is some(second) and first < second
}

// Since a ranking repeats no letter, this means that it has each of the situation's just once.
pub fn ranks_all(ranking: Ranking, response_count: Size) -> Bool {
  ranking.size == response_count and ranking.all(letter => Int(letter) < response_count)
}

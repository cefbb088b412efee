// Short ways to write the tests' data.
import ./exam { Exam, Situation }
import ./ranking { Letter, Ranking, Sheet }

// Reads "bac" as the ranking that has b first.
pub fn ranking_of(word: Str) -> Ranking {
  word.chars.map(name => Letter.from_name("{name}") else panic("not a response's letter"))
}

// Reads rankings with spaces between them, as in "bac ab".
pub fn rankings_in(words: Str) -> Sheet { words.words().map(word => ranking_of(word)) }

// An exam whose situations have these topics and numbers of responses.
pub fn exam_of(situations: [(Str, Int)]) -> Exam {
  Exam {
    title: "Sample",
    situations: situations.map(((topic, count)) => {
      Situation { topic, prompt: "What now?", responses: List.filled(count, "Act") }
    }),
  }
}

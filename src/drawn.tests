// Draws exams and rankings that often reach what's rare by chance: a share of the teachers that's
// exactly the required one, a circle, a topic in two spellings, and a score on the edge of a band.
import random { Rng }
import ./pasted { draw_spelling }
import ./plain_closing { PlainBand, PlainExam, PlainSituation, letters }

const topics: List<Text> = ["first aid", "firstaid", "conduct"]

// These are at, or just past, the shares that a small panel can make.
const percents = [60, 61, 62, 66, 67, 71, 75, 76, 80, 83, 100]

pub fn draw_exam(edit rng: Rng) -> PlainExam {
  var bands = List<PlainBand>(), situations = List<PlainSituation>()
  for min_score in [100, 75, 67, 66, 50, 33, 1, 0] {
    if min_score == 0 or rng.below(2) == 0 {
      bands.push(PlainBand { name: "from {min_score}", min_score })
    }
  }

  for at in 0..1 + rng.below(6) {
    count = if rng.below(3) == 0 { 2 + rng.below(7) } else { 3 }
    topic = draw_spelling(edit rng, topics[rng.below(topics.size)])
    situations.push(PlainSituation { topic, prompt: "Case {at}", responses: letters[..count] })
  }

  agreement_percent = percents[rng.below(percents.size)]
  PlainExam { title: "Drawn", agreement_percent, bands, situations }
}

// Returns one person's rankings. Situations take turns at being nearly unanimous, rotated from one
// person to the next, which makes circles, and shuffled.
pub fn draw_words(edit rng: Rng, exam: PlainExam, turn: Int) -> List<Text> {
  var words = List<Text>()
  for at, situation in exam.situations {
    count = situation.responses.size
    var order = letters[..count].reversed()
    match at % 3 {
      0 => order.swap(rng.below(count), rng.below(count))
      1 => order = order[turn % count..] + order[..turn % count]
      else => rng.shuffle(edit order)
    }

    words.push(order.join(""))
  }

  words
}

// Returns some of the situations' numbers in any order, but never all. Half of the time it's none.
pub fn draw_leave_out(edit rng: Rng, exam: PlainExam) -> List<Int> {
  if rng.below(2) == 0 { return [] }

  var numbers: List<Int> = List.filled_by(exam.situations.size, at => at + 1)
  rng.shuffle(edit numbers)
  numbers.truncate(min(1 + rng.below(numbers.size), numbers.size - 1))
  numbers
}

// A slow, plain model of a whole closing, written from README.md and NOTES.md. It imports nothing
// from the program, so a slip there can't change the model too.
import json { Json }
import ./pasted { forms_of_i, invisibles, spaces }

pub data PlainSituation is Json { topic: Text, prompt: Text, responses: List<Text> }
pub data PlainBand is Json { name: Text, min_score: Int }

pub data PlainExam is Json {
  title: Text,
  agreement_percent: Int,
  bands: List<PlainBand>,
  situations: List<PlainSituation>,
}

// Someone who handed in. They have a word for each situation, such as "bac".
pub data Sitter { id: Text, name: Text, words: List<Text> }

// `leave_out` has situations' numbers, as the office sent them at closing.
pub data Sitting {
  exam: PlainExam,
  teachers: List<Sitter> = [],
  applicants: List<Sitter> = [],
  leave_out: List<Int> = [],
}

pub const letters: List<Text> = ["a", "b", "c", "d", "e", "f", "g", "h"]

pub data PlainPair is Json { better: Text, worse: Text }

fn Sitter.prefers(self, at: Int, pair: PlainPair) -> Bool {
  (_, below) = @words[at].cut_text(pair.better)
  below is some(rest) and rest.contains(pair.worse)
}

pub data PlainFinding is Json {
  number: Int,
  topic: Text,
  prompt: Text,
  verdict: Text,
  agreed: List<PlainPair>,
  undecided: List<(Text, Text)>,
}

fn comes_back_to(start: Text, agreed: [PlainPair]) -> Bool {
  var below = List<Text>()
  for _ in letters {
    for pair in agreed {
      if pair.better == start or below.has(pair.better) { below.push_unique(pair.worse) }
    }
  }

  below.has(start)
}

fn Sitting.is_agreed(self, at: Int, better: Text, worse: Text) -> Bool {
  votes = @teachers.count(teacher => teacher.prefers(at, PlainPair { better, worse }))
  100 * votes / @teachers.size >= @exam.agreement_percent
}

fn Sitting.finding(self, at: Int) -> PlainFinding {
  PlainSituation { topic, prompt, responses } = @exam.situations[at]
  var agreed = List<PlainPair>(), undecided = List<(Text, Text)>()
  for one in letters[..responses.size] {
    for other in letters[..responses.size] {
      if @is_agreed(at, one, other) {
        agreed.push(PlainPair { better: one, worse: other })
      } else if one < other and not @is_agreed(at, other, one) {
        undecided.push((one, other))
      }
    }
  }

  verdict = if letters.any(letter => comes_back_to(letter, agreed)) {
    "circular"
  } else if agreed.size < undecided.size {
    "divided"
  } else if @leave_out.has(at + 1) {
    "left_out"
  } else {
    "kept"
  }

  PlainFinding { number: at + 1, topic, prompt, verdict, agreed, undecided }
}

pub data PlainTopicResult { topic: Text, earned: Int, possible: Int, score: Int? }
pub PlainTopicResult is Json { writes_null = true }

pub data PlainResult {
  id: Text,
  name: Text,
  earned: Int,
  possible: Int,
  score: Int?,
  band: Text?,
  topics: List<PlainTopicResult>,
}

pub PlainResult is Json { writes_null = true }

fn percent_of(earned: Int, possible: Int) -> Int? {
  if possible == 0 { none } else { 100 * earned / possible }
}

// Something that's worth a point.
data Item { at: Int, topic: Text, pair: PlainPair }

// This knows only the letters that the drawn topics have.
fn words_of(topic: Str) -> List<Text> {
  var plain = ""
  for char in topic.chars {
    if not invisibles.has(char) {
      plain.push_char(if spaces.has(char) { ' ' } else { char })
    }
  }

  for form in forms_of_i { plain = plain.replace(form, "i") }
  plain.lower_ascii().words().map(word => "{word}")
}

fn is_same_topic(one: Str, other: Str) -> Bool { words_of(one) == words_of(other) }

fn Sitter.points(self, items: [Item]) -> Int { items.count(item => @prefers(item.at, item.pair)) }

fn Sitting.result_of(self, person: Sitter, items: [Item], topics: [Text]) -> PlainResult {
  score = percent_of(person.points(items), items.size)
  reached = @exam.bands.filter(band => score is some(percent) and percent >= band.min_score)
  PlainResult {
    id: person.id,
    name: person.name,
    earned: person.points(items),
    possible: items.size,
    score,
    band: reached.max_by(band => band.min_score)?.name,
    topics: topics.map(topic => {
      own = items.filter(item => is_same_topic(item.topic, topic))
      (earned, possible) = (person.points(own), own.size)
      PlainTopicResult { topic, earned, possible, score: percent_of(earned, possible) }
    }),
  }
}

pub data PlainBandCount is Json { name: Text, min_score: Int, applicants: Int }

pub data PlainAverage { topic: Text, possible: Int, average_score: Int? }
pub PlainAverage is Json { writes_null = true }

pub data Outcome {
  key: List<PlainFinding>,
  results: List<PlainResult>,
  bands: List<PlainBandCount>,
  topics: List<PlainAverage>,
}

pub fn Sitting.outcome(self) -> Outcome {
  key = List.filled_by(@exam.situations.size, at => @finding(at))
  var items = List<Item>(), topics = List<Text>()
  for at, finding in key {
    if not topics.any(topic => is_same_topic(topic, finding.topic)) { topics.push(finding.topic) }
    if finding.verdict != "kept" { continue }
    for pair in finding.agreed { items.push(Item { at, topic: finding.topic, pair }) }
  }

  results = @applicants.map(person => @result_of(person, items, topics))
  bands = @exam.bands.map(band => PlainBandCount {
    name: band.name,
    min_score: band.min_score,
    applicants: results.count(it => it.band == band.name),
  })

  averages = topics.map(topic => {
    own = items.filter(item => is_same_topic(item.topic, topic))
    earned = @applicants.sum(person => person.points(own))
    average_score = percent_of(earned, own.size * @applicants.size)
    PlainAverage { topic, possible: own.size, average_score }
  })

  Outcome { key, results, bands, topics: averages }
}

// What the hiring office writes: an exam's situations and its settings. None of it changes once the
// exam is created. A later round is an exam too.
import json { Json }
import ./bands { Bands, default_bands }
import ./label { Label }
import ./old_wording { old_reading_key }
import ./text_rule { Saved, TextRule }
import ./wording { is_visible, reading_key }

const max_situations = 100
const max_responses = 8

pub type Prompt<Rule: TextRule = Saved> = Text
  where it.size <= 4_000 and Rule.accepts(it), "must be 1 to 4000 bytes, not blank"

pub type ResponseText<Rule: TextRule = Saved> = Text
  where it.size <= 1_000 and Rule.accepts(it), "must be 1 to 1000 bytes, not blank"

pub type ResponseCount = Int where 2 <= it <= max_responses

pub type Responses<Rule: TextRule = Saved> = List<ResponseText<Rule>>
  where 2 <= it.size <= max_responses, "must have 2 to 8 responses"

pub data Situation<Rule: TextRule = Saved> is Json {
  topic: Label<Rule>,
  prompt: Prompt<Rule>,
  responses: Responses<Rule>,
}

pub type Situations<Rule: TextRule = Saved> = List<Situation<Rule>>
  where 1 <= it.size <= max_situations, "must have 1 to 100 situations"

// The share of the teachers who have to put two responses in the same order for it to be clear.
pub type AgreementPercent = Int where 60 <= it <= 100

// How an exam tells whether two topics are one. Only the exams that older builds saved, and all of
// their rounds, go `by_label`, so that their results stay the same. These names are in saved data.
pub type TopicMatch = by_label | by_reading

pub data Exam {
  title: Label,
  agreement_percent: AgreementPercent = 75,
  bands: Bands = default_bands,
  situations: Situations,
  round_of: Text? = none,               // the series' id, if this is a round
  topic_match: TopicMatch = :by_label,  // The default is for exams that older builds saved.
}

// Whether people are asked the same, and judged the same way, in both.
pub fn Exam.is_same_test(self, other: Exam) -> Bool {
  @situations == other.situations
    and @agreement_percent == other.agreement_percent
    and @bands == other.bands
    and @topic_match == other.topic_match
}

// Two of this exam's topics are one if they have the same key.
pub fn Exam.topic_key(self, topic: Str) -> Text {
  match @topic_match {
    :by_label => old_reading_key(topic)
    :by_reading => reading_key(topic)
  }
}

// The next two aren't `where` clauses, since an exam that an older build saved may break them.
pub fn Exam.has_visible_texts(self) -> Bool {
  is_visible(@title)
    and @bands.all(band => is_visible(band.name))
    and @situations.all(situation => {
      Situation { topic, prompt, responses } = situation
      is_visible(topic) and is_visible(prompt) and responses.all(it => is_visible(it))
    })
}

pub fn Exam.has_distinct_responses(self) -> Bool {
  @situations.all(situation => find_doubled(situation.responses) is none)
}

// Returns the positions of two responses that read the same, if any do.
pub fn find_doubled(responses: Responses) -> (Size, Size)? {
  claim (result is none) == responses.all_distinct(it => reading_key(it))
  claim if result is some((earlier, later)) {
    earlier < later < responses.size
      and reading_key(responses[earlier]) == reading_key(responses[later])
  }

  keys = responses.map(it => reading_key(it))
  for later, key in keys {
    if keys[..later].find(key) is some(earlier) { return (earlier, later) }
  }

  none
}

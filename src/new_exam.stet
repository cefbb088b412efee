// An exam as the office sends it. The saved types in ./exam and ./bands have to go on reading the
// invisible texts that older builds took, so these repeat them with stricter texts. A fault is then
// reported as the request is read, in its order among the others.
import json { Json }
import ./bands { Band, Score, band_key, default_bands }
import ./exam {
  AgreementPercent, Exam, Prompt, ResponseText, Situation, max_responses, max_situations,
}
import ./label { NewLabel }
import ./wording { is_visible }

pub type NewPrompt = Prompt where is_visible(it), "must be 1 to 4000 bytes, not blank"
pub type NewResponse = ResponseText where is_visible(it), "must be 1 to 1000 bytes, not blank"

pub type NewResponses = List<NewResponse>
  where 2 <= it.size <= max_responses, "must have 2 to 8 responses"

pub data NewSituation is Json { topic: NewLabel, prompt: NewPrompt, responses: NewResponses }

pub type NewSituations = List<NewSituation>
  where 1 <= it.size <= max_situations, "must have 1 to 100 situations"

pub data NewBand is Json { name: NewLabel, min_score: Score }

pub type NewBands = List<NewBand>
  where it.last()?.min_score == 0, "must end with a band whose min_score is 0",
    every lower in 0..it.size {
      every higher in 0..lower { it[higher].min_score > it[lower].min_score }
    }, "must go from the highest min_score to the lowest",
    Set.of(it.map(band => band_key(band.name))).size == it.size, "must have different names"

const default_new_bands: NewBands =
  default_bands.map(it => NewBand { name: it.name, min_score: it.min_score })

pub data NewExam is Json {
  title: NewLabel,
  agreement_percent: AgreementPercent = 75,
  bands: NewBands = default_new_bands,
  situations: NewSituations,
}

pub fn NewExam.to_exam(self) -> Exam {
  claim result.has_visible_texts()

  Exam {
    title: @title,
    agreement_percent: @agreement_percent,
    bands: @bands.map(it => Band { name: it.name, min_score: it.min_score }),
    situations: @situations.map(it => Situation {
      topic: it.topic,
      prompt: it.prompt,
      responses: it.responses.map(text => text),
    }),
    round_of: none,
    topic_match: :by_reading,
  }
}

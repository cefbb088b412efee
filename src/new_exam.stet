// An exam as the office sends it.
import json { Json }
import ./bands { Band, Bands, default_bands }
import ./exam { AgreementPercent, Exam, Situation, Situations }
import ./label { Label }
import ./text_rule { New }

const default_new_bands: Bands<New> =
  default_bands.map(it => Band { name: it.name, min_score: it.min_score })

pub data NewExam is Json {
  title: Label<New>,
  agreement_percent: AgreementPercent = 75,
  bands: Bands<New> = default_new_bands,
  situations: Situations<New>,
}

pub fn NewExam.to_exam(self) -> Exam {
  claim result.has_visible_texts()

  // A `New` text converts to a `Saved` one, but a list or a record of them doesn't. So each is
  // built again, even the responses.
  Exam {
    title: @title,
    agreement_percent: @agreement_percent,
    bands: @bands.map(it => Band { name: it.name, min_score: it.min_score }),
    situations: @situations.map(it => Situation {
      topic: it.topic,
      prompt: it.prompt,
      responses: it.responses.map(text => text),
    }),
    round_of: none,
    topic_match: :by_reading,
  }
}

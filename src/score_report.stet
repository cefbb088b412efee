// What the office is told about the applicants. A score is null where there were no points to earn.
import json { Json }
import ./bands { Bands, Score, band_for }
import ./scoring { Marks, score_of }
import ./topics { Topic }

pub data TopicResult { topic: Text, earned: Int, possible: Int, score: Score? }
pub TopicResult is Json { writes_null = true }

pub data ApplicantResult {
  id: Text,
  name: Text,
  earned: Int,
  possible: Int,
  score: Score?,
  band: Text?,
  topics: List<TopicResult>,
}

pub ApplicantResult is Json { writes_null = true }

pub fn applicant_result(
  id: Str,
  name: Str,
  marks: Marks,
  bands: Bands,
  topics: [Topic],
) -> ApplicantResult {
  claim result.score == marks.score
  claim match result.score {
    some(score) => result.band == band_for(bands, score).name
    none => result.band is none
  }

  ApplicantResult {
    id,
    name,
    earned: marks.points.sum(),
    possible: topics.sum(topic => topic.possible),
    score: marks.score,
    band: band_name(bands, marks),
    topics: topics.map(topic => {
      (earned, possible) = (topic.earned(marks), topic.possible)
      TopicResult { topic: topic.name, earned, possible, score: score_of(earned, possible) }
    }),
  }
}

pub proof fn equal_scores_get_the_same_band(
  bands: Bands,
  topics: [Topic],
  ids: (Text, Text),
  names: (Text, Text),
  marks: (Marks, Marks),
) {
  claim if applicant_result(ids.0, names.0, marks.0, bands, topics) returns one
      and applicant_result(ids.1, names.1, marks.1, bands, topics) returns other
      and one.score == other.score {
    one.band == other.band
  }
}

fn band_name(bands: Bands, marks: Marks) -> Text? { band_for(bands, try marks.score).name }

pub data BandCount is Json { name: Text, min_score: Score, applicants: Int }

pub fn band_counts(bands: Bands, everyone: [Marks]) -> List<BandCount> {
  names = everyone.filter_map(marks => band_name(bands, marks))
  bands.map(band => {
    BandCount {
      name: band.name,
      min_score: band.min_score,
      applicants: names.count(name => name == band.name),
    }
  })
}

pub data TopicSummary { topic: Text, possible: Int, average_score: Score? }
pub TopicSummary is Json { writes_null = true }

pub fn topic_summary(topic: Topic, everyone: [Marks]) -> TopicSummary {
  earned = everyone.sum(marks => topic.earned(marks))
  TopicSummary {
    topic: topic.name,
    possible: topic.possible,
    average_score: score_of(earned, topic.possible * everyone.size),
  }
}

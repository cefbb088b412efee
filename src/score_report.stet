// What the office is told about the applicants. A score is null where there were no points to earn.
import json { Json }
import ./bands { Band, Bands, Score, band_for }
import ./exam { Exam }
import ./key { Key }
import ./scoring { Marks, is_percentage, possible_points, score_of }
import ./topics { Topic, topics_of }

// What an applicant's marks are shown against. It's the same throughout a series.
pub data Rubric { bands: Bands, key: Key, topics: List<Topic> }

pub fn rubric_of(take exam: Exam, take key: Key) -> Rubric {
  require key.size == exam.situations.size

  topics = topics_of(exam, key)
  Rubric { bands: take exam.bands, key, topics }
}

pub data TopicResult { topic: Text, earned: Int, possible: Int, score: Score? }
pub TopicResult is Json { writes_null = true }

pub data ApplicantResult {
  id: Text,
  name: Text,
  earned: Int,
  possible: Int,
  score: Score?,
  band: Text?,
  topics: List<TopicResult>,
}

pub ApplicantResult is Json { writes_null = true }

// The points that these marks have on a topic's situations.
spec fn points_on(topic: Topic, marks: Marks) -> Int {
  topic.situations.sum(at => marks.points.get(at) else 0)
}

// Whether the score is at least the band's `min_score`, and below that of the band above it.
spec fn is_in_band(score: Score?, bands: [Band], at: Int) -> Bool {
  score is some(percent)
    and bands.get(at) is some(band)
    and percent >= band.min_score
    and (bands.get(at - 1) is none or percent < bands[at - 1].min_score)
}

pub spec fn shows_marks(shown: ApplicantResult, marks: Marks, key: Key, topics: [Topic]) -> Bool {
  opaque

  shown.score == marks.score
    and shown.earned == marks.points.sum()
    and shown.possible == key.sum(finding => finding.counted().size)
    and shown.topics.size == topics.size
    and every at, topic in topics {
      TopicResult { topic: name, earned, possible, score } = shown.topics[at]
      name == topic.name
        and earned == points_on(topic, marks)
        and possible == topic.possible
        and is_percentage(score, earned, possible)
    }
}

pub spec fn shows_band(shown: ApplicantResult, bands: [Band]) -> Bool {
  (shown.band is none) == (shown.score is none) and every at, band in bands {
    if is_in_band(shown.score, bands, at) { shown.band == band.name }
  }
}

pub fn applicant_result(id: Str, name: Str, marks: Marks, rubric: Rubric) -> ApplicantResult {
  claim result.id == id
    and result.name == name
    and shows_marks(result, marks, rubric.key, rubric.topics)
  claim shows_band(result, rubric.bands)
  claim match result.score {
    some(score) => result.band == band_for(rubric.bands, score).name
    none => result.band is none
  }

  ApplicantResult {
    id,
    name,
    earned: marks.points.sum(),
    possible: possible_points(rubric.key),
    score: marks.score,
    band: band_name(rubric.bands, marks),
    topics: rubric.topics.map(topic => {
      (earned, possible) = (topic.earned(marks), topic.possible)
      TopicResult { topic: topic.name, earned, possible, score: score_of(earned, possible) }
    }),
  }
}

pub proof fn equal_scores_get_the_same_band(
  rubric: Rubric,
  ids: (Text, Text),
  names: (Text, Text),
  marks: (Marks, Marks),
) {
  claim if applicant_result(ids.0, names.0, marks.0, rubric) returns one
      and applicant_result(ids.1, names.1, marks.1, rubric) returns other
      and one.score == other.score {
    one.band == other.band
  }
}

fn band_name(bands: Bands, marks: Marks) -> Text? { band_for(bands, try marks.score).name }

pub data BandCount is Json { name: Text, min_score: Score, applicants: Int }

pub spec fn counts_bands(counts: [BandCount], bands: [Band], everyone: [Marks]) -> Bool {
  counts.size == bands.size and every at, band in bands {
    counts[at].name == band.name
      and counts[at].min_score == band.min_score
      and counts[at].applicants == everyone.count(marks => is_in_band(marks.score, bands, at))
  }
}

pub fn band_counts(bands: Bands, everyone: [Marks]) -> List<BandCount> {
  claim counts_bands(result, bands, everyone)

  reached = everyone.map(marks => marks.score.map(score => band_for(bands, score).min_score))
  bands.map(band => {
    BandCount {
      name: band.name,
      min_score: band.min_score,
      applicants: reached.count(min_score => min_score == band.min_score),
    }
  })
}

pub data TopicSummary { topic: Text, possible: Int, average_score: Score? }
pub TopicSummary is Json { writes_null = true }

// The average is of the points, and not of the scores, which have already been rounded.
pub spec fn summarizes(summary: TopicSummary, topic: Topic, everyone: [Marks]) -> Bool {
  earned = everyone.sum(marks => points_on(topic, marks))
  summary.topic == topic.name
    and summary.possible == topic.possible
    and is_percentage(summary.average_score, earned, topic.possible * everyone.size)
}

pub fn topic_summary(topic: Topic, everyone: [Marks]) -> TopicSummary {
  claim summarizes(result, topic, everyone)

  earned = everyone.sum(marks => topic.earned(marks))
  TopicSummary {
    topic: topic.name,
    possible: topic.possible,
    average_score: score_of(earned, topic.possible * everyone.size),
  }
}

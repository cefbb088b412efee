// The saved marks of a whole series, in the shortlist's order.
import server/store
import ./scoring { Marks }
import ./series { series_id_of }

// The key is the series, the score negated so that the highest comes first, and the applicant's id.
// Ids are in the order of invitation.
pub data MarksIndexes { standing: store.Index<(Text, Int, Text)> }

pub MarksIndexes is store.Indexes<(Text, Text), Marks> {
  fn add_keys(edit self, row_key: (Text, Text), marks: Marks) {
    (exam_id, id) = row_key
    if marks.score is some(score) {
      @standing.add((series_id_of(exam_id, marks.round_of), -score, id))
    }
  }
}

// By exam and applicant.
pub type MarksTable = store.Table<(Text, Text), Marks, store.InMemory, MarksIndexes>

// One more than the number of people in the series with a higher score.
pub fn place_of(marks: MarksTable, series_id: Str, score: Int) -> Int {
  1 + marks.all_by(it => it.standing).under(series_id).before((series_id, -score)).count()
}

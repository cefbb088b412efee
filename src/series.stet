// A first exam and its later rounds make a series, whose id is the first exam's.

// Returns the id of the series that an exam is in. `round_of` is the exam's, or the copy of it that
// each of its participants and marks has.
pub fn series_id_of(exam_id: Str, round_of: Text?) -> Text { round_of else exam_id }

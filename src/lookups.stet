// Finding the exam that a request names, and refusing the request if that's missing or isn't ready.
import error
import ./exam { Exam }
import ./series { series_id_of }
import ./state { Closing, State }

// Returns the exam for a change that needs it to be open.
pub fn open_exam(state: State, exam_id: Str) -> Exam {
  if state.closings.has(exam_id) { fail error.conflict("The exam is closed.", code: "closed") }

  error.found(state.exams.get(exam_id))
}

// Returns an exam whose results may be read.
pub fn closed_exam(state: State, exam_id: Str) -> (Exam, Closing) {
  claim succeeds == state.is_closed(exam_id)
  claim if succeeds {
    state.exams.row(exam_id) == result.0 and state.closings.row(exam_id) == result.1
  }

  exam = error.found(state.exams.get(exam_id))
  closing = state.closings.get(exam_id)
    else fail error.conflict("There's no key until the exam is closed.", code: "not_closed")

  (exam, closing)
}

// Returns the id of the series that this exam or round is in.
pub fn find_series_id(state: State, exam_id: Str) -> Text {
  series_id_of(exam_id, error.found(state.exams.read(exam_id, exam => copy exam.round_of)))
}

// One applicant's row, as both the scores and the shortlist show it.
import ./score_report { ApplicantResult, Rubric, applicant_result, shows_band, shows_marks }
import ./state { State }

// Whether the row has the name, marks and band of the applicant whose id it has.
pub spec fn is_own_row(shown: ApplicantResult, state: State, exam_id: Str, rubric: Rubric) -> Bool {
  state.participants.row(shown.id)?.name == shown.name
    and state.marks.row((exam_id, shown.id)) is some(marks)
    and shows_marks(shown, marks, rubric.key, rubric.topics)
    and shows_band(shown, rubric.bands)
}

pub fn score_row(state: State, exam_id: Str, id: Str, rubric: Rubric) -> ApplicantResult? {
  claim (result is none) == (state.marks.row((exam_id, id)) is none)
  claim if result is some(shown) { shown.id == id and is_own_row(shown, state, exam_id, rubric) }

  marks = try state.marks.get((exam_id, id))
  person = state.participants.get(id) else panic("nobody is withdrawn from a closed exam")
  applicant_result(id, person.name, marks, rubric)
}

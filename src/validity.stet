// What's true of the stored data after any sequence of requests. `State.rules` has every change
// prove that it keeps this true. None of it runs.
import ./key { build_key }
import ./participant { Role }
import ./scoring { is_marked }
import ./state { State }

pub spec fn is_valid(state: State) -> Bool {
  sheets_have_owners(state) and only_closed_exams_have_marks(state)
}

pub proof fn a_new_server_is_valid() { claim is_valid(State {}) }

// Each sheet is from someone who is still invited to that exam, in that role.
spec fn sheets_have_owners(state: State) -> Bool {
  every exam_id: Text {
    every id: Text {
      every role: Role {
        if state.vault.sheet_of(exam_id, id, role) is not none {
          state.participants.row(id) is some(person)
            and person.exam_id == exam_id
            and person.role == role
        }
      }
    }
  }
}

spec fn only_closed_exams_have_marks(state: State) -> Bool {
  every exam_id: Text {
    every id: Text {
      state.marks.row((exam_id, id)) is none or state.closings.row(exam_id) is not none
    }
  }
}

// Any change that closes an exam saves the right key and marks. From then on, the rule that nothing
// about a closed exam changes keeps them right.
pub spec fn closes_rightly(before: State, after: State) -> Bool {
  every exam_id: Text {
    if before.closings.row(exam_id) is none and after.closings.row(exam_id) is not none {
      has_right_key(after, exam_id) and has_right_marks(after, exam_id)
    }
  }
}

// NOTES.md gives the 3. It is written out, so that lowering `min_teachers` breaks the proof.
pub spec fn has_right_key(state: State, exam_id: Str) -> Bool {
  panel = state.vault.panel(exam_id)
  state.exams.row(exam_id) is some(exam)
    and state.closings.row(exam_id) is some(closing)
    and match exam.round_of {
      some(first_id) => state.closings.row(first_id)?.key == closing.key
      none => panel.size >= 3
        and build_key(exam, panel) returns _
        and closing.key == build_key(exam, panel)
    }
}

// Each applicant who handed in has the marks that their own sheet earns under the saved key, and
// nobody else has any. They're filed under the exam's series.
pub spec fn has_right_marks(state: State, exam_id: Str) -> Bool {
  state.exams.row(exam_id) is some(exam)
    and state.closings.row(exam_id) is some(closing)
    and every id: Text {
      marks = state.marks.row((exam_id, id))
      match state.vault.sheet_of(exam_id, id, :applicant) {
        some(sheet) => marks is some(saved)
          and is_marked(saved, closing.key, sheet)
          and saved.round_of == exam.round_of
        none => marks is none
      }
    }
}

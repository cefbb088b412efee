// What's true of the stored data after any sequence of requests. `State.rules` has every change
// prove that it keeps this true. None of it runs.
import ./bands { Score, band_for }
import ./key { build_key, is_from_teachers }
import ./participant { Role, name_in_series }
import ./scoring { is_marked }
import ./state { State }
import ./wording { reading_key }

pub spec fn is_valid(state: State) -> Bool {
  sheets_have_owners(state)
    and only_closed_exams_have_marks(state)
    and only_exams_are_closed(state)
    and closed_exams_have_right_marks(state)
    and rounds_repeat_their_first(state)
    and invitations_follow_exams(state)
    and names_are_held_once(state)
}

pub proof fn a_new_server_is_valid() { claim is_valid(State {}) }

// Each sheet is from someone who is still invited to that exam, in that role.
spec fn sheets_have_owners(state: State) -> Bool {
  every exam_id: Text {
    every id: Text {
      every role: Role {
        if state.vault.sheet_of(exam_id, id, role) is not none {
          state.participants.row(id) is some(person)
            and person.exam_id == exam_id
            and person.role == role
        }
      }
    }
  }
}

spec fn only_closed_exams_have_marks(state: State) -> Bool {
  every exam_id: Text {
    every id: Text {
      state.marks.row((exam_id, id)) is none or state.closings.row(exam_id) is not none
    }
  }
}

spec fn only_exams_are_closed(state: State) -> Bool {
  every exam_id: Text {
    state.closings.row(exam_id) is none or state.exams.row(exam_id) is not none
  }
}

spec fn closed_exams_have_right_marks(state: State) -> Bool {
  every exam_id: Text {
    state.closings.row(exam_id) is none or has_right_marks(state, exam_id)
  }
}

// A round has its first exam's situations and settings, and once it's closed, its key.
spec fn rounds_repeat_their_first(state: State) -> Bool {
  every round_id: Text {
    if state.exams.row(round_id) is some(round) and round.round_of is some(series_id) {
      state.exams.row(series_id) is some(first)
        and first.round_of is none
        and round.situations == first.situations
        and round.agreement_percent == first.agreement_percent
        and round.bands == first.bands
        and round.topic_match == first.topic_match
        and state.closings.row(series_id) is some(first_closing)
        and if state.closings.row(round_id) is some(closing) { closing.key == first_closing.key }
    }
  }
}

spec fn invitations_follow_exams(state: State) -> Bool {
  every id: Text {
    if state.participants.row(id) is some(person) {
      state.exams.row(person.exam_id) is some(exam) and exam.round_of == person.round_of
    }
  }
}

// If someone in a round shares a name with anyone else in the series, one of them can never hand
// in.
spec fn names_are_held_once(state: State) -> Bool {
  every id: Text {
    every other_id: Text {
      if id != other_id
          and state.participants.row(id) is some(person)
          and state.participants.row(other_id) is some(other)
          and person.round_of is not none
          and name_in_series(person) returns name
          and name_in_series(other) returns other_name
          and name == other_name {
        (state.closings.row(person.exam_id) is not none
            and state.vault.sheet_of(person.exam_id, id, person.role) is none)
          or (state.closings.row(other.exam_id) is not none
            and state.vault.sheet_of(other.exam_id, other_id, other.role) is none)
      }
    }
  }
}

// Any change that closes an exam saves the right key and marks. From then on, the rule that nothing
// about a closed exam changes keeps them right.
pub spec fn closes_rightly(before: State, after: State) -> Bool {
  every exam_id: Text {
    if before.closings.row(exam_id) is none and after.closings.row(exam_id) is not none {
      has_right_key(after, exam_id) and has_right_marks(after, exam_id)
    }
  }
}

// README.md gives the 3. It is written out, so that lowering `min_teachers` breaks the proof.
pub spec fn has_right_key(state: State, exam_id: Str) -> Bool {
  panel = state.vault.panel(exam_id)
  state.exams.row(exam_id) is some(exam)
    and state.closings.row(exam_id) is some(closing)
    and match exam.round_of {
      some(series_id) => state.closings.row(series_id)?.key == closing.key
      none => panel.size >= 3
        and build_key(exam, panel) returns _
        and is_from_teachers(closing.key, build_key(exam, panel))
    }
}

// Each applicant who handed in has the marks that their own sheet earns under the saved key, and
// nobody else has any. They're filed under the exam's series.
pub spec fn has_right_marks(state: State, exam_id: Str) -> Bool {
  state.exams.row(exam_id) is some(exam)
    and state.closings.row(exam_id) is some(closing)
    and every id: Text {
      marks = state.marks.row((exam_id, id))
      match state.vault.sheet_of(exam_id, id, :applicant) {
        some(sheet) => marks is some(saved)
          and is_marked(saved, closing.key, sheet)
          and saved.round_of == exam.round_of
        none => marks is none
      }
    }
}

spec fn are_in_one_series(state: State, exam_id: Str, other_id: Str) -> Bool {
  state.exams.row(exam_id) is some(exam)
    and state.exams.row(other_id) is some(other)
    and (exam.round_of else exam_id) == (other.round_of else other_id)
}

// If I handed in to a round, no other sheet in its series is from a name that reads like mine, not
// even a teacher's.
pub proof fn no_round_gives_a_second_sitting(
  state: State,
  exam_ids: (Text, Text),
  ids: (Text, Text),
  roles: (Role, Role),
) {
  require is_valid(state) and are_in_one_series(state, exam_ids.0, exam_ids.1)
  require state.exams.row(exam_ids.0) is some(round) and round.round_of is not none
  require state.vault.sheet_of(exam_ids.0, ids.0, roles.0) is not none
  require state.vault.sheet_of(exam_ids.1, ids.1, roles.1) is not none
  require (exam_ids.0, ids.0) != (exam_ids.1, ids.1)

  claim state.participants.row(ids.0) is some(mine)
    and state.participants.row(ids.1) is some(other)
    and reading_key(mine.name) != reading_key(other.name)
}

// If you and I handed in the same rankings anywhere in a series, our closings give us the same
// points, score and band.
pub proof fn every_round_scores_alike(state: State, exam_ids: (Text, Text), ids: (Text, Text)) {
  require is_valid(state) and are_in_one_series(state, exam_ids.0, exam_ids.1)
  require state.is_closed(exam_ids.0) and state.is_closed(exam_ids.1)
  require state.vault.sheet_of(exam_ids.0, ids.0, :applicant) is some(sheet)
    and state.vault.sheet_of(exam_ids.1, ids.1, :applicant) == some(sheet)

  claim state.marks.row((exam_ids.0, ids.0)) is some(mine)
    and state.marks.row((exam_ids.1, ids.1)) is some(yours)
    and mine.points == yours.points
    and mine.score == yours.score

  claim state.exams.row(exam_ids.0) is some(mine)
    and state.exams.row(exam_ids.1) is some(yours)
    and every score: Score { band_for(mine.bands, score) == band_for(yours.bands, score) }
}

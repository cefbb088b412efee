// The stored data. The rules that every change to it has to pass are in rules/, by subject.
import error
import server/saved_state { Tx }
import server/store
import ./exam { Exam }
import ./key { Key }
import ./participant {
  Participant, ParticipantIndexes, max_applicants_per_series, name_in_exam, name_in_series,
}
import ./series { series_id_of }
import ./standings { MarksTable }
import ./validity { closes_rightly, is_valid }
import ./vault { Vault }
import ./wording { is_visible }

// These are parts, and not modules, so that no route can call a rule that looks at a sheet.
part rules/exams, rules/invitations, rules/sheets, rules/closings

pub const min_teachers = 3

// An exam is open until it has one of these.
pub data Closing { closed_at: Moment, key: Key }

pub type State {
  pub exams: store.Table<Text, Exam> = store.Table(),
  pub participants: store.Table<Text, Participant, store.InMemory, ParticipantIndexes> =
    store.Table(),
  pub vault: Vault = Vault(),
  pub closings: store.Table<Text, Closing> = store.Table(),  // by exam
  pub marks: MarksTable = store.Table(),
}

pub State is store.Tables

pub const database = saved_state.Database<State>.new()

pub spec fn State.is_closed(self, exam_id: Str) -> Bool {
  @exams.row(exam_id) is not none and @closings.row(exam_id) is not none
}

pub State is saved_state.Stored {
  // An invitation may be withdrawn while a request that used its token is still running.
  fn check_caller(self, user: saved_state.AppUser, _now: Moment) {
    if user.key_hash is not none and not @participants.has(user.id) {
      fail error.new(401, "This invitation was withdrawn.", code: "withdrawn")
    }
  }

  fn rules(before: State, after: State, edit tx: Tx) {
    // A new table won't compile until it's listed here. Give it rules too.
    State { exams: _, participants: _, vault: _, closings: _, marks: _ } = after

    keep_exam_rules(before, after, edit tx)
    keep_invitation_rules(before, after, edit tx)
    keep_sheet_rules(before, after, edit tx)
    keep_closing_rules(before, after, edit tx)

    if not tx.skips_proof {
      proved require if is_valid(before) { is_valid(after) }
    }
  }
}

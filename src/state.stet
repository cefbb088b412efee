// The stored data, and the rules that every change to it has to pass.
import error
import server/saved_state { Tx }
import server/store
import ./exam { Exam }
import ./key { Key }
import ./participant {
  Participant, ParticipantIndexes, max_applicants_per_series, name_in_exam, name_in_series,
}
import ./standings { MarksTable }
import ./validity { closes_rightly, is_valid }
import ./vault { Vault }
import ./wording { is_visible }

pub const min_teachers = 3

// An exam is open until it has one of these.
pub data Closing { closed_at: Moment, key: Key }

pub type State {
  pub exams: store.Table<Text, Exam> = store.Table(),
  pub participants: store.Table<Text, Participant, store.InMemory, ParticipantIndexes> =
    store.Table(),
  pub vault: Vault = Vault(),
  pub closings: store.Table<Text, Closing> = store.Table(),  // by exam
  pub marks: MarksTable = store.Table(),
}

pub State is store.Tables

pub const database = saved_state.Database<State>.new()

// Returns the exam for a change that needs it to be open.
pub fn State.open_exam(self, exam_id: Str) -> Exam {
  if @closings.has(exam_id) { fail error.conflict("The exam is closed.", code: "closed") }

  error.found(@exams.get(exam_id))
}

// Returns the id of the first exam in this one's series, which is its own unless it's a round.
pub fn State.first_exam_id(self, exam_id: Str) -> Text {
  error.found(@exams.read(exam_id, exam => copy exam.round_of)) else exam_id
}

// Returns an exam whose results may be read.
pub fn State.closed_exam(self, exam_id: Str) -> (Exam, Closing) {
  claim succeeds == @is_closed(exam_id)
  claim if succeeds {
    @exams.row(exam_id) == result.0 and @closings.row(exam_id) == result.1
  }

  exam = error.found(@exams.get(exam_id))
  closing = @closings.get(exam_id)
    else fail error.conflict("There's no key until the exam is closed.", code: "not_closed")

  (exam, closing)
}

pub spec fn State.is_closed(self, exam_id: Str) -> Bool {
  @exams.row(exam_id) is not none and @closings.row(exam_id) is not none
}

pub fn State.invited_count(self, exam_id: Str, role: participant.Role) -> Int {
  @participants.count_by(it => it.role, (exam_id, role.name))
}

// Whether someone else in this person's series has a name that reads the same, and still holds it.
pub fn State.has_namesake(self, id: Str, person: Participant) -> Bool {
  claim if result {
    any other_id: Text {
      other_id != id
        and @participants.row(other_id) is some(other)
        and name_in_series(other) == name_in_series(person)
        and not @has_missed(other_id, other)
    }
  }

  claim if not result {
    every other_id: Text {
      if other_id != id
          and @participants.row(other_id) is some(other)
          and name_in_series(other) == name_in_series(person) {
        @has_missed(other_id, other)
      }
    }
  }

  namesakes = @participants.all_with_key(it => it.series_name, name_in_series(person)).to_list()
  namesakes.any(((other_id, other)) => other_id != id and not @has_missed(other_id, other))
}

// Whether this is an applicant whose exam closed before they handed in.
fn State.has_missed(self, id: Str, person: Participant) -> Bool {
  person.role is :applicant and @closings.has(person.exam_id) and not @vault.has_sheet(id, person)
}

pub State is saved_state.Stored {
  // An invitation may be withdrawn while a request that used its token is still running.
  fn check_caller(self, user: saved_state.AppUser, _now: Moment) {
    if user.key_hash is not none and not @participants.has(user.id) {
      fail error.new(401, "This invitation was withdrawn.", code: "withdrawn")
    }
  }

  fn rules(before: State, after: State, edit tx: Tx) {
    // A new table won't compile until it's listed here.
    State { exams, participants, vault: _, closings: _, marks: _ } = after

    // Rankings refer to situations and responses by position, so an edit would change their
    // meaning.
    kept_exams =
      tx.keeps_rule("an exam is never edited", exams.all_old_rows(before.exams, _ => false))
    proved require kept_exams

    kept_distinct = tx.keeps_rule(
      "no two responses of a new situation read the same",
      exams.all_changes(before.exams, (_, _, now) => now?.has_distinct_responses() else true),
    )
    proved require kept_distinct

    kept_topics = tx.keeps_rule(
      "a new first exam joins topics that read the same",
      new_series_join_topics(before, after),
    )
    proved require kept_topics

    // Its proof needs a valid state, so it's at the end.
    rounds_repeat = new_rounds_repeat_their_first(before, after)
    tx.guard_rule("a round repeats a first exam that's closed", rounds_repeat)

    // Otherwise an applicant could be made a teacher after handing in.
    roles_are_fixed =
      participants.all_changes(before.participants, (_, was, now) => was is none or now is none)
    kept_roles = tx.keeps_rule("an invitation is never edited", roles_are_fixed)
    proved require kept_roles

    kept_series = tx.keeps_rule(
      "an invitation is in its exam's series",
      invitations_follow_exams(before, after),
    )
    proved require kept_series

    kept_panel = tx.keeps_rule("a round has no teachers", teachers_join_first_exams(before, after))
    proved require kept_panel

    kept_names = tx.keeps_rule(
      "a new name reads differently from every other in its exam",
      new_names_are_unique(before, after),
    )
    proved require kept_names

    kept_sittings = tx.keeps_rule(
      "a round takes nobody who has taught, sat or may still sit in its series",
      one_sitting_each(before, after),
    )
    proved require kept_sittings

    kept_visible = tx.keeps_rule("no new text is invisible", new_texts_are_visible(before, after))
    proved require kept_visible

    kept_owners = tx.keeps_rule(
      "people hand in only their own sheet, in their own role",
      only_own_sheets(before, after, tx.user_id),
    )
    proved require kept_owners

    // A short sheet would cost an applicant points, or stop the exam from ever closing.
    kept_complete = tx.keeps_rule(
      "a sheet ranks every response of every situation",
      after.vault.new_sheets_fit(before.vault, exams),
    )
    proved require kept_complete

    kept_sheets = tx.keeps_rule(
      "a sheet stays as it is unless its invitation is withdrawn",
      sheets_are_final(before, after),
    )
    proved require kept_sheets

    kept_withdrawals =
      tx.keeps_rule("a withdrawn person's sheet is discarded", no_sheet_is_left(before, after))
    proved require kept_withdrawals

    kept_closed =
      tx.keeps_rule("nothing about a closed exam changes", closed_is_final(before, after))
    proved require kept_closed

    tx.guard_rule(
      "a key and all of its scores are saved together",
      scored_at_closing(before, after),
    )

    // A request may break this one, so it has a message for the 409.
    tx.guard_rule(
      "an exam has room",
      within_limits(before, after),
      message: "The exam has no room for more people in that role.",
    )

    if not tx.skips_proof {
      proved require if is_valid(before) { rounds_repeat }
      proved require if is_valid(before) { is_valid(after) }
      proved require if is_valid(before) { closes_rightly(before, after) }
    }
  }
}

fn new_series_join_topics(before: State, after: State) -> Bool {
  after.exams.all_changes(before.exams, (_, _, now) => {
    exam = now else return true
    exam.round_of is not none or exam.topic_match is :by_reading
  })
}

fn new_rounds_repeat_their_first(before: State, after: State) -> Bool {
  after.exams.all_changes(before.exams, (_, _, now) => {
    round = now else return true
    first_id = round.round_of else return true
    first = before.exams.get(first_id) else return false
    first.round_of is none and before.closings.has(first_id) and round.is_same_test(first)
  })
}

fn invitations_follow_exams(before: State, after: State) -> Bool {
  after.participants.all_new_values(
    before.participants,
    it => (it.exam_id, it.round_of),
    ((exam_id, round_of)) => after.exams.read(exam_id, exam => exam.round_of == round_of) == true,
  )
}

fn teachers_join_first_exams(before: State, after: State) -> Bool {
  after.participants.all_changes(before.participants, (_, _, now) => {
    person = now else return true
    person.role is :applicant or person.round_of is none
  })
}

fn new_names_are_unique(before: State, after: State) -> Bool {
  after.participants.all_new_values(
    before.participants,
    it => name_in_exam(it),
    name => after.participants.count_by(it => it.name, name) == 1,
  )
}

fn one_sitting_each(before: State, after: State) -> Bool {
  after.participants.all_changes(before.participants, (id, _, now) => {
    person = now else return true
    person.round_of is none or not after.has_namesake(id, person)
  })
}

fn new_texts_are_visible(before: State, after: State) -> Bool {
  after.exams.all_changes(before.exams, (_, _, now) => now?.has_visible_texts() else true)
    and after.participants.all_new_values(before.participants, it => it.name, it => is_visible(it))
}

// The role decides which table a sheet is in, and so whether it goes into the key.
fn only_own_sheets(before: State, after: State, user_id: Str) -> Bool {
  after.vault.all_changes(before.vault, change => {
    if not change.exists { return true }
    person = after.participants.get(change.id) else return false
    change.id == user_id and person.exam_id == change.exam_id and person.role == change.role
  })
}

fn sheets_are_final(before: State, after: State) -> Bool {
  after.vault.all_changes(before.vault, change => {
    if change.exists { not change.existed } else { not after.participants.has(change.id) }
  })
}

fn no_sheet_is_left(before: State, after: State) -> Bool {
  after.participants.all_changes(before.participants, (id, was, now) => {
    not (now is none and was is some(person) and after.vault.has_sheet(id, person))
  })
}

fn closed_is_final(before: State, after: State) -> Bool {
  State { participants, vault, closings, marks, .. } = after
  nobody_leaves = participants.all_old_rows(before.participants, it => not closings.has(it.exam_id))
  nobody_joins =
    participants.all_new_values(before.participants, it => it.exam_id, id => not closings.has(id))

  nobody_leaves
    and nobody_joins
    and vault.all_changes(before.vault, change => not closings.has(change.exam_id))
    and closings.all_old_rows(before.closings, _ => false)
    and marks.all_changes(before.marks, ((exam_id, _), _, _) => not before.closings.has(exam_id))
}

fn scored_at_closing(before: State, after: State) -> Bool {
  State { vault, closings, marks, .. } = after
  marks.all_changes(before.marks, ((exam_id, _), _, _) => closings.has(exam_id))
    and closings.all_changes(before.closings, (exam_id, _, _) => {
      marks.count_under(exam_id) == vault.count(exam_id, :applicant)
    })
}

fn within_limits(before: State, after: State) -> Bool {
  exam_has_room = after.participants.all_new_values(
    before.participants,
    it => (it.exam_id, it.role),
    ((exam_id, role)) => after.invited_count(exam_id, role) <= role.max_per_exam,
  )

  series_has_room = after.participants.all_new_values(
    before.participants,
    it => it.series_id(),
    id => after.participants.count_by(it => it.series_applicants, id) <= max_applicants_per_series,
  )

  exam_has_room and series_has_room
}

// The rules for who is invited, and under what name.
part of state

inline fn keep_invitation_rules(before: State, after: State, edit tx: Tx) {
  participants = after.participants

  // Otherwise an applicant could be made a teacher after handing in.
  roles_are_fixed =
    participants.all_changes(before.participants, (_, was, now) => was is none or now is none)
  kept_roles = tx.keeps_rule("an invitation is never edited", roles_are_fixed)
  proved require kept_roles

  kept_series = tx.keeps_rule(
    "an invitation is in its exam's series",
    new_invitations_follow_exams(before, after),
  )
  proved require kept_series

  kept_panel = tx.keeps_rule("a round has no teachers", no_teacher_enters_a_round(before, after))
  proved require kept_panel

  kept_names = tx.keeps_rule(
    "a new name reads differently from every other in its exam",
    new_names_are_unique(before, after),
  )
  proved require kept_names

  kept_sittings = tx.keeps_rule(
    "a round takes nobody who has taught, sat or may still sit in its series",
    one_sitting_each(before, after),
  )
  proved require kept_sittings

  kept_visible = tx.keeps_rule(
    "no new text is invisible",
    participants.all_new_values(before.participants, it => it.name, it => is_visible(it)),
  )
  proved require kept_visible

  // A request may break this one, so it has a message for the 409.
  tx.guard_rule(
    "an exam has room",
    within_limits(before, after),
    message: "The exam has no room for more people in that role.",
  )
}

fn new_invitations_follow_exams(before: State, after: State) -> Bool {
  after.participants.all_new_values(
    before.participants,
    it => (it.exam_id, it.round_of),
    ((exam_id, round_of)) => after.exams.read(exam_id, exam => exam.round_of == round_of) == true,
  )
}

fn no_teacher_enters_a_round(before: State, after: State) -> Bool {
  after.participants.all_changes(before.participants, (_, _, now) => {
    person = now else return true
    person.role is :applicant or person.round_of is none
  })
}

fn new_names_are_unique(before: State, after: State) -> Bool {
  after.participants.all_new_values(
    before.participants,
    it => name_in_exam(it),
    name => after.participants.count_by(it => it.name, name) == 1,
  )
}

fn one_sitting_each(before: State, after: State) -> Bool {
  after.participants.all_changes(before.participants, (id, _, now) => {
    person = now else return true
    person.round_of is none or not after.has_namesake(id, person)
  })
}

// Whether someone else in this person's series has a name that reads the same, and still holds it.
pub fn State.has_namesake(self, id: Str, person: Participant) -> Bool {
  claim if result {
    any other_id: Text {
      other_id != id
        and @participants.row(other_id) is some(other)
        and name_in_series(other) == name_in_series(person)
        and not @has_missed(other_id, other)
    }
  }

  claim if not result {
    every other_id: Text {
      if other_id != id
          and @participants.row(other_id) is some(other)
          and name_in_series(other) == name_in_series(person) {
        @has_missed(other_id, other)
      }
    }
  }

  namesakes = @participants.all_with_key(it => it.series_name, name_in_series(person)).to_list()
  namesakes.any(((other_id, other)) => other_id != id and not @has_missed(other_id, other))
}

// Whether this is an applicant whose exam closed before they handed in.
fn State.has_missed(self, id: Str, person: Participant) -> Bool {
  person.role is :applicant and @closings.has(person.exam_id) and not @vault.has_sheet(id, person)
}

fn within_limits(before: State, after: State) -> Bool {
  exam_has_room = after.participants.all_new_values(
    before.participants,
    it => (it.exam_id, it.role),
    ((exam_id, role)) => after.invited_count(exam_id, role) <= role.max_per_exam,
  )

  series_has_room = after.participants.all_new_values(
    before.participants,
    it => series_id_of(it.exam_id, it.round_of),
    id => after.participants.count_by(it => it.series_applicants, id) <= max_applicants_per_series,
  )

  exam_has_room and series_has_room
}

pub fn State.invited_count(self, exam_id: Str, role: participant.Role) -> Int {
  @participants.count_by(it => it.role, (exam_id, role.name))
}

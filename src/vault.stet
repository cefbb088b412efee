// The sealed sheets. The tables are private and no function here returns a ranking, so no other
// module can show one. package.stet lets only the closing ask for a key or for marks.
import server/store
import ./exam { Exam }
import ./key { Key, build_key }
import ./participant { Participant, Role }
import ./ranking { Sheet }
import ./scoring { Marks, mark }

type Sheets = store.Table<(Text, Text), Sheet>  // by exam and participant

pub type Vault { teachers: Sheets = store.Table(), applicants: Sheets = store.Table() }
pub Vault is store.Tables

pub fn Vault.new() -> Vault { Vault {} }

pub fn Vault.seal(edit self, id: Str, person: Participant, take sheet: Sheet) {
  claim if person.role is :applicant { identical(@teachers, old @teachers) }

  match person.role {
    :teacher => @teachers.insert((person.exam_id, id), sheet)
    :applicant => @applicants.insert((person.exam_id, id), sheet)
  }
}

pub fn Vault.discard(edit self, id: Str, person: Participant) {
  match person.role {
    :teacher => @teachers.remove((person.exam_id, id))
    :applicant => @applicants.remove((person.exam_id, id))
  }
}

pub fn Vault.has_sheet(self, id: Str, person: Participant) -> Bool {
  match person.role {
    :teacher => @teachers.has((person.exam_id, id))
    :applicant => @applicants.has((person.exam_id, id))
  }
}

pub fn Vault.count(self, exam_id: Str, role: Role) -> Int {
  match role {
    :teacher => @teachers.count_under(exam_id)
    :applicant => @applicants.count_under(exam_id)
  }
}

pub fn Vault.key(self, exam_id: Str, exam: Exam) -> Key {
  build_key(exam, @teachers.all().under(exam_id).values())
}

pub proof fn applicants_never_change_the_key(one: Vault, other: Vault, exam_id: Str, exam: Exam) {
  require identical(one.teachers, other.teachers)

  claim one.key(exam_id, exam) == other.key(exam_id, exam)
}

// Returns the id and marks of each applicant who handed in.
pub fn Vault.mark_applicants(self, exam_id: Str, key: Key) -> List<(Text, Marks)> {
  var marked = List<(Text, Marks)>()
  for row in @applicants.all().under(exam_id) { marked.push((row.key().1, mark(key, row.value()))) }

  marked
}

// What the store's rules are told about a sheet that was added, edited or removed.
pub data SheetChange { exam_id: Text, id: Text, role: Role, existed: Bool, exists: Bool }

pub fn Vault.all_changes(self, before: Vault, rule: fn(SheetChange) -> Bool) -> Bool {
  all_changes_in(@teachers, before.teachers, :teacher, rule)
    and all_changes_in(@applicants, before.applicants, :applicant, rule)
}

fn all_changes_in(
  after: Sheets,
  before: Sheets,
  role: Role,
  rule: fn(SheetChange) -> Bool,
) -> Bool {
  after.all_changes(before, ((exam_id, id), was, now) => {
    rule(SheetChange { exam_id, id, role, existed: was is not none, exists: now is not none })
  })
}

// The sealed sheets. The tables are private and no function here returns a ranking, so no other
// module can show one. package.stet says which of these functions a route may call.
import server/store
import ./by_exam
import ./exam { Exam }
import ./key { Key, build_key }
import ./participant { Participant, Role }
import ./ranking { Sheet, is_complete }
import ./scoring { Marks, is_marked, mark }

type Sheets = store.Table<(Text, Text), Sheet>  // by exam and participant

pub type Vault { teachers: Sheets = store.Table(), applicants: Sheets = store.Table() }
pub Vault is store.Tables

pub fn Vault.new() -> Vault { Vault {} }

// What this person handed in to this exam, in this role. Only claims can call a spec function.
pub spec fn Vault.sheet_of(self, exam_id: Str, id: Str, role: Role) -> Sheet? {
  match role {
    :teacher => @teachers.row((exam_id, id))
    :applicant => @applicants.row((exam_id, id))
  }
}

pub fn Vault.seal(edit self, id: Str, person: Participant, take sheet: Sheet) {
  claim @sheet_of(person.exam_id, id, person.role) == some(old sheet)
  claim if person.role is :applicant { identical(@teachers, old @teachers) }

  match person.role {
    :teacher => @teachers.insert((person.exam_id, id), sheet)
    :applicant => @applicants.insert((person.exam_id, id), sheet)
  }
}

pub fn Vault.discard(edit self, id: Str, person: Participant) {
  match person.role {
    :teacher => @teachers.remove((person.exam_id, id))
    :applicant => @applicants.remove((person.exam_id, id))
  }
}

pub fn Vault.has_sheet(self, id: Str, person: Participant) -> Bool {
  match person.role {
    :teacher => @teachers.has((person.exam_id, id))
    :applicant => @applicants.has((person.exam_id, id))
  }
}

pub fn Vault.count(self, exam_id: Str, role: Role) -> Int {
  match role {
    :teacher => @teachers.count_under(exam_id)
    :applicant => @applicants.count_under(exam_id)
  }
}

// Nothing calls this. It proves that the two questions which any route may ask get the same answers
// if anyone's sheet is swapped for any other.
pub fn answers_ignore_rankings(
  vault: Vault,
  owner: (Text, Participant),
  other_sheet: Sheet,
  asked: (Text, Participant),
) -> Bool fails nothing {
  claim result

  if not vault.has_sheet(owner.0, owner.1) { return true }
  var swapped = copy vault

  // allow(lost-edit): the copy is only for the comparison.
  swapped.discard(owner.0, owner.1)
  swapped.seal(owner.0, owner.1, other_sheet)

  (id, person) = asked
  swapped.has_sheet(id, person) == vault.has_sheet(id, person)
    and swapped.count(person.exam_id, person.role) == vault.count(person.exam_id, person.role)
}

// The sheet of each of this exam's teachers who handed in, once, and no other.
pub spec fn Vault.panel(self, exam_id: Str) -> [Sheet] {
  @teachers.entries().filter(row => row.0.0 == exam_id).map(row => row.1)
}

pub fn Vault.key(self, exam_id: Str, exam: Exam) -> Key {
  claim result == build_key(exam, @panel(exam_id))
  claim @panel(exam_id).size == @count(exam_id, :teacher)

  build_key(exam, by_exam.rows_of(@teachers, exam_id).map(row => row.1))
}

pub proof fn applicants_never_change_the_key(one: Vault, other: Vault, exam_id: Str, exam: Exam) {
  require identical(one.teachers, other.teachers)

  claim one.key(exam_id, exam) == other.key(exam_id, exam)
}

// Returns the id and marks of each applicant who handed in.
pub fn Vault.mark_applicants(self, exam_id: Str, key: Key) -> List<(Text, Marks)> {
  claim every (id, marks) in result {
    @sheet_of(exam_id, id, :applicant) is some(sheet) and is_marked(marks, key, sheet)
  }

  claim every id: Text {
    if @sheet_of(exam_id, id, :applicant) is not none {
      any (other, _) in result { other == id }
    }
  }

  var marked = List<(Text, Marks)>()
  for row in @applicants.all().under(exam_id) {
    invariant every (id, marks) in marked {
      @sheet_of(exam_id, id, :applicant) is some(sheet) and is_marked(marks, key, sheet)
    }

    invariant every id: Text {
      if @sheet_of(exam_id, id, :applicant) is not none {
        _rest.rows_left().has((exam_id, id)) or any (other, _) in marked { other == id }
      }
    }

    marked.push((row.key().1, mark(key, row.value())))
  }

  marked
}

// Whether each sheet that was added or edited ranks all of its exam's responses.
pub fn Vault.new_sheets_fit(self, before: Vault, exams: store.Table<Text, Exam>) -> Bool {
  new_sheets_fit_in(@teachers, before.teachers, exams)
    and new_sheets_fit_in(@applicants, before.applicants, exams)
}

fn new_sheets_fit_in(after: Sheets, before: Sheets, exams: store.Table<Text, Exam>) -> Bool {
  after.all_changes(before, ((exam_id, _), _, now) => {
    sheet = now else return true
    exams.read(exam_id, exam => is_complete(sheet, exam)) == true
  })
}

// What the store's rules are told about a sheet that was added, edited or removed.
pub data SheetChange { exam_id: Text, id: Text, role: Role, existed: Bool, exists: Bool }

pub fn Vault.all_changes(self, before: Vault, rule: fn(SheetChange) -> Bool) -> Bool {
  all_changes_in(@teachers, before.teachers, :teacher, rule)
    and all_changes_in(@applicants, before.applicants, :applicant, rule)
}

fn all_changes_in(
  after: Sheets,
  before: Sheets,
  role: Role,
  rule: fn(SheetChange) -> Bool,
) -> Bool {
  after.all_changes(before, ((exam_id, id), was, now) => {
    rule(SheetChange { exam_id, id, role, existed: was is not none, exists: now is not none })
  })
}

// The rules for the sealed sheets.
part of state

inline fn keep_sheet_rules(before: State, after: State, edit tx: Tx) {
  kept_owners = tx.keeps_rule(
    "people hand in only their own sheet, in their own role",
    only_own_sheets(before, after, tx.user_id),
  )
  proved require kept_owners

  // A short sheet would cost an applicant points, or stop the exam from ever closing.
  kept_complete = tx.keeps_rule(
    "a sheet ranks every response of every situation",
    after.vault.new_sheets_fit(before.vault, after.exams),
  )
  proved require kept_complete

  kept_sheets = tx.keeps_rule(
    "a sheet stays as it is unless its invitation is withdrawn",
    sheets_are_final(before, after),
  )
  proved require kept_sheets

  kept_withdrawals =
    tx.keeps_rule("a withdrawn person's sheet is discarded", no_sheet_is_left(before, after))
  proved require kept_withdrawals
}

// The role decides which table a sheet is in, and so whether it goes into the key.
fn only_own_sheets(before: State, after: State, user_id: Str) -> Bool {
  after.vault.all_changes(before.vault, change => {
    if not change.exists { return true }
    person = after.participants.get(change.id) else return false
    change.id == user_id and person.exam_id == change.exam_id and person.role == change.role
  })
}

fn sheets_are_final(before: State, after: State) -> Bool {
  after.vault.all_changes(before.vault, change => {
    if change.exists { not change.existed } else { not after.participants.has(change.id) }
  })
}

fn no_sheet_is_left(before: State, after: State) -> Bool {
  after.participants.all_changes(before.participants, (id, was, now) => {
    not (now is none and was is some(person) and after.vault.has_sheet(id, person))
  })
}

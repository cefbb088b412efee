// The rules for keys and marks, and for everything else about a closed exam.
part of state

inline fn keep_closing_rules(before: State, after: State, edit tx: Tx) {
  kept_closed = tx.keeps_rule("nothing about a closed exam changes", closed_is_final(before, after))
  proved require kept_closed

  tx.guard_rule("a key and all of its scores are saved together", scored_at_closing(before, after))

  if not tx.skips_proof {
    proved require if is_valid(before) { closes_rightly(before, after) }
  }
}

fn closed_is_final(before: State, after: State) -> Bool {
  State { participants, vault, closings, marks, .. } = after
  nobody_leaves = participants.all_old_rows(before.participants, it => not closings.has(it.exam_id))
  nobody_enters =
    participants.all_new_values(before.participants, it => it.exam_id, id => not closings.has(id))

  nobody_leaves
    and nobody_enters
    and vault.all_changes(before.vault, change => not closings.has(change.exam_id))
    and closings.all_old_rows(before.closings, _ => false)
    and marks.all_changes(before.marks, ((exam_id, _), _, _) => not before.closings.has(exam_id))
}

fn scored_at_closing(before: State, after: State) -> Bool {
  State { vault, closings, marks, .. } = after
  marks.all_changes(before.marks, ((exam_id, _), _, _) => closings.has(exam_id))
    and closings.all_changes(before.closings, (exam_id, _, _) => {
      marks.count_under(exam_id) == vault.count(exam_id, :applicant)
    })
}

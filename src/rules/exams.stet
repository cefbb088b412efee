// The rules for exams and rounds.
part of state

inline fn keep_exam_rules(before: State, after: State, edit tx: Tx) {
  exams = after.exams

  // Rankings refer to situations and responses by position, so an edit would change their
  // meaning.
  kept_exams =
    tx.keeps_rule("an exam is never edited", exams.all_old_rows(before.exams, _ => false))
  proved require kept_exams

  kept_distinct = tx.keeps_rule(
    "no two responses of a new situation read the same",
    exams.all_changes(before.exams, (_, _, now) => now?.has_distinct_responses() else true),
  )
  proved require kept_distinct

  kept_topics = tx.keeps_rule(
    "a new first exam joins topics that read the same",
    new_first_exams_join_topics(before, after),
  )
  proved require kept_topics

  kept_visible = tx.keeps_rule(
    "no new text is invisible",
    exams.all_changes(before.exams, (_, _, now) => now?.has_visible_texts() else true),
  )
  proved require kept_visible

  // Unlike the others, this one is proved only of a change that starts from a valid state.
  rounds_repeat = new_rounds_repeat_their_first(before, after)
  tx.guard_rule("a round repeats a first exam that's closed", rounds_repeat)
  if not tx.skips_proof {
    proved require if is_valid(before) { rounds_repeat }
  }
}

fn new_first_exams_join_topics(before: State, after: State) -> Bool {
  after.exams.all_changes(before.exams, (_, _, now) => {
    exam = now else return true
    exam.round_of is not none or exam.topic_match is :by_reading
  })
}

fn new_rounds_repeat_their_first(before: State, after: State) -> Bool {
  after.exams.all_changes(before.exams, (_, _, now) => {
    round = now else return true
    series_id = round.round_of else return true
    first = before.exams.get(series_id) else return false
    first.round_of is none and before.closings.has(series_id) and round.is_same_test(first)
  })
}

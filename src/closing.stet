// Closing an exam, which saves its key and scores its applicants in one change.
import error
import json { Json }
import server/http { Request, Response }
import server/verbs { Verbs }
import ./access { Office }
import ./exam { Exam }
import ./key { Key, build_key, leaves_out_just, with_left_out }
import ./lookups { open_exam }
import ./scoring { Marks }
import ./state { Closing, State, database, min_teachers }
import ./turnout { turnout_of }
import ./validity { has_right_key, has_right_marks, is_valid }

pub fn add_routes(edit router: http.Router<Text>) {
  router.with(http.Options { cpu: 5s }, group => group.write("POST /exams/:exam_id/close", close))
}

data Instructions is Json { leave_out: List<Int> = [] }

data Closed is Json { closed_at: Moment, teachers: Int, applicants: Int }

fn close(
  office: Office,
  request: Request,
  exam_id: Str,
  body: http.Body,
  instructions: http.Later<Instructions>,
) -> Response {
  // Only an empty body is no body. Any other has to be read, since a slip mustn't close the exam.
  leave_out: List<Int> = if body.bytes.is_empty() { [] } else { instructions.read().leave_out }
  database.write(request, office.staff, (state, tx) => {
    close_exam(edit state, exam_id, leave_out, tx.now)
    closed = Closed {
      closed_at: tx.now,
      teachers: turnout_of(state, exam_id, :teacher).handed_in,
      applicants: turnout_of(state, exam_id, :applicant).handed_in,
    }

    http.json_of(200, closed)
  })
}

fn close_exam(edit state: State, exam_id: Str, leave_out: [Int], now: Moment) {
  claim if succeeds { has_right_key(state, exam_id) }
  claim if succeeds and is_valid(old state) { has_right_marks(state, exam_id) }

  // A first exam leaves out what the office listed, and nothing else.
  claim if succeeds and state.exams.row(exam_id) is some(asked) and asked.round_of is none {
    state.closings.row(exam_id) is some(closing)
      and leaves_out_just(closing.key, build_key(asked, state.vault.panel(exam_id)), leave_out)
  }

  // No closing counts a situation that was listed, not even a round's.
  claim if succeeds {
    state.closings.row(exam_id) is some(closing) and counts_none_of(closing.key, leave_out)
  }

  claim if fails { identical(state, old state) }

  // Other exams' marks are left alone.
  claim every row_key: (Text, Text) {
    row_key.0 == exam_id or identical(state.marks.row(row_key), (old state).marks.row(row_key))
  }

  // Closing is refused for no other reason.
  claim succeeds
    == (old state.exams.row(exam_id) is some(asked)
      and old state.closings.row(exam_id) is none
      and is_sound_list(leave_out, asked.situations.size)
      and match asked.round_of {
        some(series_id) =>
          old state.closings.row(series_id) is some(first) and counts_none_of(first.key, leave_out)
        none => old state.vault.count(exam_id, :teacher) >= 3
      })

  exam = open_exam(state, exam_id)
  check_leave_out(leave_out, exam.situations.size)
  key = key_for(state, exam_id, exam, leave_out)
  for (id, marks) in state.vault.mark_applicants(exam_id, key) {
    state.marks.insert((exam_id, id), Marks { ..marks, round_of: exam.round_of })
  }

  state.closings.insert(exam_id, Closing { closed_at: now, key })
}

spec fn counts_none_of(key: Key, numbers: [Int]) -> Bool {
  every at, finding in key { not numbers.has(at + 1) or finding.verdict is not :kept }
}

// Whether each number is a situation's, none is given twice, and some situation isn't listed.
spec fn is_sound_list(numbers: [Int], situation_count: Int) -> Bool {
  every number in numbers { 1 <= number <= situation_count }
    and numbers.all_distinct(number => number)
    and any at in 0..situation_count { not numbers.has(at + 1) }
}

fn check_leave_out(numbers: [Int], situation_count: Size) {
  claim succeeds == is_sound_list(numbers, situation_count)

  problem = if numbers.any(number => number < 1 or number > situation_count) {
    error.bad_request("must have only situations' numbers, from 1 to {situation_count}")
  } else if Set.of(numbers).size < numbers.size {
    error.bad_request("must not repeat a number")
  } else if every at in 0..situation_count { numbers.has(at + 1) } {
    error.bad_request("must not have all of the situations")
  } else {
    return
  }

  fail error.with_field(problem, "leave_out")
}

fn key_for(state: State, exam_id: Str, exam: Exam, leave_out: [Int]) -> Key {
  if exam.round_of is some(series_id) {
    key = state.closings.get(series_id)?.key else panic("a round's first exam is closed")

    // The same rankings have to score the same in every round, so a round can't drop any more.
    if with_left_out(key, leave_out) != key {
      fail error.conflict(
        "A round is scored by its first exam's key, and can't leave out a situation that counts.",
        code: "key_is_fixed",
      )
    }

    return key
  }

  if state.vault.count(exam_id, :teacher) < min_teachers {
    fail error.conflict(
      "At least {min_teachers} teachers have to hand in first.",
      code: "too_few_teachers",
    )
  }

  with_left_out(state.vault.key(exam_id, exam), leave_out)
}

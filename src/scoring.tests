import ./key { with_left_out }
import ./samples { exam_of, rankings_in }

expect score_of(2, 3) == 66
expect score_of(199, 200) == 99
expect score_of(0, 5) == 0
expect score_of(0, 0) is none

// The first situation is unanimous, the second is clear only that a is best, the third is divided,
// and the fourth is circular.
fn marks_for(words: Str, left_out: [Int] = []) -> Marks {
  panel = [
    "abc abc abc abcd",
    "abc abc cab bcda",
    "abc acb abc cdab",
    "abc acb cab dabc",
  ].map(sheet => rankings_in(sheet))

  exam = exam_of([("Safety", 3), ("Safety", 3), ("Safety", 3), ("Safety", 4)])
  mark(with_left_out(build_key(exam, panel), left_out), rankings_in(words))
}

test "each clear comparison of a kept situation is worth a point" {
  expect marks_for("abc abc abc abcd") == Marks { points: [3, 2, 0, 0], score: 100 }
  expect marks_for("bac cab abc abcd") == Marks { points: [2, 1, 0, 0], score: 60 }
  expect marks_for("cba cba abc abcd") == Marks { points: [0, 0, 0, 0], score: 0 }
}

test "unclear comparisons and dropped situations cost nothing" {
  expect marks_for("abc acb cba dcba") == Marks { points: [3, 2, 0, 0], score: 100 }
}

test "a situation that's left out neither earns nor costs a point" {
  for first in ["abc", "bac", "cba"] {
    expect marks_for("{first} cab abc abcd", [1]) == Marks { points: [0, 1, 0, 0], score: 50 }
  }

  expect marks_for("abc abc abc abcd", [2, 1]) == Marks { points: [0, 0, 0, 0], score: none }
}

test "a key that keeps no situation gives no score" {
  key = build_key(
    exam_of([("Safety", 2)]),
    ["ab", "ab", "ba", "ba"].map(sheet => rankings_in(sheet)),
  )
  expect mark(key, rankings_in("ab")) == Marks { points: [0], score: none }
}

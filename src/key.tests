import random
import ./samples { exam_of, rankings_in }

// Returns the verdict on these teachers' rankings, and their clear preferences, as in "kept a>b".
fn finding_for(words: Str, percent: AgreementPercent = 75) -> Text {
  rankings = rankings_in(words)
  finding = judge(rankings, rankings[0].size, percent)
  finding.verdict.name + finding.clear.map(it => " {it.better}>{it.worse}").join("")
}

expect finding_for("bac bac bac") == "kept a>c b>a b>c"

test "a preference is clear at exactly the required share, and not below it" {
  expect finding_for("ab ab ab ba") == "kept a>b"
  expect finding_for("ab ab ab ba", 76) == "divided"
  expect finding_for("ab ab ba", 66) == "kept a>b"
  expect finding_for("ab ab ba", 67) == "divided"
  expect finding_for("ab ab ba ba", 60) == "divided"
}

test "a situation is kept if at least half of its pairs are clear" {
  expect finding_for("abcd abcd adcb adcb") == "kept a>b a>c a>d"
  expect finding_for("abcd abcd badc dabc", 100) == "divided a>c b>c"
  expect finding_for("abc abc cab cab") == "divided a>b"
}

test "a preference isn't inferred from two others" {
  expect finding_for("abc abc bca cab") == "kept a>b b>c"
}

test "a circle drops the whole situation, even its undisputed comparisons" {
  expect finding_for("abcd bcad cabd", 66) == "circular a>b a>d b>c b>d c>a c>d"
}

test "a circle may be longer than three" {
  expect finding_for("abcd bcda cdab dabc") == "circular a>b b>c c>d d>a"
  rotations = "abcdefgh bcdefgha cdefghab defghabc efghabcd fghabcde ghabcdef habcdefg"
  expect finding_for(rotations, 87) == "circular a>b b>c c>d d>e e>f f>g g>h h>a"
}

expect judge([], 3, 75) == Finding { verdict: :divided, clear: [] }

test "each situation is judged by itself" {
  panel = ["ab abc", "ab cba", "ab abc", "ab cba"].map(words => rankings_in(words))
  key = build_key(exam_of([("Safety", 2), ("Safety", 3)]), panel)
  expect key.map(finding => finding.verdict) == [:kept, :divided]
}

test "a situation that's left out keeps its comparisons, and its verdict if it's dropped anyway" {
  key = ["abc abc abc", "abc abc cba", "abcd bcda cdab dabc", "ba ba ba"].map(words => {
    rankings = rankings_in(words)
    judge(rankings, rankings[0].size, 75)
  })

  left = with_left_out(key, [3, 1, 2])
  expect left.map(finding => finding.verdict) == [:left_out, :divided, :circular, :kept]
  expect left.map(finding => finding.clear) == key.map(finding => finding.clear)
  expect with_left_out(key, []) == key
}

// The spec's words, worked out with a table of votes and its transitive closure.
fn plain_verdict(rankings: [Ranking], size: Int, percent: Int) -> Verdict {
  var votes = [[0; 8]; 8]
  for ranking in rankings {
    for at, better in ranking {
      for worse in ranking[at + 1..] { votes[Int(better)][Int(worse)] += 1 }
    }
  }

  var reaches = [[false; 8]; 8], clear = 0, pairs = 0
  for i in 0..size {
    for j in 0..size {
      reaches[i][j] = 100 * votes[i][j] / rankings.size >= percent
      if reaches[i][j] { clear += 1 }
      if i < j { pairs += 1 }
    }
  }

  for via in 0..size {
    for i in 0..size {
      for j in 0..size {
        if reaches[i][via] and reaches[via][j] { reaches[i][j] = true }
      }
    }
  }

  for i in 0..size {
    if reaches[i][i] { return :circular }
  }

  if clear >= pairs - clear { :kept } else { :divided }
}

test "verdicts match a plain model, on panels that reach all three" {
  var rng = random.new(1), seen = Set<Text>()
  for _ in 0..3_000 {
    (size, percent) = (2 + rng.below(7), 60 + rng.below(41))
    var rankings = List<Ranking>()
    for _ in 0..3 + rng.below(6) {
      var order = copy Letter.all[..size]
      rng.shuffle(edit order)
      rankings.push(order)
    }

    verdict = judge(rankings, size, percent).verdict
    expect verdict == plain_verdict(rankings, size, percent)
    seen.add(verdict.name)
  }

  expect seen.size == 3
}

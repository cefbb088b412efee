// No reply, refusal or log line gives a sheet away.
import server/scenarios { TestClient, anonymous }
import server/two_worlds { Worlds }
import ../main { with_server }
import ./helpers/calls { Person, close, create_exam, invite, office, send_round, start_round }
import ./helpers/replies { is_refused }
import ./helpers/setups { closed_exam, open_exam, panel }

test "repeating a sheet's idempotency key doesn't confirm a guess at the sheet" with scenarios {
  with_server(() => {
    ann = invite(create_exam(), "ann", each("teacher", "applicant")).with_retry_key()
    expect ann.hand_in("bca abc abc").status() == 204
    for guess in ["bca abc abc", "abc abc abc"] {
      reply = ann.hand_in(guess)
      expect is_refused(reply, "already_done")
    }
  })
}

// Returns all that the office can read about an exam, even with a teacher's token, without the ids
// and times that differ from one exam to another.
fn all_that_shows(exam: Str, teacher: Person) -> List<Text> {
  replies =
    ["", "/participants", "/key", "/report", "/scores"].map(page => office().get("{exam}{page}"))
  (replies + [teacher.client.get("/paper")]).map(reply => {
    fields = reply.body.split(',')
      .filter(field => not field.contains(`"id":`) and not field.contains("closed_at"))
    fields.join(",")
  })
}

test "no reply tells how a teacher ranked, before closing or after" with scenarios {
  with_server(() => {
    // The other four are enough for every comparison, so the fifth can't change the key.
    shown = ["abc abc abc", "cba bca acb"].map(sheet => {
      exam = open_exam(List.filled(4, "abc abc abc"[..]), ["bac abc cab"])
      ann = invite(exam, "ann", "teacher")
      expect ann.hand_in(sheet).status() == 204
      while_open = all_that_shows(exam, ann)
      expect close(exam).status() == 200
      while_open + all_that_shows(exam, ann)
    })

    expect shown[0] == shown[1]
  })
}

// The log numbers requests and names rows and callers by long runs of hex digits.
fn is_logged_id(word: Str) -> Bool {
  (digits, _) = word.trim_prefix("sum:").cut('.')
  digits.size >= 16 and digits.bytes.all(byte => byte.to_digit(16) is not none)
}

// Returns what's logged, without its ids, for a whole exam at which Ann and the teachers rank so.
fn log_of_sitting(teachers_sheet: Str, anns_sheet: Str) -> List<Text> {
  since = scenarios.checkpoint()
  exam = open_exam(List.filled(3, teachers_sheet))
  (ann, bo) = (invite(exam, "ann", "applicant"), invite(exam, "bo", "teacher"))
  for malformed in ["{anns_sheet}z", "{anns_sheet}d", "{anns_sheet} abc"] {
    expect ann.hand_in(malformed).status() == 400
  }

  expect ann.hand_in(anns_sheet).status() == 204 and ann.hand_in(anns_sheet).status() == 409
  expect bo.hand_in(teachers_sheet).status() == 204 and office().delete(bo.path).status() == 204
  expect close(exam).status() == 200
  _ = all_that_shows(exam, ann)
  since.log_lines().map(line => line.words().filter(word => not is_logged_id(word)).join(" "))
}

test "the log is the same whatever anyone ranked or scored" with scenarios {
  with_server(() => {
    _ = create_exam()  // The first write also logs that the store was created.
    log = log_of_sitting("abc abc abc", "abc abc abc")
    expect log.any(line => line.contains("POST /answers"))
    expect log_of_sitting("cab bca cba", "bac cba acb") == log
  })
}

// Has Ann hand in one of two sheets. two_worlds then finds every route, and has the office and the
// other participants try them, for a reply or a refusal that tells which it was.
fn hand_in_secretly(
  edit worlds: Worlds,
  exam: Str,
  role: Str,
  sheets: (Str, Str),
  bos_role: Str = "teacher",
) -> Person {
  (ann, bo, cy) =
    (invite(exam, "ann", role), invite(exam, "bo", bos_role), invite(exam, "cy", "applicant"))

  // The office has seen Ann's token, and may know her client's idempotency key. So outsiders send
  // those too.
  retrying = ann.with_retry_key()
  with_anns_token = TestClient { ..ann.client, name: "office as ann" }
  with_anns_key = TestClient { ..retrying.client, name: "office with ann's key" }
  var is_first_world = false
  sealed = worlds.secretly_either(
    owner: ann.client,
    outsiders: [office(), with_anns_token, with_anns_key, bo.client, cy.client, anonymous()],
    () => {
      is_first_world = true
      retrying.hand_in(sheets.0)
    },
    () => retrying.hand_in(sheets.1),
  )

  expect sealed.status() == 204

  // two_worlds wants the owner to be sent something different in each world, but even Ann can't
  // read her sheet back. So she sends a different malformed one in each, which changes nothing.
  expect ann.hand_in(if is_first_world { "aa" } else { "az" }).status() == 400
  ann
}

const opposite_sheets = ("abc abc abc", "cba cba cba")

test "while an exam is open, no reply or refusal depends on what someone ranked" with scenarios {
  set_time_limit(5m)
  (role, teachers) = (each("teacher", "applicant"), each(1, 3))

  // A closing that succeeds is meant to tell, since Ann's sheet changes the key or her score.
  except: List<Str> = if teachers == 3 { ["POST /exams/:exam_id/close"] } else { [] }
  two_worlds.run(with_server, worlds => {
    exam = open_exam(panel[..teachers], ["bac abc cab"])
    _ = hand_in_secretly(edit worlds, exam, role, opposite_sheets)
    if teachers < 3 { expect close(exam).status() == 409 }
    expect send_round(exam).status() == 409
  }, except)
}

test "after closing, a sheet shows only through the key and the points" with scenarios {
  set_time_limit(5m)

  // As a teacher, Ann can't move any of `panel`'s comparisons across 75%. As an applicant, she
  // earns the same points in each situation, but on different comparisons.
  (role, sheets) = each(("teacher", opposite_sheets), ("applicant", ("bac bac abc", "acb cab cba")))
  two_worlds.run(with_server, worlds => {
    exam = open_exam(panel, ["bac abc cab"])
    ann = hand_in_secretly(edit worlds, exam, role, sheets)
    expect close(exam).status() == 200
    expect office().delete(ann.path).status() == 409
    expect close(start_round(exam)).status() == 200
  })
}

test "a withdrawn person's sheet leaves no trace, even in the results" with scenarios {
  set_time_limit(5m)
  role = each("teacher", "applicant")
  two_worlds.run(with_server, worlds => {
    exam = open_exam(panel[..3], ["bac abc cab"])
    ann = hand_in_secretly(edit worlds, exam, role, opposite_sheets)
    expect office().delete(ann.path).status() == 204
    expect close(exam).status() == 200
  })
}

test "a round's sheet doesn't show while it's open, though its key exists" with scenarios {
  set_time_limit(5m)
  two_worlds.run(
    with_server,
    worlds => {
      first = closed_exam(panel[..3], ["bac abc cab"])
      _ = hand_in_secretly(
        edit worlds,
        start_round(first),
        "applicant",
        opposite_sheets,
        "applicant",
      )
      expect close(start_round(first, "Winter")).status() == 200
    },
    except: ["POST /exams/:exam_id/close"],
  )
}

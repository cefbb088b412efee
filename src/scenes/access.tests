// Who may call each route, and what no caller can break.
import server/access_test { Customer }
import server/request_search
import server/scenarios
import ../main { with_server }
import ./helpers/calls { close, create_exam, invite, leaving_out, office, sit, start_round }
import ./helpers/setups { closed_exam, exam_with_bands, open_exam, panel, pass_or_fail }

test "a participant can't invite anyone" with scenarios {
  with_server(() => {
    exam = create_exam()
    ann = invite(exam, "ann", each("teacher", "applicant"))
    expect ann.client.post("{exam}/participants", `{"name":"friend","role":"teacher"}`).status()
      == 403
  })
}

// The next two tests find every route by themselves. Here a customer is the people who take one
// exam.
fn set_up_customer(name: Str) -> Customer {
  body = exam_with_bands(pass_or_fail)
    .replace("Spring", name)
    .replace(`"title"`, `"agreement_percent":66,"title"`)
  round = start_round(closed_exam(panel[..3], panel[..1], body), "{name} round")
  latecomer = sit(round, "{name} latecomer", "cab abc abc")
  exam = open_exam(panel[..3], body: body)
  (teacher, applicant) =
    (invite(exam, "{name} teacher", "teacher"), invite(exam, "{name} applicant", "applicant"))
  expect teacher.hand_in("abc acb cab").status() == 204
  expect applicant.hand_in("bac abc cba").status() == 204
  undecided = invite(exam, "{name} undecided", "applicant")
  spare = invite(exam, "{name} spare", "teacher")

  // This comes last, so that it can be tried as each of the people above.
  spoiled = open_exam(panel[..3], body: body)
  expect close(spoiled, leaving_out([2])).status() == 200
  Customer {
    people: [teacher.client, applicant.client, undecided.client, latecomer.client],
    staff: [office()],
    staff_only: ["/exams/*"],
    leavers: [(spare.client, office().new_request("DELETE", spare.path, ""))],
  }
}

test "participants reach only their own exam, and none of the office's routes" with scenarios {
  set_time_limit(5m)
  access_test.run(with_server, set_up_customer)
}

test "no sequence of requests breaks a rule" (seed: request_search.Seed) with scenarios {
  set_time_limit(5m)
  request_search.run(with_server, seed, set_up_customer)
}

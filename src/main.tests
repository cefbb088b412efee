// These tests run the real server on a simulated network, disk and clock.
import server/scenarios { TestClient, anonymous, as_user }

const office_token = "the-hiring-office-test-token"

fn with_server(scene: fn()) {
  scenarios.run(main, settings: ["OFFICE_TOKENS=office:{office_token}"], scene)
}

fn office() -> TestClient {
  as_user("office").with_header("authorization", "Bearer {office_token}")
}

const exam_json = `
  {"title":"Spring hiring","situations":[
  {"topic":"Safety","prompt":"The fire alarm rings.","responses":["Leave","Phone","Wait"]},
  {"topic":"Conduct","prompt":"Two pupils argue.","responses":["Part them","Talk","Ignore it"]},
  {"topic":"Safety","prompt":"A pupil feels faint.","responses":["Nurse","Water","Carry on"]}]}
  `

test "only the office creates an exam" with scenarios {
  with_server(() => {
    expect office().post("/exams", exam_json).status() == 201
    expect anonymous().post("/exams", exam_json).status() == 401
    guesser = anonymous().with_header("authorization", "Bearer [REDACTED]")
    expect guesser.post("/exams", exam_json).status() == 401
  })
}

test "an exam that can't be given is refused, with the field at fault" with scenarios {
  with_server(() => {
    for (from, to, field) in [
      (`"Spring hiring"`, `" "`, "title"),
      (`"Conduct"`, `""`, "situations[1].topic"),
      (`"Leave","Phone",`, "", "situations[0].responses"),
      (`"Leave"`, `"1","2","3","4","5","6","7"`, "situations[0].responses"),
      (`"title"`, `"agreement_percent":59,"title"`, "agreement_percent"),
      (`"title"`, `"agreement_percent":101,"title"`, "agreement_percent"),
    ] {
      reply = office().post("/exams", exam_json.replace(from, to))
      expect reply.status() == 400 and reply.text_at("field") == field
    }

    expect office().post("/exams", `{"title":"Empty","situations":[]}`).status() == 400
  })
}

fn exam_with_bands(bands: Str) -> Text {
  exam_json.replace(`"title"`, `"bands":` + bands + `,"title"`)
}

const pass_or_fail = `[{"name":"pass","min_score":66},{"name":"fail","min_score":0}]`

test "bands have to give every score exactly one name" with scenarios {
  with_server(() => {
    expect office().post("/exams", exam_with_bands(pass_or_fail)).status() == 201
    for bands in [
      "[]",
      pass_or_fail.replace(":0", ":1"),
      pass_or_fail.replace(":66", ":0"),
      pass_or_fail.replace("fail", "PASS "),
      pass_or_fail.replace("[", `[{"name":"near","min_score":60},`),
    ] {
      reply = office().post("/exams", exam_with_bands(bands))
      expect reply.status() == 400 and reply.text_at("field") == "bands"
    }
  })
}

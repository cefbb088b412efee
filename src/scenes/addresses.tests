// The query parameters that each route takes.
import random
import server/scenarios { anonymous }
import ../main { with_server }
import ./helpers/calls { close, invite, leaving_out, office, shortlist_of, sit }
import ./helpers/replies { is_bad_field, is_refused, places_on, scores_of }
import ./helpers/setups { closed_exam, exam_json, panel, unanimous_exam }

test "a slip in an address closes nothing, and withdraws nobody" with scenarios {
  with_server(() => {
    exam = unanimous_exam(["Safety", "Conduct"])
    dee = sit(exam, "Dee", "cba abc")
    _ = sit(exam, "Eli", "abc abc")
    for body in ["", leaving_out([2])] {
      expect office().post("{exam}/close?leave_out=1", body).status() == 400
    }

    expect office().delete("{dee.path}?x=1").status() == 400
    expect is_refused(office().get("{exam}/key"), "not_closed")
    expect close(exam, leaving_out([1])).status() == 200
    expect scores_of(exam) == ["Dee 3 3 100 strong", "Eli 3 3 100 strong"]
  })
}

test "only the office's routes refuse a parameter that they don't take" with scenarios {
  with_server(() => {
    exam = unanimous_exam(["Safety", "Conduct"])
    dee = sit(exam, "Dee", "cba abc")
    _ = sit(exam, "Eli", "abc abc")
    expect dee.client.post("/answers?x=1", `{"rankings":[]}`).status() == 409
    expect close(exam).status() == 200
    expect scores_of(exam) == ["Dee 3 6 50 low", "Eli 6 6 100 strong"]

    for page in ["shortlist?bands=good", "shortlist?Band=good", "scores?band=good", "key?limit=1"] {
      expect office().get("{exam}/{page}").status() == 400
    }

    expect office().post("{exam}/close?x=1", "").status() == 400
    expect office().get("/exams?page=2").status() == 400
    expect places_on(shortlist_of(exam, "?band=good&limit=1&from=")) == ["Eli 1"]
    expect anonymous().get("/exams?page=2").status() == 401
    expect dee.client.get("/exams?page=2").status() == 403
    expect anonymous().get("/healthz?x=1").status() == 200
    expect dee.client.get("/paper?x=1").status() == 200
  })
}

// Returns a request that works for each of the office's routes, with the parameters that it takes.
fn office_requests(open: Str, closed: Str) -> List<(Text, Text, Text, List<Text>)> {
  paging: List<Text> = ["from", "limit"]
  [
    ("GET", "/exams", "", paging),
    ("GET", "{open}", "", []),
    ("GET", "{open}/participants", "", paging),
    ("GET", "{closed}/key", "", []),
    ("GET", "{closed}/report", "", []),
    ("GET", "{closed}/scores", "", paging),
    ("GET", "{closed}/shortlist", "", ["band", "from", "limit"]),
    ("POST", "/exams", exam_json, []),
    ("POST", "{closed}/rounds", `{"title":"Autumn"}`, []),
    ("POST", "{open}/participants", `{"name":"Eli","role":"applicant"}`, []),
    ("DELETE", invite(open, "Dee", "applicant").path, "", []),
    ("POST", "{open}/close", "", []),
  ]
}

// Each of these is a parameter's name, and a way to write that parameter in an address.
const parameters: List<(Text, Text)> = [
  ("from", "from="),
  ("from", "from"),
  ("limit", "limit=1"),
  ("limit", "%6Cimit=1"),
  ("band", "band=good"),
  ("leave_out", "leave_out=1"),
  ("exam_id", "exam_id"),
  ("Limit", "Limit=1"),
  ("limit ", "limit+=1"),
  ("?limit", "?limit=1"),
  ("band[]", "band%5B%5D=good"),
  ("band=good", "band%3Dgood"),
  ("x;band", "x;band=good"),
  ("", "=1"),
  ("%", "%=1"),
  ("\u{fffd}", "%FF=1"),
]

test "the office's request works just if its route takes every parameter in its address" (seed: u64)
    with scenarios {
  with_server(() => {
    var rng = random.new(seed)
    (open, closed) = (unanimous_exam(["Safety"]), closed_exam(panel[..3], []))
    shown = ["/exams", "{open}/participants"]
    for (method, path, body, taken) in office_requests(open, closed) {
      var sent = parameters.filter(it => taken.has(it.0) and rng.below(2) == 0)
      sent.dedup_by(it => it.0)
      query = sent.map(it => it.1).join("&") + "&".repeat(rng.below(2))

      others = parameters.filter(it => not taken.has(it.0))
      (name, slip) = others[rng.below(others.size)]
      slipped = if rng.below(2) == 0 { "{slip}&{query}" } else { "{query}&{slip}" }
      before = shown.map(it => office().get(it).body)

      // The exam may as well be missing, or in the wrong state.
      for other in [
        path,
        path.replace(open, closed),
        path.replace(closed, open),
        path.replace("/exams/", "/exams/missing"),
      ] {
        reply = office().call(method, "{other}?{slipped}", body)
        expect reply.status() == 400
        expect name.is_empty() or is_bad_field(reply, name)
      }

      expect anonymous().call(method, "{path}?{slipped}", body).status() == 401
      expect shown.map(it => office().get(it).body) == before
      expect office().call(method, "{path}?{query}", body).status() is 200 | 201 | 204
    }
  })
}

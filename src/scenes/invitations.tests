// Inviting, listing and withdrawing people. ./names has the scenes on whose name is taken.
import server/scenarios
import ../main { with_server }
import ./helpers/calls { create_exam, invite, office, send_invitation }
import ./helpers/replies { is_already_invited, is_bad_field, is_refused, names_on }
import ./helpers/setups { exam_json }

test "an invitation opens its own exam's paper, until it's withdrawn" with scenarios {
  with_server(() => {
    (other, exam) = (create_exam(exam_json.replace("Spring", "Fall")), create_exam())
    role = each("teacher", "applicant")
    ann = invite(exam, "ann", role)
    paper = ann.client.get("/paper")
    expect paper.text_at("title") == "Spring hiring" and paper.text_at("role") == role
    expect paper.json_at("situations") == office().get(exam).json_at("situations")
    expect ann.client.get(exam).status() == 403 and office().get("/paper").status() == 403
    expect office().get("{exam}/participants").text_at("participants.0.name") == "ann"
    expect office().get("{other}/participants").int_at("participants.size") == 0

    expect office().delete(ann.path.replace(exam, other)).status() == 404
    expect office().delete(ann.path).status() == 204
    expect ann.client.get("/paper").status() == 401
    expect send_invitation(exam, "ann", "applicant").status() == 201
  })
}

test "participants come in pages of 50, which go on after someone who is withdrawn" with scenarios {
  with_server(() => {
    (exam, names) = (create_exam(), List.filled_by(52, at => "{at + 1}"))
    people = names.map(name => invite(exam, name, "applicant"))
    list = "{exam}/participants"
    first = office().get(list)
    expect names_on(first) == names[..50]

    expect office().delete(people[49].path).status() == 204
    second = office().get("{list}?from={first.text_at("next")}")
    expect names_on(second) == ["51", "52"] and second.json_at("next") == "null"

    expect names_on(office().get("{list}?from=junk&limit=1")) == ["1"]
    for query in ["limit=0", "limit=201", "limit=1&limit=2"] {
      expect is_bad_field(office().get("{list}?{query}"), "limit")
    }
  })
}

test "a panel of 200 takes another teacher only once one is withdrawn" with scenarios {
  with_server(() => {
    exam = create_exam()
    teachers = List.filled_by(200, at => invite(exam, "{at + 1}", "teacher"))
    expect is_refused(send_invitation(exam, "Ann", "teacher"), "conflict")
    expect is_already_invited(send_invitation(exam, "1", "teacher"))
    expect send_invitation(exam, "Bo", "applicant").status() == 201

    expect office().delete(teachers[0].path).status() == 204
    expect send_invitation(exam, "Ann", "teacher").status() == 201
  })
}

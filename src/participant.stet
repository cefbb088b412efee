// A teacher or an applicant whom the office has invited to one exam.
import server/store
import ./label { Label, label_key }

pub table Role | max_per_exam: Int {
  teacher      | 200
  applicant    | 5_000
}

pub data Participant { exam_id: Text, role: Role, name: Label, token_hash: [u8; 32] }

pub data ParticipantIndexes {
  exam: store.Index<Text>,
  role: store.Index<(Text, Text)>,  // by exam and role
  name: store.Index<(Text, Text)>,  // by exam and name
  token: store.Index<[u8; 32]>,
}

pub ParticipantIndexes is store.Indexes<Text, Participant> {
  fn add_keys(edit self, _id: Text, person: Participant) {
    @exam.add(person.exam_id)
    @role.add((person.exam_id, person.role.name))
    @token.add_unique(person.token_hash)

    // This leaves out the role, so nobody is invited to vote twice, or to both vote and apply.
    @name.add_unique((person.exam_id, label_key(person.name)))
  }
}

// A teacher or an applicant whom the office has invited to one exam.
import server/store
import ./label { Label }
import ./series { series_id_of }
import ./wording { reading_key }

pub table Role | max_per_exam: Int {
  teacher      | 200
  applicant    | 5_000
}

pub const max_applicants_per_series = 20_000

pub data Participant {
  exam_id: Text,
  role: Role,
  name: Label,
  token_hash: [u8; 32],
  round_of: Text? = none,  // the same as their exam's, so that an index can go by series
}

// This leaves out the role, so nobody is invited to vote twice, or to both vote and apply.
pub fn name_in_exam(person: Participant) -> (Text, Text) {
  (person.exam_id, reading_key(person.name))
}

pub fn name_in_series(person: Participant) -> (Text, Text) {
  (series_id_of(person.exam_id, person.round_of), reading_key(person.name))
}

pub data ParticipantIndexes {
  exam: store.Index<Text>,
  role: store.Index<(Text, Text)>,  // by exam and role
  name: store.Index<(Text, Text)>,  // by exam and how the name reads
  token: store.Index<[u8; 32]>,
  series_applicants: store.Index<Text>,
  series_name: store.Index<(Text, Text)>,  // by series and how the name reads
}

pub ParticipantIndexes is store.Indexes<Text, Participant> {
  fn add_keys(edit self, _id: Text, person: Participant) {
    @exam.add(person.exam_id)
    @role.add((person.exam_id, person.role.name))
    @token.add_unique(person.token_hash)
    if person.role is :applicant {
      @series_applicants.add(series_id_of(person.exam_id, person.round_of))
    }

    // Names that an older build saved may read the same, and a unique index wouldn't start on them.
    // `State.rules` keeps new ones unique.
    @name.add(name_in_exam(person))
    @series_name.add(name_in_series(person))
  }
}

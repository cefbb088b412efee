// How many people an exam or a round has.
import json { Json }
import ./lookups { find_series_id }
import ./participant { Role }
import ./state { State }

pub data Turnout is Json { invited: Int, handed_in: Int }

// A round has its own applicants, but its teachers are its first exam's.
pub fn turnout_of(state: State, exam_id: Str, role: Role) -> Turnout {
  counted_id: Text = match role {
    :teacher => find_series_id(state, exam_id)
    :applicant => exam_id
  }

  Turnout {
    invited: state.invited_count(counted_id, role),
    handed_in: state.vault.count(counted_id, role),
  }
}

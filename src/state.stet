// The stored data, and the rules that every change to it has to pass.
import server/saved_state { Tx }
import server/store
import ./exam { Exam }

pub type State { pub exams: store.Table<Text, Exam> = store.Table() }
pub State is store.Tables

pub const database = saved_state.Database<State>.new()

pub State is saved_state.Stored {
  fn rules(before: State, after: State, edit tx: Tx) {
    // A new table won't compile until it's listed here.
    State { exams } = after

    // Rankings refer to situations and responses by position, so an edit would change their
    // meaning.
    tx.guard_rule("an exam is never edited", exams.all_old_rows(before.exams, _ => false))
  }
}

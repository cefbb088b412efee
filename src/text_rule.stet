// The types that hold texts take one of these rules, so that a request and the saved data have the
// same limits and differ only in which texts are blank. A request's fields take `New`, as in
// `Label<New>`. A blank text is then reported as it's read, in its order among the other faults.
import ./old_wording { old_is_visible }
import ./wording { is_visible }

pub trait TextRule { accepts(text: Str) -> Bool uses nothing }

// What the saved data may hold. Older builds took texts that are invisible.
pub type Saved {}

pub Saved is TextRule {
  fn accepts(text: Str) -> Bool { old_is_visible(text) }
}

// What a request may send: a text that can be saved, and that's visible too.
pub type New {}

pub New is TextRule {
  fn accepts(text: Str) -> Bool { Saved.accepts(text) and is_visible(text) }
}

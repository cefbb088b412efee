// Short texts that name something: an exam, a topic, a band or a person.
import ./old_wording { old_is_visible }
import ./wording { is_visible }

pub type Label = Text
  where it.size <= 200 and old_is_visible(it), "must be 1 to 200 bytes, not blank"

// What a request may send. A Label that an older build saved may be invisible.
pub type NewLabel = Label where is_visible(it), "must be 1 to 200 bytes, not blank"

// Short texts that name something: an exam, a topic, a band or a person.
import unicode
import ./wording { is_visible }

pub type Label = Text where it.size <= 200 and has_words(it), "must be 1 to 200 bytes, not blank"

// What a request may send. A Label that an older build saved may be invisible.
pub type NewLabel = Label where is_visible(it), "must be 1 to 200 bytes, not blank"

pub fn has_words(text: Str) -> Bool { not unicode.trim(text).is_empty() }

// Two bands' names, or two topics of an old exam, are the same if they differ only in case or in
// the spaces around them. Saved exams' results depend on this, so it isn't `reading_key`.
pub fn label_key(label: Str) -> Text { unicode.name_key(label) }

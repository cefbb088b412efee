// The weaker rules that older builds had in place of those in ./wording. They remain only so that
// those builds' data opens and gives the same results, so don't change them.
import unicode

// Unlike `is_visible`, this takes a text of only invisible characters.
pub fn old_is_visible(text: Str) -> Bool { not unicode.trim(text).is_empty() }

// Unlike `reading_key`, this ignores little more than case and the spaces around a text.
pub fn old_reading_key(text: Str) -> Text { unicode.name_key(text) }

// How a text reads to a person. Pasted text often has odd spaces and invisible characters.
import unicode

// Two texts read the same if they have the same key. It ignores case, invisible characters, and
// the kind and amount of white space between words.
pub fn reading_key(text: Str) -> Text {
  var visible = ""
  for char in text.chars {
    if not unicode.is_default_ignorable(char) { visible.push_char(char) }
  }

  unicode.name_key(unicode.words(visible).join(" "))
}

// Whether there's more to a text than white space and invisible characters.
pub fn is_visible(text: Str) -> Bool {
  text.chars.any(char => not char.is_space() and not unicode.is_default_ignorable(char))
}

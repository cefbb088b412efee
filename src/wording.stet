// How a text reads to a person. Pasted text often has odd spaces and invisible characters.
import unicode

// Two texts read the same if they have the same key. It ignores case, invisible characters, the
// kind and amount of white space between words, and whether an i has its dot.
// Saved exams' topics are grouped by this, so any change needs a new case of `TopicMatch`.
pub fn reading_key(text: Str) -> Text {
  var visible = ""
  for char in text.chars {
    if not unicode.is_default_ignorable(char) { visible.push_char(char) }
  }

  with_plain_i(unicode.name_key(unicode.words(visible).join(" ")))
}

const dot_above: Char = '\u{307}'

// Turkish pairs i with İ and ı with I, and other languages pair i with I, so all four are one
// letter. In a text whose case is folded, what's left of them is i, ı, and i with a dot above.
fn with_plain_i(folded: Str) -> Text {
  var plain = "", is_on_i = false
  for char in unicode.nfd(folded).chars {
    if is_on_i and char == dot_above { continue }

    is_i = char is 'i' | 'ı'
    is_on_i = is_i or (is_on_i and goes_before_dot(char))
    plain.push_char(if is_i { 'i' } else { char })
  }

  plain
}

// Whether this is an accent that Unicode puts between a letter and its dot, such as one below it.
fn goes_before_dot(char: Char) -> Bool { unicode.nfd("{dot_above}{char}") == "{char}{dot_above}" }

// Whether there's more to a text than white space and invisible characters.
pub fn is_visible(text: Str) -> Bool {
  text.chars.any(char => not char.is_space() and not unicode.is_default_ignorable(char))
}

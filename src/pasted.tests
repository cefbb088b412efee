// Draws the ways in which one text can be pasted. It imports nothing from the program, and its
// lists of characters are written out from the Unicode standard.
import random { Rng }

// All of White_Space.
pub const spaces = (
  "\t\n\u{b}\u{c}\r \u{85}\u{a0}\u{1680}\u{2000}\u{2001}\u{2002}\u{2003}\u{2004}"
    + "\u{2005}\u{2006}\u{2007}\u{2008}\u{2009}\u{200a}\u{2028}\u{2029}\u{202f}\u{205f}\u{3000}"
).char_list()

// Both ends of each range of Default_Ignorable_Code_Point.
pub const invisibles = (
  "\u{ad}\u{34f}\u{61c}\u{115f}\u{1160}\u{17b4}\u{17b5}\u{180b}\u{180f}"
    + "\u{200b}\u{200f}\u{202a}\u{202e}\u{2060}\u{206f}\u{3164}\u{fe00}\u{fe0f}\u{feff}\u{ffa0}"
    + "\u{fff0}\u{fff8}\u{1bca0}\u{1bca3}\u{1d173}\u{1d17a}\u{e0000}\u{e0fff}"
).char_list()

// The letter i, with its dot or without, and İ as other programs decompose it or lower its case.
pub const forms_of_i: List<Text> = ["i", "I", "ı", "İ", "I\u{307}", "i\u{307}"]

// No two of these read the same, though each is close to the first. The last two begin with a
// Cyrillic and a full-width letter.
pub const near_misses: List<Text> = [
  "ann lee",
  "annlee",
  "an nlee",
  "ann lee.",
  "ann-lee",
  "lee ann",
  "ann le\u{301}e",
  "ann li",
  "ann li\u{323}",
  "\u{430}nn lee",
  "\u{ff41}nn lee",
]

// Returns up to two characters, each of which is white space or invisible.
pub fn draw_blank(edit rng: Rng) -> Text {
  var blank = ""
  for _ in 0..rng.below(3) {
    kind = if rng.below(2) == 0 { spaces } else { invisibles }
    blank.push_char(kind[rng.below(kind.size)])
  }

  blank
}

// Returns a text that reads the same as this one.
pub fn draw_spelling(edit rng: Rng, text: Str) -> Text {
  var spelling = draw_blank(edit rng)
  composed = if rng.below(2) == 0 { text.replace("e\u{301}", "é") } else { "{text}" }
  for char in composed.chars {
    if char == ' ' {
      spelling.add("{draw_blank(edit rng)}{spaces[rng.below(spaces.size)]}")
    } else if char == 'i' {
      spelling.add(forms_of_i[rng.below(forms_of_i.size)])
    } else {
      spelling.add(if rng.below(2) == 0 { "{char}".upper_ascii() } else { "{char}" })
    }

    if rng.below(4) == 0 { spelling.push_char(invisibles[rng.below(invisibles.size)]) }
  }

  spelling + draw_blank(edit rng)
}

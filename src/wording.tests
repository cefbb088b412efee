import random
import ./pasted { forms_of_i, invisibles, spaces }

test "each invisible character is left out, wherever it is" {
  for it in invisibles {
    for text in ["{it}Zoé Lee", "Z{it}oé Lee{it}", "Zoé {it} Lee", "Zoe{it}\u{301} Lee"] {
      expect reading_key(text) == reading_key("Zoé Lee")
    }

    expect reading_key("Zoé{it}Lee") != reading_key("Zoé Lee")
  }
}

test "each run of white space is one space, and counts only between words" {
  for it in spaces {
    expect reading_key("{it}Ann{it}Lee{it}") == reading_key("Ann Lee")
    expect reading_key("Ann{it} {it}Lee") == reading_key("Ann Lee")
    expect reading_key("Ann{it}Lee") != reading_key("AnnLee")
  }
}

test "a text is visible unless it's all white space and invisible characters" {
  for it in spaces + invisibles {
    expect not is_visible("{it} {it}") and is_visible("{it}.{it}")
  }
}

test "every letter reads the same in each of its cases" {
  for code in 0..0x2_0000 {
    char = Char.of(u32(code)) else continue
    letter = "{char}"
    for other in [unicode.upper(letter), unicode.lower(letter), "{unicode.title_char(char)}"] {
      expect other == letter or reading_key(other) == reading_key(letter)
    }
  }
}

// Accents that go above a letter, below it, on it and through it, and that join two letters.
const accents = "\u{301}\u{308}\u{323}\u{328}\u{31b}\u{335}\u{361}".char_list()

test "i is one letter however it's written, and whatever accents it has" (seed: u64) {
  var rng = random.new(seed), added = ""
  for _ in 0..rng.below(4) { added.push_char(accents[rng.below(accents.size)]) }

  plain = reading_key("Li{added}n")
  for form in forms_of_i + ["ı\u{307}", "İ\u{307}"] {
    text = "L{form}{added}n"
    for sent in [text, unicode.nfc(text), unicode.nfd(text), unicode.lower(text)] {
      expect reading_key(sent) == plain
    }
  }
}

test "no accent is ignored but the dot of an i" {
  letters = ["i", "í", "ï", "ị", "į", "í\u{307}", "iz", "iż", "ie", "iė", "j", "j\u{307}", "l"]
  expect Set.of(letters.map(it => reading_key(it))).size == letters.size
}

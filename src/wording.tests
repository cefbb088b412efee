import ./pasted { invisibles, spaces }

test "each invisible character is left out, wherever it is" {
  for it in invisibles {
    for text in ["{it}Zoé Lee", "Z{it}oé Lee{it}", "Zoé {it} Lee", "Zoe{it}\u{301} Lee"] {
      expect reading_key(text) == reading_key("Zoé Lee")
    }

    expect reading_key("Zoé{it}Lee") != reading_key("Zoé Lee")
  }
}

test "each run of white space is one space, and counts only between words" {
  for it in spaces {
    expect reading_key("{it}Ann{it}Lee{it}") == reading_key("Ann Lee")
    expect reading_key("Ann{it} {it}Lee") == reading_key("Ann Lee")
    expect reading_key("Ann{it}Lee") != reading_key("AnnLee")
  }
}

test "a text is visible unless it's all white space and invisible characters" {
  for it in spaces + invisibles {
    expect not is_visible("{it} {it}") and is_visible("{it}.{it}")
  }
}

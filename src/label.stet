// Short texts that name something: an exam, a topic, a band or a person.
import ./text_rule { Saved, TextRule }

pub type Label<Rule: TextRule = Saved> = Text
  where it.size <= 200 and Rule.accepts(it), "must be 1 to 200 bytes, not blank"

// Results by topic.
import ./exam { Exam }
import ./key { Key }
import ./scoring { Marks }

// `situations` are positions in the exam, and `possible` is the points that they're worth.
pub data Topic { name: Text, situations: List<Size>, possible: Size }

// Whether this lists, in order, all of the positions that have some name, and no others.
spec fn is_group(group: [Size], names: [Text]) -> Bool {
  group.first() is some(first)
    and first < names.size
    and every later in 0..group.size {
      every earlier in 0..later { group[earlier] < group[later] }
    }
    and every at in group { at < names.size }
    and every at in 0..names.size { group.has(at) == (names[at] == names[first]) }
}

// Topics come in the order, and with the spelling, of their first situation.
pub fn topics_of(exam: Exam, key: Key) -> List<Topic> {
  require key.size == exam.situations.size

  // A topic has just the situations that name it, however they spell it, and each situation is in
  // one topic.
  spec spelled = exam.situations.map(situation => exam.topic_key(situation.topic))
  claim every topic in result {
    is_group(topic.situations, spelled) and topic.name == exam.situations[topic.situations[0]].topic
  }

  claim every at in 0..key.size {
    any topic in result { topic.situations.has(at) }
  }

  claim result.all_distinct(topic => topic.situations.first())

  claim every topic in result {
    topic.possible == topic.situations.sum(at => key[at].counted().size)
  }

  names = exam.situations.map(situation => exam.topic_key(situation.topic))
  positions: List<Size> = List.filled_by(key.size, at => at)
  groups = positions.group_by(at => names[at])
  prove names == spelled
  prove every name, group in groups { identical(group, positions.filter(at => names[at] == name)) }
  prove every name, group in groups {
    group.size > 0 and group[0] < key.size and names[group[0]] == name
  }

  prove every name, group in groups {
    every at in 0..names.size { group.has(at) == (names[at] == name) }
  }

  prove every _, group in groups { is_group(group, names) }
  groups.map((_, situations) => Topic {
    name: exam.situations[situations[0]].topic,
    situations,
    possible: situations.sum(at => key[at].counted().size),
  })
}

pub fn Topic.earned(self, marks: Marks) -> Size { @situations.sum(at => marks.points[at]) }

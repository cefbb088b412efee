// Results by topic.
import ./exam { Exam }
import ./key { Key }
import ./label { label_key }
import ./scoring { Marks }

// `situations` are positions in the exam, and `possible` is the points that they're worth.
pub data Topic { name: Text, situations: List<Size> = [], possible: Size = 0 }

// Topics come in the order, and with the spelling, of their first situation.
pub fn topics_of(exam: Exam, key: Key) -> List<Topic> {
  var topics = Map<Text, Topic>()
  for at, situation in exam.situations {
    edit topic = topics.get_or_insert(label_key(situation.topic), Topic { name: situation.topic })
    topic.situations.push(at)
    topic.possible += key[at].counted().size
  }

  topics.values()
}

pub fn Topic.earned(self, marks: Marks) -> Size { @situations.sum(at => marks.points[at]) }

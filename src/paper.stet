// An exam's situations as they're sent out, with the numbers and letters that other replies use.
import json { Json }
import ./exam { Exam }
import ./ranking { Letter }

pub data LetteredResponse is Json { letter: Letter, text: Text }

pub data Question is Json {
  number: Int,
  topic: Text,
  prompt: Text,
  responses: List<LetteredResponse>,
}

// Whether each situation and response is in the place, and has the letter, by which it's scored.
pub spec fn shows_exam(shown: [Question], exam: Exam) -> Bool {
  shown.size == exam.situations.size and every at, situation in exam.situations {
    Question { number, topic, prompt, responses } = shown[at]
    number == at + 1
      and topic == situation.topic
      and prompt == situation.prompt
      and responses.size == situation.responses.size
      and every place, response in responses {
        Int(response.letter) == place and response.text == situation.responses[place]
      }
  }
}

pub fn questions(exam: Exam) -> List<Question> {
  claim shows_exam(result, exam)

  List.filled_by(exam.situations.size, at => {
    situation = exam.situations[at]
    responses = List.filled_by(situation.responses.size, place => {
      LetteredResponse { letter: Letter.all[place], text: situation.responses[place] }
    })

    Question { number: at + 1, topic: situation.topic, prompt: situation.prompt, responses }
  })
}

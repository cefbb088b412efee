// An exam's situations as they're sent out, with the numbers and letters that other replies use.
import json { Json }
import ./exam { Exam }
import ./ranking { Letter }

pub data LetteredResponse is Json { letter: Letter, text: Text }

pub data Question is Json {
  number: Int,
  topic: Text,
  prompt: Text,
  responses: List<LetteredResponse>,
}

pub fn questions(exam: Exam) -> List<Question> {
  List.filled_by(exam.situations.size, at => {
    situation = exam.situations[at]
    responses = List.filled_by(situation.responses.size, place => {
      LetteredResponse { letter: Letter.all[place], text: situation.responses[place] }
    })

    Question { number: at + 1, topic: situation.topic, prompt: situation.prompt, responses }
  })
}

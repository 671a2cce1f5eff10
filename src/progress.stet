// What an interviewer sees of an interview: what to ask next, and where each answer stands.
import json { Json }
import ./design { Design, Question, key_at }
import ./design_rules
import ./flow { passes }
import ./interview { Interview }
import ./questionnaire { Questionnaire }
import ./reach
import ./wording { Piece }

pub data Option { key: Text, label: Text }
pub data Prompt { question: Text, text: Text, choices: List<Option> }
pub data Answer { question: Text, choice: Text?, refused: Bool }

// Only `answers` count. A correction took the others off the path. Those that are `waiting` lie
// beyond `next`, and count again if the path comes to them, but no route leads to the `stranded`.
pub data Progress {
  is_finished: Bool,
  next: Prompt?,
  answers: List<Answer>,
  waiting: List<Answer>,
  stranded: List<Answer>,
}

pub Progress is Json

pub fn of(questionnaire: Questionnaire, interview: Interview) -> Progress {
  proved require interview.flow == questionnaire.flow
  spec design = questionnaire.design
  claim shows_the_path(design, interview, result.answers)
  claim shows_the_rest(design, interview, result.waiting, is_ahead: true)
  claim shows_the_rest(design, interview, result.stranded, is_ahead: false)
  claim result.is_finished == (result.next is none)
  claim result.is_finished == (interview.position() == design.questions.size)
  claim if result.next is some(next) { asks(design, interview, next) }

  is_finished = interview.position() == interview.flow.end()
  var progress = Progress {
    is_finished,
    next: if is_finished { none } else { prompt(questionnaire, interview) },
    answers: interview.counted().map(question => answer(questionnaire, interview, question)),
    waiting: [],
    stranded: [],
  }

  is_ahead = reach.reachable(interview.flow, interview.position())
  for question, response in interview.responses {
    invariant shows_those_before(design, interview, progress.waiting, true, question)
    invariant shows_those_before(design, interview, progress.stranded, false, question)

    if response is none or interview.counted().has(question) { continue }
    edit kept = if is_ahead[question] { progress.waiting } else { progress.stranded }
    kept.push(answer(questionnaire, interview, question))
  }

  progress
}

fn answer(questionnaire: Questionnaire, interview: Interview, question: Size) -> Answer {
  proved require interview.flow == questionnaire.flow
  claim shows(questionnaire.design, interview, question, result)

  response = interview.responses[question] else panic("the question has been answered")
  choice = questionnaire.choice_of(question, response)
  Answer { question: questionnaire.key_of(question), choice: choice?.key, refused: choice is none }
}

fn prompt(questionnaire: Questionnaire, interview: Interview) -> Prompt {
  proved require interview.flow == questionnaire.flow
  claim asks(questionnaire.design, interview, result)

  question = questionnaire.design.questions[interview.position()]
  var text = ""
  pieces = wording.parse(question.text) else panic("a questionnaire's texts parse")
  for at, piece in pieces {
    invariant text == filled_in(questionnaire.design, interview, pieces[..at])

    match piece {
      :words(words) => text.add(words)
      :quote(key) => text.add(quote(questionnaire, interview, key))
    }
  }

  Prompt {
    question: question.key,
    text,
    choices: question.choices.map(choice => Option { key: choice.key, label: choice.label }),
  }
}

fn quote(questionnaire: Questionnaire, interview: Interview, key: Str) -> Text {
  claim result == quotation(questionnaire.design, interview, key)

  quoted = questionnaire.number_of(key) else panic("a quote names a question")
  response = interview.responses[quoted] else panic("a quoted answer is collected first")
  choice = questionnaire.choice_of(quoted, response) else return "(refused)"
  choice.label
}

// ## What an interviewer has to be shown

// The answer is the one that's kept for this question.
spec fn shows(design: Design, interview: Interview, question: Int, answer: Answer) -> Bool {
  design.questions.get(question) is some(asked)
    and interview.responses.get(question) is some(some(response))
    and answer.question == asked.key
    and asked.is_response(response, answer.choice)
    and answer.refused == (response == asked.choices.size)
}

spec fn shows_each(
  design: Design,
  interview: Interview,
  questions: [Int],
  answers: [Answer],
) -> Bool {
  answers.size == questions.size
    and every at, answer in answers { shows(design, interview, questions[at], answer) }
}

spec fn shows_the_path(design: Design, interview: Interview, answers: [Answer]) -> Bool {
  answers.size == interview.path.size - 1
    and every at, answer in answers { shows(design, interview, interview.path[at], answer) }
}

spec fn is_set_aside(interview: Interview, question: Int, is_ahead: Bool) -> Bool {
  interview.responses.get(question) is some(some(_))
    and not passes(interview.path, question)
    and interview.flow.can_reach(interview.position(), question) == is_ahead
}

spec fn shows_those_before(
  design: Design,
  interview: Interview,
  answers: [Answer],
  is_ahead: Bool,
  limit: Int,
) -> Bool {
  shows_each(
    design,
    interview,
    range_list(0, limit).filter(question => is_set_aside(interview, question, is_ahead)),
    answers,
  )
}

spec fn shows_the_rest(
  design: Design,
  interview: Interview,
  answers: [Answer],
  is_ahead: Bool,
) -> Bool {
  shows_those_before(design, interview, answers, is_ahead, design.questions.size)
}

// The prompt has the next question's own words and choices, with its quotes filled in.
spec fn asks(design: Design, interview: Interview, prompt: Prompt) -> Bool {
  design.questions.get(interview.position()) is some(question)
    and prompt.question == question.key
    and prompt.choices.size == question.choices.size
    and (every at, choice in question.choices {
      prompt.choices[at].key == choice.key and prompt.choices[at].label == choice.label
    })
    and any pieces: List<Piece> {
      wording.are_pieces_of(pieces, question.text)
        and prompt.text == filled_in(design, interview, pieces)
    }
}

spec fn filled_in(design: Design, interview: Interview, pieces: [Piece]) -> [u8] {
  last = pieces.last() else return []
  filled_in(design, interview, pieces[..pieces.size - 1]) + match last {
    :words(words) => words
    :quote(key) => quotation(design, interview, key)
  }
}

// The label of the answer that's now kept for the question with this key.
spec fn quotation(design: Design, interview: Interview, key: [u8]) -> [u8] {
  at = design.questions.find_where(question => question.key == key) else return []
  some(some(response)) = interview.responses.get(at) else return []
  choice = design.questions[at].choices.get(response) else return "(refused)"
  choice.label
}

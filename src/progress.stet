// What an interviewer sees of an interview: what to ask next, and where each answer stands.
import json { Json }
import ./interview { Interview }
import ./questionnaire { Questionnaire }
import ./reach
import ./wording

pub data Option { key: Text, label: Text }
pub data Prompt { question: Text, text: Text, choices: List<Option> }
pub data Answer { question: Text, choice: Text?, refused: Bool }

// Only `answers` count. A correction took the others off the path. Those that are `waiting` lie
// beyond `next`, and count again if the path comes to them, but no route leads to the `stranded`.
pub data Progress {
  is_finished: Bool,
  next: Prompt?,
  answers: List<Answer>,
  waiting: List<Answer>,
  stranded: List<Answer>,
}

pub Progress is Json

pub fn of(questionnaire: Questionnaire, interview: Interview) -> Progress {
  is_finished = interview.position() == interview.flow.end()
  var progress = Progress {
    is_finished,
    next: if is_finished { none } else { prompt(questionnaire, interview) },
    answers: interview.counted().map(question => answer(questionnaire, interview, question)),
    waiting: [],
    stranded: [],
  }

  is_ahead = reach.reachable(interview.flow, interview.position())
  for question, response in interview.responses {
    if response is none or interview.counted().has(question) { continue }
    edit kept = if is_ahead[question] { progress.waiting } else { progress.stranded }
    kept.push(answer(questionnaire, interview, question))
  }

  progress
}

fn answer(questionnaire: Questionnaire, interview: Interview, question: Size) -> Answer {
  response = interview.responses[question] else panic("the question has been answered")
  choice = questionnaire.choice_of(question, response)
  Answer { question: questionnaire.key_of(question), choice: choice?.key, refused: choice is none }
}

fn prompt(questionnaire: Questionnaire, interview: Interview) -> Prompt {
  question = questionnaire.design.questions[interview.position()]
  var text = ""
  for piece in (wording.parse(question.text) else panic("a questionnaire's texts parse")) {
    match piece {
      :words(words) => text.add(words)
      :quote(key) => text.add(quote(questionnaire, interview, key))
    }
  }

  Prompt {
    question: question.key,
    text,
    choices: question.choices.map(choice => Option { key: choice.key, label: choice.label }),
  }
}

fn quote(questionnaire: Questionnaire, interview: Interview, key: Str) -> Text {
  quoted = questionnaire.number_of(key) else panic("a quote names a question")
  response = interview.responses[quoted] else panic("a quoted answer is collected first")
  choice = questionnaire.choice_of(quoted, response) else return "(refused)"
  choice.label
}

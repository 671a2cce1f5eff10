// What an interviewer sees of an interview: what to ask next, and where each answer stands.
part proofs/progress

import bitset { BitSet }
import json { Json }
import ./ahead
import ./design { Condition, Design, Question, end, key_at }
import ./design_rules
import ./flow { Step, has_repeat, passes }
import ./interview { Interview, path_has_no_repeat, path_is_a_route, quotes_are_collected }
import ./questionnaire { Questionnaire }
import ./wording { Piece }

pub data Option { key: Text, label: Text }
pub data Prompt { question: Text, text: Text, choices: List<Option>, required: Bool? }
pub data Answer { question: Text, choice: Text?, refused: Bool }

// Only `answers` count. A correction took the others off the path. If the path comes to them, those
// that are `waiting` count again, and the `outdated` are asked again, since an answer that their
// question quotes has changed. No route leads to the `stranded`.
pub data Progress {
  is_finished: Bool,
  next: Prompt?,
  answers: List<Answer>,
  waiting: List<Answer>,
  outdated: List<Answer>,
  stranded: List<Answer>,
}

pub Progress is Json

pub fn of(questionnaire: Questionnaire, interview: Interview) -> Progress {
  proved require interview.flow == questionnaire.flow
  spec design = questionnaire.design
  claim shows_the_path(design, interview, result.answers)
  claim shows_the_rest(design, interview, result.waiting, :waiting)
  claim shows_the_rest(design, interview, result.outdated, :outdated)
  claim shows_the_rest(design, interview, result.stranded, :stranded)
  claim result.is_finished == (result.next is none)
  claim result.is_finished == (interview.position() == design.questions.size)
  claim if result.next is some(next) { asks(design, interview, next) }

  // Nobody is asked again a question whose answer still holds.
  claim every at, question in design.questions {
    if result.next is some(next) and next.question == question.key {
      interview.responses[at] is none or interview.has_outdated_answer(at)
    }
  }

  // The interviewer is never led off the designer's rules.
  claim follows_the_rules(design, interview.steps, result) by {
    path_follows_the_rules(questionnaire, interview, result)
  }

  // Nobody is asked a question, or has an answer to it counted, while its `ask_if` fails.
  claim every at in 0..=result.answers.size {
    every question in design.questions {
      if question.key == key_asked(result, at) { is_called_for(question, result.answers[..at]) }
    }
  } by {
    none_was_to_be_passed_over(questionnaire, interview, result, at)
  }

  // So a finished interview took one of the routes that the report has timed.
  claim if result.is_finished {
    design_rules.is_whole_route(design, result.answers.map(answer => answer.question))
  } by {
    finished_path_is_whole(questionnaire, interview, result.answers)
  }

  // No answer goes missing, none is made up, and none is shown in two places.
  claim if design_rules.is_sound(design) {
    every at, question in design.questions {
      times_shown(result.answers, question)
          + times_shown(result.waiting, question)
          + times_shown(result.outdated, question)
          + times_shown(result.stranded, question)
        == Int(interview.responses[at] is not none)
    }
  } by {
    each_is_shown_once(questionnaire, interview, result)
  }

  // No list shows a refusal of a required question.
  claim every answer in result.answers + result.waiting + result.outdated + result.stranded {
    every question in design.questions {
      if question.key == answer.question and question.required == true { not answer.refused }
    }
  }

  // A respondent never hears a quote of an answer that doesn't count.
  claim if design_rules.is_sound(design) and result.next is some(next) {
    quotes_only(design, next.question, result.answers)
  } by {
    quotes_are_on_the_path(questionnaire, interview, result.answers)
  }

  is_finished = interview.position() == interview.flow.end()
  var progress = Progress {
    is_finished,
    next: if is_finished { none } else { prompt(questionnaire, interview) },
    answers: interview.counted().map(question => answer(questionnaire, interview, question)),
    waiting: [],
    outdated: [],
    stranded: [],
  }

  still_ahead = answers_ahead(interview)
  for question, response in interview.responses {
    invariant shows_those_before(design, interview, progress.waiting, :waiting, question)
    invariant shows_those_before(design, interview, progress.outdated, :outdated, question)
    invariant shows_those_before(design, interview, progress.stranded, :stranded, question)

    if response is none or interview.counted().has(question) { continue }
    edit kept = if not still_ahead.has(question) {
      progress.stranded
    } else if interview.is_outdated(question) {
      progress.outdated
    } else {
      progress.waiting
    }

    kept.push(answer(questionnaire, interview, question))
  }

  progress
}

// Says which of the answers that are off the path lie ahead. Most interviews have none off it, and
// need no search.
fn answers_ahead(interview: Interview) -> BitSet {
  claim every question, response in interview.responses {
    if response is not none and not passes(interview.path, question) {
      result.has(question) == interview.flow.may_yet_ask(interview.steps, question)
    }
  }

  for question, response in interview.responses {
    if response is not none and not interview.counted().has(question) {
      return ahead.after(interview.flow, interview.steps)
    }
  }

  BitSet()
}

fn answer(questionnaire: Questionnaire, interview: Interview, question: Size) -> Answer {
  proved require interview.flow == questionnaire.flow
  claim shows(questionnaire.design, interview, question, result)

  response = interview.responses[question] else panic("the question has been answered")
  choice = questionnaire.choice_of(question, response)
  Answer { question: questionnaire.key_of(question), choice: choice?.key, refused: choice is none }
}

fn prompt(questionnaire: Questionnaire, interview: Interview) -> Prompt {
  proved require interview.flow == questionnaire.flow
  claim asks(questionnaire.design, interview, result)

  question = questionnaire.design.questions[interview.position()]
  var text = ""
  pieces = wording.parse(question.text) else panic("a questionnaire's texts parse")
  for at, piece in pieces {
    invariant text == filled_in(questionnaire.design, interview, pieces[..at])

    match piece {
      :words(words) => text.add(words)
      :quote(key) => text.add(quote(questionnaire, interview, key))
    }
  }

  Prompt {
    question: question.key,
    text,
    choices: question.choices.map(choice => Option { key: choice.key, label: choice.label }),
    required: if question.is_required() { true } else { none },
  }
}

fn quote(questionnaire: Questionnaire, interview: Interview, key: Str) -> Text {
  claim result == quotation(questionnaire.design, interview, key)

  quoted = questionnaire.number_of(key) else panic("a quote names a question")
  response = interview.responses[quoted] else panic("a quoted answer is collected first")
  if questionnaire.choice_of(quoted, response) is some(choice) { return choice.label }
  questionnaire.design.questions[quoted].refused_label else "(refused)"
}

// ## What an interviewer has to be shown

// The answers are these steps. Each is to the question that those before it lead to, and all of
// them lead to `next`.
spec fn follows_the_rules(design: Design, steps: [Step], progress: Progress) -> Bool {
  are_steps_of(design, steps, progress.answers) and every at in 0..=steps.size {
    key_asked(progress, at) == design_rules.key_after(design, steps[..at])
  }
}

spec fn are_steps_of(design: Design, steps: [Step], answers: [Answer]) -> Bool {
  steps.size == answers.size and every at, step in steps { is_step_of(design, step, answers[at]) }
}

spec fn is_step_of(design: Design, step: Step, answer: Answer) -> Bool {
  design.questions.get(step.question) is some(asked)
    and answer.question == asked.key
    and asked.is_response(step.response, answer.choice)
}

spec fn key_asked(progress: Progress, at: Int) -> [u8] {
  if progress.answers.get(at) is some(answer) { return answer.question }
  if progress.next is some(next) { next.question } else { end }
}

// This goes by the keys in the reply alone.
spec fn is_called_for(question: Question, answers: [Answer]) -> Bool {
  rule = question.ask_if else return true
  (if rule.all is some(needed) {
    every condition in needed { is_met(condition, answers) }
  })
    and if rule.any is some(enough) {
      any condition in enough { is_met(condition, answers) }
    }
}

spec fn is_met(condition: Condition, answers: [Answer]) -> Bool {
  any answer in answers {
    answer.question == condition.question and is_listed(condition, answer)
  }
}

spec fn is_listed(condition: Condition, answer: Answer) -> Bool {
  chosen = answer.choice else return condition.refused == true
  condition.choices is some(keys) and any key in keys { key == chosen }
}

spec fn times_shown(answers: [Answer], question: Question) -> Int {
  answers.count(answer => answer.question == question.key)
}

spec fn quotes_only(design: Design, key: [u8], answers: [Answer]) -> Bool {
  every question in design.questions {
    every quoted in design.questions {
      if question.key == key and wording.quotes(question.text, quoted.key) {
        any answer in answers { answer.question == quoted.key }
      }
    }
  }
}

// The answer is the one that's kept for this question.
spec fn shows(design: Design, interview: Interview, question: Int, answer: Answer) -> Bool {
  design.questions.get(question) is some(asked)
    and interview.responses.get(question) is some(some(response))
    and answer.question == asked.key
    and asked.is_response(response, answer.choice)
    and answer.refused == (response == asked.choices.size)
}

spec fn shows_each(
  design: Design,
  interview: Interview,
  questions: [Int],
  answers: [Answer],
) -> Bool {
  answers.size == questions.size
    and every at, answer in answers { shows(design, interview, questions[at], answer) }
}

spec fn shows_the_path(design: Design, interview: Interview, answers: [Answer]) -> Bool {
  answers.size == interview.path.size - 1
    and every at, answer in answers { shows(design, interview, interview.path[at], answer) }
}

// The lists of answers that are off the path.
spec type Aside = waiting | outdated | stranded

spec fn is_set_aside(interview: Interview, question: Int, list: Aside) -> Bool {
  is_ahead = interview.flow.may_yet_ask(interview.steps, question)
  interview.responses.get(question) is some(some(_))
    and not passes(interview.path, question)
    and match list {
      :waiting => is_ahead and not interview.has_outdated_answer(question)
      :outdated => is_ahead and interview.has_outdated_answer(question)
      :stranded => not is_ahead
    }
}

spec fn shows_those_before(
  design: Design,
  interview: Interview,
  answers: [Answer],
  list: Aside,
  limit: Int,
) -> Bool {
  shows_each(
    design,
    interview,
    range_list(0, limit).filter(question => is_set_aside(interview, question, list)),
    answers,
  )
}

spec fn shows_the_rest(
  design: Design,
  interview: Interview,
  answers: [Answer],
  list: Aside,
) -> Bool {
  shows_those_before(design, interview, answers, list, design.questions.size)
}

// The prompt has the next question's own words and choices, with its quotes filled in, and says if
// it's required.
spec fn asks(design: Design, interview: Interview, prompt: Prompt) -> Bool {
  design.questions.get(interview.position()) is some(question)
    and prompt.question == question.key
    and (if question.required == true { prompt.required == true } else { prompt.required is none })
    and prompt.choices.size == question.choices.size
    and (every at, choice in question.choices {
      prompt.choices[at].key == choice.key and prompt.choices[at].label == choice.label
    })
    and any pieces: List<Piece> {
      wording.are_pieces_of(pieces, question.text)
        and prompt.text == filled_in(design, interview, pieces)
    }
}

spec fn filled_in(design: Design, interview: Interview, pieces: [Piece]) -> [u8] {
  last = pieces.last() else return []
  filled_in(design, interview, pieces[..pieces.size - 1]) + match last {
    :words(words) => words
    :quote(key) => quotation(design, interview, key)
  }
}

// The label of the answer that's now kept for the question with this key.
spec fn quotation(design: Design, interview: Interview, key: [u8]) -> [u8] {
  at = design.questions.find_where(question => question.key == key) else return []
  some(some(response)) = interview.responses.get(at) else return []
  if design.questions[at].choices.get(response) is some(choice) { return choice.label }
  if design.questions[at].refused_label is some(label) { label } else { "(refused)" }
}

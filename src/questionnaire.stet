// Turns a design's keys into a flow's numbers, and back.
import error
import ./design { Choice, Design, Question }
import ./flow { Flow, Node }
import ./wording

// Questions are numbered as they're listed, and so are a question's responses: first its choices,
// and then a refusal.
pub type Questionnaire {
  pub readonly design: Design,
  pub readonly flow: Flow,
  numbers: Map<Text, Size>,
}

// Fails with 400, and the path of the field, if a key is used twice or names nothing.
pub fn Questionnaire.new(take design: Design) -> Questionnaire {
  numbers = number_questions(design.questions)
  var nodes = List<Node>()
  for at, question in design.questions {
    path = "questions[{at}]"
    nodes.push(Node {
      seconds: question.seconds,
      exits: exits_of(question, numbers, path),
      quotes: quotes_of(question, numbers, path),
    })
  }

  Questionnaire { design, flow: Flow { nodes }, numbers }
}

pub fn Questionnaire.number_of(self, key: Str) -> Size? { @numbers.get(key) }

pub fn Questionnaire.key_of(self, question: Size) -> Text { @design.questions[question].key }

// Leaves out the end.
pub fn Questionnaire.keys_of(self, stops: [Size]) -> List<Text> {
  stops.filter(stop => stop != @flow.end()).map(stop => @key_of(stop))
}

// Turns a choice's key, or none for a refusal, into a response. It's none if there's no such
// choice.
pub fn Questionnaire.response_of(self, question: Size, choice: Str?) -> Size? {
  choices = @design.questions[question].choices
  key = choice else return choices.size
  choices.find_where(each => each.key == key)
}

// The question and response of an answer that was checked against this design when it was saved.
pub fn Questionnaire.saved_response(self, key: Str, choice: Str?) -> (Size, Size) {
  question = @number_of(key) else panic("a saved answer names a question")
  (question, @response_of(question, choice) else panic("a saved answer names a choice"))
}

// Returns none for a refusal.
pub fn Questionnaire.choice_of(self, question: Size, response: Size) -> read Choice? {
  @design.questions[question].choices.get(response)
}

fn number_questions(questions: [Question]) -> Map<Text, Size> {
  var numbers = Map<Text, Size>()
  for at, question in questions {
    if question.key == design.end { fail invalid("questions[{at}].key", "can't be \"end\"") }
    if numbers.has(question.key) { fail invalid("questions[{at}].key", "is used twice") }
    numbers[question.key] = at
  }

  numbers
}

fn exits_of(question: Question, numbers: Map<Text, Size>, path: Str) -> List<Size> {
  next = destination(question.next, numbers, "{path}.next")
  var exits = List<Size>(), seen = Set<Text>()
  for at, choice in question.choices {
    if seen.has(choice.key) { fail invalid("{path}.choices[{at}].key", "is used twice") }
    seen.add(choice.key)
    exits.push(match choice.skip_to {
      some(key) => destination(key, numbers, "{path}.choices[{at}].skip_to")
      none => next
    })
  }

  exits.push(match question.if_refused {
    some(key) => destination(key, numbers, "{path}.if_refused")
    none => next
  })

  exits
}

fn destination(key: Str, numbers: Map<Text, Size>, field: Str) -> Size {
  if key == design.end { return numbers.size }
  numbers.get(key) else fail invalid(field, "must be a question's key, or \"end\"")
}

fn quotes_of(question: Question, numbers: Map<Text, Size>, path: Str) -> List<Size> {
  pieces = wording.parse(question.text) else fail invalid("{path}.text", "has an unmatched brace")
  var quotes = List<Size>()
  for piece in pieces {
    if piece is :quote(key) {
      quotes.push_unique(
        numbers.get(key) else fail invalid("{path}.text", "quotes an unknown question")
      )
    }
  }

  quotes
}

fn invalid(field: Str, reason: error.Sentence) -> error.Error {
  error.with_field(error.bad_request(reason), field)
}

// Turns a design's keys into a flow's numbers, and back.
import error
import ./design { Choice, Design, Question, has_distinct_keys, has_question, has_stop, key_at }
import ./flow { Condition, Flow, Gate, Node }
import ./wording

// Questions are numbered as they're listed, and so are a question's responses: first its choices,
// and then a refusal, unless it's required.
pub type Questionnaire {
  pub readonly design: Design,
  pub readonly flow: Flow,
  numbers: Map<Text, Size>,
}
  claim @design.makes_sense() and are_numbers_of(@numbers, @design.questions)

  // The flow has the designer's own seconds, rules, quotes and conditions, and nothing else.
  claim @flow.nodes.size == @design.questions.size and every at, node in @flow.nodes {
    node.seconds == @design.questions[at].seconds
      and are_exits_of(node.exits, @design.questions[at], @design.questions)
      and are_quotes_of(node.quotes, @design.questions[at], @design.questions)
      and is_gate_of(node.gate, @design.questions[at], @design.questions)
  }

spec fn are_numbers_of(numbers: Map<Text, Size>, questions: [Question]) -> Bool {
  numbers.size == questions.size
    and (every at, question in questions { numbers.get(question.key) == at })
    and every key, at in numbers { at < questions.size and questions[at].key == key }
}

spec fn are_exits_of(exits: [Size], question: Question, questions: [Question]) -> Bool {
  exits.size == question.response_count() and every response, next in exits {
    next <= questions.size and key_at(questions, next) == question.leads_to(response)
  }
}

spec fn are_quotes_of(quotes: [Size], question: Question, questions: [Question]) -> Bool {
  every at, other in questions { quotes.has(at) == wording.quotes(question.text, other.key) }
}

spec fn is_gate_of(numbered: Gate?, question: Question, questions: [Question]) -> Bool {
  rule = question.ask_if else return numbered is none
  numbered is some(gate)
    and gate.needs_all == (rule.all is not none)
    and gate.otherwise <= questions.size
    and key_at(questions, gate.otherwise) == question.passes_to()
    and gate.conditions.size == rule.conditions().size
    and every at, condition in gate.conditions {
      is_condition_of(condition, rule.conditions()[at], questions)
    }
}

spec fn is_condition_of(
  condition: Condition,
  written: design.Condition,
  questions: [Question],
) -> Bool {
  questions.get(condition.question) is some(named)
    and named.key == written.question
    and are_responses_of(condition.is_met_by, written, named)
}

spec fn are_responses_of(is_met_by: [Bool], written: design.Condition, named: Question) -> Bool {
  is_met_by.size == named.choices.size + 1
    and every response, is_met in is_met_by { is_met == written.lists(named, response) }
}

// Fails with 400, and the path of the field, if a key is used twice or names nothing, or an
// `ask_if` has the wrong form.
pub fn Questionnaire.new(take design: Design) -> Questionnaire {
  claim succeeds == (old design).makes_sense()
  claim if succeeds { result.design == old design }

  numbers = number_questions(design.questions)
  if design.questions[0].ask_if is not none {
    fail invalid("questions[0].ask_if", "can't be on the first question")
  }

  var nodes = List<Node>()
  for at, question in design.questions {
    invariant nodes.size == at

    path = "questions[{at}]"
    nodes.push(Node {
      seconds: question.seconds,
      exits: exits_of(question, numbers, path, proof_only(design.questions)),
      quotes: quotes_of(question, numbers, path, proof_only(design.questions)),
      gate: gate_of(question, numbers, path, design.questions),
    })
  }

  Questionnaire { design, flow: Flow { nodes }, numbers }
}

pub fn Questionnaire.number_of(self, key: Str) -> Size? {
  claim (result is not none) == has_question(@design.questions, key)
  claim if result is some(at) {
    at < @design.questions.size and @design.questions[at].key == key
  }

  @numbers.get(key)
}

pub fn Questionnaire.key_of(self, question: Size) -> Text { @design.questions[question].key }

pub fn Questionnaire.keys_of(self, questions: [Size]) -> List<Text> {
  proved require every question in questions { question < @design.questions.size }
  claim design.are_keys_of(@design, result, questions)

  questions.map(question => @key_of(question))
}

// Turns a choice's key, or none for a refusal, into a response. It's none if there's no such
// choice, or the question can't be refused.
pub fn Questionnaire.response_of(self, question: Size, choice: Str?) -> Size? {
  require question < @design.questions.size
  claim every response in 0..=@design.questions[question].choices.size {
    (result == response) == @design.questions[question].is_response(response, choice)
  }

  claim if result is some(response) { response < @flow.nodes[question].exits.size }

  asked = @design.questions[question]
  key = choice else return if asked.is_required() { none } else { asked.choices.size }
  asked.choices.find_where(each => each.key == key)
}

// The question and response of an answer that was checked against this design when it was saved.
pub fn Questionnaire.saved_response(self, key: Str, choice: Str?) -> (Size, Size) {
  claim result.0 < @design.questions.size and @design.questions[result.0].key == key
  claim @design.questions[result.0].is_response(result.1, choice)

  question = @number_of(key) else panic("a saved answer names a question")
  (question, @response_of(question, choice) else panic("a saved answer names a choice"))
}

// Returns none for a refusal.
pub fn Questionnaire.choice_of(self, question: Size, response: Size) -> read Choice? {
  @design.questions[question].choices.get(response)
}

fn number_questions(questions: [Question]) -> Map<Text, Size> {
  claim succeeds == has_distinct_keys(questions)
  claim if succeeds { are_numbers_of(result, questions) }

  var numbers = Map<Text, Size>()
  for at, question in questions {
    invariant has_distinct_keys(questions[..at]) and are_numbers_of(numbers, questions[..at])

    if question.key == design.end { fail invalid("questions[{at}].key", "can't be \"end\"") }
    if numbers.has(question.key) { fail invalid("questions[{at}].key", "is used twice") }
    numbers[question.key] = at
  }

  numbers
}

fn exits_of(
  question: Question,
  numbers: Map<Text, Size>,
  path: Str,
  questions: ProofOnly<[Question]>,
) -> List<Size> {
  proved require are_numbers_of(numbers, questions)
  claim succeeds == (question.has_distinct_choices() and question.has_known_rules(questions))
  claim if succeeds { are_exits_of(result, question, questions) }

  next = destination(question.next, numbers, "{path}.next")
  var exits = List<Size>(), seen = Set<Text>()
  for at, choice in question.choices {
    invariant every key: Text {
      seen.has(key) == any i in 0..at { question.choices[i].key == key }
    }

    invariant exits.size == at and every response, stop in exits {
      stop <= questions.size and key_at(questions, stop) == question.leads_to(response)
    }

    if seen.has(choice.key) { fail invalid("{path}.choices[{at}].key", "is used twice") }
    seen.add(choice.key)
    exits.push(match choice.skip_to {
      some(key) => destination(key, numbers, "{path}.choices[{at}].skip_to")
      none => next
    })
  }

  // The rule has to name a question even if nobody can take it.
  if_refused = match question.if_refused {
    some(key) => destination(key, numbers, "{path}.if_refused")
    none => next
  }

  if not question.is_required() { exits.push(if_refused) }
  exits
}

fn destination(key: Str, numbers: Map<Text, Size>, field: Str) -> Size {
  if key == design.end { return numbers.size }
  numbers.get(key) else fail invalid(field, "must be a question's key, or \"end\"")
}

fn quotes_of(
  question: Question,
  numbers: Map<Text, Size>,
  path: Str,
  questions: ProofOnly<[Question]>,
) -> List<Size> {
  proved require are_numbers_of(numbers, questions)
  claim succeeds == question.has_known_quotes(questions)
  claim if succeeds { are_quotes_of(result, question, questions) }

  pieces = wording.parse(question.text) else fail invalid("{path}.text", "has an unmatched brace")
  var quotes = List<Size>()
  for at, piece in pieces {
    invariant every i in 0..at {
      if pieces[i] is :quote(key) { numbers.has(key) }
    }

    invariant every number, other in questions {
      quotes.has(number) == wording.has_quote(pieces[..at], other.key)
    }

    if piece is :quote(key) {
      quotes.push_unique(
        numbers.get(key) else fail invalid("{path}.text", "quotes an unknown question")
      )
    }
  }

  quotes
}

fn gate_of(
  question: Question,
  numbers: Map<Text, Size>,
  path: Str,
  questions: [Question],
) -> Gate? {
  proved require are_numbers_of(numbers, questions) and has_stop(questions, question.next)
  claim succeeds == question.has_valid_ask_if(questions)
  claim if succeeds { is_gate_of(result, question, questions) }

  rule = try question.ask_if
  needs_all = rule.all is not none
  if needs_all == (rule.any is not none) {
    fail invalid("{path}.ask_if", "must have either \"all\" or \"any\"")
  }

  var conditions = List<Condition>()
  for at, written in rule.conditions() {
    invariant conditions.size == at and every i in 0..at {
      rule.conditions()[i].makes_sense(question, questions)
        and is_condition_of(conditions[i], rule.conditions()[i], questions)
    }

    field = "{path}.ask_if.{if needs_all { "all" } else { "any" }}[{at}]"
    named = numbers.get(written.question)
      else fail invalid("{field}.question", "must be a question's key")
    if written.question == question.key {
      fail invalid("{field}.question", "can't be the question that has the condition")
    }

    is_met_by = responses_of(written, questions[named], field)
    conditions.push(Condition { question: named, is_met_by })
  }

  otherwise = destination(rule.otherwise else question.next, numbers, "{path}.ask_if.otherwise")
  Gate { needs_all, conditions, otherwise }
}

fn responses_of(written: design.Condition, named: Question, field: Str) -> List<Bool> {
  claim succeeds == written.suits(named)
  claim if succeeds { are_responses_of(result, written, named) }

  keys: [design.ChoiceKey] = if written.choices is some(listed) { listed } else { [] }
  if keys.is_empty() and written.refused != true {
    fail invalid(field, "must list a choice, or have refused as true")
  }

  listed = Set.of(keys)
  var is_met_by = List<Bool>(), known = Set<design.ChoiceKey>()
  for at, choice in named.choices {
    invariant is_met_by.size == at
    invariant every key in keys {
      known.has(key) == any i in 0..at { named.choices[i].key == key }
    }

    is_listed = listed.has(choice.key)
    is_met_by.push(is_listed)
    if is_listed { known.add(choice.key) }
  }

  if keys.find_where(key => not known.has(key)) is some(at) {
    fail invalid("{field}.choices[{at}]", "isn't one of that question's choices")
  }

  is_met_by + [written.refused == true]
}

fn invalid(field: Str, reason: error.Sentence) -> error.Error {
  error.with_field(error.bad_request(reason), field)
}

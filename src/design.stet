// A questionnaire as its designer writes it, which is also how it's saved.
import codec
import json { Json }
import sha256
import ./flow { Seconds }
import ./wording

pub type QuestionKey = Text where is_key(it), "must be 1 to 40 of a-z, 0-9 and _"
pub type ChoiceKey = Text where is_key(it), "must be 1 to 40 of a-z, 0-9 and _"

// A rule that leads here ends the interview, so no question may have this key.
pub const end: Str = "end"

pub type Title = Text where is_prose(it, 200), "must be 1 to 200 printable characters"
pub type Wording = Text where is_prose(it, 2000), "must be 1 to 2000 printable characters"

// Only a question's text can quote, so braces in a label would be read out as they are.
pub type Label = Text
  where is_prose(it, 200) and not it.has('{') and not it.has('}'),
    "must be 1 to 200 printable characters, with no braces"

pub type Choices = List<Choice> where 1 <= it.size <= 500, "must have 1 to 500 choices"
pub type Questions = List<Question> where 1 <= it.size <= 1000, "must have 1 to 1000 questions"
pub type TimeLimit = Int where 1 <= it <= 10_000_000

pub data Choice { key: ChoiceKey, label: Label, skip_to: QuestionKey? = none }

// It holds if the question has been answered with one of `choices`, or refused and `refused` is
// true.
pub data Condition {
  question: QuestionKey,
  choices: List<ChoiceKey>? = none,
  refused: Bool? = none,
}

pub type Conditions = List<Condition> where 1 <= it.size <= 10, "must have 1 to 10 conditions"

// Unless `all` of the conditions hold, or `any` of them, the question is passed over, and the
// interview goes on to `otherwise`, or else to the question's `next`.
pub data AskIf { all: Conditions? = none, any: Conditions? = none, otherwise: QuestionKey? = none }

pub fn AskIf.conditions(self) -> [Condition] {
  if @all is some(conditions) { return conditions }
  if @any is some(conditions) { conditions } else { [] }
}

// The interview goes on to `next`, unless the choice has a `skip_to`, or the question is refused
// and has an `if_refused`. A quote of its refusal reads the `refused_label`. One that's `required`
// can't be refused.
pub data Question {
  key: QuestionKey,
  text: Wording,
  seconds: Seconds,
  choices: Choices,
  next: QuestionKey,
  if_refused: QuestionKey? = none,
  refused_label: Label? = none,
  ask_if: AskIf? = none,
  required: Bool? = none,
}

pub fn Question.is_required(self) -> Bool { @required == true }

// An interview starts with the first question, and is overlong if it takes over `max_seconds`.
pub data Design { title: Title, max_seconds: TimeLimit? = none, questions: Questions }
pub Design is Json { is_saved = true }

// It's a hash and not a count of saves, so that saving the same design again keeps its version, and
// no restore from a backup can give that to another. Make any new field of a design optional, or
// the versions of those that are already saved would change.
pub fn Design.version(self) -> Text { codec.hex(sha256.sha256(json.encode(self))) }

fn is_key(text: Str) -> Bool {
  1 <= text.size <= 40 and text.bytes.all(byte => byte is 'a'..='z' | '0'..='9' | '_')
}

fn is_prose(text: Str, max_characters: Int) -> Bool {
  not text.is_blank()
    and text.char_count() <= max_characters
    and text.bytes.all(byte => byte >= ' ' or byte == '\n')
}

// ## The terms that claims use

// A response is a choice's position, or the one after the last for a refusal, which has no key. A
// required question has only its choices.
pub spec fn Question.response_count(self) -> Int { @choices.size + Int(@required != true) }

pub spec fn Question.is_response(self, response: Int, choice: Str?) -> Bool {
  match choice {
    some(key) => 0 <= response < @choices.size and @choices[response].key == key
    none => response == @choices.size and @required != true
  }
}

// The key that the designer's rules name for a response.
pub spec fn Question.leads_to(self, response: Int) -> [u8] {
  rule = if 0 <= response < @choices.size { @choices[response].skip_to } else { @if_refused }
  rule else @next
}

// The key that comes next if the question is passed over.
pub spec fn Question.passes_to(self) -> [u8] {
  if @ask_if is some(rule) and rule.otherwise is some(key) { key } else { @next }
}

// The key of the question at this position, or "end" after the last.
pub spec fn key_at(questions: [Question], stop: Int) -> [u8] {
  if 0 <= stop < questions.size { questions[stop].key } else { end }
}

pub spec fn are_keys_of(design: Design, keys: [Text], stops: [Size]) -> Bool {
  keys.size == stops.size and every i in 0..stops.size {
    stops[i] < design.questions.size and design.questions[stops[i]].key == keys[i]
  }
}

pub spec fn has_question(questions: [Question], key: [u8]) -> Bool {
  any question in questions { question.key == key }
}

pub spec fn has_stop(questions: [Question], key: [u8]) -> Bool {
  key == end or has_question(questions, key)
}

pub spec fn has_distinct_keys(questions: [Question]) -> Bool {
  every j in 0..questions.size {
    questions[j].key != end and every i in 0..j { questions[i].key != questions[j].key }
  }
}

pub spec fn Question.has_distinct_choices(self) -> Bool {
  every j in 0..@choices.size {
    every i in 0..j { @choices[i].key != @choices[j].key }
  }
}

pub spec fn Question.has_known_rules(self, questions: [Question]) -> Bool {
  has_stop(questions, @next)
    and (if @if_refused is some(key) { has_stop(questions, key) })
    and every choice in @choices {
      if choice.skip_to is some(key) { has_stop(questions, key) }
    }
}

pub spec fn Question.has_known_quotes(self, questions: [Question]) -> Bool {
  wording.has_paired_braces(@text) and every key: Text {
    if wording.has_no_braces(key) and wording.quotes(@text, key) { has_question(questions, key) }
  }
}

pub spec fn Condition.lists(self, named: Question, response: Int) -> Bool {
  if named.choices.get(response) is some(choice) {
    return @choices is some(keys) and any key in keys { key == choice.key }
  }

  response == named.choices.size and @refused == true
}

// It lists at least one response, and only those that this question has.
pub spec fn Condition.suits(self, named: Question) -> Bool {
  keys = @choices else return @refused == true
  (keys.size > 0 or @refused == true) and every key in keys {
    any choice in named.choices { choice.key == key }
  }
}

pub spec fn Condition.makes_sense(self, holder: Question, questions: [Question]) -> Bool {
  @question != holder.key and any named in questions { named.key == @question and @suits(named) }
}

pub spec fn Question.has_valid_ask_if(self, questions: [Question]) -> Bool {
  rule = @ask_if else return true
  (rule.all is none) != (rule.any is none)
    and (if rule.otherwise is some(key) { has_stop(questions, key) })
    and every condition in rule.conditions() { condition.makes_sense(self, questions) }
}

// No key is used twice, and every rule, quote and condition names a question. It may still be
// unsound.
pub spec fn Design.makes_sense(self) -> Bool {
  has_distinct_keys(@questions) and @questions[0].ask_if is none and every question in @questions {
    question.has_distinct_choices()
      and question.has_known_rules(@questions)
      and question.has_known_quotes(@questions)
      and question.has_valid_ask_if(@questions)
  }
}

// A questionnaire as its designer writes it, which is also how it's saved.
import json { Json }
import ./flow { Seconds }

pub type QuestionKey = Text where is_key(it), "must be 1 to 40 of a-z, 0-9 and _"
pub type ChoiceKey = Text where is_key(it), "must be 1 to 40 of a-z, 0-9 and _"

// A rule that leads here ends the interview, so no question may have this key.
pub const end: Str = "end"

pub type Title = Text where is_prose(it, 200), "must be 1 to 200 printable characters"
pub type Wording = Text where is_prose(it, 2000), "must be 1 to 2000 printable characters"

// Only a question's text can quote, so braces in a label would be read out as they are.
pub type Label = Text
  where is_prose(it, 200) and not it.has('{') and not it.has('}'),
    "must be 1 to 200 printable characters, with no braces"

pub type Choices = List<Choice> where 1 <= it.size <= 500, "must have 1 to 500 choices"
pub type Questions = List<Question> where 1 <= it.size <= 1000, "must have 1 to 1000 questions"
pub type TimeLimit = Int where 1 <= it <= 10_000_000

pub data Choice { key: ChoiceKey, label: Label, skip_to: QuestionKey? = none }

// The interview goes on to `next`, unless the choice has a `skip_to`, or the question is refused
// and has an `if_refused`.
pub data Question {
  key: QuestionKey,
  text: Wording,
  seconds: Seconds,
  choices: Choices,
  next: QuestionKey,
  if_refused: QuestionKey? = none,
}

// An interview starts with the first question, and is overlong if it takes over `max_seconds`.
pub data Design { title: Title, max_seconds: TimeLimit? = none, questions: Questions }
pub Design is Json { is_saved = true }

fn is_key(text: Str) -> Bool {
  1 <= text.size <= 40 and text.bytes.all(byte => byte is 'a'..='z' | '0'..='9' | '_')
}

pub fn is_prose(text: Str, max_characters: Int) -> Bool {
  not text.is_blank()
    and text.char_count() <= max_characters
    and text.bytes.all(byte => byte >= ' ' or byte == '\n')
}

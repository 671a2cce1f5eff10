// The surveys that most tests use, and ways to make variants of them.
import json
import ./design { AskIf, Choice, Condition, Design, Question }

// The usual one, on time use. It has skip rules and one quote.
pub const survey: Str = `
  {"title": "Time use", "max_seconds": 120, "questions": [
  {"key": "worked", "text": "Did you work yesterday?", "seconds": 10, "next": "traveled",
   "choices": [{"key": "yes", "label": "Yes", "skip_to": "place"}, {"key": "no", "label": "No"}]},
  {"key": "place", "text": "Where?", "seconds": 15, "next": "hours", "if_refused": "traveled",
   "choices": [{"key": "home", "label": "at home"}, {"key": "office", "label": "at the office"}]},
  {"key": "hours", "text": "How long did you work {place}?", "seconds": 20, "next": "traveled",
   "choices": [{"key": "part", "label": "Under 6 hours"}, {"key": "full", "label": "Longer"}]},
  {"key": "traveled", "text": "Did you travel?", "seconds": 10, "next": "cared",
   "choices": [{"key": "yes", "label": "Yes", "skip_to": "mode"}, {"key": "no", "label": "No"}]},
  {"key": "mode", "text": "Mostly how?", "seconds": 25, "next": "cared",
   "choices": [{"key": "car", "label": "By car"}, {"key": "bus", "label": "By bus"}]},
  {"key": "cared", "text": "Did you care for a child?", "seconds": 10, "next": "end",
   "choices": [{"key": "yes", "label": "Yes", "skip_to": "care"}, {"key": "no", "label": "No"}]},
  {"key": "care", "text": "What did you do most?", "seconds": 30, "next": "end",
   "choices": [{"key": "play", "label": "Play"}, {"key": "meals", "label": "Meals"}]}]}
  `

pub fn survey_with(original: Str, replacement: Str) -> Text {
  expect survey.count(original) == 1
  survey.replace(original, replacement)
}

// Two questions quote `place`, and a third quotes one of those.
pub const quoting_survey: Str = `
  {"title": "Quotes", "questions": [
  {"key": "worked", "text": "Did you work?", "seconds": 10, "next": "place",
   "choices": [{"key": "yes", "label": "Yes"}, {"key": "no", "label": "No", "skip_to": "end"}]},
  {"key": "place", "text": "Where?", "seconds": 10, "next": "hours", "refused_label": "that place",
   "choices": [{"key": "home", "label": "home"}, {"key": "office", "label": "the office"}]},
  {"key": "hours", "text": "How long at {place}?", "seconds": 10, "next": "usual", "choices":
   [{"key": "short", "label": "under 6 hours"}, {"key": "long", "label": "6 hours or more"}]},
  {"key": "usual", "text": "Is {hours} usual?", "seconds": 10, "next": "liked",
   "choices": [{"key": "yes", "label": "Yes"}, {"key": "no", "label": "No"}]},
  {"key": "liked", "text": "Did you like it at {place}?", "seconds": 10, "next": "end",
   "choices": [{"key": "yes", "label": "Yes"}, {"key": "no", "label": "No"}]}]}
  `

// `consent` and `place` can't be refused.
pub const consent_survey: Str = `
  {"title": "Consent", "questions": [
  {"key": "consent", "text": "Do you consent?", "seconds": 10, "next": "worked", "required": true,
   "choices": [{"key": "yes", "label": "yes"}, {"key": "no", "label": "no", "skip_to": "end"}]},
  {"key": "worked", "text": "Did you work?", "seconds": 10, "next": "place",
   "choices": [{"key": "yes", "label": "yes"}, {"key": "no", "label": "no"}]},
  {"key": "place", "text": "Where?", "seconds": 10, "next": "hours", "required": true,
   "ask_if": {"all": [{"question": "worked", "choices": ["yes"]}], "otherwise": "tired"},
   "choices": [{"key": "home", "label": "home"}, {"key": "office", "label": "office"}]},
  {"key": "hours", "text": "How long at {place}?", "seconds": 10, "next": "tired",
   "choices": [{"key": "short", "label": "short"}, {"key": "long", "label": "long"}]},
  {"key": "tired", "text": "Were you tired?", "seconds": 10, "next": "end", "required": false,
   "choices": [{"key": "yes", "label": "yes"}, {"key": "no", "label": "no"}]}]}
  `

// Only a refusal of `consent` leads to `why`, or to `hours` without `place`.
pub const refusal_survey: Str = `
  {"title": "Refusals", "questions": [
  {"key": "consent", "text": "Do you consent?", "seconds": 10, "next": "place", "if_refused": "why",
   "refused_label": "that", "choices": [{"key": "yes", "label": "yes"}]},
  {"key": "why", "text": "Why not?", "seconds": 30, "next": "hours",
   "choices": [{"key": "busy", "label": "busy"}]},
  {"key": "place", "text": "Where?", "seconds": 10, "next": "hours",
   "choices": [{"key": "home", "label": "home"}]},
  {"key": "hours", "text": "How long at {place}?", "seconds": 10, "next": "end",
   "choices": [{"key": "long", "label": "long"}]}]}
  `

pub fn with_required(design: Str, key: Str) -> Text {
  var changed = json.decode<Design>(design)
  edit question = changed.questions.first_where(each => each.key == key) else panic("no such key")
  question.required = true
  json.encode(changed)
}

// Three questions come first, and the follow-ups are asked only if those call for them.
pub const conditional_survey: Str = `
  {"title": "Follow-ups", "max_seconds": 80, "questions": [
  {"key": "worked", "text": "Did you work?", "seconds": 10, "next": "traveled",
   "choices": [{"key": "yes", "label": "Yes"}, {"key": "no", "label": "No"}]},
  {"key": "traveled", "text": "Did you travel?", "seconds": 10, "next": "cared",
   "choices": [{"key": "yes", "label": "Yes"}, {"key": "no", "label": "No"}]},
  {"key": "cared", "text": "Did you care for a child?", "seconds": 10, "next": "place",
   "choices": [{"key": "yes", "label": "Yes"}, {"key": "no", "label": "No"}]},
  {"key": "place", "text": "Where?", "seconds": 10, "next": "hours",
   "ask_if": {"all": [{"question": "worked", "choices": ["yes"]}], "otherwise": "mode"},
   "choices": [{"key": "home", "label": "home"}, {"key": "office", "label": "the office"}]},
  {"key": "hours", "text": "How long at {place}?", "seconds": 10, "next": "mode",
   "choices": [{"key": "short", "label": "Under 6 hours"}, {"key": "long", "label": "Longer"}]},
  {"key": "mode", "text": "Mostly how?", "seconds": 10, "next": "commute",
   "ask_if": {"all": [{"question": "traveled", "choices": ["yes"]}]},
   "choices": [{"key": "car", "label": "car"}, {"key": "bus", "label": "bus"}]},
  {"key": "commute", "text": "By {mode} to {place}?", "seconds": 10, "next": "why",
   "ask_if": {"all": [
     {"question": "place", "choices": ["office"]}, {"question": "traveled", "choices": ["yes"]}]},
   "choices": [{"key": "yes", "label": "Yes"}, {"key": "no", "label": "No"}]},
  {"key": "why", "text": "Why not?", "seconds": 10, "next": "tired",
   "ask_if": {"all": [{"question": "worked", "choices": ["no"], "refused": true}]},
   "choices": [{"key": "ill", "label": "Ill"}, {"key": "off", "label": "A day off"}]},
  {"key": "tired", "text": "Were you tired?", "seconds": 10, "next": "end",
   "ask_if": {"any": [
     {"question": "worked", "choices": ["yes"]}, {"question": "cared", "choices": ["yes"]}]},
   "choices": [{"key": "yes", "label": "Yes"}, {"key": "no", "label": "No"}]}]}
  `

// That survey, with another `ask_if` for one question.
pub fn with_ask_if(key: Str, ask_if: Str) -> Text {
  var design = json.decode<Design>(conditional_survey)
  for edit question in design.questions {
    if question.key == key { question.ask_if = none }
  }

  start = `"key":` + json.quote(key)
  json.encode(design).replace(start, start + `,"ask_if":` + ask_if)
}

// Three variants that can't open.
pub fn loops_by_otherwise() -> Text {
  with_ask_if(
    "mode",
    `{"all":[{"question":"traveled","choices":["yes","no"],"refused":true}],"otherwise":"cared"}`,
  )
}

pub fn never_commutes() -> Text {
  with_ask_if(
    "commute",
    `{"all":[{"question":"place","choices":["office"]},{"question":"worked","choices":["no"]}]}`,
  )
}

pub fn commutes_without_mode() -> Text {
  with_ask_if("commute", `{"all":[{"question":"place","choices":["office"]}]}`)
}

pub fn yes_or_no(key: Str, next: Str) -> Question {
  choices = ["yes", "no"].map(each => Choice { key: each, label: each })
  Question { key, text: "Did you?", seconds: 10, choices, next }
}

// A section has `width` questions, and then five follow-ups for each, which are asked after a yes.
// The keys are q0, q1 and so on.
pub fn sections(count: Int, width: Int) -> Design {
  size = count * width * 6
  keys = List.filled_by(size, at => "q{at}") + ["end"]
  var questions = List.filled_by(size, at => yes_or_no(keys[at], keys[at + 1]))
  for section in 0..count {
    start = section * width * 6
    for number in 0..width {
      first = start + width + 5 * number
      condition = Condition { question: keys[start + number], choices: ["yes"] }
      questions[first].ask_if = AskIf { all: [condition], otherwise: keys[first + 5] }
    }
  }

  Design { title: "Sections", questions }
}

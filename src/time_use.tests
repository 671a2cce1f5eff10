// The survey that most tests use, and a way to make variants of it.

pub const survey: Str = `
  {"title": "Time use", "max_seconds": 120, "questions": [
  {"key": "worked", "text": "Did you work yesterday?", "seconds": 10, "next": "traveled",
   "choices": [{"key": "yes", "label": "Yes", "skip_to": "place"}, {"key": "no", "label": "No"}]},
  {"key": "place", "text": "Where?", "seconds": 15, "next": "hours", "if_refused": "traveled",
   "choices": [{"key": "home", "label": "at home"}, {"key": "office", "label": "at the office"}]},
  {"key": "hours", "text": "How long did you work {place}?", "seconds": 20, "next": "traveled",
   "choices": [{"key": "part", "label": "Under 6 hours"}, {"key": "full", "label": "Longer"}]},
  {"key": "traveled", "text": "Did you travel?", "seconds": 10, "next": "cared",
   "choices": [{"key": "yes", "label": "Yes", "skip_to": "mode"}, {"key": "no", "label": "No"}]},
  {"key": "mode", "text": "Mostly how?", "seconds": 25, "next": "cared",
   "choices": [{"key": "car", "label": "By car"}, {"key": "bus", "label": "By bus"}]},
  {"key": "cared", "text": "Did you care for a child?", "seconds": 10, "next": "end",
   "choices": [{"key": "yes", "label": "Yes", "skip_to": "care"}, {"key": "no", "label": "No"}]},
  {"key": "care", "text": "What did you do most?", "seconds": 30, "next": "end",
   "choices": [{"key": "play", "label": "Play"}, {"key": "meals", "label": "Meals"}]}]}
  `

pub fn survey_with(original: Str, replacement: Str) -> Text {
  expect survey.count(original) == 1
  survey.replace(original, replacement)
}

// The surveys that most tests use, and a way to make variants of the first.

pub const survey: Str = `
  {"title": "Time use", "max_seconds": 120, "questions": [
  {"key": "worked", "text": "Did you work yesterday?", "seconds": 10, "next": "traveled",
   "choices": [{"key": "yes", "label": "Yes", "skip_to": "place"}, {"key": "no", "label": "No"}]},
  {"key": "place", "text": "Where?", "seconds": 15, "next": "hours", "if_refused": "traveled",
   "choices": [{"key": "home", "label": "at home"}, {"key": "office", "label": "at the office"}]},
  {"key": "hours", "text": "How long did you work {place}?", "seconds": 20, "next": "traveled",
   "choices": [{"key": "part", "label": "Under 6 hours"}, {"key": "full", "label": "Longer"}]},
  {"key": "traveled", "text": "Did you travel?", "seconds": 10, "next": "cared",
   "choices": [{"key": "yes", "label": "Yes", "skip_to": "mode"}, {"key": "no", "label": "No"}]},
  {"key": "mode", "text": "Mostly how?", "seconds": 25, "next": "cared",
   "choices": [{"key": "car", "label": "By car"}, {"key": "bus", "label": "By bus"}]},
  {"key": "cared", "text": "Did you care for a child?", "seconds": 10, "next": "end",
   "choices": [{"key": "yes", "label": "Yes", "skip_to": "care"}, {"key": "no", "label": "No"}]},
  {"key": "care", "text": "What did you do most?", "seconds": 30, "next": "end",
   "choices": [{"key": "play", "label": "Play"}, {"key": "meals", "label": "Meals"}]}]}
  `

pub fn survey_with(original: Str, replacement: Str) -> Text {
  expect survey.count(original) == 1
  survey.replace(original, replacement)
}

// Two questions quote `place`, and a third quotes one of those.
pub const quoting_survey: Str = `
  {"title": "Quotes", "questions": [
  {"key": "worked", "text": "Did you work?", "seconds": 10, "next": "place",
   "choices": [{"key": "yes", "label": "Yes"}, {"key": "no", "label": "No", "skip_to": "end"}]},
  {"key": "place", "text": "Where?", "seconds": 10, "next": "hours", "refused_label": "that place",
   "choices": [{"key": "home", "label": "home"}, {"key": "office", "label": "the office"}]},
  {"key": "hours", "text": "How long at {place}?", "seconds": 10, "next": "usual", "choices":
   [{"key": "short", "label": "under 6 hours"}, {"key": "long", "label": "6 hours or more"}]},
  {"key": "usual", "text": "Is {hours} usual?", "seconds": 10, "next": "liked",
   "choices": [{"key": "yes", "label": "Yes"}, {"key": "no", "label": "No"}]},
  {"key": "liked", "text": "Did you like it at {place}?", "seconds": 10, "next": "end",
   "choices": [{"key": "yes", "label": "Yes"}, {"key": "no", "label": "No"}]}]}
  `

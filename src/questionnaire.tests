import json
import ./sample_surveys { conditional_survey, survey, survey_with, with_required }

fn read(text: Str) -> Questionnaire { Questionnaire(json.decode<Design>(text)) }

fn complaint(original: Str, replacement: Str) -> Text {
  _ = Questionnaire(json.decode<Design>(survey_with(original, replacement))) catch error.Error(e) {
    return e.public_message()
  }

  "none"
}

test "each choice and a refusal get an exit" {
  nodes = read(survey).flow.nodes
  expect nodes[0] == Node { seconds: 10, exits: [1, 3, 3] }
  expect nodes[1] == Node { seconds: 15, exits: [2, 2, 3] }
  expect nodes[2] == Node { seconds: 20, exits: [3, 3, 3], quotes: [1] }
  expect nodes[5] == Node { seconds: 10, exits: [6, 7, 7] }
}

test "a required question has no exit for a refusal, but its if_refused has to name a question" {
  expect read(with_required(survey, "place")).flow.nodes[1].exits == [2, 2]
  expect complaint(`"if_refused": "traveled"`, `"required": true, "if_refused": "x"`)
    == `questions[1].if_refused: must be a question's key, or "end"`
}

test "a question that's passed over leads to its otherwise, or else to its next" {
  nodes = read(conditional_survey).flow.nodes
  worked = Condition { question: 0, is_met_by: [true, false, false] }
  cared = Condition { ..worked, question: 2 }
  expect nodes[3].gate == Gate { needs_all: true, conditions: [worked], otherwise: 5 }
  expect nodes[8].gate == Gate { needs_all: false, conditions: [worked, cared], otherwise: 9 }
}

test "a key that's used twice, or is reserved, is refused" {
  expect complaint(`"key": "mode"`, `"key": "place"`) == "questions[4].key: is used twice"
  expect complaint(`"key": "bus"`, `"key": "car"`) == "questions[4].choices[1].key: is used twice"
  expect complaint(`"key": "mode"`, `"key": "end"`) == `questions[4].key: can't be "end"`
}

test "a rule or a quote has to name a question" {
  unknown = `must be a question's key, or "end"`
  expect complaint(`"next": "hours"`, `"next": "x"`) == "questions[1].next: {unknown}"
  expect complaint(`_to": "mode"`, `_to": "x"`) == "questions[3].choices[0].skip_to: {unknown}"
  expect complaint(`refused": "traveled"`, `refused": "x"`) == "questions[1].if_refused: {unknown}"
  expect complaint(`{place}`, `{end}`) == "questions[2].text: quotes an unknown question"
  expect complaint(`{place}`, `{place`) == "questions[2].text: has an unmatched brace"
}

test "a value that's out of range is refused as it's read" {
  (original, replacement) = each(
    (`"seconds": 15`, `"seconds": 0`),
    (`"seconds": 15`, `"seconds": 3601`),
    (`"max_seconds": 120`, `"max_seconds": 0`),
    (`"Where?"`, `" "`),
    (`"Where?"`, `"a\u0000"`),
    (`"By bus"`, `"{worked}"`),
    (`"bus"`, `"Bus"`),
  )
  expect json.try_decode<Design>(survey_with(original, replacement)) is none
}

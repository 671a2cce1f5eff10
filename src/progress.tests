import ./design { Design }
import ./sample_flows { Pick }
import ./sample_surveys { conditional_survey, quoting_survey, survey, survey_with }

// Each step is like "worked=yes", or just a question's key for a refusal.
fn after(steps: Str, design_text: Str = survey) -> Progress {
  questionnaire = Questionnaire(json.decode<Design>(design_text))
  var interview = Interview.begin(questionnaire.flow)
  for step in steps.words() {
    (key, choice) = step.cut('=')
    question = questionnaire.number_of(key) else panic("no such question")
    response = questionnaire.response_of(question, choice) else panic("no such choice")
    expect interview.record(question, response)
  }

  of(questionnaire, interview)
}

fn questions(answers: [Answer]) -> Text { answers.map(each => each.question).join(" ") }

test "a question quotes the answer as it now stands" {
  expect after("worked=yes place=home").next?.text == "How long did you work at home?"
  expect after("worked=yes place=home place=office").next?.text
    == "How long did you work at the office?"
}

test "a refusal follows its own rule, and is quoted as one" {
  expect after("worked=yes place").next?.question == "traveled"
  expect after("worked").answers == [Answer { question: "worked", choice: none, refused: true }]
  no_rule = survey_with(`"if_refused": "traveled",`, "")
  expect after("worked=yes place", no_rule).next?.text == "How long did you work (refused)?"
}

test "a refusal is quoted by its own question's label for one, and a choice isn't" {
  labeled = survey_with(`"if_refused": "traveled"`, `"refused_label": "there"`)
    .replace(`"seconds": 20`, `"seconds": 20, "refused_label": "that long"`)
  expect after("worked=yes place", labeled).next?.text == "How long did you work there?"
  expect after("worked=yes place=home", labeled).next?.text == "How long did you work at home?"
}

test "a correction strands the branch that it leaves, and keeps what follows it" {
  progress = after("worked=yes place=home hours=full traveled=no cared=no worked=no")
  expect progress.is_finished and progress.next is none
  expect questions(progress.answers) == "worked traveled cared"
  expect questions(progress.stranded) == "place hours" and progress.waiting.is_empty()
}

test "a correction that opens a branch asks only what's missing" {
  steps = "worked=no traveled=no cared=no worked=yes"
  progress = after(steps)
  expect progress.next?.question == "place" and not progress.is_finished
  expect questions(progress.waiting) == "traveled cared" and progress.stranded.is_empty()

  repaired = after("{steps} place=home hours=part")
  expect repaired.is_finished and questions(repaired.answers) == "worked place hours traveled cared"
}

test "a question is passed over unless all of its conditions hold, or any" {
  for (steps, next) in [
    ("worked=yes traveled=no cared=no", "place"),
    ("worked=no traveled=yes cared=no", "mode"),
    ("worked traveled cared", "why"),
    ("worked=yes traveled=yes cared=no place=office hours mode", "commute"),
    ("worked=yes traveled=yes cared=no place=home hours mode", "tired"),
    ("worked=yes traveled=no cared=no place=office hours", "tired"),
    ("worked=no traveled=no cared=yes why", "tired"),
  ] {
    expect after(steps, conditional_survey).next?.question == next
  }

  expect after("worked=no traveled=no cared why", conditional_survey).is_finished
}

test "responses are compared by key, even if their labels are the same" {
  alike = survey_with("at the office", "at home")
  expect questions(after("worked=yes place=home hours=full place=office", alike).outdated)
    == "hours"
}

test "an answer stays outdated until all of its quotes are corrected back" {
  both = quoting_survey.replace(`Is {hours} usual?`, `Is {hours} usual at {place}?`)
  steps = "worked=yes place=home hours=short usual=yes place=office hours=long place=home"
  expect questions(after(steps, both).outdated) == "hours usual"
  expect questions(after("{steps} hours=long", both).outdated) == "usual"
  expect questions(after("{steps} hours=short", both).answers) == "worked place hours usual"
}

// This goes by the words alone, which differ for each response in this survey.
test "an answer counts for the words that were read out, and those aren't read out again" (
  attempts: List<(Pick, Pick)>,
) {
  questionnaire = Questionnaire(json.decode<Design>(quoting_survey))
  var interview = Interview.begin(questionnaire.flow), heard = Map<Text, Text>()
  whole_interview: List<(Pick, Pick)> = [(0, 0), (1, 0), (2, 0), (3, 0), (4, 0)]
  for (which, pick) in whole_interview + attempts {
    if of(questionnaire, interview).next is some(next) {
      expect heard.get(next.question) != next.text
      if interview.position() == which % 5 { heard[next.question] = next.text }
    }

    _ = interview.record(which % 5, pick % 3)

    // Someone who gave the counted answers with no corrections would have heard the same.
    var direct = Interview.begin(questionnaire.flow)
    for question in interview.counted() {
      expect of(questionnaire, direct).next?.text == heard.get(questionnaire.key_of(question))
      expect direct.record(question, interview.responses[question] else panic("it's counted"))
    }
  }
}

import json
import ./design { Design }
import ./questionnaire { Questionnaire }
import ./sample_surveys { conditional_survey, with_ask_if }

// For each stop, the numbers of the questions that its conditions name.
fn named(text: Str) -> Text {
  find(Questionnaire(json.decode<Design>(text)).flow)
    .map(conditions => conditions.map(each => "{each.question}").sorted().join(""))
    .join(",")
}

test "a condition is in play after the question that it names, as far as the one that has it" {
  expect named(conditional_survey) == ",00,001,0012,00123,00123,00123,002,02,"
}

test "conditions with the same responses count once, however they're written" {
  same = with_ask_if(
    "tired",
    `
      {"any":[{"question":"why","choices":["ill","off"]},
      {"question":"why","choices":["off","ill","off"],"refused":false},
      {"question":"why","choices":["ill","off"],"refused":true}]}
      `,
  )
  expect named(same).ends_with(",0,77,")
}

test "a condition on a later question is only in play where it stands" {
  later = with_ask_if("cared", `{"all":[{"question":"why","refused":true}]}`)
  expect named(later) == ",00,0017,0012,00123,00123,00123,002,02,"
}

test "an otherwise is a link, and a branch that doesn't lead to a condition is free of it" {
  dead_end = conditional_survey.replace(`"next": "mode"`, `"next": "end"`)
  expect named(dead_end) == ",00,001,0012,,00123,00123,002,02,"
}

import ./design { Design }
import ./sample_surveys {
  conditional_survey, survey, survey_with, loops_by_otherwise, never_commutes,
  commutes_without_mode, refusal_survey, with_ask_if, with_required,
}

fn report_on(text: Str) -> Report { of(Questionnaire(json.decode<Design>(text))) }

test "a sound survey has its shortest and longest routes" {
  expect report_on(survey) == Report {
    can_open: true,
    unreachable: [],
    unsafe_quotes: [],
    misplaced_conditions: [],
    shortest: TimedRoute { seconds: 30, questions: ["worked", "traveled", "cared"] },
    longest: TimedRoute {
      seconds: 120,
      questions: ["worked", "place", "hours", "traveled", "mode", "cared", "care"],
    },
    is_overlong: false,
  }
}

test "a question that's passed over takes no time, and is no part of a route" {
  expect report_on(conditional_survey) == Report {
    can_open: true,
    unreachable: [],
    unsafe_quotes: [],
    misplaced_conditions: [],
    shortest: TimedRoute { seconds: 40, questions: ["worked", "traveled", "cared", "why"] },
    longest: TimedRoute {
      seconds: 80,
      questions: ["worked", "traveled", "cared", "place", "hours", "mode", "commute", "tired"],
    },
    is_overlong: false,
  }
}

test "a survey is overlong one second past its limit, and never if it has none" {
  overlong = report_on(survey_with(`"max_seconds": 120`, `"max_seconds": 119`))
  expect overlong.is_overlong == true and overlong.can_open
  expect report_on(survey_with(`"max_seconds": 120,`, "")).is_overlong == false
}

test "a question that no rule leads to is reported, and isn't timed" {
  report = report_on(survey_with(`, "skip_to": "mode"`, ""))
  expect report.unreachable == ["mode"] and not report.can_open
  expect report.longest?.seconds == 95
}

test "a loop that only a refusal takes is still a loop" {
  report = report_on(survey_with(`"if_refused": "traveled"`, `"if_refused": "worked"`))
  expect report.endless_route == ["worked", "place", "worked"] and not report.can_open
  expect report.longest is none and report.is_overlong is none
}

test "a loop through an otherwise counts even if nobody could take it" {
  report = report_on(loops_by_otherwise())
  expect report == Report {
    can_open: false,
    unreachable: [],
    unsafe_quotes: [],
    misplaced_conditions: [],
    endless_route: ["worked", "traveled", "cared", "place", "hours", "mode", "cared"],
  }
}

test "a quote is unsafe if only a refusal bypasses it" {
  report = report_on(
    survey_with(
      `"seconds": 10, "next": "traveled"`,
      `"seconds": 10, "next": "traveled", "if_refused": "hours"`,
    )
  )
  expect not report.can_open
  expect report.unsafe_quotes
    == [UnsafeQuote { question: "hours", quotes: "place", bypass: ["worked", "hours"] }]
}

test "every unsafe quote is listed, and the first ten have a bypass" {
  report = report_on(survey.replace(`"text": "`, `"text": "{care} {mode} `))
  expect report.unsafe_quotes.size == 14
  expect report.unsafe_quotes.count(quote => quote.bypass is not none) == 10
}

test "a question that's always passed over is unreachable, and its quotes aren't unsafe" {
  report = report_on(never_commutes())
  expect report.unreachable == ["commute"] and report.unsafe_quotes.is_empty()
  expect report.longest?.seconds == 70 and not report.can_open
}

test "a quote is unsafe if the quoted question can be passed over when this one is asked" {
  report = report_on(commutes_without_mode())
  expect report.unreachable.is_empty() and not report.can_open
  expect report.unsafe_quotes == [
    UnsafeQuote {
      question: "commute",
      quotes: "mode",
      bypass: ["worked", "traveled", "cared", "place", "hours", "commute"],
    },
  ]
}

test "a required question's refusal reaches nothing, takes no time and bypasses no quote" {
  optional = report_on(refusal_survey)
  expect optional.unreachable.is_empty() and optional.unsafe_quotes.size == 1
  expect optional.longest?.seconds == 50

  only_route = TimedRoute { seconds: 30, questions: ["consent", "place", "hours"] }
  expect report_on(with_required(refusal_survey, "consent")) == Report {
    can_open: false,
    unreachable: ["why"],
    unsafe_quotes: [],
    misplaced_conditions: [],
    shortest: only_route,
    longest: only_route,
    is_overlong: false,
  }
}

test "a required question's if_refused makes no loop, and nor does a next that only a refusal used" {
  looping = each(
    survey_with(`"if_refused": "traveled"`, `"if_refused": "worked"`),
    survey_with(`"next": "hours", "if_refused": "traveled"`, `"next": "worked"`)
      .replace(`"label": "at `, `"skip_to": "hours", "label": "at `),
  )
  expect report_on(looping).endless_route == ["worked", "place", "worked"]
  expect report_on(with_required(looping, "place")) == report_on(survey)
}

test "a condition never holds by the refusal of a required question" {
  if_refused = with_ask_if("why", `{"all":[{"question":"worked","refused":true}]}`)
  expect report_on(if_refused).can_open
  expect report_on(with_required(if_refused, "worked")).unreachable == ["why"]
  expect report_on(with_required(conditional_survey, "worked")) == report_on(conditional_survey)
}

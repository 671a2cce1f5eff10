// The edges of the limits on a design, a code, a name and a list.
import json
import keys
import server/scenarios { Reply }
import ./sample_surveys { survey, survey_with }
import ./scenes { add_user, admin, open_survey, refuses, start_interview, with_server }

with scenarios
with Keys, KeyChecks = scenes.server_keys()

// These are written as text, since a Design can't be over its limits.
fn question(key: Str = "a", text: Str = "Did you?", choices: Size = 1) -> Text {
  listed = List.filled_by(choices, at => `{"label":"x","key":"` + "{at}" + `"}`).join(",")
  `{"seconds":1,"next":"end","key":`
    + json.quote(key)
    + `,"text":`
    + json.quote(text)
    + `,"choices":[`
    + listed
    + `]}`
}

fn draft_of(questions: [Text]) -> Text { `{"title":"T","questions":[` + questions.join(",") + `]}` }

// Each limited field, with a draft that's this much over its limit.
fn drafts(excess: Size) -> List<(Text, Text)> {
  [
    ("questions", draft_of(List.filled_by(1000 + excess, at => question(key: "q{at}")))),
    ("questions[0].choices", draft_of([question(choices: 500 + excess)])),
    ("questions[0].key", draft_of([question(key: "k".repeat(40 + excess))])),
    ("questions[0].text", draft_of([question(text: "é".repeat(2000 + excess))])),
    ("title", survey_with("Time use", "é".repeat(200 + excess))),
    ("max_seconds", survey_with("120", "{10_000_000 + excess}")),
  ]
}

test "a draft is saved at each limit, and refused at one more" {
  with_server(() => {
    dee = add_user("dee", :designer)
    for (_, draft) in drafts(0) { expect dee.post("/questionnaires", draft).status() == 201 }
    for (field, draft) in drafts(1) { expect refuses(dee.post("/questionnaires", draft), field) }
  })
}

test "a draft can have 2,000,000 bytes, and no more" {
  with_server(() => {
    dee = add_user("dee", :designer)
    padded = survey + " ".repeat(2_000_000 - survey.size)
    expect dee.post("/questionnaires", padded).status() == 201
    expect dee.post("/questionnaires", padded + " ").status() == 413
  })
}

fn add_analyst(name: Str) -> Reply {
  admin().post("/accounts", json.object().text("name", name).text("role", "analyst").finish())
}

test "a respondent's code and an account's name can have 100 characters, and no more" {
  with_server(() => {
    ivy = add_user("ivy", :interviewer)
    id = open_survey(add_user("dee", :designer), survey)
    (longest, too_long) = ("é".repeat(100), "é".repeat(101))
    expect start_interview(ivy, id, longest).status() == 201
    expect refuses(start_interview(ivy, id, too_long), "respondent")
    expect add_analyst(longest).status() == 201
    expect refuses(add_analyst(too_long), "name")
  })
}

test "a list's limit is 1 to 100" {
  with_server(() => {
    ivy = add_user("ivy", :interviewer)
    expect ivy.get("/questionnaires?limit=100").status() == 200
    for limit in [0, 101] {
      expect refuses(ivy.get("/questionnaires?limit={limit}"), "limit")
    }
  })
}

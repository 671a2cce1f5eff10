import keys
import tasks
import server/scenarios
import ./access { Role }
import ./sample_surveys { survey, survey_with, yes_or_no }
import ./scenes { add_user, open_survey, with_server }

with scenarios
with Keys, KeyChecks = scenes.server_keys()

test "a designer saves a draft, and another replaces it" {
  with_server(() => {
    (dee, dan) = (add_user("dee", :designer), add_user("dan", :designer))
    saved = dee.post("/questionnaires", survey)
    expect saved.body
      == `{"id":1,"title":"Time use","is_open":false,"version":` + saved.json_at("version") + `}`
    expect dee.get("/questionnaires/1").json_at("design")
      == json.encode(json.decode<Design>(survey))

    expect dan.put("/questionnaires/1", survey_with("Time use", "Yesterday")).status() == 200
    expect dee.get("/questionnaires/1").text_at("design.title") == "Yesterday"
    expect dee.get("/questionnaires").text_at("items.0.title") == "Yesterday"
    expect dee.put("/questionnaires/2", survey).status() == 404
  })
}

test "a design with a bad key isn't saved, and the reply says where it is" {
  with_server(() => {
    dee = add_user("dee", :designer)
    bad = survey_with(`"next": "hours"`, `"next": "ours"`)
    refusal = dee.post("/questionnaires", bad)
    expect refusal.status() == 400 and refusal.text_at("field") == "questions[1].next"
    expect dee.get("/questionnaires").int_at("items.size") == 0

    _ = dee.post("/questionnaires", survey)
    expect dee.put("/questionnaires/1", bad).status() == 400
    expect dee.get("/questionnaires/1").text_at("design.questions.1.next") == "hours"
  })
}

fn with_refused_label(label: Str) -> Text {
  survey_with(`"next": "hours"`, `"next": "hours", "refused_label": ` + json.quote(label))
}

test "a label for a refusal is saved and shown, and changes neither the check nor opening" {
  with_server(() => {
    dee = add_user("dee", :designer)
    longest = "é".repeat(200)
    (plain, labeled) = (open_survey(dee, survey), open_survey(dee, with_refused_label(longest)))
    expect not dee.get("/questionnaires/{plain}").contains("refused_label")
    expect dee.get("/questionnaires/{labeled}").text_at("design.questions.1.refused_label")
      == longest
    checks = [plain, labeled].map(id => dee.get("/questionnaires/{id}/check"))
    expect checks[1].body.replace(checks[1].text_at("version"), checks[0].text_at("version"))
      == checks[0].body
  })
}

test "a label for a refusal has the limits of a choice's label" {
  with_server(() => {
    dee = add_user("dee", :designer)
    for label in ["", " ", `a{`, `a}`, `{worked}`, "x".repeat(201)] {
      refusal = dee.post("/questionnaires", with_refused_label(label))
      expect refusal.status() == 400 and refusal.text_at("field") == "questions[1].refused_label"
    }
  })
}

test "only designers see or change a draft" {
  with_server(() => {
    _ = add_user("dee", :designer).post("/questionnaires", survey)
    for role in [Role.interviewer, Role.analyst, Role.admin] {
      other = add_user(role.name + "2", role)
      expect other.get("/questionnaires").int_at("items.size") == 0
      expect other.get("/questionnaires/1").status() == 404
      expect other.get("/questionnaires/1/check").status() == 404
      expect other.post("/questionnaires/1/open", "").status() == 403
      expect other.post("/questionnaires", survey).status() == 403
      expect other.put("/questionnaires/1", survey).status() == 403
    }
  })
}

test "a questionnaire opens only once it's sound, and then can't change" {
  with_server(() => {
    (dee, ivy) = (add_user("dee", :designer), add_user("ivy", :interviewer))
    _ = dee.post("/questionnaires", survey)
    for flawed in [
      survey_with(`, "skip_to": "mode"`, ""),
      survey_with(`"if_refused": "traveled"`, `"if_refused": "place"`),
      survey_with("Mostly how?", `How did you get from {place}?`),
    ] {
      expect dee.put("/questionnaires/1", flawed).status() == 200
      expect dee.get("/questionnaires/1/check").json_at("can_open") == "false"
      expect dee.post("/questionnaires/1/open", "").text_at("code") == "unsound"
      expect ivy.get("/questionnaires/1").status() == 404
    }

    _ = dee.put("/questionnaires/1", survey)
    for _ in 0..2 {
      expect dee.post("/questionnaires/1/open", "").json_at("is_open") == "true"
    }

    expect ivy.get("/questionnaires/1/check").int_at("longest.seconds") == 120
    expect dee.put("/questionnaires/1", survey).text_at("code") == "already_open"
  })
}

fn summary_of_open(id: Int) -> Text { `{"id":` + "{id}" + `,"title":"Time use","is_open":true}` }

test "opening replies with a summary, and an interviewer pages through those that are open" {
  with_server(() => {
    (dee, ivy) = (add_user("dee", :designer), add_user("ivy", :interviewer))
    for _ in 1..=5 { _ = dee.post("/questionnaires", survey) }
    for id in [1, 3, 5] {
      expect dee.post("/questionnaires/{id}/open", "").body == summary_of_open(id)
    }

    first = ivy.get("/questionnaires?limit=2")
    expect first.json_at("items") == "[{summary_of_open(1)},{summary_of_open(3)}]"
    last = ivy.get("/questionnaires?limit=2&after={first.text_at("next")}")
    expect last.body == `{"items":[` + summary_of_open(5) + `]}`
  })
}

test "a draft that's sent twice with one key is saved once, and the key can't save another" {
  with_server(() => {
    dee = add_user("dee", :designer)
    retrying = dee.with_header("idempotency-key", "first draft")
    first = retrying.post("/questionnaires", survey)
    repeat = retrying.post("/questionnaires", survey)
    expect first.status() == 201 and repeat.status() == 201 and repeat.body == first.body

    other = retrying.post("/questionnaires", survey_with("Time use", "Yesterday"))
    expect other.status() == 409 and other.text_at("code") == "key_reused"
    expect dee.get("/questionnaires").json_at("items")
      == `[{"id":1,"title":"Time use","is_open":false}]`
  })
}

test "unsafe quotes are listed in the order of the quoted questions, and then of those that quote" {
  with_server(() => {
    dee = add_user("dee", :designer)
    questions: List<design.Question> = [
      design.Question { ..yes_or_no("a", "b"), text: `{d}?` },
      design.Question { ..yes_or_no("b", "c"), text: `{d} {c}?` },
      yes_or_no("c", "d"),
      yes_or_no("d", "end"),
    ]
    _ = dee.post("/questionnaires", json.encode(Design { title: "Quotes", questions }))
    expected = [
      `{"question":"b","quotes":"c","bypass":["a","b"]}`,
      `{"question":"a","quotes":"d","bypass":["a"]}`,
      `{"question":"b","quotes":"d","bypass":["a","b"]}`,
    ]
    expect dee.get("/questionnaires/1/check").json_at("unsafe_quotes") == "[{expected.join(",")}]"
  })
}

test "an edit that races the opening can't leave an unsound questionnaire open" {
  with_server(() => {
    (dee, dan) = (add_user("dee", :designer), add_user("dan", :designer))
    _ = dee.post("/questionnaires", survey)
    flawed = survey_with(`, "skip_to": "mode"`, "")
    (opened, edited) = simulate(
      only: [],
      () => tasks.all(
        () => dee.post("/questionnaires/1/open", "").status(),
        () => dan.put("/questionnaires/1", flawed).status(),
      ),
    )
    expect (opened, edited) is (200, 409) | (409, 200)
    expect dee.get("/questionnaires/1").json_at("is_open") == "{opened == 200}"
    expect dee.get("/questionnaires/1/check").json_at("can_open") == "{opened == 200}"
  })
}

// Questions that can't be refused.
import keys
import server/scenarios
import ./scenes { add_user, open_survey, with_server }
import ./time_use { consent_survey }

with scenarios
with Keys, KeyChecks = scenes.server_keys()

test "required is saved, and shown as it was sent" {
  with_server(() => {
    dee = add_user("dee", :designer)
    shown = dee.get("/questionnaires/{open_survey(dee, consent_survey)}")
    for (at, required) in [(0, "true"), (2, "true"), (4, "false")] {
      expect shown.json_at("design.questions.{at}.required") == required
    }

    for at in [1, 3] {
      expect not shown.json_at("design.questions.{at}").contains("required")
    }
  })
}

fn with_consent(fields: Str) -> Text {
  consent_survey.replace(`"next": "worked", "required": true`, `"next": "worked", ` + fields)
}

test "a required of another type isn't saved, and the reply names the field" {
  with_server(() => {
    dee = add_user("dee", :designer)
    _ = dee.post("/questionnaires", with_consent(`"required": null`))
    for value in [`"yes"`, `"true"`, `1`, `[true]`, `{}`] {
      draft = with_consent(`"required": ` + value)
      for reply in [dee.post("/questionnaires", draft), dee.put("/questionnaires/1", draft)] {
        expect reply.status() == 400 and reply.text_at("field") == "questions[0].required"
      }
    }

    expect dee.get("/questionnaires").int_at("items.size") == 1
    expect not dee.get("/questionnaires/1").json_at("design.questions.0").contains("required")
  })
}

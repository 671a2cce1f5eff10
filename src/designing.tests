import keys
import server/scenarios
import ./access { Role }
import ./scenes { add_user, with_server }
import ./time_use { survey, survey_with }

with scenarios
with Keys, KeyChecks = scenes.server_keys()

test "a designer saves a draft, and another replaces it" {
  with_server(() => {
    (dee, dan) = (add_user("dee", :designer), add_user("dan", :designer))
    expect dee.post("/questionnaires", survey).body == `{"id":1,"title":"Time use","is_open":false}`
    expect dee.get("/questionnaires/1").json_at("design")
      == json.encode(json.decode<Design>(survey))

    expect dan.put("/questionnaires/1", survey_with("Time use", "Yesterday")).status() == 200
    expect dee.get("/questionnaires/1").text_at("design.title") == "Yesterday"
    expect dee.get("/questionnaires").text_at("items.0.title") == "Yesterday"
    expect dee.put("/questionnaires/2", survey).status() == 404
  })
}

test "a design with a bad key isn't saved, and the reply says where it is" {
  with_server(() => {
    dee = add_user("dee", :designer)
    bad = survey_with(`"next": "hours"`, `"next": "ours"`)
    refusal = dee.post("/questionnaires", bad)
    expect refusal.status() == 400 and refusal.text_at("field") == "questions[1].next"
    expect dee.get("/questionnaires").int_at("items.size") == 0

    _ = dee.post("/questionnaires", survey)
    expect dee.put("/questionnaires/1", bad).status() == 400
    expect dee.get("/questionnaires/1").text_at("design.questions.1.next") == "hours"
  })
}

test "only designers see or change a draft" {
  with_server(() => {
    _ = add_user("dee", :designer).post("/questionnaires", survey)
    for role in [Role.interviewer, Role.analyst, Role.admin] {
      other = add_user(role.name + "2", role)
      expect other.get("/questionnaires").int_at("items.size") == 0
      expect other.get("/questionnaires/1").status() == 404
      expect other.post("/questionnaires", survey).status() == 403
      expect other.put("/questionnaires/1", survey).status() == 403
    }
  })
}

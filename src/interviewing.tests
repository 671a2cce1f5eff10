import keys
import tasks
import server/scenarios
import ./scenes { add_user, open_survey, start_interview, with_server }
import ./time_use { survey }

with scenarios
with Keys, KeyChecks = scenes.server_keys()

test "an interview starts at the first question of an open questionnaire" {
  with_server(() => {
    (dee, ivy) = (add_user("dee", :designer), add_user("ivy", :interviewer))
    _ = dee.post("/questionnaires", survey)
    expect start_interview(ivy, 1, "R1").status() == 404
    _ = dee.post("/questionnaires/1/open", "")
    expect start_interview(dee, 1, "R1").status() == 403

    started = start_interview(ivy, 1, "R1")
    expect started.status() == 201 and started.text_at("next.text") == "Did you work yesterday?"
    expect started.json_at("next.choices")
      == `[{"key":"yes","label":"Yes"},{"key":"no","label":"No"}]`
    expect ivy.get("/interviews/1").body == started.body
  })
}

test "an interviewer finds their own interviews, and nobody else's" {
  with_server(() => {
    (ivy, ian) = (add_user("ivy", :interviewer), add_user("ian", :interviewer))
    dee = add_user("dee", :designer)
    (first, second) = (open_survey(dee, survey), open_survey(dee, survey))
    for (id, respondent) in [(first, "R1"), (second, "R1"), (second, "R2")] {
      expect start_interview(ivy, id, respondent).status() == 201
    }

    expect ivy.get("/interviews").int_at("items.size") == 3
    found = ivy.get("/interviews?questionnaire_id={second}&respondent=R1")
    expect found.int_at("items.size") == 1 and found.int_at("items.0.id") == 2
    expect ian.get("/interviews").int_at("items.size") == 0
    expect ian.get("/interviews/1").status() == 404
  })
}

test "when two interviewers start on one respondent at once, only one does" {
  with_server(() => {
    id = open_survey(add_user("dee", :designer), survey)
    interviewers = [add_user("ivy", :interviewer), add_user("ian", :interviewer)]
    statuses = simulate(
      only: [],
      () => tasks.map_index(2, i => start_interview(interviewers[i], id, "R1").status()),
    )
    expect statuses.sorted() == [201, 409]
  })
}

import keys
import server/scenarios { Reply, TestClient, anonymous }
import ./scenes { add_user, open_survey, start_interview, with_server }
import ./time_use { survey }

with scenarios
with Keys, KeyChecks = scenes.server_keys()

// Returns the interviewer of R and S.
fn two_interviews() -> TestClient {
  ivy = add_user("ivy", :interviewer)
  id = open_survey(add_user("dee", :designer), survey)
  for respondent in ["R", "S"] { _ = start_interview(ivy, id, respondent) }
  ivy
}

fn refuses(reply: Reply, name: Str) -> Bool {
  reply.status() == 400 and reply.text_at("field") == name
}

test "a search with an empty or misspelled filter lists nobody" {
  with_server(() => {
    ivy = two_interviews()
    for (query, name) in [
      ("respondent=", "respondent"),
      ("respondent", "respondent"),
      ("questionnaire_id=", "questionnaire_id"),
      ("respondnt=R", "respondnt"),
      ("respondent=R&limt=1", "limt"),
    ] {
      expect refuses(ivy.get("/interviews?{query}"), name)
    }

    found = ivy.get("/interviews?respondent=R&limit=1&after=")
    expect found.int_at("items.size") == 1 and found.text_at("items.0.respondent") == "R"
  })
}

test "counts have no filter and an answer has no dry run, but a health check takes anything" {
  with_server(() => {
    (ivy, ana) = (two_interviews(), add_user("ana", :analyst))
    expect refuses(ana.get("/questionnaires/1/counts?finished=true"), "finished")
    expect refuses(
      ivy.put("/interviews/1/answers/worked?dry_run=true", `{"choice":"no"}`),
      "dry_run",
    )
    expect ivy.get("/interviews/1").int_at("answers.size") == 0
    expect anonymous().get("/healthz?x=1").status() == 200
  })
}

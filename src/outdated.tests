// What happens to an answer when one that its question quotes is corrected.
import keys
import server/scenarios { TestClient }
import server/test_db
import ./scenes { add_user, answer, answer_all, open_survey, start_interview, with_server }
import ./time_use { quoting_survey }

with scenarios
with Keys, KeyChecks = scenes.server_keys()

// The scene gets the interviewer of one finished interview, and an analyst.
fn with_finished_interview(scene: fn(TestClient, TestClient)) {
  with_server(() => {
    ivy = add_user("ivy", :interviewer)
    _ = start_interview(ivy, open_survey(add_user("dee", :designer), quoting_survey), "R1")
    answer_all(ivy, 1, "worked=yes place=home hours=short usual=yes liked")
    scene(ivy, add_user("ana", :analyst))
  })
}

test "the hours at home aren't counted as hours at the office" {
  with_finished_interview((ivy, ana) => {
    corrected = answer(ivy, 1, "place=office")
    expect ana.get("/questionnaires/1/counts").int_at("questions.2.choices.short") == 0
    expect corrected.text_at("next.text") == "How long at the office?"
  })
}

test "an answer is saved with the responses that its question quotes" {
  with_finished_interview((ivy, _) => {
    answer_all(ivy, 1, "hours usual=no")
    expect test_db.rows("select question, given_for from answer order by question") == [
      ["hours", `{"place": "home"}`],
      ["liked", `{"place": "home"}`],
      ["place", `{}`],
      ["usual", `{"hours": null}`],
      ["worked", `{}`],
    ]
  })
}

import keys
import server/access_test { Customer }
import server/db
import server/scenarios
import server/test_db
import ./scenes { add_user, answer_all, open_survey, start_interview, with_server }
import ./time_use { survey }

with scenarios
with Keys, KeyChecks = scenes.server_keys()

fn with_open_survey(scene: fn()) {
  with_server(() => {
    // The test tells whose an id is by its value, so an interview mustn't share one with an
    // account.
    with db.Pool = db.new_pool(), db.Db = test_db.of_scene() {
      db.transaction(tx => tx.execute("select setval('interview_id_seq', 1000)"))
    }

    _ = open_survey(add_user("dee", :designer), survey)
    scene()
  })
}

fn set_up_interviewer(name: Str) -> Customer {
  interviewer = add_user(name, :interviewer)
  for number in 1..=2 {
    id = start_interview(interviewer, 1, "{name} {number}").int_at("id")
    answer_all(interviewer, id, "worked")
    _ = interviewer.put("/interviews/{id}/answers/worked", `{"choice":"yes","refused":false}`)
  }

  _ = interviewer.get("/interviews?after={interviewer.get("/interviews?limit=1").text_at("next")}")
  Customer { people: [interviewer] }
}

// This finds each route by itself, including any that are added later.
test "no route lets one interviewer see or change another's interviews" {
  set_time_limit(5m)
  access_test.run(with_open_survey, set_up_interviewer, [
    :shared_input("POST /interviews", "questionnaire_id"),
    // These are for the other roles, whose data is shared. Their own scenes test who may call them.
    :untested("/questionnaires/*"),
    :untested("/accounts/*"),
  ])
}

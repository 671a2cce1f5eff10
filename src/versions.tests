import keys
import tasks
import server/scenarios { Reply, kill }
import ./scenes { add_user, with_server }
import ./time_use { consent_survey, survey, survey_with }

with scenarios
with Keys, KeyChecks = scenes.server_keys()

fn is_conflict(reply: Reply, code: Str) -> Bool {
  reply.status() == 409 and reply.text_at("code") == code
}

test "a designer can't open or replace a draft that has changed since they saw it" {
  with_server(() => {
    (dee, dan) = (add_user("dee", :designer), add_user("dan", :designer))
    path = "/questionnaires/1"
    first = dee.post("/questionnaires", consent_survey).text_at("version")
    expect dee.get(path).text_at("version") == first
    expect dee.get("{path}/check").text_at("version") == first

    optional = consent_survey.replace(`"next": "worked", "required": true`, `"next": "worked"`)
    second = dan.put("{path}?version={first}", optional).text_at("version")
    expect second != first
    replaced = dee.get(path)
    expect replaced.json_at("is_open") == "false" and replaced.text_at("version") == second

    expect is_conflict(dee.post("{path}/open?version={first}", ""), "draft_changed")
    expect is_conflict(dee.put("{path}?version={first}", consent_survey), "draft_changed")
    for (query, name) in [("version=", "version"), ("verison={second}", "verison")] {
      for refusal in [dee.post("{path}/open?{query}", ""), dee.put("{path}?{query}", survey)] {
        expect refusal.status() == 400 and refusal.text_at("field") == name
      }
    }

    expect dee.get(path).body == replaced.body

    kill()
    scenarios.start([])
    for _ in 0..2 {
      expect dee.post("{path}/open?version={second}", "").json_at("is_open") == "true"
      expect dee.get(path).text_at("version") == second
    }

    expect is_conflict(dee.post("{path}/open?version={first}", ""), "draft_changed")
    expect is_conflict(dee.put("{path}?version={first}", consent_survey), "already_open")
  })
}

test "when two designers replace one version at once, only one does" {
  with_server(() => {
    designers = [add_user("dee", :designer), add_user("dan", :designer)]
    seen = designers[0].post("/questionnaires", survey).text_at("version")
    titles = ["Dee's", "Dan's"]
    replies = simulate(
      only: [],
      () => tasks.map_index(
        2,
        i => designers[i].put(
          "/questionnaires/1?version={seen}",
          survey_with("Time use", titles[i]),
        ),
      ),
    )
    winner = replies.find_where(reply => reply.status() == 200) else panic("one succeeds")
    expect is_conflict(replies[1 - winner], "draft_changed")
    saved = designers[0].get("/questionnaires/1")
    expect saved.text_at("design.title") == titles[winner]
    expect saved.text_at("version") == replies[winner].text_at("version")
  })
}

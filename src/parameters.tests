import keys
import server/scenarios { TestClient, anonymous }
import ./access { Role }
import ./sample_surveys { survey }
import ./scenes { add_user, open_survey, refuses, saved_rows, start_interview, with_server }

with scenarios
with Keys, KeyChecks = scenes.server_keys()

// Returns the interviewer of R and S.
fn two_interviews() -> TestClient {
  ivy = add_user("ivy", :interviewer)
  id = open_survey(add_user("dee", :designer), survey)
  for respondent in ["R", "S"] { _ = start_interview(ivy, id, respondent) }
  ivy
}

test "a search with an empty or misspelled filter lists nobody" {
  with_server(() => {
    ivy = two_interviews()
    for (query, name) in [
      ("respondent=", "respondent"),
      ("respondent", "respondent"),
      ("questionnaire_id=", "questionnaire_id"),
      ("respondnt=R", "respondnt"),
      ("respondent=R&limt=1", "limt"),
    ] {
      expect refuses(ivy.get("/interviews?{query}"), name)
    }

    found = ivy.get("/interviews?respondent=R&limit=1&after=")
    expect found.int_at("items.size") == 1 and found.text_at("items.0.respondent") == "R"
  })
}

test "counts have no filter and an answer has no dry run, but a health check takes anything" {
  with_server(() => {
    (ivy, ana) = (two_interviews(), add_user("ana", :analyst))
    expect refuses(ana.get("/questionnaires/1/counts?finished=true"), "finished")
    expect refuses(
      ivy.put("/interviews/1/answers/worked?dry_run=true", `{"choice":"no"}`),
      "dry_run",
    )
    expect ivy.get("/interviews/1").int_at("answers.size") == 0
    expect anonymous().get("/healthz?x=1").status() == 200
  })
}

test "a parameter that a route takes still works, however it's escaped, and for HEAD too" {
  with_server(() => {
    ivy = two_interviews()
    found = ivy.get("/interviews?&%72espondent=S&questionnaire%5Fid=1&")
    expect found.int_at("items.size") == 1 and found.text_at("items.0.respondent") == "S"
    expect ivy.get("/interviews?").int_at("items.size") == 2
    expect ivy.get("/questionnaires?limit=1&after=").int_at("items.size") == 1
    expect ivy.call("HEAD", "/interviews?respondent=R", "").status() == 200
    expect ivy.call("HEAD", "/interviews?respondnt=R", "").status() == 400
    expect ivy.get("/interviews?=R").status() == 400
  })
}

test "a parameter that's sent twice is refused, and the first unknown one is named before an id" {
  with_server(() => {
    (ivy, dan) = (two_interviews(), add_user("dan", :designer))
    expect refuses(ivy.get("/interviews?respondent=R&respondent=S"), "respondent")
    expect refuses(dan.post("/questionnaires/1/open?version=a&version=b", ""), "version")
    expect refuses(ivy.get("/interviews/999?b=1&a=1"), "b")
  })
}

test "a caller who may not use a route is told that first" {
  with_server(() => {
    expect anonymous().get("/interviews?x=1").status() == 401
    expect add_user("ana", :analyst).get("/interviews?x=1").status() == 403
  })
}

// Each name that some route takes, and some that none does, as it's sent and as it's meant.
const names: [(Str, Str)] = [
  ("after", "after"),
  ("limit", "limit"),
  ("questionnaire_id", "questionnaire_id"),
  ("respondent", "respondent"),
  ("version", "version"),
  ("%72espondent", "respondent"),
  ("Respondent", "Respondent"),
  ("respondent%5B%5D", "respondent[]"),
  ("+limit", " limit"),
  ("id", "id"),
  ("choice", "choice"),
  ("%C3%A9", "é"),
]

table good_body(pattern: Str) -> Str {
  "/accounts"                                => `{"name":"ann","role":"analyst"}`
  "/questionnaires" or "/questionnaires/:id" => survey
  "/interviews"                              => `{"questionnaire_id":1,"respondent":"T"}`
  else                                       => ""
}

// %FF isn't text, so a route that doesn't refuse it has ignored it. This finds each route by
// itself, including any that are added later.
test "no route ignores a query parameter" {
  with_server(() => {
    _ = two_interviews()
    _ = add_user("dan", :designer).post("/questionnaires", survey)
    users = Role.all.map(role => add_user(role.name, role))
    before = saved_rows()
    for (method, pattern) in scenarios.served_routes() {
      if pattern == "/healthz" { continue }
      path = scenarios.fill_in_path(pattern, ["2"])[0]
      body = if method == "GET" { "" } else { good_body(pattern) }
      for (sent, meant) in names {
        replies = users.map(user => user.call(method, "{path}?{sent}=%FF", body))
        expect replies.any(reply => reply.status() != 403)
        expect replies.all(reply => reply.status() == 403 or refuses(reply, meant))
      }
    }

    expect saved_rows() == before
  })
}

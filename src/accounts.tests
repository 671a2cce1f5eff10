import keys
import tasks
import server/scenarios { Reply, TestClient, anonymous, wait }
import ./design { Design }
import ./sample_surveys { yes_or_no }
import ./scenes { add_user, admin, answer, open_survey, start_interview, with_server, with_token }

with scenarios
with Keys, keys.KeyChecks = scenes.server_keys()

test "an admin adds an account with a known role" {
  with_server(() => {
    expect admin().post("/accounts", `{"name":"ann","role":"designer"}`).status() == 201
    expect admin().post("/accounts", `{"name":"ann","role":"owner"}`).status() == 400
    expect anonymous().post("/accounts", `{"name":"ann","role":"admin"}`).status() == 401
  })
}

test "an account's name can't be blank" {
  with_server(() => {
    for name in [" ", "\n", "\u{200b}"] {
      body = json.object().text("name", name).text("role", "analyst").finish()
      refusal = admin().post("/accounts", body)
      expect refusal.status() == 400 and refusal.text_at("field") == "name"
    }

    expect admin().post("/accounts", `{"name":"Field team 2","role":"analyst"}`).status() == 201
  })
}

test "only an admin hands out tokens, and a new token ends the last one" {
  with_server(() => {
    ann = add_user("ann", :designer)
    expect ann.post("/accounts/2/token", "").status() == 403
    expect admin().post("/accounts/2/token", "").status() == 201
    expect ann.post("/accounts/2/token", "").status() == 401
    expect admin().post("/accounts/3/token", "").status() == 404
  })
}

test "an admin can't answer for an interviewer, but can issue them a token and finish with that" {
  with_server(() => {
    ivy = add_user("ivy", :interviewer)
    design = Design { title: "Two", questions: [yes_or_no("a", "b"), yes_or_no("b", "end")] }
    _ = start_interview(ivy, open_survey(add_user("dee", :designer), json.encode(design)), "R1")
    expect answer(ivy, 1, "a=yes").status() == 200
    expect ivy.get("/interviews").text_at("items.0.next_question") == "b"
    expect answer(admin(), 1, "b=yes").status() == 403

    renewed = with_token("ivy", admin().post("/accounts/2/token", "").text_at("token"))
    expect answer(ivy, 1, "b=yes").status() == 401
    expect answer(renewed, 1, "b=yes").json_at("is_finished") == "true"
    expect renewed.get("/interviews").json_at("items")
      == `[{"id":1,"questionnaire_id":1,"respondent":"R1"}]`
  })
}

// Issues a token for the account while the call's body is still arriving. Returns the call's reply,
// and a client with the new token.
fn end_token_during(user: TestClient, account: Int, method: Str, path: Str) -> (Reply, TestClient) {
  tasks.all(
    () => user.with_slow_body(1s).call(method, path, `{        }`),
    () => {
      wait(200ms)
      with_token(user.name, admin().post("/accounts/{account}/token", "").text_at("token"))
    },
  )
}

test "an ended token can't take its account back by a request that it had already begun" {
  with_server(() => {
    (retaken, owner) = end_token_during(add_user("ada", :admin), 2, "POST", "/accounts/2/token")
    expect retaken.status() == 401
    expect owner.get("/questionnaires").status() == 200
  })
}

// This finds each route by itself, including any that are added later.
test "no route serves a token that ended while its request was arriving" {
  role = each(Role.all)
  with_server(() => {
    var user = add_user("ann", role)
    for (method, pattern) in scenarios.served_routes() {
      if pattern == "/healthz" { continue }
      path = scenarios.fill_in_path(pattern, ["9"])[0]

      // The wrong role is refused before the body is read.
      refusal = if user.call(method, path, `{}`).status() == 403 { 403 } else { 401 }
      (reply, renewed) = end_token_during(user, 2, method, path)
      expect reply.status() == refusal
      user = renewed
    }
  })
}

test "the account whose token is ADMIN_TOKEN can't be issued a second one" {
  with_server(() => {
    refusal = admin().post("/accounts/1/token", "")
    expect refusal.status() == 409 and refusal.text_at("code") == "token_is_a_setting"
  })
}

test "whichever tokens are issued, just each account's latest one works" {
  issued_to = [each(1..=3), each(1..=3)]
  with_server(() => {
    var holders: List<(Int, TestClient)> = [
      (1, admin()),
      (2, add_user("ada", :admin)),
      (3, add_user("ivy", :interviewer)),
    ]
    for account in issued_to {
      reply = admin().post("/accounts/{account}/token", "")
      if reply.status() == 201 {
        holders.push((account, with_token("new", reply.text_at("token"))))
      }
    }

    for at, (account, holder) in holders {
      is_latest = holders[at + 1..].all(later => later.0 != account)
      expect holder.get("/questionnaires").status() == if is_latest { 200 } else { 401 }
    }
  })
}

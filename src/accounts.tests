import keys
import tasks
import server/scenarios { anonymous, wait }
import ./scenes { add_user, admin, with_server, with_token }

with scenarios
with Keys, keys.KeyChecks = scenes.server_keys()

test "an admin adds an account with a known role" {
  with_server(() => {
    expect admin().post("/accounts", `{"name":"ann","role":"designer"}`).status() == 201
    expect admin().post("/accounts", `{"name":"ann","role":"owner"}`).status() == 400
    expect anonymous().post("/accounts", `{"name":"ann","role":"admin"}`).status() == 401
  })
}

test "only an admin hands out tokens, and a new token ends the last one" {
  with_server(() => {
    ann = add_user("ann", :designer)
    expect ann.post("/accounts/2/token", "").status() == 403
    expect admin().post("/accounts/2/token", "").status() == 201
    expect ann.post("/accounts/2/token", "").status() == 401
    expect admin().post("/accounts/3/token", "").status() == 404
  })
}

test "an ended token can't take its account back by a request that it had already begun" {
  with_server(() => {
    thief = add_user("ada", :admin).with_slow_body(1s)
    (retaken, issued) = tasks.all(
      () => thief.post("/accounts/2/token", `{        }`),
      () => {
        wait(200ms)
        admin().post("/accounts/2/token", "")
      },
    )
    expect retaken.status() == 401
    expect with_token("ada", issued.text_at("token")).get("/questionnaires").status() == 200
  })
}

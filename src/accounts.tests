import keys
import server/scenarios { anonymous }
import ./scenes { add_user, admin, with_server }

with scenarios
with Keys, keys.KeyChecks = scenes.server_keys()

test "an admin adds an account with a known role" {
  with_server(() => {
    expect admin().post("/accounts", `{"name":"ann","role":"designer"}`).status() == 201
    expect admin().post("/accounts", `{"name":"ann","role":"owner"}`).status() == 400
    expect anonymous().post("/accounts", `{"name":"ann","role":"admin"}`).status() == 401
  })
}

test "only an admin hands out tokens, and a new token ends the last one" {
  with_server(() => {
    ann = add_user("ann", :designer)
    expect ann.post("/accounts/2/token", "").status() == 403
    expect admin().post("/accounts/2/token", "").status() == 201
    expect ann.post("/accounts/2/token", "").status() == 401
    expect admin().post("/accounts/3/token", "").status() == 404
  })
}

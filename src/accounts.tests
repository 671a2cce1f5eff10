import keys
import server/scenarios { anonymous }
import ./scenes { admin, with_server }

with scenarios
with Keys, keys.KeyChecks = scenes.server_keys()

test "an admin adds an account with a known role" {
  with_server(() => {
    expect admin().post("/accounts", `{"name":"ann","role":"designer"}`).status() == 201
    expect admin().post("/accounts", `{"name":"ann","role":"owner"}`).status() == 400
    expect anonymous().post("/accounts", `{"name":"ann","role":"admin"}`).status() == 401
  })
}

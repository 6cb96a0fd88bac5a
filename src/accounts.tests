import keys
import server/scenarios { anonymous }
import ./scenes { board, with_server }

with scenarios
with Keys, keys.KeyChecks = scenes.fake_keys()

test "the board adds an account" {
  with_server(() => {
    north = `{"name":"North","role":"center"}`
    expect anonymous().post("/accounts", north).status() == 401
    expect board().post("/accounts", north).int_at("id") == 2
    expect board().post("/accounts", `{"name":"North","role":"king"}`).status() == 400
  })
}

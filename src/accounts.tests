import keys
import tasks
import server/scenarios { anonymous }
import ./scenes { signed_in, board, with_server, with_token }

with scenarios
with Keys, keys.KeyChecks = scenes.fake_keys()

test "the board adds an account" {
  with_server(() => {
    north = `{"name":"North","role":"center"}`
    expect anonymous().post("/accounts", north).status() == 401
    expect board().post("/accounts", north).int_at("id") == 2
    expect board().post("/accounts", `{"name":"North","role":"king"}`).status() == 400
  })
}

test "only the board manages accounts" {
  with_server(() => {
    for client in [signed_in("north", :center), signed_in("eve", :examiner)] {
      expect client.get("/accounts").status() == 403
      expect client.post("/accounts", `{"name":"Me","role":"board"}`).status() == 403
      expect client.post("/accounts/1/token", "").status() == 403
    }

    expect signed_in("bo", :board).get("/accounts").int_at("items.size") == 4
  })
}

test "a new token ends the last one" {
  with_server(() => {
    bo = signed_in("bo", :board)
    expect board().post("/accounts/2/token", "").status() == 201
    expect bo.get("/accounts").status() == 401
    expect board().post("/accounts/9/token", "").status() == 404
  })
}

test "a stolen token can't renew itself by a request that outlasts it" {
  with_server(() => {
    thief = signed_in("bo", :board).with_slow_body(2s)
    replies = tasks.map_index(2, i => {
      if i == 0 { return thief.post("/accounts/2/token", "\{}") }
      _ = tasks.sleep(1s)
      board().post("/accounts/2/token", "")
    })

    expect replies.map(reply => reply.status()) == [401, 201]
    expect with_token("bo", replies[1].text_at("token")).get("/accounts").status() == 200
  })
}

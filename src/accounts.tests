import keys
import sql
import tasks
import server/scenarios { anonymous, fill_in_path }
import server/test_db
import ./scenes {
  board, expect_refusal, send_booklet, send_layout, send_ruling, send_sheets, signed_in,
  sit_chemistry, with_server, with_token,
}

with scenarios
with Keys, keys.KeyChecks = scenes.fake_keys()

test "the board adds an account" {
  with_server(() => {
    north = `{"name":"North","role":"center"}`
    expect anonymous().post("/accounts", north).status() == 401
    expect board().post("/accounts", north).int_at("id") == 2
    expect board().post("/accounts", `{"name":"North","role":"king"}`).status() == 400
  })
}

test "only the board manages accounts" {
  with_server(() => {
    for client in [signed_in("north", :center), signed_in("eve", :examiner)] {
      expect client.get("/accounts").status() == 403
      expect client.post("/accounts", `{"name":"Me","role":"board"}`).status() == 403
      expect client.post("/accounts/1/token", "").status() == 403
    }

    expect signed_in("bo", :board).get("/accounts").int_at("items.size") == 4
  })
}

test "a new token ends the last one" {
  with_server(() => {
    bo = signed_in("bo", :board)
    expect board().post("/accounts/2/token", "").status() == 201
    expect bo.get("/accounts").status() == 401
    expect board().post("/accounts/9/token", "").status() == 404
  })
}

test "a stolen token can't renew itself by a request that outlasts it" {
  with_server(() => {
    thief = signed_in("bo", :board).with_slow_body(2s)
    replies = tasks.map_index(2, i => {
      if i == 0 { return thief.post("/accounts/2/token", "\{}") }
      _ = tasks.sleep(1s)
      board().post("/accounts/2/token", "")
    })

    expect replies.map(reply => reply.status()) == [401, 201]
    expect with_token("bo", replies[1].text_at("token")).get("/accounts").status() == 200
  })
}

// This finds each route by itself, so it covers those that are added later.
test "no route serves a token that was replaced while the request was arriving" {
  set_time_limit(120s)
  with_server(() => {
    _ = sit_chemistry()
    for (method, pattern) in scenarios.served_routes() {
      if pattern == "/healthz" { continue }
      is_upload = method == "POST" and pattern.ends_with("/sheets")
      client = signed_in("bo", if is_upload { :center } else { :board }).with_slow_body(2s)
      account = board().get("/accounts").int_at("items.size")
      statuses = tasks.map_index(2, i => {
        if i == 0 {
          return client.call(method, fill_in_path(pattern, ["1"])[0], "\{}").status()
        }

        _ = tasks.sleep(1s)
        board().post("/accounts/{account}/token", "").status()
      })

      expect (method, pattern, statuses) == (method, pattern, [401, 201])
    }
  })
}

test "a write isn't saved if its token is replaced while it waits for the exam" {
  set_time_limit(120s)
  with_server(() => {
    (north, bo) = (sit_chemistry(), signed_in("bo", :board))
    before = test_db.read_rows().filter(row => row.table != "account")
    write = each(0..6)
    statuses = tasks.map_index(2, i => {
      if i == 0 {
        return scenes.while_holding("select from exam where id = 1 for update", () => {
          _ = tasks.sleep(2s)
          board().post("/accounts/{if write < 2 { 2 } else { 3 }}/token", "").status()
        })
      }

      _ = tasks.sleep(1s)
      match write {
        0 => send_sheets(north, ["ANN X ----"]).status()
        1 => north.delete("/exams/1/sheets/ANN").status()
        2 => send_booklet("W", [(1, "ABCD")], bo).status()
        3 => send_ruling(4, "withdraw", client: bo).status()
        4 => send_layout("correction", "Z", [(2, "ABCD"), (1, "ABCD")], bo).status()
        else => bo.post("/exams/1/issue", "").status()
      }
    })

    expect statuses == [201, 401]
    expect test_db.read_rows().filter(row => row.table != "account") == before
  })
}

// Each table holds the write up at a different point, if it needs that table at all.
test "wherever a center's write has got to, its token is replaced at once, and it then saves nothing" {
  set_time_limit(120s)
  with_server(() => {
    north = sit_chemistry()
    locks: sql.Statement = match each(0..5) {
      0 => "select from exam for update"
      1 => "select from question for update"
      2 => "select from boundary for update"
      3 => "select from booklet for update"
      else => "select from sheet for update"
    }

    (write, grades_before) = (each(0..3), scenes.stored_grades())
    endings = tasks.map_index(2, i => {
      if i == 0 {
        return scenes.while_holding(locks, () => {
          _ = tasks.sleep(2s)
          (board().with_timeout(5s).post("/accounts/2/token", "").status(), Clock.monotonic())
        })
      }

      _ = tasks.sleep(1s)
      reply = match write {
        0 => send_sheets(north, ["GUS X ABCD"])
        1 => send_sheets(north, ["ANN Y ----"])
        else => north.delete("/exams/1/sheets/ANN")
      }

      (reply.status(), Clock.monotonic())
    })

    ((replacement, replaced_at), (status, written_at)) = (endings[0], endings[1])
    expect replacement == 201
    if written_at < replaced_at {
      expect status == if write < 2 { 200 } else { 204 }
    } else {
      expect status == 401 and scenes.stored_grades() == grades_before
    }
  })
}

test "asking for a new token for the admin's account doesn't seem to end ADMIN_TOKEN" {
  with_server(() => {
    expect_refusal(board().post("/accounts/1/token", ""), "admin_token")
  })
}

test "when the board and a thief both replace a token at once, the board's new one works" {
  set_time_limit(120s)
  with_server(() => {
    clients = [signed_in("bo", :board), board()]
    replies = simulate(only: [], () => {
      tasks.map_index(2, i => clients[i].post("/accounts/2/token", ""))
    })

    expect replies[0].status() is 201 | 401
    expect with_token("bo", replies[1].text_at("token")).get("/accounts").status() == 200
  })
}

test "a write waits for a replacement of its token that's about to commit, and is refused" {
  with_server(() => {
    thief = signed_in("bo", :board)
    statuses = tasks.map_index(2, i => {
      if i == 0 {
        _ = tasks.sleep(1s)
        return some(thief.post("/accounts/2/token", "").status())
      }

      _ = scenes.while_holding(
        "update account set token_hash = 'new' where id = 2",
        () => tasks.sleep(2s),
      )
      none
    })

    expect statuses[0] == some(401)
  })
}

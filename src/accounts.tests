import keys
import sql
import tasks
import server/scenarios { Reply, TestClient, anonymous, fill_in_path }
import server/test_db
import ./overlaps { ExamWrite, sent_behind, while_arriving, while_held_up }
import ./scenes {
  board, expect_refusal, send_sheets, signed_in, sit_chemistry, with_server, with_token,
}

with scenarios
with Keys, keys.KeyChecks = scenes.fake_keys()

fn new_token(account: Int, client: TestClient = board()) -> Reply {
  client.post("/accounts/{account}/token", "")
}

test "the board adds an account" {
  with_server(() => {
    north = `{"name":"North","role":"center"}`
    expect anonymous().post("/accounts", north).status() == 401
    expect board().post("/accounts", north).int_at("id") == 2
    expect board().post("/accounts", `{"name":"North","role":"king"}`).status() == 400
  })
}

test "only the board manages accounts" {
  with_server(() => {
    for client in [signed_in("north", :center), signed_in("eve", :examiner)] {
      expect client.get("/accounts").status() == 403
      expect client.post("/accounts", `{"name":"Me","role":"board"}`).status() == 403
      expect new_token(1, client).status() == 403
    }

    expect signed_in("bo", :board).get("/accounts").int_at("items.size") == 4
  })
}

test "a new token ends the last one" {
  with_server(() => {
    bo = signed_in("bo", :board)
    expect new_token(2).status() == 201
    expect bo.get("/accounts").status() == 401
    expect new_token(9).status() == 404
  })
}

test "a stolen token can't renew itself by a request that outlasts it" {
  with_server(() => {
    (stolen, replaced) = while_arriving(
      signed_in("bo", :board),
      thief => thief.post("/accounts/2/token", "\{}"),
      () => new_token(2),
    )

    expect (stolen.status(), replaced.status()) == (401, 201)
    expect with_token("bo", replaced.text_at("token")).get("/accounts").status() == 200
  })
}

// This finds each route by itself, so it covers those that are added later.
test "no route serves a token that was replaced while the request was arriving" {
  set_time_limit(120s)
  with_server(() => {
    _ = sit_chemistry()
    for (method, pattern) in scenarios.served_routes() {
      if pattern == "/healthz" { continue }
      is_upload = method == "POST" and pattern.ends_with("/sheets")
      client = signed_in("bo", if is_upload { :center } else { :board })
      account = board().get("/accounts").int_at("items.size")
      statuses = while_arriving(
        client,
        slow => slow.call(method, fill_in_path(pattern, ["1"])[0], "\{}").status(),
        () => new_token(account).status(),
      )

      expect (method, pattern, statuses) == (method, pattern, (401, 201))
    }
  })
}

test "a write isn't saved if its token is replaced while it waits for the exam" {
  set_time_limit(120s)
  with_server(() => {
    (north, bo) = (sit_chemistry(), signed_in("bo", :board))
    before = test_db.read_rows().filter(row => row.table != "account")
    write = each(ExamWrite.all)
    (client, account) = if write.is_by_center { (north, 2) } else { (bo, 3) }
    (written, replaced) = while_held_up(
      "select from exam where id = 1 for update",
      () => write.send(client),
      () => new_token(account),
    )

    expect (written.status(), replaced.status()) == (401, 201)
    expect test_db.read_rows().filter(row => row.table != "account") == before
  })
}

type SheetWrite = new_sheet | replaced_sheet | removal

fn status_and_time(reply: Reply) -> (Int, MonotonicTime) { (reply.status(), Clock.monotonic()) }

// Each table holds the write up at a different point, if it needs that table at all.
test "wherever a center's write has got to, its token is replaced at once, and it then saves nothing" {
  set_time_limit(120s)
  with_server(() => {
    north = sit_chemistry()
    locks: sql.Statement = each(
      "select from exam for update",
      "select from question for update",
      "select from boundary for update",
      "select from booklet for update",
      "select from sheet for update",
    )

    (write, grades_before) = (each(SheetWrite.all), scenes.stored_grades())
    ((status, written_at), (replacement, replaced_at)) = while_held_up(
      locks,
      () => status_and_time(match write {
        :new_sheet => send_sheets(north, ["GUS X ABCD"])
        :replaced_sheet => send_sheets(north, ["ANN Y ----"])
        :removal => north.delete("/exams/1/sheets/ANN")
      }),
      () => status_and_time(new_token(2, board().with_timeout(5s))),
    )

    expect replacement == 201
    if written_at < replaced_at {
      expect status == if write == :removal { 204 } else { 200 }
    } else {
      expect status == 401 and scenes.stored_grades() == grades_before
    }
  })
}

test "asking for a new token for the admin's account doesn't seem to end ADMIN_TOKEN" {
  with_server(() => { expect_refusal(new_token(1), "admin_token") })
}

test "when the board and a thief both replace a token at once, the board's new one works" {
  set_time_limit(120s)
  with_server(() => {
    clients = [signed_in("bo", :board), board()]
    replies = simulate(only: [], () => { tasks.map_index(2, i => new_token(2, clients[i])) })

    expect replies[0].status() is 201 | 401
    expect with_token("bo", replies[1].text_at("token")).get("/accounts").status() == 200
  })
}

test "a write waits for a replacement of its token that's about to commit, and is refused" {
  with_server(() => {
    thief = signed_in("bo", :board)
    replacement: sql.Statement = "update account set token_hash = 'new' where id = 2"
    expect sent_behind(replacement, () => new_token(2, thief)).status() == 401
  })
}

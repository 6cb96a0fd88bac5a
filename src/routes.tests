import keys
import sql
import tasks
import server/scenarios
import server/test_db
import ./overlaps { ExamWrite, while_held_up }
import ./scenes {
  board, chemistry, layout_json, send_booklet, send_layout, send_sheets, sit_chemistry, with_server,
}

with scenarios
with Keys, keys.KeyChecks = scenes.fake_keys()

// ## Crowds

// Requests that are held up mustn't hold up the others, as they would by taking every connection to
// the database. This is more than the server has.
const crowd_size = 20

// Sends a crowd of requests that wait for `locks`, and calls `meanwhile` before those are released.
// Returns the crowd's statuses.
fn crowd(
  locks: sql.Statement,
  send: concurrent fn(Int) -> scenarios.Reply,
  meanwhile: fn(),
) -> List<Int> {
  while_held_up(locks, () => tasks.map_index(crowd_size, i => send(i).status()), meanwhile).0
}

test "uploads that wait for a ruling don't stop work on another exam" {
  set_time_limit(120s)
  with_server(() => {
    north = sit_chemistry()
    expect board().post("/exams", chemistry).int_at("id") == 2
    statuses = crowd(
      "select from exam where id = 1 for update",
      i => send_sheets(north, ["C{i} X ABCD"]),
      () => expect board().get("/exams/2").status() == 200,
    )

    expect statuses == List.filled(crowd_size, 200)
  })
}

test "no crowd of writes to one exam stops a write to another" {
  set_time_limit(120s)
  with_server(() => {
    north = sit_chemistry()
    expect board().post("/exams", chemistry).int_at("id") == 2
    write = each(ExamWrite.all)
    client = if write.is_by_center { north } else { board() }
    statuses = crowd(
      "select from exam where id = 1 for update",
      i => write.send(client, i),
      () => expect board().post("/exams/2/issue", "").status() == 200,
    )

    expect statuses.sorted() == [write.status] + List.filled(crowd_size - 1, write.status_again)
  })
}

test "slow work on many exams at once leaves room for quick requests" {
  set_time_limit(120s)
  with_server(() => {
    for id in 1..=crowd_size {
      expect board().post("/exams", chemistry).status() == 201
      expect send_booklet("W", [(1, "ABCD")], exam_id: id).status() == 201
    }

    report = each("analysis", "booklet-flags", "questions/4/preview?action=withdraw", "layout")
    statuses = crowd(
      "lock table sheet",
      i => match report {
        "layout" => send_layout("preview", "W", [(2, "ABCD")], exam_id: i + 1)
        else => board().get("/exams/{i + 1}/{report}")
      },
      () => {
        writes = crowd(
          "select from exam for update",
          i => send_booklet("X", [(1, "ABCD")], exam_id: i + 1),
          () => expect board().get("/exams/1").status() == 200,
        )

        expect writes == List.filled(crowd_size, 201)
      },
    )

    expect statuses == List.filled(crowd_size, 200)
  })
}

// ## What a write doesn't take

test "a write that's sent as a dry run isn't made" {
  with_server(() => {
    north = scenes.sit_readme_exam()
    before = test_db.read_rows()
    layout = "\{\"questions\":{layout_json([(3, "ABC"), (1, "ABC"), (2, "BCA")])}}"
    sheets = `{"sheets":[{"candidate":"ANN","booklet":"X","answers":"AAA"}]}`
    for refused in [
      board().post("/exams/1/issue?dry_run=true", ""),
      board().post("/exams/1/issue", `{"dry_run": true}`),
      board().post("/exams/1/questions/3/ruling?dry_run=true", `{"action":"accept","option":"A"}`),
      board().post("/exams/1/booklets/X/correction?dry_run=true", layout),
      board().delete("/exams/1/sheets/DI?dry_run=true"),
      north.post("/exams/1/sheets?dry_run=true", sheets),
      board().post("/accounts/2/token?dry_run=true", ""),
    ] {
      expect refused.status() == 400
    }

    expect test_db.read_rows() == before
    previewed = board().get("/exams/1/questions/3/preview?action=accept&option=A&dry_run=true")
    expect previewed.int_at("up") == 2
    expect board().post("/exams/1/booklets/X/preview?dry_run=true", layout).status() == 200

    expect board().post("/exams/1/issue", `{}`).status() == 200
    expect scenes.passing(north) == "CY"
  })
}

// This finds each route by itself, so it covers those that are added later.
test "no write ignores a query or a body" {
  set_time_limit(120s)
  with_server(() => {
    north = sit_chemistry()
    before = test_db.read_rows()
    for (method, pattern) in scenarios.served_routes() {
      if method == "GET" or pattern.ends_with("/preview") { continue }
      client = if pattern.ends_with("/sheets") { copy north } else { board() }
      path = scenarios.fill_in_path(pattern, ["1"])[0]
      for query in ["dry_run=true", "dry_run", "action=withdraw", "=", "&", "?", "%"] {
        refused = client.call(method, "{path}?{query}", `{}`)
        expect (pattern, query, refused.status()) == (pattern, query, 400)
        expect refused.text_at("code") == "unexpected_query"
      }

      for body in [`{"dry_run":true}`, `{"dry_run":null}`, "[]", "null", " ", "dry_run=1", `{}{}`] {
        expect (pattern, body, client.call(method, path, body).status()) == (pattern, body, 400)
      }
    }

    expect test_db.read_rows() == before
  })
}

test "a write that takes no body may be sent an empty object, and any write an empty query" {
  with_server(() => {
    _ = sit_chemistry()
    body = each("", `{}`, " \{ }\n")
    body_type: scenarios.BodyType = each(:json, :form, :text)
    expect board().call("DELETE", "/exams/1/sheets/DI", body, body_type).status() == 204
    expect board().post("/accounts/2/token", body, body_type).status() == 201
    expect board().post("/exams/1/issue?", body, body_type).status() == 200
  })
}

test "a write with a query is refused even if it repeats an idempotency key" {
  with_server(() => {
    _ = sit_chemistry()
    keyed = board().with_header("idempotency-key", "once")
    for (query, status) in [("?dry_run=true", 400), ("", 200), ("?dry_run=true", 400), ("", 200)] {
      expect keyed.post("/exams/1/issue{query}", "").status() == status
    }
  })
}

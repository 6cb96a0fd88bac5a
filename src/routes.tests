// Requests that are held up mustn't hold up the others, as they would by taking every connection to
// the database.
import keys
import sql
import tasks
import server/scenarios
import ./scenes {
  board, booklet_json, physics, send_layout, send_sheets, sit_physics, while_holding, with_server,
}

with scenarios
with Keys, keys.KeyChecks = scenes.fake_keys()

// It's more than the server has connections.
const crowd_size = 20

// Sends a crowd of requests that wait for `locks`, and calls `meanwhile` before those are released.
// Returns the crowd's statuses.
fn crowd(
  locks: sql.Statement,
  send: concurrent fn(Int) -> scenarios.Reply,
  meanwhile: concurrent fn(),
) -> List<Int> {
  statuses = tasks.map_index(crowd_size + 1, i => {
    if i < crowd_size {
      _ = tasks.sleep(1s)
      return some(send(i).status())
    }

    while_holding(locks, () => {
      _ = tasks.sleep(2s)
      meanwhile()
    })

    none
  })

  statuses.filter_map(status => status)
}

test "uploads that wait for a ruling don't stop work on another exam" {
  set_time_limit(120s)
  with_server(() => {
    north = sit_physics()
    expect board().post("/exams", physics).int_at("id") == 2
    statuses = crowd(
      "select from exam where id = 1 for update",
      i => send_sheets(north, ["C{i} X ABCD"]),
      () => expect board().get("/exams/2").status() == 200,
    )

    expect statuses == List.filled(crowd_size, 200)
  })
}

test "no crowd of writes to one exam stops a write to another" {
  set_time_limit(120s)
  with_server(() => {
    north = sit_physics()
    expect board().post("/exams", physics).int_at("id") == 2
    write = each(0..6)
    statuses = crowd(
      "select from exam where id = 1 for update",
      i => match write {
        0 => send_sheets(north, ["C{i} X ABCD"])
        1 => board().post("/exams/1/booklets", booklet_json("B{i}", [(1, "ABCD")]))
        2 => board().post("/exams/1/questions/4/ruling", `{"action":"withdraw"}`)
        3 => north.delete("/exams/{"0".repeat(i)}1/sheets/ANN")  // However its id is spelled.
        4 => send_layout("correction", "Z", "2 ABCD, 1 ABCD")
        else => board().post("/exams/1/issue", "")
      },
      () => expect board().post("/exams/2/issue", "").status() == 200,
    )

    (first, rest) = [(200, 200), (201, 201), (200, 200), (204, 404), (200, 200), (200, 409)][write]
    expect statuses.sorted() == [first] + List.filled(crowd_size - 1, rest)
  })
}

test "slow work on many exams at once leaves room for quick requests" {
  set_time_limit(120s)
  with_server(() => {
    for id in 1..=crowd_size {
      expect board().post("/exams", physics).status() == 201
      expect board().post("/exams/{id}/booklets", booklet_json("W", [(1, "ABCD")])).status() == 201
    }

    report = each("analysis", "booklet-flags", "questions/4/preview?action=withdraw", "layout")
    statuses = crowd(
      "lock table sheet",
      i => match report {
        "layout" => send_layout("preview", "W", "2 ABCD", exam_id: i + 1)
        else => board().get("/exams/{i + 1}/{report}")
      },
      () => {
        writes = crowd(
          "select from exam for update",
          i => board().post("/exams/{i + 1}/booklets", booklet_json("X", [(1, "ABCD")])),
          () => expect board().get("/exams/1").status() == 200,
        )

        expect writes == List.filled(crowd_size, 201)
      },
    )

    expect statuses == List.filled(crowd_size, 200)
  })
}

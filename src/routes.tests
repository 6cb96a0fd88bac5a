// Requests that are held up mustn't hold up the others, as they would by taking every connection to
// the database.
import keys
import sql
import tasks
import server/scenarios { Reply }
import ./scenes { board, physics, send_sheets, sit_physics, while_holding, with_server }

with scenarios
with Keys, keys.KeyChecks = scenes.fake_keys()

// It's more than the server has connections.
const crowd_size = 20

// Sends a crowd of requests that wait for `locks`, and calls `meanwhile` before those are released.
// Returns the crowd's statuses.
fn crowd(
  locks: sql.Statement,
  send: concurrent fn(Int) -> Reply,
  meanwhile: concurrent fn(),
) -> List<Int> {
  statuses = tasks.map_index(crowd_size + 1, i => {
    if i < crowd_size {
      _ = tasks.sleep(1s)
      return some(send(i).status())
    }

    while_holding(locks, () => {
      _ = tasks.sleep(2s)
      meanwhile()
    })

    none
  })

  statuses.filter_map(status => status)
}

test "uploads that wait for a ruling don't stop work on another exam" {
  set_time_limit(120s)
  with_server(() => {
    north = sit_physics()
    expect board().post("/exams", physics).int_at("id") == 2
    statuses = crowd(
      "select from exam where id = 1 for update",
      i => send_sheets(north, ["C{i} X ABCD"]),
      () => expect board().get("/exams/2").status() == 200,
    )

    expect statuses == List.filled(crowd_size, 200)
  })
}

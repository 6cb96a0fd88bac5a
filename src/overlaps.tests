// Helpers for the tests that overlap requests in a set order. Time is simulated, so a second is
// long enough for a request to get as far as it can. src/races.tests tries many orders instead.
import sql
import tasks
import server/db
import server/scenarios { Reply, TestClient }
import ./scenes { connect_directly, send_booklet, send_layout, send_ruling, send_sheets }

// Starts `second` a second after `first`, and returns what each returned.
pub fn staggered<A, B>(first: fn() -> A, second: concurrent fn() -> B) -> (A, B) {
  tasks.all(first, () => {
    _ = tasks.sleep(1s)
    second()
  })
}

// Keeps the locks that the statement takes while `f` runs, as another copy of the server could.
fn while_holding<R>(locks: sql.Statement, f: fn() -> R) -> R {
  var other = connect_directly(:read_committed)
  other.idle_transaction_timeout = none
  with db.Pool = db.new_pool(), db.Db = other {
    db.transaction_no_retry(tx => {
      _ = tx.execute_and_count(locks)
      f()
    })
  }
}

// Takes the locks, sends the request, and calls `meanwhile` once that's waiting for them. They're
// released when `meanwhile` returns. Returns what `request` and `meanwhile` did.
pub fn while_held_up<A, B>(
  locks: sql.Statement,
  request: concurrent fn() -> A,
  meanwhile: fn() -> B,
) -> (A, B) {
  (done_meanwhile, answer) = staggered(
    () => while_holding(locks, () => {
      _ = tasks.sleep(2s)
      meanwhile()
    }),
    request,
  )

  (answer, done_meanwhile)
}

// Sends the request after another transaction has run this statement, and four seconds before that
// commits.
pub fn sent_behind<R>(statement: sql.Statement, request: concurrent fn() -> R) -> R {
  while_held_up(statement, request, () => tasks.sleep(3s)).0
}

// Calls `meanwhile` after the request's headers have arrived, and before its body has.
pub fn while_arriving<A: Owned, B: Owned>(
  client: TestClient,
  request: fn(TestClient) -> A,
  meanwhile: concurrent fn() -> B,
) -> (A, B) {
  staggered(() => request(client.with_slow_body(2s)), meanwhile)
}

// Each kind of write to an exam, with its status, and the one that another of its kind then gets.
pub table ExamWrite | is_by_center: Bool | status: Int | status_again: Int {
  upload            | true               | 200         | 200
  removal           | true               | 204         | 404
  booklet           | false              | 201         | 201
  ruling            | false              | 200         | 200
  correction        | false              | 200         | 200
  issue             | false              | 200         | 409
}

// Sends it to the exam of `sit_chemistry`. `number` tells apart several that are sent at once.
pub fn ExamWrite.send(self, client: TestClient, number: Int = 0) -> Reply {
  exam_id = "{"0".repeat(number)}1"  // It's the same exam however its id is spelled.
  match self {
    :upload => send_sheets(client, ["ANN X ----", "C{number} X ABCD"])
    :removal => client.delete("/exams/{exam_id}/sheets/ANN")
    :booklet => send_booklet("B{number}", [(1, "ABCD")], client)
    :ruling => send_ruling(4, "withdraw", client: client)
    :correction => send_layout("correction", "Z", [(2, "ABCD"), (1, "ABCD")], client)
    :issue => client.post("/exams/1/issue", "")
  }
}

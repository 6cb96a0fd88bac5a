import keys
import tasks
import server/scenarios
import server/test_db
import ./scenes {
  board, booklet_json, expect_stale, passing, send_layout, send_sheets, signed_in, sit_physics,
  sit_readme_exam, stored_grades, with_server, write_directly,
}

with scenarios
with Keys, keys.KeyChecks = scenes.fake_keys()

fn issue_physics() -> Int { board().post("/exams/1/issue", "").status() }

test "a center sees its own candidates' grades, once the board has issued them" {
  with_server(() => {
    (north, south, eve) = (sit_physics(), signed_in("south", :center), signed_in("eve", :examiner))
    _ = send_sheets(south, ["GUS X ABCD"])
    expect eve.get("/exams/1/grades").int_at("items.size") == 7
    expect south.get("/exams/1/grades").text_at("code") == "not_issued"

    for client in [north, eve] { expect client.post("/exams/1/issue", "").status() == 403 }
    expect issue_physics() == 200
    expect south.get("/exams/1/grades").json_at("items")
      == `[{"candidate":"GUS","center_id":3,"grade":"merit"}]`
    expect south.get("/exams/2/grades").status() == 404
  })
}

test "no route changes an issued grade, though a preview still works" {
  with_server(() => {
    north = sit_physics()
    expect issue_physics() == 200
    issued = stored_grades()

    for reply in [
      send_sheets(north, ["GUS X ABCD"]),
      send_sheets(north, ["ED X ABCD"]),
      north.delete("/exams/1/sheets/ED"),
      board().post("/exams/1/booklets", booklet_json("W", [(1, "ABCD")])),
      board().post("/exams/1/questions/4/ruling", `{"action":"withdraw"}`),
      board().post("/exams/1/issue", ""),
    ] {
      expect reply.status() == 409 and reply.text_at("code") == "issued"
    }

    expect board().get("/exams/1/questions/4/preview?action=withdraw").int_at("moved") == 1
    expect stored_grades() == issued
  })
}

fn is_refused(statement: sql.Statement) -> Bool {
  with db.Pool = db.new_pool(), db.Db = test_db.of_scene() {
    _ = db.execute(statement) catch _ { return true }
  }

  false
}

test "the database itself refuses to change an issued grade" {
  with_server(() => {
    _ = sit_physics()
    expect not is_refused("update sheet set grade = 'pass' where candidate = 'ED'")
    expect not is_refused("update sheet set grade = 'fail' where candidate = 'ED'")
    expect issue_physics() == 200
    issued = stored_grades()

    expect is_refused("update sheet set grade = 'merit' where candidate = 'ED'")
    expect is_refused("delete from sheet where candidate = 'ED'")
    expect is_refused("insert into sheet values (1, 'GUS', 2, 'X', 'ABCD', 'merit')")
    expect is_refused("update exam set issued_at = null")
    expect stored_grades() == issued
  })
}

test "an upload at the moment of issue is either graded or refused" {
  set_time_limit(120s)
  with_server(() => {
    north = sit_physics()
    statuses = simulate(only: [], () => tasks.map_index(2, i => {
      if i == 0 { issue_physics() } else { send_sheets(north, ["GUS X ABCD"]).status() }
    }))

    expect statuses == [200, if stored_grades().contains("GUS merit") { 200 } else { 409 }]
  })
}

test "a stale grade stops the issue, until a ruling mends it" {
  with_server(() => {
    north = sit_readme_exam()
    write_directly("update sheet set grade = 'pass' where candidate = 'DI'")
    expect_stale(1)
    expect passing() == "CY DI"
    expect north.get("/exams/1/grades").status() == 403

    mended = board().post("/exams/1/questions/1/ruling", `{"action":"restore"}`)
    expect (mended.int_at("up"), mended.int_at("down")) == (0, 1)
    expect issue_physics() == 200
    expect passing(north) == "CY"
  })
}

test "a key that's changed straight in the database stops the issue" {
  with_server(() => {
    _ = sit_readme_exam()
    write_directly("delete from question where number = 3")
    write_directly("insert into question values (1, 3, 3, 0, null, false)")
    expect_stale(3)
  })
}

test "the issue checks a sheet whatever another program has named its candidate" {
  with_server(() => {
    _ = sit_readme_exam()
    name = each("", " ", "ann", "É")
    write_directly("insert into sheet values (1, {name}, 2, 'X', '---', 'pass')")
    expect_stale(1)
  })
}

// Another program withdraws the only question of KIM's booklet, Z.
fn sit_empty_booklet() -> scenarios.TestClient {
  north = sit_readme_exam()
  expect board().post("/exams/1/booklets", booklet_json("Z", [(2, "CBA")])).status() == 201
  expect send_sheets(north, ["KIM Z -"]).status() == 200
  write_directly("update question set is_withdrawn = true where number = 2")
  north
}

fn expect_nothing_to_grade() {
  before = test_db.read_rows()
  refused = board().post("/exams/1/issue", "")
  expect refused.status() == 409 and refused.text_at("code") == "nothing_to_grade"
  expect test_db.read_rows() == before
}

fn restore(number: Int) -> Int {
  board().post("/exams/1/questions/{number}/ruling", `{"action":"restore"}`).status()
}

test "a blank sheet that's marked out of 0 isn't issued as a pass" {
  with_server(() => {
    north = sit_empty_booklet()
    expect_nothing_to_grade()
    expect send_sheets(north, ["KIM Z -"]).body == `{"added":0,"replaced":1}`
    expect_nothing_to_grade()

    expect restore(2) == 200 and issue_physics() == 200
    expect stored_grades() == "ANN fail, BO fail, CY pass, DI fail, KIM fail"
  })
}

test "a booklet with nothing to grade stops the issue ahead of an unmarkable sheet, even if nobody sat it" {
  with_server(() => {
    north = sit_empty_booklet()
    expect north.delete("/exams/1/sheets/KIM").status() == 204
    expect_nothing_to_grade()
    write_directly("update sheet set answers = 'A' where candidate = 'ANN'")
    expect_nothing_to_grade()
  })
}

test "a ruling, a new booklet and the issue each say why there would be nothing to grade" {
  with_server(() => {
    _ = sit_readme_exam()
    expect board().post("/exams/1/booklets", booklet_json("Z", [(2, "ABC")])).status() == 201
    ruling = board().post("/exams/1/questions/2/ruling", `{"action":"withdraw"}`)
    write_directly("update question set is_withdrawn = true where number = 2")
    booklet = board().post("/exams/1/booklets", booklet_json("W", [(2, "ABC")]))
    for (refused, reason) in [
      (ruling, "that would leave a booklet with no question"),
      (booklet, "all of its questions are withdrawn"),
      (board().post("/exams/1/issue", ""), "a booklet has only withdrawn questions"),
    ] {
      expect refused.status() == 409 and refused.text_at("code") == "nothing_to_grade"
      expect refused.text_at("error") == reason
    }

    corrected = send_layout("correction", "Z", "1 ABC")
    expect corrected.status() == 200 and corrected.int_at("candidates") == 0
    expect issue_physics() == 200
  })
}

test "two booklets that no one ruling can mend are mended as README.md says" {
  with_server(() => {
    _ = sit_empty_booklet()
    expect board().post("/exams/1/booklets", booklet_json("W", [(1, "ABC")])).status() == 201
    write_directly("update question set is_withdrawn = true where number = 1")
    expect_nothing_to_grade()
    expect restore(1) == 409 and restore(2) == 409

    write_directly("update question set is_withdrawn = false where number = 1")
    expect restore(2) == 200 and issue_physics() == 200
    expect passing() == "CY"
  })
}

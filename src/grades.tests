import keys
import tasks
import server/scenarios
import server/test_db
import ./scenes {
  board, expect_refusal, expect_stale, passing, preview_ruling, send_booklet, send_layout,
  send_ruling, send_sheets, signed_in, sit_chemistry, sit_readme_exam, stored_grades, up_and_down,
  with_server, write_directly,
}

with scenarios
with Keys, keys.KeyChecks = scenes.fake_keys()

fn issue_exam() -> Int { board().post("/exams/1/issue", "").status() }

test "a center sees its own candidates' grades, once the board has issued them" {
  with_server(() => {
    (north, south, eve) =
      (sit_chemistry(), signed_in("south", :center), signed_in("eve", :examiner))
    _ = send_sheets(south, ["GUS X ABCD"])
    expect eve.get("/exams/1/grades").int_at("items.size") == 7
    expect south.get("/exams/1/grades").text_at("code") == "not_issued"

    for client in [north, eve] { expect client.post("/exams/1/issue", "").status() == 403 }
    expect issue_exam() == 200
    expect south.get("/exams/1/grades").json_at("items")
      == `[{"candidate":"GUS","center_id":3,"grade":"merit"}]`
    expect south.get("/exams/2/grades").status() == 404
  })
}

test "no route changes an issued grade, though a preview still works" {
  with_server(() => {
    north = sit_chemistry()
    expect issue_exam() == 200
    issued = stored_grades()

    for reply in [
      send_sheets(north, ["GUS X ABCD"]),
      send_sheets(north, ["ED X ABCD"]),
      north.delete("/exams/1/sheets/ED"),
      send_booklet("W", [(1, "ABCD")]),
      send_ruling(4, "withdraw"),
      board().post("/exams/1/issue", ""),
    ] {
      expect_refusal(reply, "issued")
    }

    expect preview_ruling(4, "withdraw").int_at("moved") == 1
    expect stored_grades() == issued
  })
}

test "an upload at the moment of issue is either graded or refused" {
  set_time_limit(120s)
  with_server(() => {
    north = sit_chemistry()
    statuses = simulate(only: [], () => tasks.map_index(2, i => {
      if i == 0 { issue_exam() } else { send_sheets(north, ["GUS X ABCD"]).status() }
    }))

    expect statuses == [200, if stored_grades().contains("GUS merit") { 200 } else { 409 }]
  })
}

test "a stale grade stops the issue, until a ruling mends it" {
  with_server(() => {
    north = sit_readme_exam()
    write_directly("update sheet set grade = 'pass' where candidate = 'DI'")
    expect_stale(1)
    expect passing() == "CY DI"
    expect north.get("/exams/1/grades").status() == 403

    mended = send_ruling(1, "restore")
    expect up_and_down(mended) == (0, 1)
    expect issue_exam() == 200
    expect passing(north) == "CY"
  })
}

test "a key that's changed straight in the database stops the issue" {
  with_server(() => {
    _ = sit_readme_exam()
    write_directly("delete from question where number = 3")
    write_directly("insert into question values (1, 3, 3, 0, null, false)")
    expect_stale(3)
  })
}

test "the issue checks a sheet whatever another program has named its candidate" {
  with_server(() => {
    _ = sit_readme_exam()
    name = each("", " ", "ann", "É")
    write_directly("insert into sheet values (1, {name}, 2, 'X', '---', 'pass')")
    expect_stale(1)
  })
}

// Another program withdraws the only question of KIM's booklet, Z.
fn sit_empty_booklet() -> scenarios.TestClient {
  north = sit_readme_exam()
  expect send_booklet("Z", [(2, "CBA")]).status() == 201
  expect send_sheets(north, ["KIM Z -"]).status() == 200
  write_directly("update question set is_withdrawn = true where number = 2")
  north
}

fn expect_nothing_to_grade() {
  before = test_db.read_rows()
  expect_refusal(board().post("/exams/1/issue", ""), "nothing_to_grade")
  expect test_db.read_rows() == before
}

test "a blank sheet that's marked out of 0 isn't issued as a pass" {
  with_server(() => {
    north = sit_empty_booklet()
    expect_nothing_to_grade()
    expect send_sheets(north, ["KIM Z -"]).body == `{"added":0,"replaced":1}`
    expect_nothing_to_grade()

    expect send_ruling(2, "restore").status() == 200 and issue_exam() == 200
    expect stored_grades() == "ANN fail, BO fail, CY pass, DI fail, KIM fail"
  })
}

test "a booklet with nothing to grade stops the issue ahead of an unmarkable sheet, even if nobody sat it" {
  with_server(() => {
    north = sit_empty_booklet()
    expect north.delete("/exams/1/sheets/KIM").status() == 204
    expect_nothing_to_grade()
    write_directly("update sheet set answers = 'A' where candidate = 'ANN'")
    expect_nothing_to_grade()
  })
}

test "a ruling, a new booklet and the issue each say why there would be nothing to grade" {
  with_server(() => {
    _ = sit_readme_exam()
    expect send_booklet("Z", [(2, "ABC")]).status() == 201
    ruling = send_ruling(2, "withdraw")
    write_directly("update question set is_withdrawn = true where number = 2")
    booklet = send_booklet("W", [(2, "ABC")])
    for (refused, reason) in [
      (ruling, "that would leave a booklet with no question"),
      (booklet, "all of its questions are withdrawn"),
      (board().post("/exams/1/issue", ""), "a booklet has only withdrawn questions"),
    ] {
      expect_refusal(refused, "nothing_to_grade")
      expect refused.text_at("error") == reason
    }

    corrected = send_layout("correction", "Z", [(1, "ABC")])
    expect corrected.status() == 200 and corrected.int_at("candidates") == 0
    expect issue_exam() == 200
  })
}

test "two booklets that no one ruling can mend are mended as README.md says" {
  with_server(() => {
    _ = sit_empty_booklet()
    expect send_booklet("W", [(1, "ABC")]).status() == 201
    write_directly("update question set is_withdrawn = true where number = 1")
    expect_nothing_to_grade()
    expect send_ruling(1, "restore").status() == 409 and send_ruling(2, "restore").status() == 409

    write_directly("update question set is_withdrawn = false where number = 1")
    expect send_ruling(2, "restore").status() == 200 and issue_exam() == 200
    expect passing() == "CY"
  })
}

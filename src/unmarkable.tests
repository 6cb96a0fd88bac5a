// Another program stores a sheet that can't be marked.
import keys
import server/scenarios
import server/test_db
import ./scenes {
  board, passing, preview_ruling, send_ruling, send_sheets, sit_mistyped_booklet,
  unmarkable_candidate, with_server, write_directly,
}

with scenarios
with Keys, keys.KeyChecks = scenes.fake_keys()

test "each request that has to mark the sheet names it, until its center sends it again" {
  set_time_limit(120s)
  with_server(() => {
    north = sit_mistyped_booklet()
    answers = each("A", "", "A-BA", "A-D", "a-b", "AÉ")
    write_directly("update sheet set answers = {answers} where candidate = 'DI'")
    before = test_db.read_rows()

    for refused in [
      board().post("/exams/1/issue", ""),
      board().get("/exams/1/analysis"),
      board().get("/exams/1/analysis?booklet=X"),
      board().get("/exams/1/booklet-flags"),
      board().get("/exams/1/sheets/DI?marked=true"),
      preview_ruling(1, "restore"),
      send_ruling(1, "restore"),
      send_ruling(1, "withdraw"),
    ] {
      expect unmarkable_candidate(refused) == "DI"
    }

    expect board().get("/exams/1/analysis?booklet=Y").status() == 200
    expect test_db.read_rows() == before
    expect send_sheets(north, ["DI X A-B"]).status() == 200
    expect board().post("/exams/1/issue", "").status() == 200
    expect passing(north) == "CY GUS"
  })
}

test "the sheet is named as it's stored, even if a grade is stale too" {
  with_server(() => {
    _ = sit_mistyped_booklet()
    name = each("", "É \"1\"\n", `{candidate}`)
    write_directly("insert into sheet values (1, {name}, 2, 'X', 'A', 'pass')")
    write_directly("update sheet set grade = 'pass' where candidate = 'ANN'")
    expect unmarkable_candidate(board().post("/exams/1/issue", "")) == name
  })
}

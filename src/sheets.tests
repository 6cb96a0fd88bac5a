import keys
import tasks
import server/scenarios
import server/test_db
import ./scenes {
  board, expect_bad_field, send_sheets, set_chemistry, signed_in, sit_readme_exam, stored_grades,
  with_server,
}

with scenarios
with Keys, keys.KeyChecks = scenes.fake_keys()

test "a sheet is graded by its own booklet" {
  with_server(() => {
    set_chemistry()
    sheets = ["ANN X ABCD", "BO Y BDAC", "CY Y ABCD", "DI X AB--", "ED Z AB", "FAY Z A-"]
    expect send_sheets(signed_in("north", :center), sheets).body == `{"added":6,"replaced":0}`
    expect stored_grades() == "ANN merit, BO merit, CY fail, DI pass, ED merit, FAY pass"
  })
}

test "only a center uploads, and only to an exam that exists" {
  with_server(() => {
    set_chemistry()
    expect send_sheets(board(), ["ANN X ABCD"]).status() == 403
    expect send_sheets(signed_in("eve", :examiner), ["ANN X ABCD"]).status() == 403
    expect send_sheets(signed_in("north", :center), ["ANN X ABCD"], exam_id: 2).status() == 404
  })
}

test "one bad sheet refuses the whole upload, and is named" {
  with_server(() => {
    set_chemistry()
    north = signed_in("north", :center)
    for (bad, field) in [
      ("BO W ABCD", "booklet"),
      ("BO X ABC", "answers"),
      ("BO Z ABCD", "answers"),
      ("BO X ABCE", "answers"),
      ("BO X ABé", "answers"),
      ("bo X ABCD", "candidate"),
      ("ANN X ABCD", "candidate"),
    ] {
      expect_bad_field(send_sheets(north, ["ANN X ABCD", bad]), "sheets[1].{field}")
    }

    expect stored_grades() == ""
  })
}

test "the first sheet at fault is named, ahead of another center's candidate" {
  with_server(() => {
    _ = sit_readme_exam()
    south = signed_in("south", :center)
    before = test_db.read_rows()
    for (sheets, field) in [
      (["ANN X AAA", "ZOE X AA"], "sheets[1].answers"),
      (["ZOE X AAA", "ZOE X AA"], "sheets[1].candidate"),
      (["ZOE X AA", "ZOE X AAA"], "sheets[0].answers"),
    ] {
      expect_bad_field(send_sheets(south, sheets), field)
    }

    expect test_db.read_rows() == before
  })
}

test "an upload has 1 to 5,000 sheets" {
  set_time_limit(120s)
  with_server(() => {
    north = sit_readme_exam()
    lines = List.filled_by(5001, at => if at == 0 { "ANN X AAA" } else { "C{at} X AAA" })
    sheets = lines.map(line => line[..])
    for count in [0, 5001] {
      expect_bad_field(send_sheets(north, sheets[..count]), "sheets")
    }

    expect send_sheets(north, sheets[..5000]).body == `{"added":4999,"replaced":1}`
  })
}

test "a center can correct its own sheet, but not another's" {
  with_server(() => {
    set_chemistry()
    (north, south) = (signed_in("north", :center), signed_in("south", :center))
    _ = send_sheets(north, ["ANN X BDAC"])
    expect send_sheets(north, ["ANN Y BDAC", "BO X ----"]).body == `{"added":1,"replaced":1}`

    refused = send_sheets(south, ["CY X ABCD", "ANN X ----"])
    expect refused.status() == 409 and refused.text_at("field") == "sheets[1].candidate"
    expect stored_grades() == "ANN merit, BO fail"
  })
}

test "when two centers send one candidate at once, only one is accepted" {
  with_server(() => {
    set_chemistry()
    centers = [signed_in("north", :center), signed_in("south", :center)]
    statuses =
      tasks.map_index(2, i => send_sheets(centers[i], [["ANN X ABCD", "ANN X ----"][i]]).status())
    expect statuses.has(200) and statuses.has(409)
    expect stored_grades() == if statuses[0] == 200 { "ANN merit" } else { "ANN fail" }
  })
}

test "an upload that's sent again after a fault counts each candidate once" {
  set_time_limit(120s)
  with_server(() => {
    set_chemistry()
    (north, sheets) = (signed_in("north", :center), ["ANN X ABCD", "BO Z A-"])
    _ = simulate(only: [:lost_reply], () => send_sheets(north, sheets))
    expect stored_grades() is "" | "ANN merit, BO pass"
    expect send_sheets(north, sheets).status() == 200
    expect stored_grades() == "ANN merit, BO pass"
  })
}

test "a center sees its own sheets as it sent them, and an examiner sees everyone's" {
  with_server(() => {
    set_chemistry()
    (north, eve) = (signed_in("north", :center), signed_in("eve", :examiner))
    _ = send_sheets(north, ["BO Y BDA-"])
    _ = send_sheets(signed_in("south", :center), ["ANN X ABCD"])
    expect north.get("/exams/1/sheets").json_at("items")
      == `[{"candidate":"BO","center_id":2,"booklet":"Y","answers":"BDA-"}]`

    first = eve.get("/exams/1/sheets?limit=1")
    expect first.text_at("items.0.candidate") == "ANN"
    expect eve.get("/exams/1/sheets?after={first.text_at("next")}").text_at("items.0.candidate")
      == "BO"
    expect eve.get("/exams/2/sheets").status() == 404
  })
}

test "a sheet is removed by its center or the board, and from one exam only" {
  with_server(() => {
    set_chemistry()
    north = signed_in("north", :center)
    _ = send_sheets(north, ["ANN X ABCD", "BO X ABCD", "CY X ABCD"])
    expect signed_in("south", :center).delete("/exams/1/sheets/ANN").status() == 404
    expect signed_in("eve", :examiner).delete("/exams/1/sheets/ANN").status() == 403
    expect board().post("/exams", scenes.chemistry).int_at("id") == 2
    expect north.delete("/exams/2/sheets/ANN").status() == 404

    expect north.delete("/exams/1/sheets/ANN").status() == 204
    expect board().delete("/exams/1/sheets/BO").status() == 204
    expect stored_grades() == "CY merit"
  })
}

test "an upload that's repeated under its idempotency key doesn't undo a later one" {
  with_server(() => {
    set_chemistry()
    north = signed_in("north", :center)
    first = north.with_header("idempotency-key", "first")
    expect send_sheets(first, ["ANN X ----"]).body == `{"added":1,"replaced":0}`
    expect send_sheets(north, ["ANN X ABCD"]).body == `{"added":0,"replaced":1}`
    expect send_sheets(first, ["ANN X ----"]).body == `{"added":1,"replaced":0}`
    expect stored_grades() == "ANN merit"
  })
}

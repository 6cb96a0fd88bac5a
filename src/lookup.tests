// Looks up the sheets of README.md's exam.
import keys
import server/scenarios
import server/test_db
import ./overlaps { while_held_up }
import ./scenes {
  board, expect_bad_field, layout_json, passing, send_booklet, send_layout, send_ruling,
  send_sheets, signed_in, sit_mistyped_booklet, sit_readme_exam, unmarkable_candidate, with_server,
  write_directly,
}

with scenarios
with Keys, keys.KeyChecks = scenes.fake_keys()

const sheet_of_di: Str = `{"candidate":"DI","center_id":2,"booklet":"X","answers":"A-B"}`

test "a center and an examiner get the sheet as it's listed, before and after the issue" {
  with_server(() => {
    (north, eve) = (sit_readme_exam(), signed_in("eve", :examiner))
    if each(false, true) { expect board().post("/exams/1/issue", "").status() == 200 }
    for client in [north, eve, board()] {
      expect client.get("/exams/1/sheets").json_at("items.3") == sheet_of_di
      for query in ["", "?marked=false", "?marked="] {
        expect client.get("/exams/1/sheets/DI{query}").body == sheet_of_di
      }
    }
  })
}

test "a sheet that isn't in the caller's list gets 404" {
  with_server(() => {
    (north, south) = (sit_readme_exam(), signed_in("south", :center))
    expect send_sheets(south, ["GUS X AAA"]).status() == 200
    expect board().post("/exams", scenes.chemistry).int_at("id") == 2

    missing = north.get("/exams/1/sheets/ZED")
    expect missing.status() == 404 and north.get("/exams/1/sheets/GUS").body == missing.body
    expect board().get("/exams/1/sheets/GUS").int_at("center_id") == 3

    for name in ["ZED", "di", "D", "D%25", "DI%2FDI", "D".repeat(33)[..]] {
      expect (name, board().get("/exams/1/sheets/{name}").status()) == (name, 404)
    }

    // No route takes a path with a control byte, so that never reaches the database.
    expect board().get("/exams/1/sheets/DI%00").text_at("code") == "odd_path"

    for id in [2, 3] { expect board().get("/exams/{id}/sheets/DI").status() == 404 }

    expect north.delete("/exams/1/sheets/DI").status() == 204
    for client in [north, board()] { expect client.get("/exams/1/sheets/DI").status() == 404 }
  })
}

test "a sheet that another program stored is found by the name that's listed" {
  with_server(() => {
    north = sit_readme_exam()
    name = each("di", "É \"1\"", "A/B")
    write_directly("insert into sheet values (1, {name}, 2, 'X', 'AAA', 'pass')")
    expect north.get("/exams/1/sheets/{name.percent_encode()}").text_at("candidate") == name
  })
}

// ## Markings

// Returns the marking, as in "1/2 fail: 3 C right, 1 - blank".
fn marking_of(candidate: Str, client: scenarios.TestClient = board()) -> Text {
  shown = client.get("/exams/1/sheets/{candidate}?marked=true")
  entries = List.filled_by(shown.int_at("marking.questions.size"), at => {
    entry = "marking.questions.{at}"
    expect shown.int_at("{entry}.position") == at + 1
    ["question", "chose", "result"].map(field => shown.text_at("{entry}.{field}")).join(" ")
  })

  score = "{shown.int_at("marking.mark")}/{shown.int_at("marking.out_of")}"
  "{score} {shown.text_at("marking.grade")}: {entries.join(", ")}"
}

const marking_of_ann: Str = "2/3 fail: 3 A wrong, 1 A right, 2 B right"

test "an examiner sees each answer in printed order, by the exam's letters, and changes nothing" {
  with_server(() => {
    _ = sit_readme_exam()
    eve = signed_in("eve", :examiner)
    before = test_db.read_rows()
    expect marking_of("ANN", eve) == marking_of_ann
    expect eve.get("/exams/1/sheets/DI?marked=true").body
      == `{"candidate":"DI","center_id":2,"booklet":"X","answers":"A-B",`
        + `"marking":{"mark":1,"out_of":3,"grade":"fail","questions":[`
        + `{"position":1,"question":3,"chose":"C","result":"right"},`
        + `{"position":2,"question":1,"chose":"-","result":"blank"},`
        + `{"position":3,"question":2,"chose":"C","result":"wrong"}]}}`
    expect test_db.read_rows() == before
  })
}

test "`marked` takes the same values as `flagged`" {
  with_server(() => {
    _ = sit_readme_exam()
    expect_bad_field(board().get("/exams/1/sheets/DI?marked=maybe"), "marked")

    for value in ["true", "false", "TRUE", "1", "0", "on", "off", "yes"] {
      (found, flags) = (
        board().get("/exams/1/sheets/DI?marked={value}"),
        board().get("/exams/1/analysis?flagged={value}"),
      )
      expect found.status() == flags.status()
      expect found.contains("marking") == flags.contains(`"flagged":true`)
    }
  })
}

test "a center never sees a marking, even after the issue" {
  with_server(() => {
    (north, south) = (sit_readme_exam(), signed_in("south", :center))
    if each(false, true) { expect board().post("/exams/1/issue", "").status() == 200 }
    expect north.get("/exams/1/sheets/ANN?marked=true").status() == 403
    expect north.get("/exams/1/sheets/ZED?marked=true").status() == 404
    expect south.get("/exams/1/sheets/ANN?marked=true").status() == 404
  })
}

test "a marking follows a second answer, and then a corrected key" {
  with_server(() => {
    _ = sit_readme_exam()
    expect send_ruling(3, "accept", "A").status() == 200
    expect marking_of("ANN") == "3/3 pass: 3 A right, 1 A right, 2 B right"
    expect marking_of("CY") == "3/3 pass: 3 C right, 1 A right, 2 B right"

    expect send_ruling(3, "rekey", "A").status() == 200
    expect marking_of("ANN") == "3/3 pass: 3 A right, 1 A right, 2 B right"
    expect marking_of("CY") == "2/3 fail: 3 C wrong, 1 A right, 2 B right"
  })
}

test "a withdrawn question is shown as that, whatever was chosen" {
  with_server(() => {
    _ = sit_readme_exam()
    expect send_ruling(1, "withdraw").status() == 200
    expect marking_of("DI") == "1/2 fail: 3 C right, 1 - withdrawn, 2 C wrong"
    expect marking_of("CY") == "2/2 pass: 3 C right, 1 A withdrawn, 2 B right"
  })
}

test "a marking has just its booklet's questions, by the layout in force" {
  with_server(() => {
    north = sit_readme_exam()
    expect send_booklet("Z", [(2, "CBA")]).status() == 201
    expect send_sheets(north, ["KIM Z B"]).status() == 200
    expect marking_of("KIM") == "1/1 pass: 2 B right"

    expect send_layout("correction", "Z", [(2, "BAC")]).status() == 200
    expect marking_of("KIM") == "0/1 fail: 2 A wrong"
    expect board().get("/exams/1/sheets/KIM?marked=true").text_at("answers") == "B"

    expect board().post("/exams/1/issue", "").status() == 200
    expect marking_of("KIM") == "0/1 fail: 2 A wrong"
  })
}

test "a sheet that doesn't fit its booklet is found, but has no marking" {
  with_server(() => {
    north = sit_readme_exam()
    write_directly("update sheet set answers = 'A' where candidate = 'DI'")
    for client in [north, signed_in("eve", :examiner)] {
      expect client.get("/exams/1/sheets/DI").text_at("answers") == "A"
    }

    expect unmarkable_candidate(board().get("/exams/1/sheets/DI?marked=true")) == "DI"
    expect north.get("/exams/1/sheets/DI?marked=true").status() == 403
    expect marking_of("ANN") == marking_of_ann
  })
}

test "a marking shows the grade that's earned, and leaves a stale one as it is" {
  with_server(() => {
    _ = sit_readme_exam()
    write_directly("update sheet set grade = 'pass' where candidate = 'ANN'")
    expect marking_of("ANN") == marking_of_ann and passing() == "ANN CY"
  })
}

test "a stored layout that isn't valid only stops its own sheets' markings" {
  with_server(() => {
    _ = sit_mistyped_booklet()
    invalid = layout_json([(2, "ABC"), (1, "BBA"), (3, "ABC")])
    write_directly(
      "update booklet set corrected_questions = {invalid}::text::jsonb where code = 'Y'"
    )
    expect board().get("/exams/1/sheets/ED").text_at("booklet") == "Y"
    expect marking_of("ANN") == marking_of_ann
  })
}

test "a marking that's held up goes by the sheet, layout and rulings of one moment" {
  with_server(() => {
    _ = sit_readme_exam()
    corrected = layout_json([(1, "ABC"), (2, "ABC"), (3, "ABC")])

    // The lookup has read the sheet and the questions by the time that it waits for this lock.
    (held_up, _) = while_held_up(
      "lock table boundary",
      () => marking_of("ANN"),
      () => write_directly("update booklet set corrected_questions = {corrected}::text::jsonb"),
    )

    expect held_up == marking_of_ann
    expect marking_of("ANN") == "0/3 fail: 1 B wrong, 2 A wrong, 3 A wrong"
  })
}

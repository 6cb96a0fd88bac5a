// Looks up the sheets of README.md's exam.
import keys
import server/scenarios
import ./scenes { board, send_sheets, signed_in, sit_readme_exam, with_server, write_directly }

with scenarios
with Keys, keys.KeyChecks = scenes.fake_keys()

const sheet_of_di: Str = `{"candidate":"DI","center_id":2,"booklet":"X","answers":"A-B"}`

test "a center and an examiner get the sheet as it's listed, before and after the issue" {
  with_server(() => {
    (north, eve) = (sit_readme_exam(), signed_in("eve", :examiner))
    if each(false, true) { expect board().post("/exams/1/issue", "").status() == 200 }
    for client in [north, eve, board()] {
      expect client.get("/exams/1/sheets").json_at("items.3") == sheet_of_di
      expect client.get("/exams/1/sheets/DI").body == sheet_of_di
    }
  })
}

test "a sheet that isn't in the caller's list gets 404" {
  with_server(() => {
    (north, south) = (sit_readme_exam(), signed_in("south", :center))
    expect send_sheets(south, ["GUS X AAA"]).status() == 200
    expect board().post("/exams", scenes.physics).int_at("id") == 2

    missing = north.get("/exams/1/sheets/ZED")
    expect missing.status() == 404 and north.get("/exams/1/sheets/GUS").body == missing.body
    expect board().get("/exams/1/sheets/GUS").int_at("center_id") == 3

    for name in ["ZED", "di", "D", "D%25", "DI%2FDI", "D".repeat(33)[..]] {
      expect (name, board().get("/exams/1/sheets/{name}").status()) == (name, 404)
    }

    // No route takes a path with a control byte, so that never reaches the database.
    expect board().get("/exams/1/sheets/DI%00").text_at("code") == "odd_path"

    for id in [2, 3] { expect board().get("/exams/{id}/sheets/DI").status() == 404 }

    expect north.delete("/exams/1/sheets/DI").status() == 204
    for client in [north, board()] { expect client.get("/exams/1/sheets/DI").status() == 404 }
  })
}

test "a sheet that another program stored is found by the name that's listed" {
  with_server(() => {
    north = sit_readme_exam()
    name = each("di", "É \"1\"", "A/B")
    write_directly("insert into sheet values (1, {name}, 2, 'X', 'AAA', 'pass')")
    expect north.get("/exams/1/sheets/{name.percent_encode()}").text_at("candidate") == name
  })
}

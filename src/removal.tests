// Removes sheets that another program stored, under names that no upload could have.
import keys
import server/scenarios
import server/test_db
import ./scenes {
  board, expect_bad_field, signed_in, sit_readme_exam, stored_grades, unmarkable_candidate,
  with_server, write_directly,
}

with scenarios
with Keys, keys.KeyChecks = scenes.fake_keys()

test "a sheet whose name no upload could have is removed by that name, and the issue then succeeds" {
  set_time_limit(120s)
  with_server(() => {
    north = sit_readme_exam()
    name: Text = each("di", "DI 2", "D".repeat(33))
    write_directly("insert into sheet values (1, {name}, 2, 'X', 'A', 'fail')")
    expect unmarkable_candidate(board().post("/exams/1/issue", "")) == name

    upload = `{"sheets":[{"candidate":"NAME","booklet":"X","answers":"AAA"}]}`.replace("NAME", name)
    expect_bad_field(north.post("/exams/1/sheets", upload), "sheets[0].candidate")

    path = "/exams/1/sheets/{name.percent_encode()}"
    expect signed_in("south", :center).delete(path).status() == 404
    expect signed_in("eve", :examiner).delete(path).status() == 403
    expect [board(), north][each(0..2)].delete(path).status() == 204
    expect stored_grades() == "ANN fail, BO fail, CY pass, DI fail"
    expect board().post("/exams/1/issue", "").status() == 200
  })
}

const name_pieces: List<Text> = [
  "",
  "DI",
  "di",
  " ",
  "É",
  "/",
  ".",
  "%",
  "%2F",
  "_",
  "*",
  "?",
  "#",
  ";",
  "+",
  "\\",
  "'",
  "\"",
  "\t",
  "D".repeat(33),
]

type PieceAt = Int where 0 <= it < name_pieces.size

// It's what README.md says.
fn fits_in_path(name: Str) -> Bool {
  parts = name.replace("\\", "/").replace(";", "/")
  not name.is_empty()
    and not name.has('\t')
    and not parts.split('/').any(part => part is "." | "..")
}

test "a name that could be read as another path is refused, and its sheet is kept" {
  with_server(() => {
    _ = sit_readme_exam()
    for name in ["..", "A/../DI", ".;", "A;.", "A\\.."] {
      write_directly("insert into sheet values (1, {name}, 2, 'X', 'A', 'fail')")
      expect board().delete("/exams/1/sheets/{name.percent_encode()}").text_at("code") == "odd_path"
    }

    expect stored_names().size == 9
  })
}

test "any name that a path can carry removes just the sheet that's stored under it" (
  drawn: [[PieceAt; 3]; 8],
) {
  set_time_limit(120s)
  with_server(() => {
    north = sit_readme_exam()
    for at, pieces in drawn {
      name = pieces.map(piece => name_pieces[piece]).join("")
      write_directly(
        "insert into sheet values (1, {name}, 2, 'X', 'A', 'fail') on conflict do nothing"
      )
      before = stored_names()
      status = [board(), north][at % 2].delete("/exams/1/sheets/{name.percent_encode()}").status()
      expect (name, status == 204) == (name, fits_in_path(name))
      expect stored_names() == before.filter(each => each != name or status != 204)
    }
  })
}

fn stored_names() -> List<Text> {
  test_db.rows("select candidate from sheet order by candidate").filter_map(row => copy row[0])
}

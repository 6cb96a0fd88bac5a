import keys
import server/scenarios
import ./scenes {
  board, chemistry, expect_bad_field, readme_exam, send_ruling, signed_in, sit_readme_exam,
  up_and_down, with_server,
}

with scenarios
with Keys, keys.KeyChecks = scenes.fake_keys()

test "the board sets an exam, examiners see its key, and centers only its heading" {
  with_server(() => {
    (north, eve) = (signed_in("north", :center), signed_in("eve", :examiner))
    expect north.post("/exams", chemistry).status() == 403
    expect eve.post("/exams", chemistry).status() == 403
    expect board().post("/exams", chemistry).int_at("id") == 1

    exam = eve.get("/exams/1")
    expect exam.text_at("title") == "Chemistry" and exam.int_at("questions.size") == 4
    expect exam.json_at("questions.1")
      == `{"number":2,"options":4,"key":"B","key_as_set":"B","withdrawn":false}`
    expect exam.json_at("grades.1") == `{"grade":"pass","min_percent":50.00}`
    expect eve.get("/exams/2").status() == 404

    expect north.get("/exams/1").status() == 403
    expect north.get("/exams").json_at("items") == `[{"id":1,"title":"Chemistry","bands":2}]`
  })
}

test "an exam with a bad key or scale is refused, and the reply names the field" {
  with_server(() => {
    for (good, bad, field) in [
      (`"key":"B"`, `"key":"E"`, "questions[1].key"),
      (`"key":"B"`, `"key":"b"`, "questions[1].key"),
      (`"key":"B"`, `"key":""`, "questions[1].key"),
      (`4,"key":"A"`, `1,"key":"A"`, "questions[0].options"),
      (`"min_percent":50`, `"min_percent":75`, "grades"),
      (`"min_percent":75`, `"min_percent":101`, "grades[0].min_percent"),
      (`"bands":2`, `"bands":1`, "bands"),
    ] {
      expect_bad_field(board().post("/exams", chemistry.replace(good, bad)), field)
    }

    expect board().get("/exams").int_at("items.size") == 0
  })
}

test "an exam has five bands unless it says otherwise, and at most ten" {
  with_server(() => {
    _ = sit_readme_exam(readme_exam.replace(`"bands":2,`, ""))
    expect board().get("/exams/1").int_at("bands") == 5

    found = board().get("/exams/1/analysis")
    expect found.int_at("questions.2.bands.size") == 5
    for band, size in [3, 0, 0, 1, 0] {
      expect found.int_at("questions.2.bands.{band}.candidates") == size
    }

    expect found.json_at("questions.2.flagged") == "true"
    expect found.json_at("questions.2.preferred_to_key") == `["A"]`

    expect_bad_field(
      board().post("/exams", readme_exam.replace(`"bands":2`, `"bands":11`)),
      "bands",
    )
  })
}

test "a grade's name has up to 20 letters, and is shown just as it was set" {
  with_server(() => {
    long = "É".repeat(20)
    north = sit_readme_exam(readme_exam.replace("pass", "P").replace("fail", long))
    outcome = send_ruling(3, "rekey", "A")
    expect up_and_down(outcome) == (2, 1)
    expect outcome.json_at("moves")
      == `[{"from":"P","to":"LONG","candidates":1},{"from":"LONG","to":"P","candidates":2}]`.replace(
        "LONG",
        long,
      )

    expect board().post("/exams/1/issue", "").status() == 200
    issued = north.get("/exams/1/grades")
    for at, grade in ["P", "P", long[..], long[..]] {
      expect issued.text_at("items.{at}.grade") == grade
    }

    expect_bad_field(
      board().post("/exams", readme_exam.replace("fail", "É".repeat(21))),
      "grades[1].grade",
    )
  })
}

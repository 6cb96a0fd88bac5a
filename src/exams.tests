import keys
import server/scenarios
import ./scenes { board, physics, signed_in, with_server }

with scenarios
with Keys, keys.KeyChecks = scenes.fake_keys()

test "the board sets an exam, examiners see its key, and centers only its heading" {
  with_server(() => {
    (north, eve) = (signed_in("north", :center), signed_in("eve", :examiner))
    expect north.post("/exams", physics).status() == 403
    expect eve.post("/exams", physics).status() == 403
    expect board().post("/exams", physics).int_at("id") == 1

    exam = eve.get("/exams/1")
    expect exam.text_at("title") == "Physics" and exam.int_at("questions.size") == 4
    expect exam.json_at("questions.1")
      == `{"number":2,"options":4,"key":"B","key_as_set":"B","withdrawn":false}`
    expect exam.json_at("grades.1") == `{"grade":"pass","min_percent":50.00}`
    expect eve.get("/exams/2").status() == 404

    expect north.get("/exams/1").status() == 403
    expect north.get("/exams").json_at("items") == `[{"id":1,"title":"Physics","bands":2}]`
  })
}

test "an exam with a bad key or scale is refused, and the reply names the field" {
  with_server(() => {
    for (good, bad, field) in [
      (`"key":"B"`, `"key":"E"`, "questions[1].key"),
      (`"key":"B"`, `"key":"b"`, "questions[1].key"),
      (`"key":"B"`, `"key":""`, "questions[1].key"),
      (`4,"key":"A"`, `1,"key":"A"`, "questions[0].options"),
      (`"min_percent":50`, `"min_percent":75`, "grades"),
      (`"min_percent":75`, `"min_percent":101`, "grades[0].min_percent"),
      (`"bands":2`, `"bands":1`, "bands"),
    ] {
      reply = board().post("/exams", physics.replace(good, bad))
      expect reply.status() == 400 and reply.text_at("field") == field
    }

    expect board().get("/exams").int_at("items.size") == 0
  })
}

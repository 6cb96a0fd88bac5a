import keys
import server/scenarios
import server/test_db
import ./scenes { board, booklet_json, signed_in, sit_physics, stored_grades, with_server }

with scenarios
with Keys, keys.KeyChecks = scenes.fake_keys()

const grades_as_set: Str = "ANN merit, BO merit, CY pass, DI pass, ED fail, FAY pass"

test "a preview counts the grades that would move, and alters nothing" {
  with_server(() => {
    _ = sit_physics()
    eve = signed_in("eve", :examiner)
    questions = test_db.rows("select * from question order by number")

    // DI falls from 2 of 4 to 1 of 3, and CY's 2 of 3 is still a pass.
    expect eve.get("/exams/1/questions/4/preview?action=withdraw").body
      == `{"candidates":6,"moved":1,"up":0,"down":1,"moves":[{"from":"pass","to":"fail","candidates":1}]}`
    expect eve.get("/exams/1/questions/4/preview?action=accept&option=A").body
      == `{"candidates":6,"moved":1,"up":1,"down":0,"moves":[{"from":"pass","to":"merit","candidates":1}]}`
    expect eve.get("/exams/1/questions/4/preview?action=restore").int_at("moved") == 0

    expect stored_grades() == grades_as_set
    expect test_db.rows("select * from question order by number") == questions
  })
}

test "a preview is for examiners, and needs a question and a sensible ruling" {
  with_server(() => {
    expect sit_physics().get("/exams/1/questions/4/preview?action=withdraw").status() == 403
    for path in ["1/questions/0", "1/questions/5", "2/questions/1"] {
      expect board().get("/exams/{path}/preview?action=withdraw").status() == 404
    }

    for query in [
      "", "action=burn", "action=accept", "action=accept&option=D", "action=accept&option=E",
      "action=withdraw&option=A",
    ] {
      expect board().get("/exams/1/questions/4/preview?{query}").status() == 400
    }
  })
}

test "a booklet's only question can't be withdrawn" {
  with_server(() => {
    _ = sit_physics()
    expect board().post("/exams/1/booklets", booklet_json("W", [(4, "ABCD")])).status() == 201
    refused = board().get("/exams/1/questions/4/preview?action=withdraw")
    expect refused.status() == 409 and refused.text_at("code") == "nothing_to_grade"
  })
}

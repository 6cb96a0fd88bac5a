import keys
import tasks
import server/scenarios { Reply, kill, start }
import server/test_db
import ./scenes {
  board, booklet_json, send_sheets, signed_in, sit_physics, passing, sit_readme_exam, stored_grades,
  with_server,
}

with scenarios
with Keys, keys.KeyChecks = scenes.fake_keys()

const grades_as_set: Str = "ANN merit, BO merit, CY pass, DI pass, ED fail, FAY pass"

const withdraw: Str = `{"action":"withdraw"}`
const accept_a: Str = `{"action":"accept","option":"A"}`

fn make_ruling(number: Int, body: Str) -> Reply {
  board().post("/exams/1/questions/{number}/ruling", body)
}

test "a preview counts the grades that would move, and alters nothing" {
  with_server(() => {
    _ = sit_physics()
    eve = signed_in("eve", :examiner)
    questions = test_db.rows("select * from question order by number")

    // DI falls from 2 of 4 to 1 of 3, and CY's 2 of 3 is still a pass.
    expect eve.get("/exams/1/questions/4/preview?action=withdraw").body
      == `{"candidates":6,"moved":1,"up":0,"down":1,"moves":[{"from":"pass","to":"fail","candidates":1}]}`
    expect eve.get("/exams/1/questions/4/preview?action=accept&option=A").body
      == `{"candidates":6,"moved":1,"up":1,"down":0,"moves":[{"from":"pass","to":"merit","candidates":1}]}`
    expect eve.get("/exams/1/questions/4/preview?action=restore").int_at("moved") == 0

    expect stored_grades() == grades_as_set
    expect test_db.rows("select * from question order by number") == questions
  })
}

test "a preview is for examiners, and needs a question and a sensible ruling" {
  with_server(() => {
    expect sit_physics().get("/exams/1/questions/4/preview?action=withdraw").status() == 403
    for path in ["1/questions/0", "1/questions/5", "2/questions/1"] {
      expect board().get("/exams/{path}/preview?action=withdraw").status() == 404
    }

    for query in [
      "", "action=burn", "action=accept", "action=accept&option=D", "action=accept&option=E",
      "action=withdraw&option=A",
    ] {
      expect board().get("/exams/1/questions/4/preview?{query}").status() == 400
    }
  })
}

test "a preview ignores an empty option and an unknown field, and a ruling refuses them" {
  with_server(() => {
    _ = sit_readme_exam()
    for extra in ["option=", "reason=unclear"] {
      previewed = board().get("/exams/1/questions/3/preview?action=withdraw&{extra}")
      expect previewed.status() == 200 and previewed.int_at("up") == 2
    }

    for (body, field) in [
      (`{"action":"withdraw","option":""}`, "option"),
      (`{"action":"withdraw","reason":"unclear"}`, "reason"),
    ] {
      refused = board().post("/exams/1/questions/3/ruling", body)
      expect refused.status() == 400 and refused.text_at("field") == field
    }

    expect board().post("/exams/1/questions/4/ruling", `{"action":"accept"}`).status() == 404
    expect passing() == "CY"

    made = board().post("/exams/1/questions/3/ruling", `{"action":"withdraw","option":null}`)
    expect made.status() == 200 and made.int_at("up") == 2
  })
}

test "a booklet's only question can't be withdrawn" {
  with_server(() => {
    _ = sit_physics()
    expect board().post("/exams/1/booklets", booklet_json("W", [(4, "ABCD")])).status() == 201
    refused = board().get("/exams/1/questions/4/preview?action=withdraw")
    expect refused.status() == 409 and refused.text_at("code") == "nothing_to_grade"
    expect make_ruling(4, withdraw).status() == 409 and stored_grades() == grades_as_set
  })
}

test "the board's ruling does what its preview showed, and can be undone" {
  with_server(() => {
    _ = sit_physics()
    expect signed_in("eve", :examiner).post("/exams/1/questions/4/ruling", withdraw).status() == 403

    for (query, body, grades) in [
      ("withdraw", withdraw, "ANN merit, BO merit, CY pass, DI fail, ED fail, FAY pass"),
      ("accept&option=A", accept_a, "ANN merit, BO merit, CY merit, DI pass, ED fail, FAY pass"),
      ("restore", `{"action":"restore"}`, grades_as_set),
    ] {
      previewed = board().get("/exams/1/questions/4/preview?action={query}")
      expect make_ruling(4, body).body == previewed.body and stored_grades() == grades
      expect make_ruling(4, body).int_at("moved") == 0
    }
  })
}

test "a ruling outlasts a restart, and governs the analysis and later sheets" {
  with_server(() => {
    north = sit_physics()
    _ = make_ruling(4, accept_a)
    kill()
    start([])

    expect board().get("/exams/1").text_at("questions.3.also_accepted") == "A"
    expect board().get("/exams/1/analysis?flagged=true").int_at("questions.size") == 0
    _ = send_sheets(north, ["GUS X A--A"])
    expect stored_grades().ends_with("GUS pass")
  })
}

test "a booklet of withdrawn questions is refused" {
  with_server(() => {
    _ = sit_physics()
    _ = make_ruling(4, withdraw)
    expect board().post("/exams/1/booklets", booklet_json("W", [(4, "ABCD")])).text_at("code")
      == "nothing_to_grade"
  })
}

test "rulings and an upload at the same time leave every grade right" {
  set_time_limit(120s)
  with_server(() => {
    north = sit_physics()
    statuses = simulate(only: [], () => tasks.map_index(3, i => match i {
      0 => make_ruling(4, accept_a).status()
      1 => send_sheets(north, ["GUS X A--A"]).status()
      else => make_ruling(2, accept_a).status()
    }))

    expect statuses == [200, 200, 200]
    expect stored_grades() == "ANN merit, BO merit, CY merit, DI merit, ED fail, FAY pass, GUS pass"
  })
}

test "a ruling and its grades are saved together or not at all, whatever fails" {
  set_time_limit(5m)
  with_server(() => {
    _ = sit_physics()
    _ = simulate(() => make_ruling(4, withdraw))
    is_withdrawn = not test_db.rows("select 1 from question where is_withdrawn").is_empty()
    expect stored_grades()
      == if is_withdrawn { grades_as_set.replace("DI pass", "DI fail") } else { grades_as_set }
  })
}

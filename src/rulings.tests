import keys
import tasks
import server/scenarios { Reply, kill, start }
import server/test_db
import ./scenes {
  board, expect_bad_field, expect_refusal, grades_as_set, passing, preview_ruling, send_booklet,
  send_ruling, send_sheets, signed_in, sit_chemistry, sit_readme_exam, stored_grades, with_server,
}

with scenarios
with Keys, keys.KeyChecks = scenes.fake_keys()

test "a preview counts the grades that would move, and alters nothing" {
  with_server(() => {
    _ = sit_chemistry()
    eve = signed_in("eve", :examiner)
    questions = test_db.rows("select * from question order by number")

    // DI falls from 2 of 4 to 1 of 3, and CY's 2 of 3 is still a pass.
    expect preview_ruling(4, "withdraw", client: eve).body
      == `{"candidates":6,"moved":1,"up":0,"down":1,"moves":[{"from":"pass","to":"fail","candidates":1}]}`
    expect preview_ruling(4, "accept", "A", eve).body
      == `{"candidates":6,"moved":1,"up":1,"down":0,"moves":[{"from":"pass","to":"merit","candidates":1}]}`
    expect preview_ruling(4, "restore", client: eve).int_at("moved") == 0

    expect stored_grades() == grades_as_set
    expect test_db.rows("select * from question order by number") == questions
  })
}

test "a preview is for examiners, and needs a question and a sensible ruling" {
  with_server(() => {
    expect sit_chemistry().get("/exams/1/questions/4/preview?action=withdraw").status() == 403
    for path in ["1/questions/0", "1/questions/5", "2/questions/1"] {
      expect board().get("/exams/{path}/preview?action=withdraw").status() == 404
    }

    for query in [
      "", "action=burn", "action=accept", "action=accept&option=D", "action=accept&option=E",
      "action=withdraw&option=A",
    ] {
      expect board().get("/exams/1/questions/4/preview?{query}").status() == 400
    }
  })
}

test "a preview ignores an empty option and an unknown field, and a ruling refuses them" {
  with_server(() => {
    _ = sit_readme_exam()
    for extra in ["option=", "reason=unclear"] {
      previewed = board().get("/exams/1/questions/3/preview?action=withdraw&{extra}")
      expect previewed.status() == 200 and previewed.int_at("up") == 2
    }

    for (body, field) in [
      (`{"action":"withdraw","option":""}`, "option"),
      (`{"action":"withdraw","reason":"unclear"}`, "reason"),
    ] {
      expect_bad_field(board().post("/exams/1/questions/3/ruling", body), field)
    }

    expect send_ruling(4, "accept").status() == 404
    expect passing() == "CY"

    made = board().post("/exams/1/questions/3/ruling", `{"action":"withdraw","option":null}`)
    expect made.status() == 200 and made.int_at("up") == 2
  })
}

test "a booklet's only question can't be withdrawn" {
  with_server(() => {
    _ = sit_chemistry()
    expect send_booklet("W", [(4, "ABCD")]).status() == 201
    expect_refusal(preview_ruling(4, "withdraw"), "nothing_to_grade")
    expect send_ruling(4, "withdraw").status() == 409 and stored_grades() == grades_as_set
  })
}

test "the board's ruling does what its preview showed, and can be undone" {
  with_server(() => {
    _ = sit_chemistry()
    expect send_ruling(4, "withdraw", client: signed_in("eve", :examiner)).status() == 403

    rulings: List<(Text, Text?, Text)> = [
      ("withdraw", none, "ANN merit, BO merit, CY pass, DI fail, ED fail, FAY pass"),
      ("accept", "A", "ANN merit, BO merit, CY merit, DI pass, ED fail, FAY pass"),
      ("restore", none, grades_as_set),
    ]

    for (action, option, grades) in rulings {
      previewed = preview_ruling(4, action, option)
      expect send_ruling(4, action, option).body == previewed.body and stored_grades() == grades
      expect send_ruling(4, action, option).int_at("moved") == 0
    }
  })
}

test "a ruling outlasts a restart, and governs the analysis and later sheets" {
  with_server(() => {
    north = sit_chemistry()
    _ = send_ruling(4, "accept", "A")
    kill()
    start([])

    expect board().get("/exams/1").text_at("questions.3.also_accepted") == "A"
    expect board().get("/exams/1/analysis?flagged=true").int_at("questions.size") == 0
    _ = send_sheets(north, ["GUS X A--A"])
    expect stored_grades().ends_with("GUS pass")
  })
}

test "a booklet of withdrawn questions is refused" {
  with_server(() => {
    _ = sit_chemistry()
    _ = send_ruling(4, "withdraw")
    expect_refusal(send_booklet("W", [(4, "ABCD")]), "nothing_to_grade")
  })
}

test "rulings and an upload at the same time leave every grade right" {
  set_time_limit(120s)
  with_server(() => {
    north = sit_chemistry()
    statuses = simulate(only: [], () => tasks.map_index(3, i => match i {
      0 => send_ruling(4, "accept", "A").status()
      1 => send_sheets(north, ["GUS X A--A"]).status()
      else => send_ruling(2, "accept", "A").status()
    }))

    expect statuses == [200, 200, 200]
    expect stored_grades() == "ANN merit, BO merit, CY merit, DI merit, ED fail, FAY pass, GUS pass"
  })
}

test "a ruling and its grades are saved together or not at all, whatever fails" {
  set_time_limit(5m)
  with_server(() => {
    _ = sit_chemistry()
    _ = simulate(() => send_ruling(4, "withdraw"))
    is_withdrawn = not test_db.rows("select 1 from question where is_withdrawn").is_empty()
    expect stored_grades()
      == if is_withdrawn { grades_as_set.replace("DI pass", "DI fail") } else { grades_as_set }
  })
}

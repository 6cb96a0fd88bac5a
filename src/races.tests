// Requests to one exam that overlap. Each pair has to end as if one had come before the other.
import keys
import tasks
import server/scenarios { Reply }
import server/test_db
import ./scenes {
  board, grades_as_set, preview_ruling, send_booklet, send_layout, send_ruling, send_sheets,
  sit_chemistry, stored_grades, with_server,
}

with scenarios
with Keys, keys.KeyChecks = scenes.fake_keys()

const grades_without_4: Str = "ANN merit, BO merit, CY pass, DI fail, ED fail, FAY pass"

fn withdrawn() -> List<Text> {
  test_db.rows("select number from question where is_withdrawn").filter_map(row => copy row[0])
}

// Returns a success's status, or a refusal's code.
fn ending(reply: Reply) -> Text {
  if reply.status() == 409 { reply.text_at("code") } else { "{reply.status()}" }
}

test "a ruling at the moment of issue is either in the issued grades or refused" {
  set_time_limit(120s)
  with_server(() => {
    north = sit_chemistry()
    replies = simulate(only: [], () => tasks.map_index(2, i => {
      if i == 0 { return send_ruling(4, "withdraw") }
      expect board().post("/exams/1/issue", "").status() == 200
      north.get("/exams/1/grades")
    }))

    // What the center was told straight after the issue is final.
    expect replies[1].status() == 200 and replies[1].body == north.get("/exams/1/grades").body
    if replies[0].status() == 200 {
      expect withdrawn() == ["4"] and stored_grades() == grades_without_4
    } else {
      expect ending(replies[0]) == "issued"
      expect withdrawn().is_empty() and stored_grades() == grades_as_set
    }
  })
}

test "of a new booklet and the withdrawal of its only question, just one is accepted" {
  set_time_limit(120s)
  with_server(() => {
    _ = sit_chemistry()
    endings = simulate(only: [], () => tasks.map_index(2, i => {
      if i == 0 { return ending(send_ruling(4, "withdraw")) }
      ending(send_booklet("W", [(4, "ABCD")]))
    }))

    if test_db.rows("select 1 from booklet where code = 'W'").is_empty() {
      expect endings == ["200", "nothing_to_grade"]
      expect withdrawn() == ["4"] and stored_grades() == grades_without_4
    } else {
      expect endings == ["nothing_to_grade", "201"]
      expect withdrawn().is_empty() and stored_grades() == grades_as_set
    }
  })
}

test "of the withdrawals of a booklet's two questions, just one is accepted" {
  set_time_limit(120s)
  with_server(() => {
    _ = sit_chemistry()
    endings =
      simulate(only: [], () => tasks.map_index(2, i => ending(send_ruling(i + 1, "withdraw"))))
    if withdrawn() == ["1"] {
      expect endings == ["200", "nothing_to_grade"]
      expect stored_grades() == "ANN pass, BO pass, CY fail, DI fail, ED fail, FAY fail"
    } else {
      expect withdrawn() == ["2"] and endings == ["nothing_to_grade", "200"]
      expect stored_grades() == "ANN pass, BO pass, CY fail, DI pass, ED fail, FAY merit"
    }
  })
}

test "a sheet that's replaced during a ruling is graded on its new answers, under that ruling" {
  set_time_limit(120s)
  with_server(() => {
    north = sit_chemistry()

    // Without question 4, DI's old sheet would fail. With it, ED's new one would pass.
    endings = simulate(only: [], () => tasks.map_index(2, i => {
      if i == 0 { return ending(send_ruling(4, "withdraw")) }
      ending(send_sheets(north, ["DI X AB-D", "ED X A--D"]))
    }))

    expect endings == ["200", "200"] and stored_grades() == grades_as_set
  })
}

test "a preview during a ruling sees the ruling with its grades, or neither" {
  set_time_limit(120s)
  with_server(() => {
    _ = sit_chemistry()

    // Question 1 has no ruling to restore, so only a mix of before and after could show a move.
    replies = simulate(only: [], () => tasks.map_index(2, i => {
      if i == 0 { send_ruling(4, "withdraw") } else { preview_ruling(1, "restore") }
    }))

    expect replies[1].body == `{"candidates":6,"moved":0,"up":0,"down":0,"moves":[]}`
    expect replies[0].status() == 200 and stored_grades() == grades_without_4
  })
}

test "a key that's corrected during a withdrawal and an upload is kept, and marks the new sheet" {
  set_time_limit(120s)
  with_server(() => {
    north = sit_chemistry()
    endings = simulate(only: [], () => tasks.map_index(3, i => ending(match i {
      0 => send_ruling(4, "rekey", "A")
      1 => send_ruling(4, "withdraw")
      else => send_sheets(north, ["GUS X A--A"])
    })))

    expect endings == ["200", "200", "200"]
    expect board().get("/exams/1").text_at("questions.3.key") == "A"
    expect stored_grades()
      == if withdrawn().is_empty() {
        "ANN merit, BO merit, CY merit, DI fail, ED fail, FAY pass, GUS pass"
      } else {
        "{grades_without_4}, GUS fail"
      }
  })
}

// ## Correcting a booklet

// FAY's AC then has full marks.
fn correct_z() -> Reply { send_layout("correction", "Z", [(1, "ABCD"), (2, "ACBD")]) }

test "a sheet that arrives during a correction and a ruling is graded under both" {
  set_time_limit(120s)
  with_server(() => {
    north = sit_chemistry()
    endings = simulate(only: [], () => tasks.map_index(3, i => ending(match i {
      0 => correct_z()
      1 => send_sheets(north, ["GUS Z BC"])
      else => send_ruling(1, "accept", "B")
    })))

    expect endings == ["200", "200", "200"]
    expect stored_grades() == "ANN merit, BO merit, CY pass, DI pass, ED pass, FAY merit, GUS merit"
  })
}

test "of a correction and something that clashes with it, just one is accepted" {
  set_time_limit(120s)
  with_server(() => {
    north = sit_chemistry()
    expect send_booklet("W", [(1, "ABCD"), (2, "ABCD")]).status() == 201
    is_upload = each(true, false)
    endings = simulate(only: [], () => tasks.map_index(2, i => {
      if i == 0 { return ending(send_layout("correction", "W", [(4, "ABCD")])) }
      ending(if is_upload { send_sheets(north, ["GUS W AB"]) } else { send_ruling(4, "withdraw") })
    }))

    if board().get("/exams/1/booklets").int_at("items.0.questions.size") == 1 {
      expect endings == ["200", if is_upload { "400" } else { "nothing_to_grade" }]
      expect stored_grades() == grades_as_set
    } else if is_upload {
      expect endings == ["unmarkable_sheet", "200"]
      expect stored_grades() == "{grades_as_set}, GUS merit"
    } else {
      expect endings == ["nothing_to_grade", "200"] and stored_grades() == grades_without_4
    }
  })
}

test "a correction at the moment of issue is either in the issued grades or refused" {
  set_time_limit(120s)
  with_server(() => {
    _ = sit_chemistry()
    endings = simulate(only: [], () => tasks.map_index(2, i => {
      ending(if i == 0 { correct_z() } else { board().post("/exams/1/issue", "") })
    }))

    in_force = board().get("/exams/1/booklets").text_at("items.2.questions.1.options")
    if in_force == "ACBD" {
      expect endings == ["200", "200"] and stored_grades().ends_with("FAY merit")
    } else {
      expect endings == ["issued", "200"] and stored_grades() == grades_as_set
    }
  })
}

test "a preview during a correction sees the layout with its grades, or neither" {
  set_time_limit(120s)
  with_server(() => {
    _ = sit_chemistry()
    replies = simulate(only: [], () => tasks.map_index(2, i => {
      if i == 0 { correct_z() } else { preview_ruling(1, "restore") }
    }))

    expect replies[0].int_at("moved") == 1 and replies[1].int_at("moved") == 0
  })
}

// ## Looking up a sheet

test "a marking during a correction and an upload has the sheet and the layout of one moment" {
  set_time_limit(120s)
  with_server(() => {
    north = sit_chemistry()
    replies = simulate(only: [], () => tasks.map_index(2, i => {
      if i == 0 { return board().get("/exams/1/sheets/FAY?marked=true") }
      expect send_sheets(north, ["FAY X ABCD"]).status() == 200
      send_layout("correction", "Z", [(1, "ABCD")])
    }))

    // FAY's first sheet wouldn't fit the corrected Z.
    (shown, corrected) = (replies[0], replies[1])
    expect corrected.status() == 200
    expect (
      shown.text_at("answers"),
      shown.int_at("marking.mark"),
      shown.text_at("marking.grade"),
    ) is ("AC", 1, "pass") | ("ABCD", 4, "merit")
  })
}

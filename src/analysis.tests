import keys
import tasks
import server/scenarios
import ./scenes {
  board, passing, send_booklet, send_ruling, send_sheets, set_chemistry, signed_in, sit_chemistry,
  sit_mistyped_booklet, sit_readme_exam, with_server,
}

with scenarios
with Keys, keys.KeyChecks = scenes.fake_keys()

test "an examiner sees the question whose top band preferred a wrong option" {
  with_server(() => {
    north = sit_chemistry()
    expect north.get("/exams/1/analysis").status() == 403

    found = signed_in("eve", :examiner).get("/exams/1/analysis?flagged=true")
    expect found.int_at("candidates") == 6 and found.int_at("questions.size") == 1
    expect found.json_at("questions.0")
      == `{"number":4,"options":4,"key":"D","key_as_set":"D","withdrawn":false,"received":5,`
        + `"flagged":true,"preferred_to_key":["A"],"bands":[`
        + `{"band":1,"candidates":3,"chose":{"A":3,"B":0,"C":0,"D":0},"blanks":0},`
        + `{"band":2,"candidates":2,"chose":{"A":0,"B":0,"C":0,"D":2},"blanks":0}]}`
  })
}

test "each question's options and blanks add up to those who received it" {
  with_server(() => {
    _ = sit_chemistry()
    all = board().get("/exams/1/analysis")
    for at, received in [6, 6, 5, 5] {
      var total = 0
      for band in 0..2 {
        for column in ["chose.A", "chose.B", "chose.C", "chose.D", "blanks"] {
          total += all.int_at("questions.{at}.bands.{band}.{column}")
        }
      }

      expect total == received and all.int_at("questions.{at}.received") == received
    }
  })
}

test "a withdrawn question is still flagged, and that doesn't stop the issue" {
  with_server(() => {
    north = sit_readme_exam()
    expect send_ruling(3, "withdraw").int_at("up") == 2

    found = board().get("/exams/1/analysis?flagged=true")
    expect found.int_at("questions.size") == 1 and found.int_at("questions.0.number") == 3
    expect found.json_at("questions.0.withdrawn") == "true"
    expect found.int_at("questions.0.received") == 4
    expect board().get("/exams/1/booklet-flags").json_at("items")
      == `[{"code":"X","candidates":4,"flagged":[{"position":1,"question":3,"preferred_to_key":["A"]}]}]`

    expect board().post("/exams/1/issue", "").status() == 200
    expect passing(north) == "ANN BO CY"
  })
}

test "an exam that nobody has sat has no flags" {
  with_server(() => {
    set_chemistry()
    expect board().get("/exams/1/analysis?flagged=false").int_at("questions.size") == 4
    expect board().get("/exams/2/analysis").status() == 404
  })
}

test "a cohort of several batches is counted once, even while a center is uploading" {
  set_time_limit(120s)
  with_server(() => {
    set_chemistry()
    north = signed_in("north", :center)
    sheets = List.filled_by(4001, number => "C{number} Z AB")
    expect send_sheets(north, sheets.map(sheet => sheet[..])).status() == 200

    // One of the late sheets sorts before all the rest, and one after them.
    replies = tasks.map_index(2, i => {
      if i == 0 {
        board().get("/exams/1/analysis")
      } else {
        send_sheets(north, ["A Z AB", "Z Z AB"])
      }
    })

    expect replies[0].int_at("questions.0.received") is 4001 | 4003
    expect board().get("/exams/1/analysis").int_at("questions.0.received") == 4003
  })
}

// ## One booklet at a time

test "a booklet's own analysis flags a slip that the other booklets outvote" {
  with_server(() => {
    _ = sit_mistyped_booklet()
    expect board().get("/exams/1/analysis?flagged=true").int_at("questions.size") == 0

    found = signed_in("eve", :examiner).get("/exams/1/analysis?booklet=Y&flagged=true")
    expect found.int_at("candidates") == 4 and found.int_at("questions.size") == 1
    expect found.json_at("questions.0")
      == `{"number":1,"options":3,"key":"A","key_as_set":"A","withdrawn":false,"received":4,`
        + `"flagged":true,"preferred_to_key":["C"],"bands":[`
        + `{"band":1,"candidates":3,"chose":{"A":1,"B":0,"C":2},"blanks":0},`
        + `{"band":2,"candidates":1,"chose":{"A":0,"B":1,"C":0},"blanks":0}]}`
  })
}

test "a booklet's analysis is the whole exam's, once the other booklets' sheets are removed" {
  with_server(() => {
    north = sit_chemistry()
    (code, others) = each(("X", "BO CY ED FAY"), ("Y", "ANN DI FAY"), ("Z", "ANN BO CY DI ED"))
    own = board().get("/exams/1/analysis?booklet={code}")
    for candidate in others.words() {
      expect north.delete("/exams/1/sheets/{candidate}").status() == 204
    }

    expect own.status() == 200 and own.body == board().get("/exams/1/analysis").body
  })
}

test "an unknown booklet has no analysis" {
  with_server(() => {
    _ = sit_mistyped_booklet()
    for code in ["Q", "y", "Y%20", "%00"] {
      expect board().get("/exams/1/analysis?booklet={code}").status() == 404
    }

    expect board().get("/exams/1/analysis?booklet=").int_at("candidates") == 8
  })
}

test "an examiner checks every booklet at once, in the order that they're listed" {
  with_server(() => {
    north = sit_mistyped_booklet()
    expect send_booklet("W", [(1, "ABC")]).status() == 201
    expect north.get("/exams/1/booklet-flags").status() == 403
    expect board().get("/exams/2/booklet-flags").status() == 404

    expect signed_in("eve", :examiner).get("/exams/1/booklet-flags").json_at("items")
      == `[{"code":"W","candidates":0,"flagged":[]},`
        + `{"code":"X","candidates":4,"flagged":[{"position":1,"question":3,"preferred_to_key":["A"]}]},`
        + `{"code":"Y","candidates":4,"flagged":[{"position":2,"question":1,"preferred_to_key":["C"]}]}]`
  })
}

// Corrects booklet Y of README.md's exam, whose question 1 was entered with its options out of
// order.
import keys
import server/scenarios { Reply, kill, start }
import server/test_db
import ./model
import ./scenes {
  board, expect_bad_field, expect_refusal, layout_json, passing, send_booklet, send_layout,
  send_ruling, send_sheets, signed_in, sit_mistyped_booklet, unmarkable_candidate, up_and_down,
  with_server, write_directly,
}

with scenarios
with Keys, keys.KeyChecks = scenes.fake_keys()

const as_entered: model.Layout = [(2, "ABC"), (1, "BCA"), (3, "ABC")]
const as_printed: model.Layout = [(2, "ABC"), (1, "CAB"), (3, "ABC")]

const outcome_as_printed: Str = """
  \{"candidates":4,"moved":3,"up":2,"down":1,"moves":[\{"from":"pass","to":"fail","candidates":1},\{"from":"fail","to":"pass","candidates":2}]}
  """

fn correct_y(layout: model.Layout = as_printed) -> Reply { send_layout("correction", "Y", layout) }

fn booklet_flags() -> Reply { board().get("/exams/1/booklet-flags") }

fn expect_in_force(layout: model.Layout) {
  listed = board().get("/exams/1/booklets")
  expect listed.json_at("items.1.questions") == layout_json(layout)
  expect listed.json_at("items.1.questions_as_set") == layout_json(as_entered)
}

test "an examiner's preview counts the grades that would move, and alters nothing" {
  with_server(() => {
    (north, eve) = (sit_mistyped_booklet(), signed_in("eve", :examiner))
    before = test_db.read_rows()
    expect send_layout("preview", "Y", as_printed, eve).body == outcome_as_printed
    for (route, client) in [("correction", eve), ("correction", north), ("preview", north)] {
      expect send_layout(route, "Y", as_printed, client).status() == 403
    }

    expect passing() == "CY GUS" and test_db.read_rows() == before
    expect_in_force(as_entered)
  })
}

test "grades, flags and later sheets all follow a corrected layout" {
  with_server(() => {
    north = sit_mistyped_booklet()
    (flags, sheets) = (booklet_flags(), north.get("/exams/1/sheets"))
    expect correct_y().body == outcome_as_printed and passing() == "CY ED FAY"
    expect_in_force(as_printed)
    expect north.get("/exams/1/sheets").body == sheets.body
    expect booklet_flags().json_at("items.0") == flags.json_at("items.0")
    expect booklet_flags().json_at("items.1") == `{"code":"Y","candidates":4,"flagged":[]}`

    expect correct_y().int_at("moved") == 0
    expect send_sheets(north, ["IDA Y BBC", "JO Y BCC"]).status() == 200
    expect passing() == "CY ED FAY IDA"
  })
}

test "a correction marks by the rulings in force, and later rulings mark by it" {
  with_server(() => {
    _ = sit_mistyped_booklet()
    expect send_ruling(1, "accept", "C").status() == 200
    expect passing() == "CY ED FAY GUS"
    expect up_and_down(correct_y()) == (0, 1) and passing() == "CY ED FAY"

    restored = send_ruling(1, "restore")
    expect (restored.int_at("candidates"), restored.int_at("moved")) == (8, 0)
  })
}

test "a correction can reorder the questions, and go back to the first layout" {
  with_server(() => {
    _ = sit_mistyped_booklet()
    expect up_and_down(correct_y([(3, "ABC"), (1, "CAB"), (2, "ABC")])) == (0, 1)
      and passing() == "CY"
    expect booklet_flags().json_at("items.1.flagged")
      == `[{"position":1,"question":3,"preferred_to_key":["B"]},`
        + `{"position":3,"question":2,"preferred_to_key":["C"]}]`

    expect up_and_down(correct_y(as_entered)) == (1, 0) and passing() == "CY GUS"
    expect_in_force(as_entered)
  })
}

test "a layout is refused if it's no shuffle of the exam, or a stored sheet doesn't fit it" {
  with_server(() => {
    _ = sit_mistyped_booklet()
    (route, before) = (each("preview", "correction"), test_db.read_rows())
    refusals: List<(model.Layout, Text)> = [
      ([(2, "ABC"), (1, "CAA"), (3, "ABC")], "questions[1].options"),
      ([(2, "ABC"), (1, "CAB"), (4, "ABC")], "questions[2].question"),
      ([(2, "ABC"), (2, "CAB"), (3, "ABC")], "questions[1].question"),
      ([], "questions"),
    ]

    for (layout, field) in refusals { expect_bad_field(send_layout(route, "Y", layout), field) }

    expect unmarkable_candidate(send_layout(route, "Y", [(2, "ABC"), (1, "CAB")])) is "ED" | "FAY"
      | "GUS" | "HAL"
    for code in ["Q", "y"] { expect send_layout(route, code, as_printed).status() == 404 }
    expect send_layout(route, "Y", as_printed, exam_id: 2).status() == 404
    expect passing() == "CY GUS" and test_db.read_rows() == before
  })
}

test "a layout is refused if it doesn't print a letter that a sheet has" {
  with_server(() => {
    north = signed_in("north", :center)
    exam = scenes.chemistry.replace(`{"options":4,"key":"B"}`, `{"options":2,"key":"B"}`)
    expect board().post("/exams", exam).status() == 201
    expect send_booklet("Y", [(1, "ABCD")]).status() == 201
    expect send_sheets(north, ["ANN Y B", "BO Y C", "CY Y -"]).status() == 200
    expect unmarkable_candidate(send_layout(each("preview", "correction"), "Y", [(2, "AB")]))
      == "BO"
  })
}

test "a booklet that nobody sat can be given other questions, unless they're all withdrawn" {
  with_server(() => {
    north = sit_mistyped_booklet()
    expect send_booklet("Z", [(1, "ABC")]).status() == 201
    expect booklet_flags().json_at("items.2") == `{"code":"Z","candidates":0,"flagged":[]}`
    expect send_layout("correction", "Z", [(2, "ABC"), (3, "ABC")]).int_at("candidates") == 0

    expect send_ruling(1, "withdraw").status() == 200
    for route in ["preview", "correction"] {
      expect_refusal(send_layout(route, "Z", [(1, "ABC")]), "nothing_to_grade")
    }

    expect send_sheets(north, ["IDA Z A"]).status() == 400
    expect send_sheets(north, ["IDA Z BC"]).status() == 200 and passing().ends_with("IDA")
  })
}

test "a correction outlasts a restart, and after the issue another can only be previewed" {
  with_server(() => {
    north = sit_mistyped_booklet()
    expect correct_y().status() == 200
    kill()
    start([])

    expect board().post("/exams/1/issue", "").status() == 200
    expect_refusal(correct_y(as_entered), "issued")
    expect up_and_down(send_layout("preview", "Y", as_entered)) == (1, 2)
    expect passing(north) == "CY ED FAY"
    expect_in_force(as_printed)
  })
}

test "a correction leaves other booklets alone, even their stale grades and unmarkable sheets" {
  with_server(() => {
    _ = sit_mistyped_booklet()
    write_directly("update sheet set grade = 'pass' where candidate in ('ANN', 'HAL')")
    write_directly("update sheet set answers = 'A' where candidate = 'DI'")
    expect up_and_down(correct_y()) == (2, 2) and passing() == "ANN CY ED FAY"
  })
}

test "a sheet has to fit the corrected layout, but not the one that it replaces" {
  with_server(() => {
    _ = sit_mistyped_booklet()
    write_directly("update sheet set answers = left(answers, 2) where booklet = 'Y'")
    expect unmarkable_candidate(correct_y()) == "ED"
    expect correct_y([(2, "ABC"), (1, "CAB")]).status() == 200 and passing() == "CY ED FAY"
  })
}

test "a correction and its grades are saved together or not at all, whatever fails" {
  set_time_limit(5m)
  with_server(() => {
    _ = sit_mistyped_booklet()
    _ = simulate(() => correct_y())
    is_corrected =
      not test_db.rows("select 1 from booklet where corrected_questions is not null").is_empty()
    passes = test_db.rows("select candidate from sheet where grade = 'pass' order by candidate")
    expect passes.filter_map(row => copy row[0]).join(" ")
      == if is_corrected { "CY ED FAY" } else { "CY GUS" }
  })
}

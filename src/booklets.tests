import keys
import server/scenarios
import ./scenes {
  expect_bad_field, expect_refusal, layout_json, send_booklet, set_chemistry, signed_in,
  with_server,
}

with scenarios
with Keys, keys.KeyChecks = scenes.fake_keys()

test "the board adds booklets, which examiners can see and centers can't" {
  with_server(() => {
    set_chemistry()
    (north, eve) = (signed_in("north", :center), signed_in("eve", :examiner))
    layout = layout_json([(1, "ABCD"), (2, "ABCD")])
    expect eve.get("/exams/1/booklets").json_at("items.2")
      == "\{\"code\":\"Z\",\"questions\":{layout},\"questions_as_set\":{layout}}"
    expect north.get("/exams/1/booklets").status() == 403
    expect eve.get("/exams/2/booklets").status() == 404

    expect send_booklet("W", [(1, "DCBA")], eve).status() == 403
    expect send_booklet("W", [(1, "DCBA")], exam_id: 2).status() == 404
    expect_refusal(send_booklet("X", [(1, "DCBA")]), "code_taken")
  })
}

test "a booklet that isn't a shuffle of the exam is refused" {
  with_server(() => {
    set_chemistry()
    for (refused, field) in [
      (send_booklet("W", [(1, "ABCD"), (5, "ABCD")]), "questions[1].question"),
      (send_booklet("W", [(1, "ABCD"), (1, "DCBA")]), "questions[1].question"),
      (send_booklet("W", [(0, "ABCD")]), "questions[0].question"),
      (send_booklet("W", [(1, "ABCC")]), "questions[0].options"),
      (send_booklet("W", [(1, "ABC")]), "questions[0].options"),
      (send_booklet("W", [(1, "abcd")]), "questions[0].options"),
      (send_booklet("W", []), "questions"),
      (send_booklet("w", [(1, "ABCD")]), "code"),
    ] {
      expect_bad_field(refused, field)
    }
  })
}

test "an exam has at most 100 booklets" {
  with_server(() => {
    set_chemistry()
    for number in 4..=101 {
      reply = send_booklet("B{number}", [(1, "ABCD")])
      expect reply.status() == if number <= 100 { 201 } else { 409 }
    }
  })
}

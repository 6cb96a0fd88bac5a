import keys
import server/access_test { Customer }
import server/scenarios { TestClient }
import ./scenes {
  board, chemistry, send_booklet, send_layout, send_ruling, send_sheets, set_chemistry, signed_in,
}

with scenarios
with Keys, keys.KeyChecks = scenes.fake_keys()

// The centers share exam 1, which stays open.
fn with_open_exam(scene: fn()) {
  scenes.with_server(() => {
    set_chemistry()
    scene()
  })
}

fn take_through_to_issue(center: TestClient, code: Str) {
  id = board().post("/exams", chemistry).int_at("id")
  _ = send_booklet("X", [(1, "ABCD"), (2, "ABCD")], exam_id: id)
  _ = send_sheets(center, ["{code}-1 X AB", "{code}-2 X AA"], exam_id: id)
  for action in ["withdraw", "restore", "accept&option=A"] {
    _ = board().get("/exams/{id}/questions/2/preview?action={action}")
  }

  _ = send_ruling(2, "accept", "A", exam_id: id)
  for route in ["preview", "correction"] {
    _ = send_layout(route, "X", [(2, "ABCD"), (1, "ABCD")], exam_id: id)
  }

  _ = board().post("/exams/{id}/issue", "")
  _ = center.get(
    "/exams/{id}/grades?after={center.get("/exams/{id}/grades?limit=1").text_at("next")}"
  )
}

fn set_up_center(name: Str) -> Customer {
  (center, examiner) = (signed_in(name, :center), signed_in("examiner", :examiner))
  code = name.upper_ascii()
  for number in 1..=3 {
    expect send_sheets(center, ["{code}-{number} X ABCD"]).status() == 200
  }

  _ = center.get("/exams/1/sheets?after={center.get("/exams/1/sheets?limit=1").text_at("next")}")
  _ = center.get("/exams/1/sheets/{code}-1?marked=false")
  take_through_to_issue(center, code)
  _ = center.delete("/exams/1/sheets/{code}-3")
  Customer {
    people: [center],
    staff: [board(), examiner],
    staff_only: [
      "/accounts/*", "POST /exams", "GET /exams/:id", "/exams/:id/booklets/*",
      "/exams/:id/analysis", "/exams/:id/booklet-flags", "/exams/:id/questions/*",
      "/exams/:id/issue",
    ],
    refused: [(examiner, "POST PUT PATCH DELETE /* except /exams/:id/booklets/:code/preview")],
  }
}

// This finds each route by itself, and fails if one center can see or change another's sheets, or
// an examiner can change anything.
test "each route keeps centers apart" {
  set_time_limit(5m)
  access_test.run(with_open_exam, set_up_center, [
    :shared_reply("GET /exams"),
    :shared_input("/exams/:id/*", "id"),
  ])
}

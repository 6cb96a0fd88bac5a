// Sends statements straight to the database, as another program could.
import keys
import sql
import server/db
import server/scenarios
import server/test_db
import ./main
import ./overlaps { sent_behind, staggered }
import ./scenes {
  Level, board, chemistry, connect_directly, layout_json, preview_ruling, send_booklet, send_ruling,
  send_sheets, signed_in, sit_chemistry, with_server,
}

with scenarios
with Keys, keys.KeyChecks = scenes.fake_keys()

// Returns the name of the rule that refused the statement, or else "accepted" or another failure.
fn verdict(statement: sql.Statement, level: Level = :serializable) -> Text {
  with db.Pool = db.new_pool(), db.Db = connect_directly(level) {
    _ = db.execute(statement) catch e { return "{e}".trim_prefix("it broke the rule ") }
  }

  "accepted"
}

// Exam 1 is issued, and exam 2 is open. Each has a booklet W and a grade "top" that no sheet refers
// to, so that no foreign key stands in for a rule.
fn with_two_exams(scene: fn()) {
  with_server(() => {
    north = sit_chemistry()
    expect board().post("/exams", chemistry).int_at("id") == 2
    for (exam, code) in [(1, "W"), (2, "W"), (2, "X")] {
      expect send_booklet(code, [(1, "ABCD")], exam_id: exam).status() == 201
    }

    expect verdict("insert into boundary values (1, 'top', 100), (2, 'top', 100)") == "accepted"
    expect send_sheets(north, ["GUS X B"], exam_id: 2).status() == 200
    expect board().post("/exams/1/issue", "").status() == 200
    scene()
  })
}

test "nothing can be added to an issued exam" {
  with_two_exams(() => {
    for exam in [1, 2] {
      verdicts = [
        verdict("insert into sheet values ({exam}, 'HAL', 2, 'X', 'ABCD', 'merit')"),
        verdict("insert into question values ({exam}, 5, 4, 0, null, false)"),
        verdict("insert into boundary values ({exam}, 'near miss', 40)"),
        verdict("insert into booklet values ({exam}, 'V', '[]')"),
      ]

      for at, row in ["grade", "question", "boundary", "booklet"] {
        expect verdicts[at] == if exam == 1 { "no_{row}_added_after_issue" } else { "accepted" }
      }
    }
  })
}

test "nothing can be removed from an issued exam" {
  with_two_exams(() => {
    for exam in [1, 2] {
      verdicts = [
        verdict("delete from sheet where exam_id = {exam}"),
        verdict("delete from question where exam_id = {exam} and number = 4"),
        verdict("delete from boundary where exam_id = {exam} and grade = 'top'", :read_committed),
        verdict("delete from booklet where exam_id = {exam} and code = 'W'"),
      ]

      for at, row in ["grade", "question", "boundary", "booklet"] {
        expect verdicts[at] == if exam == 1 { "no_{row}_removed_after_issue" } else { "accepted" }
      }
    }

    expect verdict("truncate sheet") == "it failed"
    expect test_db.rows("select candidate from sheet").size == 6
  })
}

test "grades and rulings change only while their exam is open" {
  with_two_exams(() => {
    expect verdict("update sheet set grade = 'pass' where exam_id = 2") == "accepted"
    expect verdict("update question set second_key = 1 where exam_id = 2 and number = 1")
      == "accepted"

    expect verdict("update sheet set grade = 'pass' where exam_id = 1")
      == "no_grade_changed_after_issue"
    expect verdict("update question set second_key = 1 where exam_id = 1 and number = 1")
      == "no_ruling_after_issue"
    expect verdict("update question set is_withdrawn = true where exam_id = 1")
      == "no_ruling_after_issue"
  })
}

test "a key is corrected only while its exam is open, and stays corrected" {
  with_server(() => {
    _ = sit_chemistry()
    expect verdict("update question set corrected_key = 0 where number = 4") == "accepted"
    expect send_ruling(4, "restore").status() == 200
    expect board().post("/exams/1/issue", "").status() == 200

    for (number, key) in [(4, none), (4, some(1)), (1, some(1))] {
      expect verdict("update question set corrected_key = {key} where number = {number}")
        == "no_ruling_after_issue"
    }

    expect board().get("/exams/1").text_at("questions.3.key") == "A"
  })
}

test "a corrected key is another of the options, and a second answer isn't the key in force" {
  with_server(() => {
    _ = sit_chemistry()

    // Question 4 was set with option 3.
    cases: List<(Int?, Int?, Bool)> = [
      (-1, none, false),
      (4, none, false),
      (3, none, false),
      (none, 3, false),
      (0, 0, false),
      (0, 4, false),
      (0, -1, false),
      (0, 3, true),
      (none, 0, true),
    ]

    for (corrected, second, is_valid) in cases {
      said = verdict(
        "update question set corrected_key = {corrected}, second_key = {second} where number = 4"
      )
      expect (said == "accepted") == is_valid
    }
  })
}

fn correct_directly(code: Str, layout: Text?) -> Text {
  verdict("update booklet set corrected_questions = {layout}::text::jsonb where code = {code}")
}

test "a layout is corrected only while its exam is open, and stays corrected" {
  with_server(() => {
    _ = sit_chemistry()
    (as_set, corrected) =
      (layout_json([(1, "ABCD"), (2, "ABCD")]), layout_json([(1, "ABCD"), (2, "ACBD")]))
    expect correct_directly("Z", corrected) == "accepted"
    expect send_ruling(4, "restore").int_at("up") == 1
    expect board().post("/exams/1/issue", "").status() == 200

    for (code, layout) in [("Z", none), ("Z", some(as_set)), ("X", some(corrected))] {
      expect correct_directly(code, layout) == "no_correction_after_issue"
    }

    expect verdict("""
      with gone as (delete from booklet where code = 'Z' returning *)
      insert into booklet select exam_id, code, questions from gone
      """)
      .ends_with("_after_issue")

    listed = board().get("/exams/1/booklets")
    expect listed.json_at("items.2.questions") == corrected
    expect listed.json_at("items.2.questions_as_set") == as_set
  })
}

// The last build that couldn't correct a key or a booklet had this many migrations. The last of
// them is admin_has_no_stored_token, and the next is add_corrected_key.
const steps_before_corrections = 24

test "exams from before anything could be corrected keep their keys, rulings, booklets and grades" {
  inserts: List<Sql> = [
    """
      insert into exam (title, bands) values ('Issued', 2), ('Open', 2);
      insert into question select id, 1, 3, 0, 1, false from exam;
      insert into question select id, 2, 3, 2, null, true from exam;
      insert into boundary select id, 'pass', 50 from exam;
      insert into boundary select id, 'fail', 0 from exam;
      insert into booklet select id, 'X',
        '[\{"question":1,"options":"ABC"},\{"question":2,"options":"ABC"}]' from exam;
      insert into sheet select id, 'ANN', 1, 'X', 'BA', 'pass' from exam;
      set constraints all immediate;
      update exam set issued_at = now() where id = 1
      """,
  ]

  test_db.run(main.main, Migrations.steps[..steps_before_corrections], inserts: inserts, () => {
    for exam in [1, 2] {
      expect board().get("/exams/{exam}").json_at("questions")
        == `[{"number":1,"options":3,"key":"A","key_as_set":"A","also_accepted":"B","withdrawn":false},`
          + `{"number":2,"options":3,"key":"C","key_as_set":"C","withdrawn":true}]`
      expect board().get("/exams/{exam}/grades").text_at("items.0.grade") == "pass"
      for field in ["questions", "questions_as_set"] {
        expect board().get("/exams/{exam}/booklets").json_at("items.0.{field}")
          == layout_json([(1, "ABC"), (2, "ABC")])
      }
    }

    expect board().post("/exams/2/issue", "").status() == 200
  })
}

test "a row can't be moved into an issued exam" {
  with_two_exams(() => {
    expect verdict("update sheet set exam_id = 1 where exam_id = 2") == "sheet_never_moves"
    expect verdict("insert into question values (2, 5, 4, 0, null, false)") == "accepted"
    expect verdict("update question set exam_id = 1 where number = 5") == "only_a_ruling_is_edited"
    expect verdict("insert into boundary values (2, 'near miss', 40)") == "accepted"
    expect verdict("update boundary set exam_id = 1 where grade = 'near miss'")
      == "boundary_is_never_edited"
    expect verdict("insert into booklet values (2, 'V', '[]')") == "accepted"
    expect verdict("update booklet set exam_id = 1 where code = 'V'")
      == "only_a_correction_is_edited"
  })
}

test "even in an open exam, a sheet keeps its owners, and what it was graded by isn't edited" {
  with_two_exams(() => {
    expect verdict("update sheet set center_id = 1 where exam_id = 2") == "sheet_never_moves"
    expect verdict("update sheet set candidate = 'HAL' where exam_id = 2") == "sheet_never_moves"
    expect verdict("update question set key = 0 where exam_id = 2") == "only_a_ruling_is_edited"
    expect verdict("update question set options = 5 where exam_id = 2") == "only_a_ruling_is_edited"
    expect verdict("update question set number = number + 4 where exam_id = 2")
      == "only_a_ruling_is_edited"
    expect verdict("update boundary set min_percent = 60 where exam_id = 2 and grade = 'pass'")
      == "boundary_is_never_edited"
    expect verdict("update booklet set questions = '[]' where exam_id = 2")
      == "only_a_correction_is_edited"
    expect verdict("update booklet set code = 'V' where exam_id = 2 and code = 'W'")
      == "only_a_correction_is_edited"
  })
}

test "a candidate has one sheet in an exam" {
  with_two_exams(() => {
    expect verdict("insert into sheet values (2, 'GUS', 1, 'X', 'A', 'merit')")
      == "it already exists"
  })
}

test "a stored grade is always one of its own exam's" {
  with_two_exams(() => {
    expect board().post("/exams", chemistry.replace("merit", "honors")).int_at("id") == 3
    before = test_db.read_rows()
    expect verdict("insert into sheet values (2, 'HAL', 2, 'X', 'A', 'honors')") != "accepted"
    expect verdict("update sheet set grade = 'honors' where exam_id = 2") != "accepted"
    expect verdict("delete from boundary where exam_id = 2 and grade = 'fail'", :read_committed)
      != "accepted"
    expect verdict("truncate boundary") != "accepted"
    expect test_db.read_rows() == before

    expect verdict("delete from boundary where exam_id = 2 and grade = 'merit'", :read_committed)
      == "accepted"
  })
}

test "of a sheet with a grade and the removal of that grade's boundary, only the first is saved" {
  with_two_exams(() => {
    sheet: sql.Statement = "insert into sheet values (2, 'HAL', 2, 'X', 'A', 'top')"
    removal: sql.Statement = "delete from boundary where exam_id = 2 and grade = 'top'"
    (first, second) = each((sheet, removal), (removal, sheet))
    expect sent_behind(first, () => verdict(second, :read_committed)) != "accepted"
  })
}

// Holds up exam 1's issue once it has checked the grades, by locking its caller's account, and
// calls `meanwhile` then. The issue goes on three seconds later, even if `meanwhile` is waiting.
fn during_issue(meanwhile: concurrent fn()) {
  bo = signed_in("bo", :board)
  (issued, _) = sent_behind(
    "select from account where name = 'bo' for update",
    () => staggered(() => bo.post("/exams/1/issue", ""), meanwhile),
  )

  expect issued.status() == 200
}

test "what the issue has checked can't be changed before it's saved" {
  set_time_limit(120s)
  with_server(() => {
    _ = sit_chemistry()
    write: sql.Statement = each(
      "update sheet set grade = 'merit' where candidate = 'ED'",
      "update sheet set answers = 'BDAC' where candidate = 'ED'",
      "insert into sheet values (1, 'AL', 2, 'X', '----', 'merit')",
      "update question set corrected_key = 0 where number = 4",
      "update question set is_withdrawn = true where number = 4",
      "delete from question where number = 4",
      `update booklet set corrected_questions = '[{"question":1,"options":"BACD"}]'`,
      "insert into boundary values (1, 'near miss', 20)",
    )

    during_issue(() => expect verdict(write).ends_with("_after_issue"))
    expect preview_ruling(1, "restore").int_at("moved") == 0
  })
}

test "an issue that's under way doesn't hold up another exam" {
  with_server(() => {
    north = sit_chemistry()
    expect board().post("/exams", chemistry).int_at("id") == 2
    during_issue(() => {
      expect send_booklet("X", [(1, "ABCD")], exam_id: 2).status() == 201
      expect send_sheets(north, ["GUS X B"], exam_id: 2).status() == 200
      expect send_ruling(1, "rekey", "B", exam_id: 2).status() == 200
      expect board().post("/exams/2/issue", "").status() == 200
      expect north.get("/exams/1/grades").text_at("code") == "not_issued"
    })
  })
}

test "an issued exam can't be opened again" {
  with_two_exams(() => {
    expect verdict("update exam set issued_at = null where id = 1") == "issue_is_final"
    expect verdict("""
      with gone as (delete from exam where id = 1 returning *)
      insert into exam select id, title, bands, null from gone
      """)
      == "no_exam_removed_after_issue"
  })
}

test "no token can be stored beside ADMIN_TOKEN" {
  with_two_exams(() => {
    expect verdict("update account set token_hash = 'a' where id = 2") == "accepted"
    expect verdict("update account set token_hash = 'b' where id = 1")
      == "admin_has_no_stored_token"
  })
}

// Test centers upload their candidates' answer sheets. Each is given a provisional grade as it
// arrives.
import error
import json { Json }
import sql { Row }
import server/db { Page, Tx }
import server/http
import server/owned
import server/row
import server/verbs { Verbs }
import ./access { Center, Locked, User }
import ./booklets
import ./exams { Exam }
import ./fields { Code }
import ./grading
import ./mapping { Booklet }
import ./marking { Response }
import ./routes { Router }
import ./sheet_rows { GradedSheet }

// The body has room for the most sheets, each with the most answers.
const upload_limits = http.Options { max_body: 4 << 20, cpu: 2s, time_limit: 5m }

pub fn add_routes(edit router: Router) {
  router.with(
    upload_limits,
    group => routes.change_exam(edit group, "POST /exams/:id/sheets", upload),
  )
  router.query("GET /exams/:id/sheets", list_sheets)
  routes.change_exam(edit router, "DELETE /exams/:id/sheets/:candidate*", remove_sheet)
}

// ## Uploading

const max_sheets_per_upload = 5000
const max_sheets_per_center = 100_000

data NewSheet is Json { candidate: Code, booklet: Code, answers: Text }

type NewSheets = List<NewSheet>
  where 1 <= it.size <= max_sheets_per_upload, "must have 1 to 5000 sheets"

data Upload is Json { sheets: NewSheets }
data Receipt is Json { added: Int, replaced: Int }

// `at` is the sheet's place in its upload, which a refusal names.
fn responses_on(by_code: Map<Text, Booklet>, sheet: NewSheet, at: Size) -> List<Response> {
  claim succeeds
    == (by_code.get(sheet.booklet) is some(booklet)
      and booklet.to_common_order(sheet.answers) succeeds)
  claim if succeeds {
    result == by_code[sheet.booklet].to_common_order(sheet.answers)
  }

  booklet = by_code.get(sheet.booklet)
    else fail fields.invalid("sheets[{at}].booklet", "isn't one of this exam's booklets")

  booklet.to_common_order(sheet.answers) catch bad {
    fail fields.invalid("sheets[{at}].answers", match bad {
      :wrong_count => "must have {booklet.items.size} answers"
      :bad_mark(place) => "answer {place + 1} must be a printed letter, or - for a blank"
    })
  }
}

fn grade_of(exam: Exam, by_code: Map<Text, Booklet>, sheet: NewSheet, at: Size) -> Text {
  claim succeeds
    == (by_code.get(sheet.booklet) is some(booklet)
      and booklet.to_common_order(sheet.answers) succeeds)
  claim if succeeds {
    responses = by_code[sheet.booklet].to_common_order(sheet.answers)
    result == exam.scale[grading.grade(exam.scale, marking.score(exam.questions, responses))].grade
  }

  responses = responses_on(by_code, sheet, at)
  exam.scale[grading.assess(exam.scale, exam.questions, responses).grade].grade
}

// A center can't learn the keys, rulings or boundaries from whether a sheet is refused, or why.
pub proof fn refusals_keep_the_key_secret(
  one: Exam,
  other: Exam,
  by_code: Map<Text, Booklet>,
  sheet: NewSheet,
  at: Size,
) {
  claim if grade_of(one, by_code, sheet, at) fails refusal {
    grade_of(other, by_code, sheet, at) fails same and identical(refusal, same)
  }
}

// Refuses the first sheet that's repeated or doesn't fit. Returns each candidate's place.
fn check_sheets(by_code: Map<Text, Booklet>, sheets: [NewSheet]) -> Map<Text, Size> {
  claim if succeeds {
    every sheet in sheets {
      by_code.get(sheet.booklet) is some(booklet)
        and booklet.to_common_order(sheet.answers) succeeds
    }
  }

  var places = Map<Text, Size>()
  for at, sheet in sheets {
    if places.has(sheet.candidate) {
      fail fields.invalid("sheets[{at}].candidate", "has an earlier sheet in this upload")
    }

    places[sheet.candidate] = at
    _ = responses_on(by_code, sheet, at)
  }

  places
}

fn refuse_clash(edit tx: Tx, center: Center, locked: Locked, places: Map<Text, Size>) {
  candidate = access.candidate_of_another(edit tx, center, locked, places.keys()) else return
  at = places.get(candidate) else panic("it's one of those that were asked about")
  taken = error.conflict("has a sheet from another center", code: "candidate_taken")
  fail error.with_field(taken, "sheets[{at}].candidate")
}

// Returns how many of the candidates are new, unless they would take the center over its limit.
fn check_room(edit tx: Tx, center: Center, locked: Locked, candidates: [Text]) -> Int {
  own = access.own_sheets(center, locked)
  stored = row.required(tx.one<Int>("select count(*) from {own}"))

  // This looks up each one, as `access.candidate_of_another` does.
  added = row.required(tx.one<Int>("""
    select count(*) from unnest({candidates}::text[]) as sent (code)
    where (select center_id from {own} where candidate = sent.code) is null
    """))

  if stored + added > max_sheets_per_center {
    fail error.conflict(
      "a center can have {max_sheets_per_center} sheets in an exam",
      code: "too_many_sheets",
    )
  }

  added
}

fn grade_all(exam: Exam, by_code: Map<Text, Booklet>, sheets: [NewSheet]) -> List<GradedSheet> {
  var graded = List<GradedSheet>()
  for at, sheet in sheets {
    graded.push(GradedSheet {
      candidate: sheet.candidate,
      booklet: sheet.booklet,
      answers: sheet.answers,
      grade: grade_of(exam, by_code, sheet, at),
    })
  }

  graded
}

// Saves all of the sheets or none.
fn upload(center: Center, edit tx: Tx, locked: Locked, new: Upload) -> Receipt {
  // No ruling can land between the grading of these sheets and their being saved.
  claim before exams.load(_, exam_id) { exam_id == locked.exam_id }

  // Nothing is marked until every check has passed, and nothing is asked of the database afterward.
  // Otherwise a center could time its refusals to find the key. src/sheet_rows.stet has the rest.
  claim before marking.score(_, _) {
    check_sheets(sheets: new.sheets) returned _
      and access.candidate_of_another returned none
      and check_room returned _
  }

  claim before grading.grade(_, _) { access.candidate_of_another returned none }
  claim before Tx.one(_, _) { marking.score never called }
  claim before grade_of(_, known, graded, _) {
    known.get(graded.booklet) is some(booklet) and booklet.to_common_order(graded.answers) succeeds
  }

  exam = exams.load(edit tx, locked.exam_id)
  by_code = booklets.load(edit tx, exam)

  places = check_sheets(by_code, new.sheets)
  refuse_clash(edit tx, center, locked, places)
  added = check_room(edit tx, center, locked, places.keys())

  sheet_rows.save(edit tx, center, locked, exam.scale, grade_all(exam, by_code, new.sheets))
  Receipt { added, replaced: new.sheets.size - added }
}

// ## Listing and removing

// It has no grade, since a center could work out the key from provisional ones.
pub data SheetView is Json, Row { candidate: Text, center_id: Int, booklet: Text, answers: Text }

fn list_sheets(caller: User, edit tx: Tx, id: Int, paging: owned.Wanted<1000>) -> Page<SheetView> {
  _ = exams.find(edit tx, id)
  tx.page<SheetView>(access.visible_sheets(caller, id), "candidate", paging.page())
}

// The name needn't be a Code, since another program's sheet can block the issue.
fn remove_sheet(caller: User, edit tx: Tx, locked: Locked, candidate: http.WithSlashes) {
  sheet_rows.remove(edit tx, caller, locked, candidate.text)
}

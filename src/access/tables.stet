// The rows of each table that a caller may read or change. A statement takes each table from one of
// these functions, so a handler can't forget whose rows they are.
part of access

pub type Accounts {}
Accounts is tables.Shared { name = "account" }

pub fn accounts(_: Board) -> sql.Writable<Accounts, sql.Everyone> { Accounts.rows() }

pub type Exams {}
Exams is tables.Shared { name = "exam" }

pub fn exams() -> sql.Rows<Exams> { Exams.rows().read_only() }
pub fn exams_to_change(_: Board) -> sql.Writable<Exams, sql.Everyone> { Exams.rows() }

// Every write to an exam's other tables takes one of these, so they take turns, and none can follow
// the issue of its grades.
pub check Locked { pub exam_id: Int }

data Stage is Row { id: Int, issued_at: Moment? }

// `routes.change_exam` calls this, before its handler has read anything.
pub fn lock_exam(edit tx: Tx, exam_id: Int) -> Locked {
  stage = error.found(tx.find_for_update<Stage>(Exams.rows(), exam_id))
  if stage.issued_at is not none {
    fail error.conflict("this exam's grades have been issued", code: "issued")
  }

  Locked { exam_id }
}

// No other transaction can see a new exam, so it's as good as locked.
pub fn add_exam(board: Board, edit tx: Tx, title: Str, bands: Int) -> Locked {
  exam_id = row.required(tx.execute_one<Int>("""
    insert into {exams_to_change(board)} (title, bands) values ({title}, {bands}) returning id
    """))

  Locked { exam_id }
}

pub type Questions {}
Questions is tables.Shared { name = "question" }

pub fn questions(exam_id: Int) -> sql.Rows<Questions> {
  Questions.rows().where("exam_id = {exam_id}").read_only()
}

pub fn questions_to_change(_: Board, locked: Locked) -> sql.Writable<Questions, sql.Everyone> {
  Questions.rows().where("exam_id = {locked.exam_id}")
}

pub type Boundaries {}
Boundaries is tables.Shared { name = "boundary" }

pub fn boundaries(exam_id: Int) -> sql.Rows<Boundaries> {
  Boundaries.rows().where("exam_id = {exam_id}").read_only()
}

pub fn boundaries_to_change(_: Board, locked: Locked) -> sql.Writable<Boundaries, sql.Everyone> {
  Boundaries.rows().where("exam_id = {locked.exam_id}")
}

pub type Booklets {}
Booklets is tables.Shared { name = "booklet" }

pub fn booklets(exam_id: Int) -> sql.Rows<Booklets> {
  Booklets.rows().where("exam_id = {exam_id}").read_only()
}

pub fn booklets_to_change(_: Board, locked: Locked) -> sql.Writable<Booklets, sql.Everyone> {
  Booklets.rows().where("exam_id = {locked.exam_id}")
}

pub type Sheets {}

Sheets is tables.Shared {
  name = "sheet"
  fixed = ["exam_id", "candidate", "center_id"]
}

fn sheets_of(exam_id: Int) -> sql.Writable<Sheets, sql.Everyone> {
  Sheets.rows().where("exam_id = {exam_id}")
}

fn sheets_within_reach(caller: User, exam_id: Int) -> sql.Writable<Sheets, sql.Everyone> {
  if caller.role >= Int(Role.examiner) { return sheets_of(exam_id) }
  sheets_of(exam_id).where("center_id = {caller.who.account_id()}")
}

// Returns one booklet's sheets, or with none the whole exam's.
fn sheets_on(exam_id: Int, booklet: Text?) -> sql.Writable<Sheets, sql.Everyone> {
  code = booklet else return sheets_of(exam_id)

  // Only sheet_by_booklet has this sum. With a plain exam_id, Postgres may use the primary key, and
  // read the whole exam for each booklet.
  Sheets.rows().where("exam_id + 0 = {exam_id} and booklet = {code}")
}

pub fn all_sheets(_: Examiner, exam_id: Int, booklet: Text?) -> sql.Rows<Sheets> {
  sheets_on(exam_id, booklet).read_only()
}

pub fn locked_sheets(_: Board, locked: Locked, booklet: Text?) -> sql.Rows<Sheets> {
  sheets_on(locked.exam_id, booklet).read_only()
}

pub fn sheets_to_regrade(
  _: Board,
  locked: Locked,
  booklet: Text?,
) -> sql.Writable<Sheets, sql.Everyone> {
  sheets_on(locked.exam_id, booklet)
}

// A center sees only its own.
pub fn visible_sheets(caller: User, exam_id: Int) -> sql.Rows<Sheets> {
  sheets_within_reach(caller, exam_id).read_only()
}

// A center sees its own candidates' grades, and only once they're issued.
pub fn visible_grades(edit tx: Tx, caller: User, exam_id: Int) -> sql.Rows<Sheets> {
  stage = error.found(tx.find<Stage>(Exams.rows(), exam_id))
  if stage.issued_at is none and caller.role < Int(Role.examiner) {
    fail error.forbidden("this exam's grades haven't been issued", code: "not_issued")
  }

  visible_sheets(caller, exam_id)
}

// A center never sees a marking, even after the issue, since each right answer gives away a key.
pub fn check_may_see_marking(caller: User) {
  claim if caller.role == Int(Role.center) { fails }
  claim if caller.role == Int(Role.examiner) or caller.role == Int(Role.board) { succeeds }

  if caller.role < Int(Role.examiner) {
    fail error.forbidden("a test center can't see how a sheet was marked")
  }
}

// A center removes its own, and the board anyone's.
pub fn removable_sheets(caller: User, locked: Locked) -> sql.Writable<Sheets, sql.Everyone> {
  if caller.role == Int(Role.examiner) { fail error.forbidden("an examiner can't remove sheets") }
  sheets_within_reach(caller, locked.exam_id)
}

pub fn own_sheets(center: Center, locked: Locked) -> sql.Rows<Sheets> {
  own_sheets_to_change(center, locked).read_only()
}

pub fn own_sheets_to_change(center: Center, locked: Locked) -> sql.Writable<Sheets, sql.Everyone> {
  sheets_of(locked.exam_id).restrict_to("center_id = {center.id}")
}

// Returns one of these candidates whose sheet came from another center, if there is one.
pub fn candidate_of_another(
  edit tx: Tx,
  center: Center,
  locked: Locked,
  candidates: [Text],
) -> Text? {
  // This looks up each one. With `= any(…)`, Postgres may read the whole of a new exam.
  tx.one<Text>("""
    select sent.code from unnest({candidates}::text[]) as sent (code)
    where (select center_id from {sheets_of(locked.exam_id)} where candidate = sent.code)
      <> {center.id}
    limit 1
    """)
}

// Every write to a sheet's row. package.stet leaves no other way to make one.
//
// A center could find the key by timing its uploads, so their time mustn't depend on the grades
// that they earn. test/same_work.py and slow/timing.py check that. These keep it even:
// - `sheets.upload` makes every refusal before it marks anything, as its claims say.
// - `grading.grade` tries every boundary.
// - `padding` makes a row as long with one grade as with another.
// - `save` writes every row, and changes the end of each that it replaces.
// - The migration check_grades_in_even_time checks the grades without searching for each.
import sql { Row }
import server/db { Tx }
import ./access { Board, Center, Locked, User }
import ./grading { Scale, max_name_chars }

// It's longer than any GradeName, whose characters can take four bytes each.
const spaces: Text = " ".repeat(4 * max_name_chars + 1)

// Returns what's stored beside one of the scale's grades, so that a sheet takes as much room with
// it as with any other. A longer row is slower to write and to read, which would tell its grade.
fn padding(scale: Scale, grade: Str) -> Text {
  var longest = 0
  for boundary in scale { longest = max(longest, boundary.grade.size) }

  // It's copied whole, and is never empty, so that it's no quicker to make for one grade.
  spaces[..longest + 1 - grade.size]
}

pub data GradedSheet { candidate: Text, booklet: Text, answers: Text, grade: Text }

data SheetRow is Row {
  exam_id: Int,
  candidate: Text,
  center_id: Int,
  booklet: Text,
  answers: Text,
  grade: Text,
  padding: Text,
}

// A sheet replaces the one that this center sent for its candidate.
pub fn save(
  edit tx: Tx,
  center: Center,
  locked: Locked,
  scale: Scale,
  take sheets: List<GradedSheet>,
) {
  var rows = List<SheetRow>()
  for sheet in take sheets {
    GradedSheet { candidate, booklet, answers, grade } = take sheet
    rows.push(SheetRow {
      exam_id: locked.exam_id,
      candidate,
      center_id: center.id,
      booklet,
      answers,
      padding: padding(scale, grade),
      grade,
    })
  }

  // Postgres doesn't log the end of a row if that's unchanged, which would make it quicker to keep
  // a grade than to change it. `replaced_at` comes after the grade, and always changes.
  _ = tx.insert_all(access.own_sheets_to_change(center, locked), rows, """
    (exam_id, candidate) do update
    set booklet = excluded.booklet, answers = excluded.answers, grade = excluded.grade,
      padding = excluded.padding, replaced_at = now()
    """)
}

// `moved` has some candidates by their new grade. They all sat `booklet`, if there is one.
pub fn regrade(
  edit tx: Tx,
  board: Board,
  locked: Locked,
  booklet: Text?,
  scale: Scale,
  moved: Map<Text, List<Text>>,
) {
  sheets = access.sheets_to_regrade(board, locked, booklet)
  for grade, candidates in moved {
    // Without the range, Postgres may read the whole of a new exam for each batch.
    tx.execute("""
      update {sheets} set grade = {grade}, padding = {padding(scale, grade)}
      where candidate = any({candidates})
      and candidate between {candidates.min()} and {candidates.max()}
      """)
  }
}

// Another center's sheet gets 404, as if it didn't exist.
pub fn remove(edit tx: Tx, caller: User, locked: Locked, candidate: Str) {
  tx.must_change(
    "delete from {access.removable_sheets(caller, locked)} where candidate = {candidate}"
  )
}

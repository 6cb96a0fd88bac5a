// Lists the stored grades, and lets the board issue them.
import error
import json { Json }
import sql { Row }
import server/db { Page, Tx }
import server/owned
import server/row
import server/verbs { Verbs }
import ./access { Board, Locked, User }
import ./cohort
import ./routes { Router }
import ./rulings

pub fn add_routes(edit router: Router) {
  router.query("GET /exams/:id/grades", list_grades)
  router.with(
    cohort.route_limits,
    group => routes.change_exam(edit group, "POST /exams/:id/issue", issue),
  )
}

data Grade is Json, Row { candidate: Text, center_id: Int, grade: Text }

fn list_grades(caller: User, edit tx: Tx, id: Int, paging: owned.Wanted<1000>) -> Page<Grade> {
  rows = access.visible_grades(edit tx, caller, id)
  tx.page<Grade>(rows, "candidate", paging.page())
}

data Issued is Json, Row { issued_at: Moment }

// This can't be undone.
fn issue(board: Board, edit tx: Tx, locked: Locked) -> Issued {
  claim if succeeds { rulings.count_stale returned 0 }

  stale = rulings.count_stale(board, edit tx, locked)
  if stale != 0 {
    fail error.conflict(
      "{stale} of the stored grades would change if marked again. Any ruling regrades everyone",
      code: "stale_grades",
    )
  }

  row.required(tx.execute_one<Issued>("""
    update {access.exams_to_change(board)} set issued_at = now() where id = {locked.exam_id}
    returning issued_at
    """))
}

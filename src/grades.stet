// Lists the stored grades, and lets the board issue them.
import json { Json }
import sql { Row }
import server/db { Page, Tx }
import server/owned
import server/row
import server/verbs { Verbs }
import ./access { Board, Locked, User }
import ./routes { Router }

pub fn add_routes(edit router: Router) {
  router.query("GET /exams/:id/grades", list_grades)
  routes.change_exam(edit router, "POST /exams/:id/issue", issue)
}

data Grade is Json, Row { candidate: Text, center_id: Int, grade: Text }

fn list_grades(caller: User, edit tx: Tx, id: Int, paging: owned.Wanted<1000>) -> Page<Grade> {
  rows = access.visible_grades(edit tx, caller, id)
  tx.page<Grade>(rows, "candidate", paging.page())
}

data Issued is Json, Row { issued_at: Moment }

// This can't be undone.
fn issue(board: Board, edit tx: Tx, locked: Locked) -> Issued {
  row.required(tx.execute_one<Issued>("""
    update {access.exams_to_change(board)} set issued_at = now() where id = {locked.exam_id}
    returning issued_at
    """))
}

// Lists the stored grades, and lets the board issue them.
import error
import json { Json }
import sql { Row }
import server/db { Page, Tx }
import server/owned
import server/row
import server/verbs { Verbs }
import ./access { Board, Locked, User }
import ./cohort
import ./exams
import ./routes { Router }
import ./trials { Trial }

pub fn add_routes(edit router: Router) {
  router.query("GET /exams/:id/grades", list_grades)
  router.with(
    cohort.route_limits,
    group => routes.change_exam(edit group, "POST /exams/:id/issue", issue),
  )
}

data Grade is Json, Row { candidate: Text, center_id: Int, grade: Text }

fn list_grades(caller: User, edit tx: Tx, id: Int, paging: owned.Wanted<1000>) -> Page<Grade> {
  rows = access.visible_grades(edit tx, caller, id)
  tx.page<Grade>(rows, "candidate", paging.page())
}

data Issued is Json, Row { issued_at: Moment }

// This can't be undone once it's committed. A refusal rolls it back.
fn issue(board: Board, edit tx: Tx, locked: Locked) -> Issued {
  claim before count_stale(_, _, checked) { close(locked: checked) returned _ }
  claim if succeeds { count_stale returned 0 }

  issued = close(board, edit tx, locked)
  stale = count_stale(board, edit tx, locked)
  if stale != 0 {
    fail error.conflict(
      "{stale} of the stored grades would change if marked again. Any ruling regrades everyone",
      code: "stale_grades",
    )
  }

  issued
}

// Marks the exam as issued, and keeps other programs' writes to it from committing until this
// transaction ends. They don't take the exam's lock, but they do take turns at the rules in
// src/database.stet.
fn close(board: Board, edit tx: Tx, locked: Locked) -> Issued {
  issued = row.required(tx.execute_one<Issued>("""
    update {access.exams_to_change(board)} set issued_at = now() where id = {locked.exam_id}
    returning issued_at
    """))

  // This takes the exam's turn at those rules now, and not at the commit.
  tx.execute("set constraints all immediate")
  issued
}

// Counts the stored grades that don't follow from their sheets and the layouts, keys and rulings in
// force. The trial changes none of those, so these are grades that any ruling would mend.
fn count_stale(board: Board, edit tx: Tx, locked: Locked) -> Int {
  claim before exams.load(_, exam_id) { exam_id == locked.exam_id }
  claim before Trial.count_moved(tried, _, _, _) {
    any exams.load(_, _) returned loaded {
      tried.questions == loaded.questions and tried.scale == loaded.scale
    }
  }

  claim if succeeds {
    any Trial.count_moved(_, _, _, _) returned moved { result == moved }
  }

  exam = exams.load(edit tx, locked.exam_id)
  trial = Trial(exam.scale, exam.questions, cohort.Reader(edit tx, exam))
  trial.count_moved(edit tx, board, locked)
}

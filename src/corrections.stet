// Examiners preview how grades would move if a booklet's layout were corrected, and the board
// corrects it. Both run the same Trial, so a correction does just what its preview showed.
import json { Json }
import server/db { Tx }
import ./access { Board, Examiner, Locked }
import ./booklets { Layout }
import ./cohort
import ./exams { Exam }
import ./fields { Code }
import ./routes { Router }
import ./trials { Outcome, Trial }

pub fn add_routes(edit router: Router) {
  router.with(cohort.route_limits, group => {
    routes.read_cohort(edit group, "POST /exams/:id/booklets/:code/preview", preview)
    routes.change_exam(edit group, "POST /exams/:id/booklets/:code/correction", correct)
  })
}

data Correction is Json { questions: Layout }

// The trial never maps a sheet by the layout that's being replaced, which it may not fit.
fn trial_of(edit tx: Tx, exam: Exam, code: Code, layout: Layout) -> Trial {
  claim if succeeds {
    any Trial.new(_, _, _, _) returned tried { identical(result, tried) }
  }

  claim before Trial.new(scale, questions, reader, _) {
    scale == exam.scale
      and questions == exam.questions
      and reader.only_booklet == some(code)
      and reader.booklets.get(code) is some(booklet)
      and booklets.follows(booklet, layout)
      and booklet.can_be_graded(exam.questions)
  }

  _ = booklets.find(edit tx, exam, code)
  corrected = booklets.check_layout(exam, layout)
  Trial(exam.scale, exam.questions, cohort.Reader.of_booklet(code, corrected))
}

fn preview(examiner: Examiner, edit tx: Tx, id: Int, code: Code, new: Correction) -> Outcome {
  // A preview never alters a stored grade, or anything else.
  claim never uses db.Db.write
  claim if succeeds { trial_of(code: code, layout: new.questions) returned _ }

  trial = trial_of(edit tx, exams.load(edit tx, id), code, new.questions)
  trial.preview(edit tx, examiner, id)
}

fn correct(board: Board, edit tx: Tx, locked: Locked, code: Code, new: Correction) -> Outcome {
  // No ruling or other correction can land after this has read them.
  claim before exams.load(_, exam_id) { exam_id == locked.exam_id }

  // What's saved is what was asked for, checked and tried.
  claim before booklets.save_correction(_, _, _, saved_code, saved) {
    saved_code == code
      and saved == new.questions
      and trial_of(code: saved_code, layout: saved) returned _
  }

  claim if succeeds { booklets.save_correction called and Trial.regrade returned _ }

  trial = trial_of(edit tx, exams.load(edit tx, locked.exam_id), code, new.questions)
  booklets.save_correction(edit tx, board, locked, code, new.questions)
  tx.log_after_commit("correction: booklet {code} of exam {locked.exam_id}")
  trial.regrade(edit tx, board, locked)
}

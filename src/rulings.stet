// Examiners preview how grades would move under a ruling on one question, and the board makes it.
// Both run the same Trial, so a ruling does just what its preview showed.
import error
import json { Json }
import sql
import server/db { Tx }
import server/http
import server/row_ids
import server/verbs { Verbs }
import ./access { Board, Examiner, Sheets }
import ./cohort
import ./exams { Exam }
import ./fields { Letter }
import ./grading { Scale }
import ./impact { Moves }
import ./marking { Question, Ruling }

pub fn add_routes(edit router: http.Router<Text>) {
  router.with(cohort.route_limits, group => {
    group.query("GET /exams/:id/questions/:number/preview", preview)
    group.change("POST /exams/:id/questions/:number/ruling", rule)
  })
}

// ## Reading a ruling

type Action = withdraw | accept | restore
Action is Json

data Proposal is http.Query { action: Action, option: Letter? = none }

// A proposal, as a request's body.
data Decision is Json { action: Action, option: Letter? = none }

fn Proposal.ruling_on(self, question: Question) -> Ruling {
  if @action != :accept and @option is not none {
    fail fields.invalid("option", "only goes with the action accept")
  }

  match @action {
    :withdraw => :withdrawn
    :restore => :as_set
    :accept => {
      letter = @option else fail fields.invalid("option", "is needed, to accept it")
      option = fields.option_among(question.options, letter)
        else fail fields.invalid("option", "must be one of the question's options")
      if option == question.key { fail fields.invalid("option", "is the key already") }
      :also_accept(option)
    }
  }
}

// ## Trying it on the cohort

// Grades the cohort again under a ruling, and compares that with the stored grades.
type Trial { scale: Scale, ruled: List<Question>, reader: cohort.Reader, moves: Moves }

fn Trial.new(edit tx: Tx, exam: Exam, number: Int, proposal: Proposal) -> Trial {
  if not (1 <= number <= exam.questions.size) { fail error.not_found() }
  ruling = proposal.ruling_on(exam.questions[number - 1])
  ruled = impact.with_ruling(exam.questions, number - 1, ruling)

  reader = cohort.Reader(edit tx, exam)
  for _, booklet in reader.versions {
    if not booklet.can_be_graded(ruled) {
      fail error.conflict("that would leave a booklet with no question", code: "nothing_to_grade")
    }
  }

  Trial { scale: exam.scale, ruled, reader, moves: Moves(exam.scale) }
}

// Returns the batch's candidates whose grade would move, by their new grade, or none at the end.
fn Trial.next_batch(edit self, edit tx: Tx, sheets: sql.Rows<Sheets>) -> Map<Text, List<Text>>? {
  batch = try @reader.next_batch(edit tx, sheets)
  var moved = Map<Text, List<Text>>()
  for candidate in batch {
    from = @scale.find_where(boundary => boundary.grade == candidate.stored_grade)
      else panic("a foreign key keeps each stored grade on the scale")
    to = impact.grade_under(@scale, @ruled, candidate.responses)
    @moves.add(from, to)
    if to != from {
      moved.get_or_insert(@scale[to].grade, []).push(candidate.code)
    }
  }

  moved
}

data Move is Json { from: Text, to: Text, candidates: Int }
data Outcome is Json { candidates: Int, moved: Int, up: Int, down: Int, moves: List<Move> }

// Grades' names are never deleted, so a repeated request may be shown them.
Outcome is row_ids.Searchable { skip moves }

fn Trial.outcome(self) -> Outcome {
  var moves = List<Move>()
  for from, counts in @moves.counts {
    for to, candidates in counts {
      if from == to or candidates == 0 { continue }
      moves.push(Move { from: @scale[from].grade, to: @scale[to].grade, candidates })
    }
  }

  moved = @moves.up + @moves.down
  Outcome { candidates: moved + @moves.unchanged, moved, up: @moves.up, down: @moves.down, moves }
}

// ## Routes

fn preview(examiner: Examiner, edit tx: Tx, id: Int, number: Int, proposal: Proposal) -> Outcome {
  // A preview never alters a stored grade, or anything else.
  claim never uses db.Db.write

  var trial = Trial(edit tx, exams.load(edit tx, id), number, proposal)
  while trial.next_batch(edit tx, access.all_sheets(examiner, id)) is not none {}
  trial.outcome()
}

fn rule(board: Board, edit tx: Tx, id: Int, number: Int, decision: Decision) -> Outcome {
  locked = access.lock_exam(edit tx, id)
  proposal = Proposal { action: decision.action, option: decision.option }
  var trial = Trial(edit tx, exams.load(edit tx, id), number, proposal)
  exams.save_ruling(edit tx, board, locked, number, trial.ruled[number - 1].ruling)

  sheets = access.sheets_to_regrade(board, locked)
  while trial.next_batch(edit tx, sheets.read_only()) is some(moved) {
    for grade, candidates in moved {
      tx.execute("update {sheets} set grade = {grade} where candidate = any({candidates})")
    }
  }

  tx.log_after_commit("ruling: {decision.action.name} on question {number} of exam {id}")
  trial.outcome()
}

// Examiners preview how grades would move under a ruling on one question, and the board makes it.
// Both run the same Trial, so a ruling does just what its preview showed. The issue and a booklet's
// correction run one too.
import error
import json { Json }
import sql
import server/db { Tx }
import server/http
import server/row_ids
import ./access { Board, Examiner, Locked, Sheets }
import ./cohort { Candidate }
import ./exams { Exam }
import ./fields { Letter }
import ./grading { Scale }
import ./impact { Moves, Shift }
import ./marking { Option, Question, max_questions }
import ./routes { Router }

pub fn add_routes(edit router: Router) {
  router.with(cohort.route_limits, group => {
    routes.read_cohort(edit group, "GET /exams/:id/questions/:number/preview", preview)
    routes.change_exam(edit group, "POST /exams/:id/questions/:number/ruling", rule)
  })
}

// ## Reading a ruling

type Action = withdraw | accept | restore | rekey
Action is Json

data Proposal is http.Query { action: Action, option: Letter? = none }

// A proposal, as a request's body.
data Decision is Json { action: Action, option: Letter? = none }

// Returns the question as it would then stand.
fn Proposal.applied_to(self, question: Question) -> Question {
  claim succeeds == match @option {
    some(letter) => @action is :accept | :rekey
      and 0 <= letter[0] - 'A' < question.options
      and letter[0] - 'A' != question.key
    none => @action is :withdraw | :restore
  }

  claim if succeeds {
    result.options == question.options
      and if @action == :rekey { @names(result.key) } else { result.key == question.key }
  }

  claim if succeeds {
    match result.ruling {
      :withdrawn => @action == :withdraw
      :as_set => @action is :restore | :rekey
      :also_accept(option) => @action == :accept and @names(option)
    }
  }

  if @action is :withdraw | :restore and @option is not none {
    fail fields.invalid("option", "only goes with the actions accept and rekey")
  }

  match @action {
    :withdraw => Question { ..question, ruling: :withdrawn }
    :restore => Question { ..question, ruling: :as_set }
    :accept => Question { ..question, ruling: :also_accept(@other_option(question)) }
    :rekey => Question { options: question.options, key: @other_option(question) }
  }
}

spec fn Proposal.names(self, option: Option) -> Bool {
  @option is some(letter) and letter[0] == option + 'A'
}

fn Proposal.other_option(self, question: Question) -> Option {
  letter = @option else fail fields.invalid("option", match @action {
    :rekey => "is needed, as the new key"
    else => "is needed, to accept it"
  })

  option = fields.option_among(question.options, letter)
    else fail fields.invalid("option", "must be one of the question's options")
  if option == question.key { fail fields.invalid("option", "is the key already") }
  option
}

// ## Trying it on the cohort

// Grades the cohort again under a ruling, and compares that with the stored grades.
pub type Trial { scale: Scale, ruled: List<Question>, reader: cohort.Reader, moves: Moves }
  claim @moves.counts.size == @scale.size

  // No ruling, correction or issue marks anyone out of 0.
  claim every _, booklet in @reader.versions {
    booklet.exam_size == @ruled.size and booklet.can_be_graded(@ruled)
  }

fn Trial.new(edit tx: Tx, exam: Exam, number: Int, proposal: Proposal) -> Trial {
  claim if succeeds {
    result.scale == exam.scale and result.moves.shifts.is_empty()
  }

  claim if succeeds {
    question = proposal.applied_to(exam.questions[number - 1])
    result.ruled == exam.questions.with_item_at(number - 1, question)
  }

  if not (1 <= number <= exam.questions.size) { fail error.not_found() }
  question = proposal.applied_to(exam.questions[number - 1])
  ruled = impact.with_question(exam.questions, number - 1, question)

  reader = cohort.Reader(edit tx, exam)
  for _, booklet in reader.versions {
    if not booklet.can_be_graded(ruled) {
      fail error.conflict("that would leave a booklet with no question", code: "nothing_to_grade")
    }
  }

  Trial { scale: exam.scale, ruled, reader, moves: Moves(exam.scale) }
}

// A trial that changes no question, on the sheets and layouts that the reader has.
pub fn Trial.without_ruling(exam: Exam, take reader: cohort.Reader) -> Trial {
  require every _, booklet in reader.versions { booklet.exam_size == exam.questions.size }
  claim succeeds
    == every _, booklet in (old reader).versions { booklet.can_be_graded(exam.questions) }
  claim if succeeds {
    result.scale == exam.scale and result.ruled == exam.questions
  }

  claim if succeeds {
    identical(result.reader, old reader) and result.moves.shifts.is_empty()
  }

  // Only another program can leave a booklet like this.
  for _, booklet in reader.versions {
    if not booklet.can_be_graded(exam.questions) {
      fail error.conflict("a booklet has only withdrawn questions", code: "nothing_to_grade")
    }
  }

  Trial { scale: exam.scale, ruled: exam.questions, reader, moves: Moves(exam.scale) }
}

// A candidate's stored grade, and the one that their responses earn under the ruling.
spec fn shift_of(scale: Scale, ruled: [Question], candidate: Candidate) -> Shift {
  Shift {
    from: scale.find_where(boundary => boundary.grade == candidate.stored_grade) else scale.size,
    to: if candidate.responses.size == ruled.size <= max_questions {
      grading.grade(scale, marking.score(ruled, candidate.responses))
    } else {
      scale.size
    },
  }
}

spec fn moves_to(scale: Scale, ruled: [Question], candidate: Candidate, grade: Text) -> Bool {
  grade != candidate.stored_grade
    and scale.get(shift_of(scale, ruled, candidate).to) is some(earned)
    and earned.grade == grade
}

// Counts the batch, and returns its candidates whose grade would move, by their new grade.
fn Trial.add(edit self, batch: [Candidate]) -> Map<Text, List<Text>> {
  claim @scale == old @scale and @ruled == old @ruled
  claim @moves.shifts
    == old @moves.shifts + batch.map(candidate => shift_of(@scale, @ruled, candidate))
  claim every grade: Text {
    (result.get(grade) else [])
      == batch
        .filter(candidate => moves_to(@scale, @ruled, candidate, grade))
        .map(candidate => candidate.code)
  }

  var moved = Map<Text, List<Text>>()
  for at, candidate in batch {
    invariant @moves.counts.size == @scale.size
    invariant @moves.shifts
      == old @moves.shifts + batch[..at].map(each => shift_of(@scale, @ruled, each))
    invariant every grade: Text {
      (moved.get(grade) else [])
        == batch[..at].filter(each => moves_to(@scale, @ruled, each, grade)).map(each => each.code)
    }

    from = @scale.find_where(boundary => boundary.grade == candidate.stored_grade)
      else panic("the database keeps each stored grade on the scale")
    to = impact.grade_under(@scale, @ruled, candidate.responses)
    @moves.add(from, to)
    if to != from {
      moved.get_or_insert(@scale[to].grade, []).push(candidate.code)
    }
  }

  moved
}

// Adds the next batch of stored sheets, or returns none at the end.
fn Trial.next_batch(edit self, edit tx: Tx, sheets: sql.Rows<Sheets>) -> Map<Text, List<Text>>? {
  batch = try @reader.next_batch(edit tx, sheets)
  @add(batch)
}

pub data Move is Json { from: Text, to: Text, candidates: Int }
pub data Outcome is Json { candidates: Int, moved: Int, up: Int, down: Int, moves: List<Move> }

// Grades' names are never deleted, so a repeated request may be shown them.
pub Outcome is row_ids.Searchable { skip moves }

// Says that `moves` has one entry for these two grades, or none if no candidate goes between them.
spec fn lists(moves: [Move], from: Text, to: Text, candidates: Int) -> Bool {
  moves.count(move => move.from == from and move.to == to) == Int(candidates > 0)
    and every move in moves {
      if move.from == from and move.to == to { move.candidates == candidates }
    }
}

// Says that `moves` lists just the counts that come before `counts[row][column]`.
spec fn Trial.has_listed(self, moves: [Move], row: Int, column: Int) -> Bool {
  every from, before in @scale {
    every to, after in @scale {
      is_due = from != to and (from < row or from == row and to < column)
      lists(moves, before.grade, after.grade, if is_due { @moves.counts[from][to] } else { 0 })
    }
  }
}

fn Trial.outcome(self) -> Outcome {
  spec shifts = @moves.shifts
  claim result.candidates == shifts.size
  claim result.moved == shifts.count(shift => shift.to != shift.from)
  claim result.up == shifts.count(shift => shift.to < shift.from)
  claim result.down == shifts.count(shift => shift.to > shift.from)
  claim every from, before in @scale {
    every to, after in @scale {
      candidates = shifts.count(shift => shift.from == from and shift.to == to)
      lists(result.moves, before.grade, after.grade, if from == to { 0 } else { candidates })
    }
  }

  claim every move in result.moves {
    @scale.any(each => each.grade == move.from) and @scale.any(each => each.grade == move.to)
  }

  proof grading.names_differ(@scale)
  var moves = List<Move>()
  for from, counts in @moves.counts {
    for to, candidates in counts {
      invariant @has_listed(moves, from, to)

      if from == to or candidates == 0 { continue }
      moves.push(Move { from: @scale[from].grade, to: @scale[to].grade, candidates })
    }
  }

  moved = @moves.up + @moves.down
  Outcome { candidates: moved + @moves.unchanged, moved, up: @moves.up, down: @moves.down, moves }
}

// Tries every sheet, and saves nothing.
pub fn Trial.preview(take self, edit tx: Tx, examiner: Examiner, exam_id: Int) -> Outcome {
  claim before Trial.outcome(_) { last Trial.next_batch returned none }

  sheets = access.all_sheets(examiner, exam_id, @reader.only_booklet)
  while @next_batch(edit tx, sheets) is not none {}
  @outcome()
}

// Tries every sheet, and saves each grade that moves.
pub fn Trial.regrade(take self, edit tx: Tx, board: Board, locked: Locked) -> Outcome {
  claim before Trial.outcome(_) { last Trial.next_batch returned none }

  sheets = access.sheets_to_regrade(board, locked, @reader.only_booklet)
  while @next_batch(edit tx, sheets.read_only()) is some(moved) {
    for grade, candidates in moved {
      // Without the range, Postgres may read the whole of a new exam for each batch.
      tx.execute("""
        update {sheets} set grade = {grade}, padding = {grading.padding(@scale, grade)}
        where candidate = any({candidates})
        and candidate between {candidates.min()} and {candidates.max()}
        """)
    }
  }

  @outcome()
}

// Counts the stored grades that don't follow from their sheets and the keys and rulings in force.
// It's a trial that changes no question, so these are grades that any ruling would mend.
pub fn count_stale(board: Board, edit tx: Tx, locked: Locked) -> Int {
  claim before exams.load(_, exam_id) { exam_id == locked.exam_id }
  claim before Trial.outcome(_) { last Trial.next_batch returned none }
  claim before Trial.outcome(tried) {
    any exams.load(_, _) returned loaded {
      tried.ruled == loaded.questions and tried.scale == loaded.scale
    }
  }

  claim if succeeds {
    any Trial.outcome(_) returned outcome { result == outcome.moved }
  }

  exam = exams.load(edit tx, locked.exam_id)
  var trial = Trial.without_ruling(exam, cohort.Reader(edit tx, exam))
  sheets = access.sheets_to_regrade(board, locked).read_only()
  while trial.next_batch(edit tx, sheets) is not none {}
  trial.outcome().moved
}

// ## Routes

fn preview(examiner: Examiner, edit tx: Tx, id: Int, number: Int, proposal: Proposal) -> Outcome {
  // A preview never alters a stored grade, or anything else.
  claim never uses db.Db.write

  trial = Trial(edit tx, exams.load(edit tx, id), number, proposal)
  trial.preview(edit tx, examiner, id)
}

fn rule(board: Board, edit tx: Tx, locked: Locked, number: Int, decision: Decision) -> Outcome {
  // No booklet or other ruling can land after this has read them.
  claim before exams.load(_, exam_id) { exam_id == locked.exam_id }

  proposal = Proposal { action: decision.action, option: decision.option }
  trial = Trial(edit tx, exams.load(edit tx, locked.exam_id), number, proposal)
  exams.save_ruling(edit tx, board, locked, number, trial.ruled[number - 1])
  tx.log_after_commit(
    "ruling: {decision.action.name} on question {number} of exam {locked.exam_id}"
  )

  trial.regrade(edit tx, board, locked)
}

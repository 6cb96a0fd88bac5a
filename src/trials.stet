// Marks stored sheets again, and compares what they earn with their stored grades. Rulings,
// corrections, their previews and the issue each run a Trial, so they all agree on which would
// move.
import error
import json { Json }
import sql
import server/db { Tx }
import server/row_ids
import ./access { Board, Examiner, Locked, Sheets }
import ./cohort { Candidate }
import ./grading { Scale }
import ./impact { Moves, Shift }
import ./marking { Question, max_questions }
import ./sheet_rows

// `questions` has the keys and rulings to mark by, and `reader` the layouts. Either may be those in
// force, or have a change that's proposed.
pub type Trial {
  pub readonly scale: Scale,
  pub readonly questions: List<Question>,
  reader: cohort.Reader,
  moves: Moves,
}
  claim @moves.counts.size == @scale.size

  // No ruling, correction or issue marks anyone out of 0.
  claim every _, booklet in @reader.booklets {
    booklet.exam_size == @questions.size and booklet.can_be_graded(@questions)
  }

// `if_ungradable` words the refusal for a booklet whose questions are all withdrawn.
pub fn Trial.new(
  scale: Scale,
  questions: [Question],
  take reader: cohort.Reader,
  take if_ungradable: error.Sentence = "a booklet has only withdrawn questions",
) -> Trial {
  require every _, booklet in reader.booklets { booklet.exam_size == questions.size }
  claim succeeds == every _, booklet in (old reader).booklets { booklet.can_be_graded(questions) }
  claim if succeeds { result.scale == scale and result.questions == questions }
  claim if succeeds {
    identical(result.reader, old reader) and result.moves.shifts.is_empty()
  }

  for _, booklet in reader.booklets {
    if not booklet.can_be_graded(questions) {
      fail error.conflict(if_ungradable, code: "nothing_to_grade")
    }
  }

  Trial { scale, questions: copy questions, reader, moves: Moves(scale) }
}

// ## Counting the grades that move

// A candidate's stored grade, and the one that their responses earn by these questions.
spec fn shift_of(scale: Scale, questions: [Question], candidate: Candidate) -> Shift {
  Shift {
    from: scale.find_where(boundary => boundary.grade == candidate.stored_grade) else scale.size,
    to: if candidate.responses.size == questions.size <= max_questions {
      grading.grade(scale, marking.score(questions, candidate.responses))
    } else {
      scale.size
    },
  }
}

spec fn moves_to(scale: Scale, questions: [Question], candidate: Candidate, grade: Text) -> Bool {
  grade != candidate.stored_grade
    and scale.get(shift_of(scale, questions, candidate).to) is some(earned)
    and earned.grade == grade
}

// Counts the batch, and returns its candidates whose grade would move, by their new grade.
fn Trial.add(edit self, batch: [Candidate]) -> Map<Text, List<Text>> {
  claim @scale == old @scale and @questions == old @questions
  claim @moves.shifts
    == old @moves.shifts + batch.map(candidate => shift_of(@scale, @questions, candidate))
  claim every grade: Text {
    (result.get(grade) else [])
      == batch
        .filter(candidate => moves_to(@scale, @questions, candidate, grade))
        .map(candidate => candidate.code)
  }

  var moved = Map<Text, List<Text>>()
  for at, candidate in batch {
    invariant @moves.counts.size == @scale.size
    invariant @moves.shifts
      == old @moves.shifts + batch[..at].map(each => shift_of(@scale, @questions, each))
    invariant every grade: Text {
      (moved.get(grade) else [])
        == batch[..at]
          .filter(each => moves_to(@scale, @questions, each, grade))
          .map(each => each.code)
    }

    from = @scale.find_where(boundary => boundary.grade == candidate.stored_grade)
      else panic("the database keeps each stored grade on the scale")
    to = grading.assess(@scale, @questions, candidate.responses).grade
    @moves.add(from, to)
    if to != from {
      moved.get_or_insert(@scale[to].grade, []).push(candidate.code)
    }
  }

  moved
}

// Adds the next batch of stored sheets, or returns none at the end.
fn Trial.next_batch(edit self, edit tx: Tx, sheets: sql.Rows<Sheets>) -> Map<Text, List<Text>>? {
  batch = try @reader.next_batch(edit tx, sheets)
  @add(batch)
}

// ## The outcome

pub data Move is Json { from: Text, to: Text, candidates: Int }
pub data Outcome is Json { candidates: Int, moved: Int, up: Int, down: Int, moves: List<Move> }

// Grades' names are never deleted, so a repeated request may be shown them.
pub Outcome is row_ids.Searchable { skip moves }

// Says that `moves` has one entry for these two grades, or none if no candidate goes between them.
spec fn lists(moves: [Move], from: Text, to: Text, candidates: Int) -> Bool {
  moves.count(move => move.from == from and move.to == to) == Int(candidates > 0)
    and every move in moves {
      if move.from == from and move.to == to { move.candidates == candidates }
    }
}

// Says that `moves` lists just the counts that come before `counts[row][column]`.
spec fn Trial.has_listed(self, moves: [Move], row: Int, column: Int) -> Bool {
  every from, before in @scale {
    every to, after in @scale {
      is_due = from != to and (from < row or from == row and to < column)
      lists(moves, before.grade, after.grade, if is_due { @moves.counts[from][to] } else { 0 })
    }
  }
}

fn Trial.outcome(self) -> Outcome {
  spec shifts = @moves.shifts
  claim result.candidates == shifts.size
  claim result.moved == shifts.count(shift => shift.to != shift.from)
  claim result.up == shifts.count(shift => shift.to < shift.from)
  claim result.down == shifts.count(shift => shift.to > shift.from)
  claim every from, before in @scale {
    every to, after in @scale {
      candidates = shifts.count(shift => shift.from == from and shift.to == to)
      lists(result.moves, before.grade, after.grade, if from == to { 0 } else { candidates })
    }
  }

  claim every move in result.moves {
    @scale.any(each => each.grade == move.from) and @scale.any(each => each.grade == move.to)
  }

  proof grading.names_differ(@scale)
  var moves = List<Move>()
  for from, counts in @moves.counts {
    for to, candidates in counts {
      invariant @has_listed(moves, from, to)

      if from == to or candidates == 0 { continue }
      moves.push(Move { from: @scale[from].grade, to: @scale[to].grade, candidates })
    }
  }

  moved = @moves.up + @moves.down
  Outcome { candidates: moved + @moves.unchanged, moved, up: @moves.up, down: @moves.down, moves }
}

// ## Running a trial

// Tries every sheet, and saves nothing.
pub fn Trial.preview(take self, edit tx: Tx, examiner: Examiner, exam_id: Int) -> Outcome {
  claim before Trial.outcome(_) { last Trial.next_batch returned none }

  sheets = access.all_sheets(examiner, exam_id, @reader.only_booklet)
  while @next_batch(edit tx, sheets) is not none {}
  @outcome()
}

// Returns a preview's `moved`, for a write that has the exam's lock.
pub fn Trial.count_moved(take self, edit tx: Tx, board: Board, locked: Locked) -> Int {
  claim before Trial.outcome(_) { last Trial.next_batch returned none }
  claim before Trial.outcome(tried) {
    tried.questions == old @questions and tried.scale == old @scale
  }

  claim if succeeds {
    any Trial.outcome(_) returned outcome { result == outcome.moved }
  }

  sheets = access.locked_sheets(board, locked, @reader.only_booklet)
  while @next_batch(edit tx, sheets) is not none {}
  @outcome().moved
}

// Tries every sheet, and saves each grade that moves.
pub fn Trial.regrade(take self, edit tx: Tx, board: Board, locked: Locked) -> Outcome {
  claim before Trial.outcome(_) { last Trial.next_batch returned none }

  sheets = access.locked_sheets(board, locked, @reader.only_booklet)
  while @next_batch(edit tx, sheets) is some(moved) {
    sheet_rows.regrade(edit tx, board, locked, @reader.only_booklet, @scale, moved)
  }

  @outcome()
}

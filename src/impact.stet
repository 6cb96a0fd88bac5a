// What a ruling on one question does to a grade, and how many grades a trial has moved.
import ./grading { Scale }
import ./marking { Question, Response, max_questions }

// `question` is the one at `at`, as a ruling leaves it.
pub fn with_question(questions: [Question], at: Size, question: Question) -> List<Question> {
  require at < questions.size
  claim result == questions.with_item_at(at, question)

  var ruled = copy questions
  ruled[at] = question
  ruled
}

// Nobody is harmed by a ruling that should help them, or touched by one on a question that they
// never saw. A lower index is a better grade.
pub proof fn rulings_are_fair(
  scale: Scale,
  questions: [Question],
  responses: [Response],
  at: Size,
  question: Question,
) {
  require responses.size == questions.size <= max_questions, at < questions.size

  spec ruled = with_question(questions, at, question)
  spec before = grading.assess(scale, questions, responses).grade
  spec after = grading.assess(scale, ruled, responses).grade
  claim if responses[at] is :not_received { after == before }
  claim if questions[at].ruling is :as_set
      and question.ruling is :also_accept(_)
      and question.key == questions[at].key {
    after <= before
  }

  claim if question.ruling is :withdrawn and not marking.earns_mark(questions[at], responses[at]) {
    after <= before
  }

  // A corrected key never harms those who chose it, and never lifts anyone else.
  claim if question.ruling is :as_set {
    if responses[at] == :chose(question.key) { after <= before } else { after >= before }
  }

  count_differs_at(
    range_list(0, questions.size),
    at,
    other => marking.earns_mark(questions[other], responses[other]),
    other => marking.earns_mark(ruled[other], responses[other]),
  )
  count_differs_at(
    range_list(0, questions.size),
    at,
    other => marking.counts_toward_total(questions[other], responses[other]),
    other => marking.counts_toward_total(ruled[other], responses[other]),
  )
}

// One candidate's grade, as it's stored and as a trial works it out.
pub spec data Shift { from: Int, to: Int }

// How many candidates go from each grade to each other, as `counts[from][to]`.
pub type Moves {
  pub readonly counts: List<List<Size>>,
  pub readonly up: Size = 0,
  pub readonly down: Size = 0,
  pub readonly unchanged: Size = 0,
  pub readonly shifts: ProofOnly<List<Shift>> = proof_only([]),  // one for each candidate
}
  claim every row in @counts { row.size == @counts.size }
  claim every shift in @shifts {
    0 <= shift.from < @counts.size and 0 <= shift.to < @counts.size
  }
  claim @up == @shifts.count(shift => shift.to < shift.from)
  claim @down == @shifts.count(shift => shift.to > shift.from)
  claim @up + @down + @unchanged == @shifts.size
  claim every from, row in @counts {
    every to, count in row {
      count == @shifts.count(shift => shift.from == from and shift.to == to)
    }
  }

pub fn Moves.new(scale: Scale) -> Moves {
  claim result.counts.size == scale.size and result.shifts.is_empty()

  Moves { counts: List.filled(scale.size, List.filled(scale.size, Size(0))) }
}

pub fn Moves.add(edit self, from: Size, to: Size) {
  require from < @counts.size, to < @counts.size
  claim @shifts == old @shifts + [Shift { from, to }] and @counts.size == (old @counts).size

  @counts[from][to] += 1
  if to < from { @up += 1 } else if to > from { @down += 1 } else { @unchanged += 1 }
  @shifts = proof_only(@shifts + [Shift { from, to }])
}

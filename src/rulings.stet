// Examiners preview how grades would move under a ruling on one question, and the board makes it.
// Both run the same Trial, so a ruling does just what its preview showed.
import error
import format
import json { Json }
import server/db { Tx }
import server/http
import ./access { Board, Examiner, Locked }
import ./cohort
import ./exams { Exam }
import ./fields { Letter }
import ./impact
import ./marking { Option, Question }
import ./routes { Router }
import ./trials { Outcome, Trial }

pub fn add_routes(edit router: Router) {
  router.with(cohort.route_limits, group => {
    routes.read_cohort(edit group, "GET /exams/:id/questions/:number/preview", preview)
    routes.change_exam(edit group, "POST /exams/:id/questions/:number/ruling", rule)
  })
}

// ## Reading a ruling

type Action = withdraw | accept | restore | rekey
Action is Json

data Proposal is http.Query, Json { action: Action, option: Letter? = none }

// A handler's input has to come from one place, so these say which: a preview's proposal is its
// query, and a ruling's is its body.
data InQuery is http.Query { proposal: format.Flat<Proposal> }
data InBody is Json { proposal: format.Flat<Proposal> }

// Returns the question as it would then stand.
fn Proposal.applied_to(self, question: Question) -> Question {
  claim succeeds == match @option {
    some(letter) => @action is :accept | :rekey
      and 0 <= letter[0] - 'A' < question.options
      and letter[0] - 'A' != question.key
    none => @action is :withdraw | :restore
  }

  claim if succeeds {
    result.options == question.options
      and if @action == :rekey { @names(result.key) } else { result.key == question.key }
  }

  claim if succeeds {
    match result.ruling {
      :withdrawn => @action == :withdraw
      :as_set => @action is :restore | :rekey
      :also_accept(option) => @action == :accept and @names(option)
    }
  }

  if @action is :withdraw | :restore and @option is not none {
    fail fields.invalid("option", "only goes with the actions accept and rekey")
  }

  match @action {
    :withdraw => Question { ..question, ruling: :withdrawn }
    :restore => Question { ..question, ruling: :as_set }
    :accept => Question { ..question, ruling: :also_accept(@other_option(question)) }
    :rekey => Question { options: question.options, key: @other_option(question) }
  }
}

spec fn Proposal.names(self, option: Option) -> Bool {
  @option is some(letter) and letter[0] == option + 'A'
}

fn Proposal.other_option(self, question: Question) -> Option {
  letter = @option else fail fields.invalid("option", match @action {
    :rekey => "is needed, as the new key"
    else => "is needed, to accept it"
  })

  option = fields.option_among(question.options, letter)
    else fail fields.invalid("option", "must be one of the question's options")
  if option == question.key { fail fields.invalid("option", "is the key already") }
  option
}

// ## Previewing and making it

fn trial_of(edit tx: Tx, exam: Exam, number: Int, proposal: Proposal) -> Trial {
  claim if succeeds {
    any Trial.new(_, _, _, _) returned tried { identical(result, tried) }
  }

  claim if succeeds {
    question = proposal.applied_to(exam.questions[number - 1])
    result.scale == exam.scale
      and result.questions == exam.questions.with_item_at(number - 1, question)
  }

  if not (1 <= number <= exam.questions.size) { fail error.not_found() }
  question = proposal.applied_to(exam.questions[number - 1])
  Trial(
    exam.scale,
    impact.with_question(exam.questions, number - 1, question),
    cohort.Reader(edit tx, exam),
    if_ungradable: "that would leave a booklet with no question",
  )
}

fn preview(examiner: Examiner, edit tx: Tx, id: Int, number: Int, query: InQuery) -> Outcome {
  // A preview never alters a stored grade, or anything else.
  claim never uses db.Db.write

  trial = trial_of(edit tx, exams.load(edit tx, id), number, query.proposal.value)
  trial.preview(edit tx, examiner, id)
}

fn rule(board: Board, edit tx: Tx, locked: Locked, number: Int, body: InBody) -> Outcome {
  // No booklet or other ruling can land after this has read them.
  claim before exams.load(_, exam_id) { exam_id == locked.exam_id }

  proposal = body.proposal.value
  trial = trial_of(edit tx, exams.load(edit tx, locked.exam_id), number, proposal)
  exams.save_ruling(edit tx, board, locked, number, trial.questions[number - 1])
  tx.log_after_commit(
    "ruling: {proposal.action.name} on question {number} of exam {locked.exam_id}"
  )

  trial.regrade(edit tx, board, locked)
}

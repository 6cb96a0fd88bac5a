// The board describes each of an exam's booklets. The layout that was first entered
// never changes, but a corrected one may be in force in its place.
import error
import json { Json }
import sql { Row }
import server/db { Tx }
import server/http { Created }
import server/verbs { Verbs }
import ./access { Board, Examiner, Locked }
import ./exams { Exam }
import ./fields { Code }
import ./mapping { BadItem, Booklet, Item }
import ./marking { Option, Question, max_questions }
import ./routes { Router }

pub fn add_routes(edit router: Router) {
  routes.change_exam(edit router, "POST /exams/:id/booklets", add_booklet)

  // The longest list has 200 layouts of 500 questions, which can take more than the usual limit.
  router.with(
    http.Options { cpu: 2s },
    group => group.query("GET /exams/:id/booklets", list_booklets),
  )
}

const max_booklets = 100

type QuestionNumber = Int where 1 <= it <= max_questions

// `options` has the common letter of each option, in the order that they're printed.
pub data Printed is Json { question: QuestionNumber, options: Text }
pub type Layout = List<Printed> where 1 <= it.size <= max_questions, "must have 1 to 500 questions"

// Says that the item is what the board described.
spec fn is_as_printed(item: Item, printed: Printed) -> Bool {
  item.question + 1 == printed.question
    and item.options.size == printed.options.size
    and every place, option in item.options { option + 'A' == printed.options[place] }
}

// Each question is a different one of the exam's, and lists each of its options' letters once.
spec fn describes_a_booklet(questions: [Question], layout: [Printed]) -> Bool {
  every at, printed in layout {
    printed.question <= questions.size
      and printed.options.size == questions[printed.question - 1].options
      and (every letter in printed.options.bytes { 0 <= letter - 'A' < printed.options.size })
      and printed.options.bytes.all_distinct(letter => letter)
      and every earlier in 0..at { layout[earlier].question != printed.question }
  }
}

pub spec fn follows(booklet: Booklet, layout: [Printed]) -> Bool {
  booklet.items.size == layout.size
    and every at, item in booklet.items { is_as_printed(item, layout[at]) }
}

fn lay_out(exam: Exam, layout: Layout) -> Booklet {
  claim succeeds == describes_a_booklet(exam.questions, layout)
  claim if succeeds { follows(result, layout) }

  var items = List<Item>()
  for at, printed in layout {
    var options = List<Option>()
    for letter in printed.options.bytes {
      options.push(mapping.option_of(letter) else fail BadItem.not_a_shuffle(at))
    }

    items.push(Item { question: printed.question - 1, options })
  }

  Booklet(exam.questions, items)
}

data BookletRow is Row {
  exam_id: Int,
  code: Code,
  questions: json.AsText<Layout>,
  corrected_questions: json.AsText<Layout>? = none,
}

fn BookletRow.layout_in_force(self) -> read Layout {
  if @corrected_questions is some(corrected) { corrected.value } else { @questions.value }
}

fn BookletRow.booklet(self, exam: Exam) -> Booklet {
  lay_out(exam, @layout_in_force()) catch _ { panic("a booklet is checked before it's stored") }
}

fn stored_booklets(edit tx: Tx, exam_id: Int) -> List<BookletRow> {
  tx.all<BookletRow>("select * from {access.booklets(exam_id)} order by code")
}

// Returns each booklet's layout in force, by its code and in the order that they're listed.
pub fn load(edit tx: Tx, exam: Exam) -> Map<Text, Booklet> {
  var by_code = Map<Text, Booklet>()
  for stored in stored_booklets(edit tx, exam.heading.id) {
    by_code[stored.code] = stored.booklet(exam)
  }

  by_code
}

// For the code on a stored sheet. It reads no other booklet, since a hundred long ones are slow.
pub fn load_one(edit tx: Tx, exam: Exam, code: Str) -> Booklet {
  stored = tx.one<BookletRow>(
    "select * from {access.booklets(exam.heading.id)} where code = {code}"
  ) else panic("a foreign key keeps each sheet's booklet")
  stored.booklet(exam)
}

// For a code from a request, and fails with 404 if the exam has no such booklet. Unlike `load_one`,
// it reads them all. That keeps the code out of the statement, since Postgres would fail on a NUL.
// It also means that any invalid layout stops an analysis or a correction, as README.md says.
pub fn find(edit tx: Tx, exam: Exam, code: Str) -> Booklet {
  load(edit tx, exam).swap_remove(code) else fail error.not_found()
}

fn refusal(bad: BadItem) -> error.Error {
  match bad {
    :unknown_question(at) => fields.invalid("questions[{at}].question", "isn't in the exam")
    :repeated_question(at) => fields.invalid("questions[{at}].question", "is printed twice")
    :not_a_shuffle(at) =>
      fields.invalid("questions[{at}].options", "must list each of the question's options once")
  }
}

// Refuses a layout that can't be a new booklet's or a corrected one's.
pub fn check_layout(exam: Exam, layout: Layout) -> Booklet {
  claim succeeds
    == (describes_a_booklet(exam.questions, layout)
      and any printed in layout { exam.questions[printed.question - 1].ruling != :withdrawn })
  claim if succeeds {
    follows(result, layout) and result.can_be_graded(exam.questions)
  }

  booklet = lay_out(exam, layout) catch bad { fail refusal(bad) }
  if not booklet.can_be_graded(exam.questions) {
    fail error.conflict("all of its questions are withdrawn", code: "nothing_to_grade")
  }

  booklet
}

pub fn save_correction(edit tx: Tx, board: Board, locked: Locked, code: Str, layout: Layout) {
  tx.must_change("""
    update {access.booklets_to_change(board, locked)}
    set corrected_questions = nullif({json.AsText(layout)}::jsonb, questions) where code = {code}
    """)
}

data NewBooklet is Json { code: Code, questions: Layout }
data Added is Json { questions: Int }

fn add_booklet(board: Board, edit tx: Tx, locked: Locked, new: NewBooklet) -> Created<Added> {
  // No ruling can land between the check of this booklet and its being saved.
  claim before exams.load(_, exam_id) { exam_id == locked.exam_id }

  // Nobody who sits it will be marked out of 0.
  claim before access.booklets_to_change(_, _) { Booklet.can_be_graded returned true }

  exam = exams.load(edit tx, locked.exam_id)
  _ = check_layout(exam, new.questions)

  codes = tx.all<Text>("select code from {access.booklets(locked.exam_id)}")
  if codes.has(new.code) {
    fail error.conflict("that code is in use", code: "code_taken")
  }

  if codes.size >= max_booklets {
    fail error.conflict("an exam can have {max_booklets} booklets", code: "too_many_booklets")
  }

  stored = BookletRow {
    exam_id: locked.exam_id,
    code: new.code,
    questions: json.AsText(new.questions),
  }

  tx.insert(access.booklets_to_change(board, locked), stored)
  Created(Added { questions: new.questions.size })
}

data BookletView is Json { code: Code, questions: Layout, questions_as_set: Layout }
data AllBooklets is Json { items: List<BookletView> }

fn list_booklets(_: Examiner, edit tx: Tx, id: Int) -> AllBooklets {
  _ = exams.find(edit tx, id)
  rows = stored_booklets(edit tx, id)
  AllBooklets {
    items: rows.map(stored => BookletView {
      code: stored.code,
      questions: stored.layout_in_force(),
      questions_as_set: stored.questions.value,
    }),
  }
}

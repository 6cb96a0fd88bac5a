// The board sets an exam: its questions' keys, its grades, and how many ability bands it has.
import error
import format
import json { Json }
import sql { Row }
import server/db { Page, Tx }
import server/http { Created }
import server/owned
import server/verbs { Verbs }
import ./access { Board, Examiner, Locked, User }
import ./bands { BandCount }
import ./fields { Letter }
import ./grading { Boundary, GradeName, Percent, Scale }
import ./mapping
import ./marking { Option, OptionCount, Question, Ruling, max_questions }
import ./routes { Router }

pub fn add_routes(edit router: Router) {
  routes.change(edit router, "POST /exams", add_exam)
  router.query("GET /exams", list_exams)
  router.query("GET /exams/:id", show_exam)
}

// ## Stored exams

// What anyone who's signed in may know about an exam.
pub data Heading is Json, Row { id: Int, title: Text, bands: BandCount, issued_at: Moment? }

// Each question has the key in force. `keys_as_set` is only shown, and nothing is marked by it.
pub data Exam {
  heading: Heading,
  questions: List<Question>,
  keys_as_set: List<Option>,
  scale: Scale,
}

data QuestionRow is Row {
  exam_id: Int,
  number: Int,
  options: OptionCount,
  key: Option,
  corrected_key: Option? = none,
  second_key: Option? = none,
  is_withdrawn: Bool = false,
}

fn QuestionRow.question(self) -> Question {
  ruling: Ruling = match @second_key {
    some(option) => :also_accept(option)
    none => if @is_withdrawn { :withdrawn } else { :as_set }
  }

  Question { options: @options, key: @corrected_key else @key, ruling }
}

// Fails with 404 if there's no such exam.
pub fn find(edit tx: Tx, id: Int) -> Heading { error.found(tx.find<Heading>(access.exams(), id)) }

pub fn load(edit tx: Tx, id: Int) -> Exam {
  heading = find(edit tx, id)
  rows = tx.all<QuestionRow>("select * from {access.questions(id)} order by number")
  boundaries = tx.all<Boundary>("select * from {access.boundaries(id)} order by min_percent desc")
  Exam {
    heading,
    questions: rows.map(stored => stored.question()),
    keys_as_set: rows.map(stored => stored.key),
    scale: Scale.of(boundaries) else panic("a scale is checked before it's stored"),
  }
}

pub fn save_ruling(edit tx: Tx, board: Board, locked: Locked, number: Int, ruled: Question) {
  second_key: Option? = if ruled.ruling is :also_accept(option) { option } else { none }
  tx.must_change("""
    update {access.questions_to_change(board, locked)}
    set corrected_key = nullif({ruled.key}, key), second_key = {second_key},
      is_withdrawn = {ruled.ruling is :withdrawn}
    where number = {number}
    """)
}

// ## Setting an exam

type Title = Text where 1 <= it.char_count() <= 200

data NewQuestion is Json { options: OptionCount, key: Letter }

type NewQuestions = List<NewQuestion>
  where 1 <= it.size <= max_questions, "must have 1 to 500 questions"

data NewExam is Json { title: Title, bands: BandCount = 5, questions: NewQuestions, grades: Scale }
data Added is Json { id: Int }

data BoundaryRow is Row { exam_id: Int, grade: GradeName, min_percent: Percent }

fn add_exam(board: Board, edit tx: Tx, new: NewExam) -> Created<Added> {
  locked = access.add_exam(board, edit tx, new.title, new.bands)

  var questions = List<QuestionRow>()
  for at, question in new.questions {
    key = fields.option_among(question.options, question.key)
      else fail fields.invalid("questions[{at}].key", "must be one of the question's options")
    questions.push(QuestionRow {
      exam_id: locked.exam_id,
      number: at + 1,
      options: question.options,
      key,
    })
  }

  boundaries = new.grades.map(boundary => {
    BoundaryRow {
      exam_id: locked.exam_id,
      grade: boundary.grade,
      min_percent: boundary.min_percent,
    }
  })

  _ = tx.insert_all(access.questions_to_change(board, locked), questions)
  _ = tx.insert_all(access.boundaries_to_change(board, locked), boundaries)
  Created(Added { id: locked.exam_id })
}

// ## Showing exams

fn list_exams(_: User, edit tx: Tx, paging: owned.Wanted<100>) -> Page<Heading> {
  tx.page<Heading>(access.exams(), "id", paging.page())
}

pub data QuestionView is Json {
  number: Int,
  options: Int,
  key: Text,
  key_as_set: Text,
  also_accepted: Text?,
  withdrawn: Bool,
}

pub fn QuestionView.new(exam: Exam, at: Size) -> QuestionView {
  question = exam.questions[at]
  QuestionView {
    number: at + 1,
    options: question.options,
    key: mapping.letter_of(question.key),
    key_as_set: mapping.letter_of(exam.keys_as_set[at]),
    also_accepted: if question.ruling is :also_accept(option) {
      mapping.letter_of(option)
    } else {
      none
    },
    withdrawn: question.ruling is :withdrawn,
  }
}

data ExamView is Json {
  heading: format.Flat<Heading>,
  questions: List<QuestionView>,
  grades: Scale,
}

fn show_exam(_: Examiner, edit tx: Tx, id: Int) -> ExamView {
  exam = load(edit tx, id)
  ExamView {
    heading: format.Flat(exam.heading),
    questions: List.filled_by(exam.questions.size, at => QuestionView(exam, at)),
    grades: exam.scale,
  }
}

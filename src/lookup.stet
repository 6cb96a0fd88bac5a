// Looks up one candidate's sheet, and shows an examiner how it was marked.
import error
import format
import json { Json }
import server/db { Tx }
import server/http
import server/verbs { Verbs }
import ./access { User }
import ./booklets
import ./cohort
import ./exams { Exam }
import ./grading
import ./mapping { Booklet }
import ./marking { Question, Response }
import ./routes { Router }
import ./sheets { SheetView }

pub fn add_routes(edit router: Router) {
  router.query("GET /exams/:id/sheets/:candidate*", look_up)
}

// ## A sheet's marking

type Verdict = right | wrong | blank | withdrawn
Verdict is Json

fn verdict_on(question: Question, response: Response) -> Verdict {
  if question.ruling is :withdrawn { return :withdrawn }
  :chose(option) = response else return :blank
  if question.accepts(option) { :right } else { :wrong }
}

// `position` is where the booklet prints the question, from 1. `chose` is the exam's letter.
data Entry is Json { position: Int, question: Int, chose: Text, result: Verdict }
data Marking is Json { mark: Int, out_of: Int, grade: Text, questions: List<Entry> }

fn Marking.new(exam: Exam, booklet: Booklet, answers: Str) -> Marking {
  require booklet.exam_size == exam.questions.size

  responses = booklet.to_common_order(answers)
  var questions = List<Entry>()
  for at, item in booklet.items {
    response = responses[item.question]
    questions.push(Entry {
      position: at + 1,
      question: item.question + 1,
      chose: if response is :chose(option) { mapping.letter_of(option) } else { "-" },
      result: verdict_on(exam.questions[item.question], response),
    })
  }

  score = marking.score(exam.questions, responses)
  grade = exam.scale[grading.grade(exam.scale, score)].grade
  Marking { mark: score.correct, out_of: score.out_of, grade, questions }
}

// ## The route

data Detail is http.Query { marked: Bool? = none }
data Found is Json { sheet: format.Flat<SheetView>, marking: Marking? = none }

// Another center's sheet gets 404, as if it didn't exist. The name needn't be a Code, since the
// list has whatever another program stored.
fn look_up(
  caller: User,
  edit tx: Tx,
  id: Int,
  candidate: http.WithSlashes,
  detail: Detail,
) -> Found {
  sheet = error.found(tx.one<SheetView>("""
    select candidate, center_id, booklet, answers from {access.visible_sheets(caller, id)}
    where candidate = {candidate.text}
    """))
  if detail.marked != some(true) { return Found { sheet: format.Flat(sheet) } }

  access.check_may_see_marking(caller)
  exam = exams.load(edit tx, id)
  booklet = booklets.load_one(edit tx, exam, sheet.booklet)
  marked = Marking(exam, booklet, sheet.answers) catch _ { fail cohort.unmarkable(sheet.candidate) }
  Found { sheet: format.Flat(sheet), marking: marked }
}

// Looks up one candidate's sheet, and shows an examiner how it was marked.
import error
import format
import json { Json }
import server/db { Tx }
import server/http
import server/verbs { Verbs }
import ./access { User }
import ./booklets
import ./exams { Exam }
import ./failures
import ./grading
import ./mapping { Booklet }
import ./marking { Question, Response }
import ./routes { Router }
import ./sheets { SheetView }

pub fn add_routes(edit router: Router) {
  router.query("GET /exams/:id/sheets/:candidate*", look_up)
}

// ## A sheet's marking

type Verdict = right | wrong | blank | withdrawn
Verdict is Json

fn verdict_on(question: Question, response: Response) -> Verdict {
  if question.ruling is :withdrawn { return :withdrawn }
  :chose(option) = response else return :blank
  if question.accepts(option) { :right } else { :wrong }
}

// `position` is where the booklet prints the question, from 1. `chose` is the exam's letter.
data Entry is Json { position: Int, question: Int, chose: Text, result: Verdict }
data Marking is Json { mark: Int, out_of: Int, grade: Text, questions: List<Entry> }

// Says that the entry has what was chosen, and what that earned toward the grade.
spec fn shows(entry: Entry, question: Question, response: Response) -> Bool {
  entry.chose.size == 1
    and entry.chose[0] == (if response is :chose(option) { option + 'A' } else { '-' })
    and (entry.result == :right) == marking.earns_mark(question, response)
    and (entry.result == :withdrawn) == (question.ruling == :withdrawn)
    and (entry.result == :blank) == (question.ruling != :withdrawn and response == :blank)
}

// Counting over the first few printed questions is counting over those of the exam's that they are.
proof fn counts_printed(booklet: Booklet, printed: Int, is_counted: [Bool]) {
  require 0 <= printed <= booklet.items.size, is_counted.size == booklet.exam_size
  claim booklet.items[..printed].count(item => is_counted[item.question])
    == range_list(0, is_counted.size).count(at => is_counted[at] and is_among(booklet, printed, at))

  if printed > 0 {
    counts_printed(booklet, printed - 1, is_counted)
    count_differs_at(
      range_list(0, is_counted.size),
      booklet.items[printed - 1].question,
      at => is_counted[at] and is_among(booklet, printed, at),
      at => is_counted[at] and is_among(booklet, printed - 1, at),
    )
  }
}

spec fn is_among(booklet: Booklet, printed: Int, question: Int) -> Bool {
  any place, item in booklet.items { place < printed and item.question == question }
}

fn Marking.new(exam: Exam, booklet: Booklet, answers: Str) -> Marking {
  require booklet.exam_size == exam.questions.size
  claim succeeds == (booklet.to_common_order(answers) succeeds)

  // An upload, a ruling, a correction and the issue all go by this score and grade.
  claim if succeeds {
    score = marking.score(exam.questions, booklet.to_common_order(answers))
    result.mark == score.correct
      and result.out_of == score.out_of
      and result.grade == exam.scale[grading.grade(exam.scale, score)].grade
  }

  claim if succeeds {
    responses = booklet.to_common_order(answers)
    result.questions.size == booklet.items.size and every at, item in booklet.items {
      result.questions[at].position == at + 1
        and result.questions[at].question == item.question + 1
        and shows(result.questions[at], exam.questions[item.question], responses[item.question])
    }
  }

  // Someone who adds up the entries by hand gets the same score.
  claim if succeeds {
    result.mark == result.questions.count(entry => entry.result == :right)
      and result.out_of == result.questions.count(entry => entry.result != :withdrawn)
  }

  responses = booklet.to_common_order(answers)
  spec numbers = range_list(0, responses.size)
  spec is_earned = numbers.map(at => marking.earns_mark(exam.questions[at], responses[at]))
  spec is_asked = numbers.map(at => marking.counts_toward_total(exam.questions[at], responses[at]))

  var questions = List<Entry>()
  for at, item in booklet.items {
    invariant questions.count(entry => entry.result == :right)
      == booklet.items[..at].count(each => is_earned[each.question])
    invariant questions.count(entry => entry.result != :withdrawn)
      == booklet.items[..at].count(each => is_asked[each.question])

    response = responses[item.question]
    questions.push(Entry {
      position: at + 1,
      question: item.question + 1,
      chose: if response is :chose(option) { mapping.letter_of(option) } else { "-" },
      result: verdict_on(exam.questions[item.question], response),
    })
  }

  proof counts_printed(booklet, booklet.items.size, is_earned)
  proof counts_printed(booklet, booklet.items.size, is_asked)
  earned = grading.assess(exam.scale, exam.questions, responses)
  grade = exam.scale[earned.grade].grade
  Marking { mark: earned.score.correct, out_of: earned.score.out_of, grade, questions }
}

// ## The route

data Detail is http.Query { marked: Bool? = none }
data Found is Json { sheet: format.Flat<SheetView>, marking: Marking? = none }

// Another center's sheet gets 404, as if it didn't exist. The name needn't be a Code, since the
// list has whatever another program stored.
fn look_up(
  caller: User,
  edit tx: Tx,
  id: Int,
  candidate: http.WithSlashes,
  detail: Detail,
) -> Found {
  // Looking up a sheet changes nothing.
  claim never uses db.Db.write

  // A marking is shown just when it's asked for, and a center's request never reads the keys.
  claim if succeeds {
    (result.marking is not none) == (detail.marked == some(true))
  }

  claim before exams.load(_, exam_id) {
    exam_id == id and access.check_may_see_marking(caller) returned _
  }

  // It's of the sheet that's shown beside it, by that sheet's booklet.
  claim if succeeds and result.marking is some(shown) {
    any exams.load(_, _) returned loaded {
      any booklets.load_one(_, _, code) returned layout {
        code == result.sheet.value.booklet
          and any Marking.new(by, on, answers) returned made {
            by == loaded
              and identical(on, layout)
              and answers == result.sheet.value.answers
              and made == shown
          }
      }
    }
  }

  sheet = error.found(tx.one<SheetView>("""
    select candidate, center_id, booklet, answers from {access.visible_sheets(caller, id)}
    where candidate = {candidate.text}
    """))
  if detail.marked != some(true) { return Found { sheet: format.Flat(sheet) } }

  access.check_may_see_marking(caller)
  exam = exams.load(edit tx, id)
  booklet = booklets.load_one(edit tx, exam, sheet.booklet)
  marked = Marking(exam, booklet, sheet.answers) catch _ {
    fail failures.unmarkable_sheet(sheet.candidate)
  }

  Found { sheet: format.Flat(sheet), marking: marked }
}

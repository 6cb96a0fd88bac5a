// Marks a candidate's responses. Questions and options are in the exam's common order here, and a
// question is known by its index.

pub const max_questions = 500
pub const max_options = 10

// 0 is option A.
pub type Option = u8 where it < max_options
pub type OptionCount = Int where 2 <= it <= max_options

pub type Response = chose(Option) | blank | not_received

// What the board has decided about a question, apart from which option is its key.
pub type Ruling = as_set | withdrawn | also_accept(Option)

// `key` is the one in force, so a corrected question is just like one that was set with that key.
pub data Question { options: OptionCount, key: Option, ruling: Ruling = :as_set }

pub fn Question.accepts(self, option: Option) -> Bool {
  option == @key or @ruling is :also_accept(second) and option == second
}

// A number of marks, and how many could have been earned.
pub data Score { correct: Int, out_of: Int } where 0 <= correct <= out_of <= max_questions

pub spec fn counts_toward_total(question: Question, response: Response) -> Bool {
  response is not :not_received and question.ruling is not :withdrawn
}

pub spec fn earns_mark(question: Question, response: Response) -> Bool {
  question.ruling is not :withdrawn
    and response is :chose(option)
    and (option == question.key or question.ruling == :also_accept(option))
}

// Returns the score on this question alone.
pub fn Question.mark(self, response: Response) -> Score {
  claim result.correct == Int(earns_mark(self, response))
  claim result.out_of == Int(counts_toward_total(self, response))

  if @ruling is :withdrawn { return Score { correct: 0, out_of: 0 } }
  match response {
    :chose(option) => Score { correct: Int(@accepts(option)), out_of: 1 }
    :blank => Score { correct: 0, out_of: 1 }
    :not_received => Score { correct: 0, out_of: 0 }
  }
}

pub fn score(questions: [Question], responses: [Response]) -> Score {
  require responses.size == questions.size <= max_questions
  claim result.correct
    == range_list(0, questions.size).count(at => earns_mark(questions[at], responses[at]))
  claim result.out_of
    == range_list(0, questions.size).count(at => counts_toward_total(questions[at], responses[at]))

  var correct = 0, out_of = 0
  for at, question in questions {
    marked = question.mark(responses[at])
    correct += marked.correct
    out_of += marked.out_of
  }

  Score { correct, out_of }
}

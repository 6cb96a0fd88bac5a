// A booklet prints some or all of an exam's questions in its own order, each with its options
// shuffled. This maps the answers on its sheets to the exam's common order.
import ./marking { Option, Question, Response, max_options, max_questions }

pub const blank_mark: u8 = '-'

pub fn option_of(letter: u8) -> Option? {
  claim (result is not none) == ('A' <= letter <= 'J')
  claim if result is some(option) { option + 'A' == letter }

  if letter < 'A' { return none }
  Option.of(letter - 'A')
}

pub fn letter_of(option: Option) -> Text { "{Char(option + 'A')}" }

// One question as it's printed. The option that's printed first, as A, is `options[0]`.
pub data Item { question: Size, options: List<Option> }

pub type Booklet { pub readonly items: List<Item>, pub readonly exam_size: Size }
  claim @exam_size <= max_questions
  claim every item in @items { item.question < @exam_size }

  // No question is printed twice, so no answer can replace another.
  claim every at in 0..@items.size {
    every earlier in 0..at { @items[earlier].question != @items[at].question }
  }

// Each holds the index of the item at fault.
pub type BadItem = unknown_question(Size) | repeated_question(Size) | not_a_shuffle(Size)

fn is_shuffle(options: [Option], count: Int) -> Bool {
  options.size == count and every option in 0..count { options.any(printed => printed == option) }
}

pub fn Booklet.new(questions: [Question], take items: List<Item>) -> Booklet {
  require questions.size <= max_questions
  claim if succeeds {
    result.items == old items and result.exam_size == questions.size
  }

  for at, item in items {
    question = questions.get(item.question) else fail BadItem.unknown_question(at)
    if items[..at].any(earlier => earlier.question == item.question) {
      fail BadItem.repeated_question(at)
    }

    if not is_shuffle(item.options, question.options) { fail BadItem.not_a_shuffle(at) }
  }

  Booklet { items, exam_size: questions.size }
}

// A booklet has to keep one question that counts, or its candidates would be marked out of 0.
pub fn Booklet.can_be_graded(self, questions: [Question]) -> Bool {
  require questions.size == @exam_size

  @items.any(item => questions[item.question].ruling is not :withdrawn)
}

spec fn is_answer(item: Item, mark: u8) -> Bool {
  mark == '-' or 0 <= mark - 'A' < item.options.size and mark <= 'J'
}

spec fn means(item: Item, mark: u8, response: Response) -> Bool {
  match response {
    :chose(option) => item.options.get(mark - 'A') == some(option)
    :blank => mark == '-'
    :not_received => false
  }
}

fn Item.response_to(self, mark: u8) -> Response? {
  claim (result is not none) == is_answer(self, mark)
  claim if result is some(response) { means(self, mark, response) }

  if mark == blank_mark { return :blank }
  :chose(try @options.get(try option_of(mark)))
}

pub type BadAnswers = wrong_count | bad_mark(Size)

// `answers` has a letter or a blank for each item. The result has a response for each of the exam's
// questions.
pub fn Booklet.to_common_order(self, answers: [u8]) -> List<Response> {
  claim succeeds
    == (answers.size == @items.size and every at, item in @items { is_answer(item, answers[at]) })
  claim if succeeds { result.size == @exam_size }
  claim if succeeds {
    every at, item in @items { means(item, answers[at], result[item.question]) }
  }

  claim if succeeds {
    every question, response in result {
      response is :not_received or any item in @items { item.question == question }
    }
  }

  if answers.size != @items.size { fail BadAnswers.wrong_count }
  var responses = List.filled(@exam_size, Response.not_received)
  for at, item in @items {
    responses[item.question] = item.response_to(answers[at]) else fail BadAnswers.bad_mark(at)
  }

  responses
}

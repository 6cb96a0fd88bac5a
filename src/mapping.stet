// A booklet prints some or all of an exam's questions in its own order, each with its options
// shuffled. This maps the answers on its sheets to the exam's common order.
import ./marking { Option, OptionCount, Question, Response, max_options, max_questions }

pub const blank_mark: u8 = '-'

pub fn option_of(letter: u8) -> Option? {
  claim (result is not none) == ('A' <= letter <= 'J')
  claim if result is some(option) { option + 'A' == letter }

  if letter < 'A' { return none }
  Option.of(letter - 'A')
}

pub fn letter_of(option: Option) -> Text {
  claim result.size == 1 and result[0] == option + 'A'

  "{Char(option + 'A')}"
}

// One question as it's printed. The option that's printed first, as A, is `options[0]`.
pub data Item { question: Size, options: List<Option> }

pub type Booklet { pub readonly items: List<Item>, pub readonly exam_size: Size }
  claim @exam_size <= max_questions
  claim every item in @items { item.question < @exam_size }

  // No question is printed twice, so no answer can replace another.
  claim every at in 0..@items.size {
    every earlier in 0..at { @items[earlier].question != @items[at].question }
  }

// Each holds the index of the item at fault.
pub type BadItem = unknown_question(Size) | repeated_question(Size) | not_a_shuffle(Size)

// Each of the question's options is printed once, and nothing else is.
pub spec fn prints_each_once(options: [Option], count: Int) -> Bool {
  options.size == count
    and (every option in options { option < count })
    and options.all_distinct(option => option)
}

// Each item is a different one of the exam's questions, with its options shuffled.
pub spec fn is_booklet_of(questions: [Question], items: [Item]) -> Bool {
  every at, item in items {
    item.question < questions.size
      and prints_each_once(item.options, questions[item.question].options)
      and every earlier in 0..at { items[earlier].question != item.question }
  }
}

fn is_shuffle(options: [Option], count: OptionCount) -> Bool {
  claim result == prints_each_once(options, count)

  // With as many places as options, none is left out just when none is repeated.
  proof if prints_each_once(options, count) {
    pigeonhole_in_range(options, option => option, 0, count)
  }

  proof if every option in 0..count { options.any(printed => printed == option) } {
    pigeonhole(range_list(0, count), option => option, options.map(option => Int(option)))
  }

  options.size == count and every option in 0..count { options.any(printed => printed == option) }
}

pub fn Booklet.new(questions: [Question], take items: List<Item>) -> Booklet {
  require questions.size <= max_questions
  claim succeeds == is_booklet_of(questions, old items)
  claim if succeeds {
    result.items == old items and result.exam_size == questions.size
  }

  for at, item in items {
    question = questions.get(item.question) else fail BadItem.unknown_question(at)
    if items[..at].any(earlier => earlier.question == item.question) {
      fail BadItem.repeated_question(at)
    }

    if not is_shuffle(item.options, question.options) { fail BadItem.not_a_shuffle(at) }
  }

  Booklet { items, exam_size: questions.size }
}

// A booklet has to keep one question that counts, or its candidates would be marked out of 0.
pub fn Booklet.can_be_graded(self, questions: [Question]) -> Bool {
  require questions.size == @exam_size
  claim result == any item in @items { questions[item.question].ruling != :withdrawn }

  @items.any(item => questions[item.question].ruling is not :withdrawn)
}

spec fn is_answer(item: Item, mark: u8) -> Bool {
  mark == '-' or 0 <= mark - 'A' < item.options.size and mark <= 'J'
}

spec fn means(item: Item, mark: u8, response: Response) -> Bool {
  match response {
    :chose(option) => item.options.get(mark - 'A') == some(option)
    :blank => mark == '-'
    :not_received => false
  }
}

fn Item.response_to(self, mark: u8) -> Response? {
  claim (result is not none) == is_answer(self, mark)
  claim if result is some(response) { means(self, mark, response) }

  if mark == blank_mark { return :blank }
  :chose(try @options.get(try option_of(mark)))
}

pub type BadAnswers = wrong_count | bad_mark(Size)

// `answers` has a letter or a blank for each item. The result has a response for each of the exam's
// questions.
pub fn Booklet.to_common_order(self, answers: [u8]) -> List<Response> {
  claim succeeds
    == (answers.size == @items.size and every at, item in @items { is_answer(item, answers[at]) })
  claim if succeeds { result.size == @exam_size }
  claim if succeeds {
    every at, item in @items { means(item, answers[at], result[item.question]) }
  }

  claim if succeeds {
    every question, response in result {
      response is :not_received or any item in @items { item.question == question }
    }
  }

  if answers.size != @items.size { fail BadAnswers.wrong_count }
  var responses = List.filled(@exam_size, Response.not_received)
  for at, item in @items {
    responses[item.question] = item.response_to(answers[at]) else fail BadAnswers.bad_mark(at)
  }

  responses
}

// No booklet keeps a candidate from giving an answer: each option has a letter that stands for it.
pub proof fn every_option_can_be_chosen(
  questions: [Question],
  items: [Item],
  at: Size,
  option: Option,
) {
  require is_booklet_of(questions, items), at < items.size
  require option < questions[items[at].question].options
  claim any mark: u8 { items[at].response_to(mark) == some(:chose(option)) }

  pigeonhole_in_range(items[at].options, each => each, 0, items[at].options.size)
  if items[at].options.find(option) is some(place) {
    prove items[at].response_to(u8(place + 'A')) == some(:chose(option))
  }
}

// No sheet chooses an option that its question doesn't have, and that no table would show.
pub proof fn only_real_options_are_chosen(questions: [Question], booklet: Booklet, answers: [u8]) {
  require is_booklet_of(questions, booklet.items), booklet.exam_size == questions.size
  claim if booklet.to_common_order(answers) returns responses {
    every at, response in responses {
      if response is :chose(option) { option < questions[at].options }
    }
  }
}

// Nobody is marked out of 0, which would reach every grade.
pub proof fn nobody_is_marked_out_of_nothing(
  questions: [Question],
  booklet: Booklet,
  answers: [u8],
) {
  require booklet.exam_size == questions.size and booklet.can_be_graded(questions)
  claim if booklet.to_common_order(answers) returns responses {
    marking.score(questions, responses).out_of > 0
  }

  if booklet.to_common_order(answers) returns responses
      and booklet.items.find_where(item => questions[item.question].ruling != :withdrawn)
        is some(at) {
    counted = booklet.items[at].question
    prove marking.counts_toward_total(questions[counted], responses[counted])
    prove range_list(0, questions.size)[counted] == counted
  }
}

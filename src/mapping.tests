import random

const three_questions = [
  Question { options: 2, key: 0 },
  Question { options: 4, key: 0 },
  Question { options: 3, key: 0 },
]

// It leaves out the middle question.
fn short_booklet() -> Booklet {
  Booklet(three_questions, [
    Item { question: 2, options: [1, 2, 0] },
    Item { question: 0, options: [1, 0] },
  ])
}

test "answers are put in the common order of questions and options" {
  expect short_booklet().to_common_order("BA") == [:chose(1), :not_received, :chose(2)]
  expect short_booklet().to_common_order("C-") == [:blank, :not_received, :chose(0)]
}

test "a sheet has one printed letter or a blank for each question" {
  expect short_booklet().to_common_order(each("", "A", "AAA")) fails :wrong_count
  expect short_booklet().to_common_order(each("AC", "Aa", "A ", "A@", "AZ")) fails :bad_mark(1)
}

test "a booklet prints each of its questions once, with each option once" {
  first = Item { question: 0, options: [0, 1] }
  expect Booklet(three_questions, [first, first]) fails :repeated_question(1)
  expect Booklet(three_questions, [Item { ..first, question: 3 }]) fails :unknown_question(0)
  options: List<Option> = each([], [0], [0, 0], [0, 2], [0, 1, 2], [0, 1, 1])
  expect Booklet(three_questions, [Item { question: 0, options }]) fails :not_a_shuffle(0)
}

test "a booklet whose questions are all withdrawn can't be graded" {
  var questions = copy three_questions
  questions[0].ruling = :withdrawn
  expect short_booklet().can_be_graded(questions)
  questions[2].ruling = :withdrawn
  expect not short_booklet().can_be_graded(questions)
}

test "a candidate's choices come back from any shuffle" (choices: List<Option>, seed: u32) {
  if choices.size > max_questions { return }
  var rng = random.new(seed), items = List<Item>()
  for question in 0..choices.size {
    var options: List<Option> = [0, 1, 2, 3, 4, 5, 6, 7, 8, 9]
    rng.shuffle(edit options)
    items.push(Item { question, options })
  }

  rng.shuffle(edit items)
  answers = items.map(
    item => "ABCDEFGHIJ"[item.options.find(choices[item.question]) else panic("it's printed")]
  )
  shuffled = Booklet(choices.map(_ => Question { options: 10, key: 0 }), items)
  expect shuffled.to_common_order(answers) == choices.map(option => Response.chose(option))
}

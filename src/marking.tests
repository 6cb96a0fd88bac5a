const key_b = Question { options: 4, key: 1 }

fn one_of(out_of: Int) -> Score { Score { correct: 1, out_of } }

test "a wrong or blank answer counts against a candidate, and a question they never saw doesn't" {
  questions = [key_b, key_b, key_b, key_b]
  expect score(questions, [:chose(1), :chose(0), :blank, :not_received]) == one_of(3)
}

test "a withdrawn question leaves both the mark and the total" {
  questions = [key_b, Question { ..key_b, ruling: :withdrawn }]
  expect score(questions, [:chose(1), each(:chose(1), :chose(0), :blank)]) == one_of(1)
}

test "a second answer earns the mark, and so does the key" {
  question = Question { ..key_b, ruling: :also_accept(3) }
  expect question.mark(:chose(each(1, 3))) == one_of(1)
  expect question.mark(:chose(each(0, 2))).correct == 0
}

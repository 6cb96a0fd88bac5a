import ./grading { Boundary }
import ./marking { Ruling }

const scale: Scale = [
  Boundary { grade: "pass", min_percent: 60 },
  Boundary { grade: "fail", min_percent: 0 },
]

const pass = 0
const failing = 1

fn grade_after(ruling: Ruling, responses: [Response]) -> Size {
  questions = List.filled(responses.size, Question { options: 3, key: 0 })
  ruled = with_question(questions, 0, Question { ..questions[0], ruling })
  grading.assess(scale, ruled, responses).grade
}

test "withdrawing a question can lift those who missed it, and drop those who had it right" {
  expect grade_after(:as_set, [:blank, :chose(0)]) == failing
  expect grade_after(:withdrawn, [:blank, :chose(0)]) == pass
  expect grade_after(:as_set, [:chose(0), :chose(0), :blank]) == pass
  expect grade_after(:withdrawn, [:chose(0), :chose(0), :blank]) == failing
}

test "a second answer lifts only those who chose it" {
  expect grade_after(:also_accept(1), [:chose(1), :chose(0)]) == pass
  expect grade_after(:also_accept(1), [each(:chose(2), :blank), :chose(0)]) == failing
}

test "a move to a better grade is up" {
  var moves = Moves(scale)
  for (from, to) in [(failing, pass), (failing, pass), (pass, failing), (pass, pass)] {
    moves.add(from, to)
  }

  expect (moves.up, moves.down, moves.unchanged) == (2, 1, 1)
  expect moves.counts == [[1, 1], [2, 0]]
}

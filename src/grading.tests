fn boundary(name: GradeName, min_percent: Percent) -> Boundary {
  Boundary { grade: name, min_percent }
}

test "a score on a boundary earns the grade, and nothing is rounded up to it" {
  scale: Scale = [boundary("A", 66.67), boundary("B", 50), boundary("U", 0)]
  expect grade(scale, Score { correct: 3, out_of: 3 }) == 0
  expect grade(scale, Score { correct: 2, out_of: 3 }) == 1
  expect grade(scale, Score { correct: 250, out_of: 500 }) == 1
  expect grade(scale, Score { correct: 249, out_of: 500 }) == 2
  expect grade(scale, Score { correct: 0, out_of: 1 }) == 2
}

test "a scale descends to 0 and names each grade once" {
  expect Scale.of([boundary("A", 50), boundary("U", 0)]) is not none
  expect Scale.of([]) is none
  expect Scale.of([boundary("U", 0)]) is none
  expect Scale.of([boundary("A", 50), boundary("U", 0.01)]) is none
  expect Scale.of([boundary("A", 50), boundary("B", each(50, 60)), boundary("U", 0)]) is none
  expect Scale.of([boundary("A", 50), boundary("A", 0)]) is none
}

import ./grading { Boundary }

test "every grade takes the same room with its padding" {
  scale: Scale = [
    Boundary { grade: "A", min_percent: 50 },
    Boundary { grade: "\u{1F4D9}".repeat(20), min_percent: 0 },
  ]

  expect scale.map(each => each.grade.size + padding(scale, each.grade).size) == [81, 81]
}

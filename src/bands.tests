fn tally_of(candidates: [(Ability, Response)]) -> Tally {
  var tally = Tally()
  for (ability, response) in candidates { tally.add(ability, response) }
  tally
}

fn band_sizes(abilities: [Ability], band_count: BandCount) -> List<Size> {
  tally = tally_of(abilities.map(ability => (ability, Response.blank)))
  tally.bands(band_count).map(band => band.candidates())
}

fn counts_of(a: Size, b: Size, c: Size, blanks: Size = 0) -> Counts {
  Counts { chose: [a, b, c, 0, 0, 0, 0, 0, 0, 0], blanks }
}

test "bands are as even as they can be, with the ablest first" {
  expect band_sizes([0, 1000, 400, 200, 800, 600], 3) == [2, 2, 2]
  expect band_sizes([1, 2, 3, 4, 5], 2) == [3, 2]
  tally = tally_of([
    (0, :chose(2)),
    (1000, :chose(0)),
    (900, :not_received),
    (1, :blank),
    (999, :chose(1)),
  ])
  expect tally.bands(2) == [counts_of(1, 1, 0), counts_of(0, 0, 1, blanks: 1)]
}

test "candidates who tie share the higher band" {
  expect band_sizes([9, 5, 5, 5, 5, 1], 3) == [5, 0, 1]
  expect band_sizes([5, 5, 5], 3) == [3, 0, 0]
}

test "there may be fewer candidates than bands" {
  expect band_sizes([], 3) == [0, 0, 0]
  expect band_sizes([0], 3) == [1, 0, 0]
  expect band_sizes([0, 7], 4) == [1, 0, 1, 0]
}

test "a wrong option has to beat the key, and a tie or blanks don't" {
  question = Question { options: 3, key: 1 }
  expect preferred_to_key(question, counts_of(4, 3, 5)) == [0, 2]
  expect preferred_to_key(question, counts_of(3, 3, 0, blanks: 9)).is_empty()
  expect preferred_to_key(question, Counts {}).is_empty()
}

test "with a second answer, a wrong option has to beat each" {
  question = Question { options: 3, key: 1, ruling: :also_accept(0) }
  expect preferred_to_key(question, counts_of(5, 1, 4)).is_empty()
  expect preferred_to_key(question, counts_of(3, 3, 4)) == [2]
}

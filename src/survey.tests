const key_a = Question { options: 3, key: 0 }

fn survey_of(questions: [Question], candidates: [List<Response>]) -> Survey {
  var survey = Survey(questions)
  for responses in candidates { survey.add(responses) }
  survey
}

// Reads a row such as "AB- ", in which a space is a question that wasn't received.
fn rows(lines: [Str]) -> List<List<Response>> {
  lines.map(line => line.bytes.map(mark => match mark {
    '-' => Response.blank
    ' ' => Response.not_received
    else => Response.chose(Option(mark - 'A'))
  }))
}

test "a question doesn't lift those who match its key into its own top band" {
  // By total score, all three would tie, and the key would win by two to one.
  survey = survey_of([key_a, key_a, key_a], rows(["BAA", "AAB", "ABA"]))
  finding = survey.finding(0, 3)
  expect finding.bands[0].candidates() == 1 and finding.preferred_to_key == [1]
}

test "a withdrawn question has no say in the bands of the others" {
  candidates = rows(["BAB", "ABA"])
  expect not survey_of([key_a, key_a, key_a], candidates).finding(0, 2).is_flagged()
  withdrawn = Question { ..key_a, ruling: :withdrawn }
  expect survey_of([key_a, key_a, withdrawn], candidates).finding(0, 2).is_flagged()
}

test "a short booklet is judged by its share of right answers" {
  survey = survey_of([key_a, key_a, key_a, key_a], rows(["BA  ", "AAAB", " AAA"]))
  finding = survey.finding(0, 2)
  expect finding.received == 2 and finding.preferred_to_key == [1]
}

test "an exam of one question has everyone in the top band" {
  finding = survey_of([key_a], rows(["B", "B", "A"])).finding(0, 5)
  expect finding.bands[0].candidates() == 3 and finding.is_flagged()
}

// ## A plain model, which compares each pair of candidates by exact fractions

type Pick = a | b | c | blank | unseen
type Fate = stands | withdrawn | also_b

fn share_without(left_out: Int, fates: [Fate], picks: [Pick]) -> (Int, Int) {
  var right = 0, asked = 0
  for at, pick in picks {
    if at == left_out or pick == :unseen or fates[at] == :withdrawn { continue }
    asked += 1
    if pick == :a or pick == :b and fates[at] == :also_b { right += 1 }
  }

  (right, max(asked, 1))
}

// Returns each band's count of each pick.
fn model_bands(at: Int, fates: [Fate], cohort: [[Pick; 4]], band_count: Int) -> List<List<Int>> {
  sitters = cohort.filter(picks => picks[at] != :unseen)
  var counts = List.filled(band_count, List.filled(4, 0))
  for picks in sitters {
    (right, asked) = share_without(at, fates, picks)
    abler = sitters.count(other => {
      (other_right, other_asked) = share_without(at, fates, other)
      other_right * asked > right * other_asked
    })

    counts[abler * band_count / sitters.size][Int(picks[at])] += 1
  }

  counts
}

test "findings agree with the model" (
  fates: [Fate; 4],
  cohort: List<[Pick; 4]>,
  band_count: BandCount,
) {
  set_time_limit(120s)
  rulings: [marking.Ruling; 3] = [:as_set, :withdrawn, :also_accept(1)]
  responses: [Response; 5] = [:chose(0), :chose(1), :chose(2), :blank, :not_received]
  survey = survey_of(
    fates.map(fate => Question { ..key_a, ruling: rulings[Int(fate)] }),
    cohort.map(picks => picks.map(pick => responses[Int(pick)])),
  )

  for at, fate in fates {
    (finding, expected) =
      (survey.finding(at, band_count), model_bands(at, fates, cohort, band_count))
    expect finding.received == cohort.count(picks => picks[at] != :unseen)
    for band, counts in finding.bands {
      expect [counts.chose[0], counts.chose[1], counts.chose[2], counts.blanks] == expected[band]
    }

    (a, b, c) = (expected[0][0], expected[0][1], expected[0][2])
    expect finding.is_flagged() == if fate == :also_b { c > a and c > b } else { b > a or c > a }
  }
}

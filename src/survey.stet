// Tallies every question of an exam in one pass over its candidates. For each question, a
// candidate's ability comes from the other questions, so a faulty one can't pick its own top band.
import ./bands { Ability, BandCount, Counts, Tally, top_ability }
import ./marking { Option, Question, Response, Score, max_questions }

// With no other question to go by, it's 0.
pub spec fn ability_without(left_out: Int, questions: [Question], responses: [Response]) -> Int {
  if responses.size != questions.size { return 0 }
  all = range_list(0, questions.size)
  correct = all.count(at => at != left_out and marking.earns_mark(questions[at], responses[at]))
  out_of =
    all.count(at => at != left_out and marking.counts_toward_total(questions[at], responses[at]))
  if out_of == 0 { 0 } else { correct * 1000 / out_of }
}

// `whole` saves marking the other questions again for each one that's left out.
fn ability_for(at: Size, questions: [Question], responses: [Response], whole: Score) -> Ability {
  proved require at < questions.size <= max_questions and responses.size == questions.size
  proved require whole == marking.score(questions, responses)
  claim result == ability_without(at, questions, responses)

  proof count_differs_at(
    range_list(0, questions.size),
    at,
    other => marking.earns_mark(questions[other], responses[other]),
    other => other != at and marking.earns_mark(questions[other], responses[other]),
  )
  proof count_differs_at(
    range_list(0, questions.size),
    at,
    other => marking.counts_toward_total(questions[other], responses[other]),
    other => other != at and marking.counts_toward_total(questions[other], responses[other]),
  )

  part = questions[at].mark(responses[at])
  out_of = whole.out_of - part.out_of
  if out_of == 0 { 0 } else { (whole.correct - part.correct) * top_ability / out_of }
}

pub type Survey { pub readonly questions: List<Question>, pub readonly tallies: List<Tally> }
  claim @tallies.size == @questions.size <= max_questions

pub fn Survey.new(questions: [Question]) -> Survey {
  require questions.size <= max_questions
  claim result.questions == questions and every tally in result.tallies { tally.received == 0 }
  claim every tally in result.tallies {
    every response: Response { bands.total_of(tally, response) == 0 }
  }

  Survey { questions: copy questions, tallies: List.filled(questions.size, Tally()) }
}

// Adds one candidate.
pub fn Survey.add(edit self, responses: [Response]) {
  require responses.size == @questions.size
  claim @questions == old @questions
  claim every at, tally in @tallies {
    bands.counts_once(
      (old @tallies)[at],
      tally,
      ability_without(at, @questions, responses),
      responses[at],
    )
  }

  // What a candidate adds to a total doesn't depend on who else is tallied. So the totals of a
  // cohort's parts, such as its booklets, add up to the whole's.
  claim every at, tally in @tallies {
    every counted: Response {
      bands.total_of(tally, counted)
        == bands.total_of((old @tallies)[at], counted)
          + Int(counted == responses[at] and counted is not :not_received)
    }
  }

  whole = marking.score(@questions, responses)
  for at, response in responses {
    @tallies[at].add(ability_for(at, @questions, responses, whole), response)
  }
}

pub data Finding { received: Size, bands: List<Counts>, preferred_to_key: List<Option> }

pub fn Finding.is_flagged(self) -> Bool { not @preferred_to_key.is_empty() }

pub fn Survey.finding(self, at: Size, band_count: BandCount) -> Finding {
  require at < @questions.size
  claim result.received == @tallies[at].received and result.bands == @tallies[at].bands(band_count)
  claim result.bands.sum(band => bands.head_count(band)) == result.received
  claim every response: Response {
    result.bands.sum(band => bands.count_of(band, response))
      == bands.total_of(@tallies[at], response)
  }

  claim result.is_flagged()
    == any option: Option { bands.beats_key(@questions[at], result.bands[0], option) }

  counts = @tallies[at].bands(band_count)
  preferred_to_key = bands.preferred_to_key(@questions[at], counts[0])
  Finding { received: @tallies[at].received, bands: counts, preferred_to_key }
}

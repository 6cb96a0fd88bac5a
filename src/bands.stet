// Divides the candidates who received a question into ability bands, and counts who chose what.
import ./marking { Option, Question, Response, max_options }

pub type BandCount = Int where 2 <= it <= 10

// The share of the other questions that a candidate had right, in tenths of a percent.
pub const top_ability = 1000
pub type Ability = Int where 0 <= it <= top_ability

// How a group of candidates answered a question.
pub data Counts { chose: [Size; max_options] = [0; max_options], blanks: Size = 0 }

pub spec fn head_count(counts: Counts) -> Int { counts.chose.sum() + counts.blanks }

pub spec fn count_of(counts: Counts, response: Response) -> Int {
  match response {
    :chose(option) => counts.chose[option]
    :blank => counts.blanks
    :not_received => 0
  }
}

pub fn Counts.candidates(self) -> Size {
  claim result == head_count(self)

  @chose.sum() + @blanks
}

fn Counts.merge(edit self, other: Counts) {
  claim every option in 0..max_options {
    @chose[option] == (old @chose)[option] + other.chose[option]
  }

  claim @blanks == old @blanks + other.blanks
  claim head_count(self) == head_count(old self) + head_count(other)

  for option in 0..max_options { @chose[option] += other.chose[option] }
  @blanks += other.blanks
}

// One question's counts at each ability. Its size doesn't grow with the number of candidates.
pub type Tally { pub readonly by_ability: List<Counts>, pub readonly received: Size }
  claim @by_ability.size == top_ability + 1
  claim @received == @by_ability.sum(counts => head_count(counts))

// How many gave this response, whatever their ability.
pub spec fn total_of(tally: Tally, response: Response) -> Int {
  tally.by_ability.sum(counts => count_of(counts, response))
}

pub fn Tally.new() -> Tally {
  claim every response: Response { total_of(result, response) == 0 }
  claim result.received == 0 and every counts in result.by_ability { counts == Counts {} }

  Tally { by_ability: List.filled(top_ability + 1, Counts {}), received: 0 }
}

// Says that `after` is `before` with one more candidate, unless they didn't receive the question.
pub spec fn counts_once(before: Tally, after: Tally, ability: Int, response: Response) -> Bool {
  after.received == before.received + Int(response is not :not_received)
    and every level in 0..=top_ability {
      every counted: Response {
        is_theirs = level == ability and counted == response and response is not :not_received
        count_of(after.by_ability[level], counted)
          == count_of(before.by_ability[level], counted) + Int(is_theirs)
      }
    }
}

pub fn Tally.add(edit self, ability: Ability, response: Response) {
  claim counts_once(old self, self, ability, response)
  claim every counted: Response {
    total_of(self, counted)
      == total_of(old self, counted) + Int(counted == response and response is not :not_received)
  }

  match response {
    :chose(option) => @by_ability[ability].chose[option] += 1
    :blank => @by_ability[ability].blanks += 1
    :not_received => return
  }

  @received += 1
}

// A candidate's band is set by the share of candidates who are strictly abler. So those who tie are
// never split, and the ablest are always in band 0.
pub spec fn band_at(tally: Tally, ability: Int, band_count: BandCount) -> Int {
  abler =
    tally.by_ability.last_items(max(top_ability - ability, 0)).sum(counts => head_count(counts))
  abler * band_count / max(tally.received, 1)
}

// How many in this band, of those whose ability is at least `least`, gave this response.
pub spec fn band_total(
  tally: Tally,
  band_count: BandCount,
  band: Int,
  least: Int,
  response: Response,
) -> Int {
  decreases top_ability + 1 - least

  if not (0 <= least <= top_ability) { return 0 }
  is_in_band = band_at(tally, least, band_count) == band
  here = if is_in_band { count_of(tally.by_ability[least], response) } else { 0 }
  here + band_total(tally, band_count, band, least + 1, response)
}

// Returns each band's counts, with the top band first.
pub fn Tally.bands(self, band_count: BandCount) -> List<Counts> {
  claim result.size == band_count
  claim result.sum(band => head_count(band)) == @received
  claim every response: Response {
    result.sum(band => count_of(band, response)) == total_of(self, response)
  }

  claim every band, counts in result {
    every response: Response {
      count_of(counts, response) == band_total(self, band_count, band, 0, response)
    }
  }

  // A flag never rests on less than a band's fair share of the candidates.
  claim head_count(result[0]) * band_count >= @received

  var bands = List.filled(band_count, Counts {}), abler = 0
  for ability, counts in reverse @by_ability {
    invariant abler == @by_ability[ability..].sum(each => head_count(each))
    invariant bands.sum(band => head_count(band)) == abler
    invariant every response: Response {
      bands.sum(band => count_of(band, response))
        == @by_ability[ability..].sum(each => count_of(each, response))
    }

    invariant head_count(bands[0]) == abler or head_count(bands[0]) * band_count >= @received
    invariant every band, so_far in bands {
      every response: Response {
        count_of(so_far, response) == band_total(self, band_count, band, ability, response)
      }
    }

    if counts.candidates() == 0 { continue }
    bands[abler * band_count / @received].merge(counts)
    abler += counts.candidates()
  }

  bands
}

pub spec fn beats_key(question: Question, band: Counts, option: Option) -> Bool {
  band.chose[option] > band.chose[question.key]
    and if question.ruling is :also_accept(second) {
      band.chose[option] > band.chose[second]
    } else {
      true
    }
}

// Returns the wrong options that more of the band chose than chose any accepted one.
pub fn preferred_to_key(question: Question, band: Counts) -> List<Option> {
  claim every option: Option { result.has(option) == beats_key(question, band, option) }

  var for_key = band.chose[question.key]
  if question.ruling is :also_accept(second) { for_key = max(for_key, band.chose[second]) }

  var preferred = List<Option>()
  for option, count in band.chose {
    if count > for_key { preferred.push(Option(option)) }
  }

  preferred
}

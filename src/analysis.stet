// Shows examiners who chose each option, by ability band, and which questions look faulty.
import format
import json { Json }
import server/db { Tx }
import server/http
import ./access { Examiner }
import ./bands { BandCount, Counts }
import ./booklets
import ./cohort
import ./exams { Exam, QuestionView }
import ./mapping { Booklet }
import ./marking { Option, Question, max_options }
import ./routes { Router }
import ./survey { Finding, Survey }

pub fn add_routes(edit router: Router) {
  router.with(cohort.route_limits, group => {
    routes.read_cohort(edit group, "GET /exams/:id/analysis", analyze)
    routes.read_cohort(edit group, "GET /exams/:id/booklet-flags", check_booklets)
  })
}

// Tallies each sheet that the reader reads, and returns how many there were too.
fn tally(examiner: Examiner, edit tx: Tx, exam: Exam, take reader: cohort.Reader) -> (Survey, Int) {
  sheets = access.all_sheets(examiner, exam.heading.id, reader.only_booklet)
  var tallied = Survey(exam.questions), candidates = 0
  while reader.next_batch(edit tx, sheets) is some(batch) {
    for candidate in batch { tallied.add(candidate.responses) }
    candidates += batch.size
  }

  (tallied, candidates)
}

// ## Each question's table

// Band 1 is the ablest.
data BandView is Json { band: Int, candidates: Int, chose: Map<Text, Int>, blanks: Int }

fn BandView.new(at: Size, counts: Counts, question: Question) -> BandView {
  claim result.band == at + 1 and result.blanks == counts.blanks
  claim result.candidates == bands.head_count(counts)
  claim result.chose.size == question.options
  claim every option: Option {
    if option < question.options {
      result.chose.get(mapping.letter_of(option)) == some(counts.chose[option])
    }
  }

  // The table has a column only for each real option, which is all that a sheet can choose.
  claim if every option in question.options..max_options { counts.chose[option] == 0 } {
    result.chose.values().sum() + result.blanks == result.candidates
  }

  var chose = Map<Text, Int>()
  for option in 0..question.options {
    invariant chose.size == option and chose.values().sum() == counts.chose[..option].sum()
    invariant every letter, _ in chose { letter.size == 1 and letter[0] < option + 'A' }

    chose[mapping.letter_of(Option(option))] = counts.chose[option]
  }

  BandView { band: at + 1, candidates: counts.candidates(), chose, blanks: counts.blanks }
}

data FindingView is Json {
  question: format.Flat<QuestionView>,
  received: Int,
  flagged: Bool,
  preferred_to_key: List<Text>,
  bands: List<BandView>,
}

fn FindingView.new(exam: Exam, at: Size, finding: Finding) -> FindingView {
  require at < exam.questions.size
  claim result.received == finding.received and result.flagged == finding.is_flagged()
  claim result.bands.size == finding.bands.size
  claim every band, shown in result.bands {
    shown == BandView(band, finding.bands[band], exam.questions[at])
  }

  FindingView {
    question: format.Flat(QuestionView(exam, at)),
    received: finding.received,
    flagged: finding.is_flagged(),
    preferred_to_key: finding.preferred_to_key.map(mapping.letter_of),
    bands: List.filled_by(
      finding.bands.size,
      band => BandView(band, finding.bands[band], exam.questions[at]),
    ),
  }
}

data Filter is http.Query { flagged: Bool? = none, booklet: Text? = none }
data Analysis is Json { candidates: Int, questions: List<FindingView> }

fn analyze(examiner: Examiner, edit tx: Tx, id: Int, filter: Filter) -> Analysis {
  exam = exams.load(edit tx, id)
  reader = match filter.booklet {
    some(code) => cohort.Reader.of_booklet(code, booklets.find(edit tx, exam, code))
    none => cohort.Reader(edit tx, exam)
  }

  (tallied, candidates) = tally(examiner, edit tx, exam, reader)
  var questions = List<FindingView>()
  for at in 0..exam.questions.size {
    finding = tallied.finding(at, exam.heading.bands)
    if filter.flagged is some(wanted) and finding.is_flagged() != wanted { continue }
    questions.push(FindingView(exam, at, finding))
  }

  Analysis { candidates, questions }
}

// ## Each booklet's flags

// `position` is where the booklet prints the question, from 1.
data Flag is Json { position: Int, question: Int, preferred_to_key: List<Text> }

spec fn shows(flag: Flag, place: Int, question: Int, finding: Finding) -> Bool {
  flag.position == place + 1
    and flag.question == question + 1
    and flag.preferred_to_key == finding.preferred_to_key.map(mapping.letter_of)
}

fn flags_in(booklet: Booklet, tallied: Survey, band_count: BandCount) -> List<Flag> {
  require booklet.exam_size == tallied.questions.size
  claim every at in 1..result.size { result[at - 1].position < result[at].position }
  claim every flag in result { 1 <= flag.position <= booklet.items.size }
  claim every place, item in booklet.items {
    finding = tallied.finding(item.question, band_count)
    result.any(flag => flag.position == place + 1) == finding.is_flagged()
      and every flag in result {
        if flag.position == place + 1 { shows(flag, place, item.question, finding) }
      }
  }

  var flags = List<Flag>()
  for at, item in booklet.items {
    finding = tallied.finding(item.question, band_count)
    if not finding.is_flagged() { continue }
    flags.push(Flag {
      position: at + 1,
      question: item.question + 1,
      preferred_to_key: finding.preferred_to_key.map(mapping.letter_of),
    })
  }

  flags
}

data BookletFlags is Json { code: Text, candidates: Int, flagged: List<Flag> }
data AllFlags is Json { items: List<BookletFlags> }

// It takes one booklet at a time, since a hundred surveys of a long exam would need gigabytes.
fn check_booklets(examiner: Examiner, edit tx: Tx, id: Int) -> AllFlags {
  exam = exams.load(edit tx, id)
  var items = List<BookletFlags>()
  for code, booklet in booklets.load(edit tx, exam) {
    (tallied, candidates) = tally(examiner, edit tx, exam, cohort.Reader.of_booklet(code, booklet))
    flagged = flags_in(booklet, tallied, exam.heading.bands)
    items.push(BookletFlags { code, candidates, flagged })
  }

  AllFlags { items }
}

// Shows examiners who chose each option, by ability band, and which questions look faulty.
import format
import json { Json }
import server/db { Tx }
import server/http
import ./access { Examiner }
import ./bands { Counts }
import ./booklets
import ./cohort
import ./exams { Exam, QuestionView }
import ./mapping
import ./marking { Option, Question, max_options }
import ./routes { Router }
import ./survey { Finding, Survey }

pub fn add_routes(edit router: Router) {
  router.with(
    cohort.route_limits,
    group => routes.read_cohort(edit group, "GET /exams/:id/analysis", analyze),
  )
}

// Band 1 is the ablest.
data BandView is Json { band: Int, candidates: Int, chose: Map<Text, Int>, blanks: Int }

fn BandView.new(at: Size, counts: Counts, question: Question) -> BandView {
  claim result.band == at + 1 and result.blanks == counts.blanks
  claim result.candidates == bands.head_count(counts)
  claim result.chose.size == question.options
  claim every option: Option {
    if option < question.options {
      result.chose.get(mapping.letter_of(option)) == some(counts.chose[option])
    }
  }

  // The table has a column only for each real option, which is all that a sheet can choose.
  claim if every option in question.options..max_options { counts.chose[option] == 0 } {
    result.chose.values().sum() + result.blanks == result.candidates
  }

  var chose = Map<Text, Int>()
  for option in 0..question.options {
    invariant chose.size == option and chose.values().sum() == counts.chose[..option].sum()
    invariant every letter, _ in chose { letter.size == 1 and letter[0] < option + 'A' }

    chose[mapping.letter_of(Option(option))] = counts.chose[option]
  }

  BandView { band: at + 1, candidates: counts.candidates(), chose, blanks: counts.blanks }
}

data FindingView is Json {
  question: format.Flat<QuestionView>,
  received: Int,
  flagged: Bool,
  preferred_to_key: List<Text>,
  bands: List<BandView>,
}

fn FindingView.new(exam: Exam, at: Size, finding: Finding) -> FindingView {
  require at < exam.questions.size
  claim result.received == finding.received and result.flagged == finding.is_flagged()
  claim result.bands.size == finding.bands.size
  claim every band, shown in result.bands {
    shown == BandView(band, finding.bands[band], exam.questions[at])
  }

  FindingView {
    question: format.Flat(QuestionView(exam, at)),
    received: finding.received,
    flagged: finding.is_flagged(),
    preferred_to_key: finding.preferred_to_key.map(mapping.letter_of),
    bands: List.filled_by(
      finding.bands.size,
      band => BandView(band, finding.bands[band], exam.questions[at]),
    ),
  }
}

data Filter is http.Query { flagged: Bool? = none, booklet: Text? = none }
data Analysis is Json { candidates: Int, questions: List<FindingView> }

fn analyze(examiner: Examiner, edit tx: Tx, id: Int, filter: Filter) -> Analysis {
  exam = exams.load(edit tx, id)
  var reader = match filter.booklet {
    some(code) => cohort.Reader.of_booklet(code, booklets.find(edit tx, exam, code))
    none => cohort.Reader(edit tx, exam)
  }

  var tallied = Survey(exam.questions), candidates = 0
  while reader.next_batch(edit tx, access.all_sheets(examiner, id)) is some(batch) {
    for candidate in batch { tallied.add(candidate.responses) }
    candidates += batch.size
  }

  var questions = List<FindingView>()
  for at in 0..exam.questions.size {
    finding = tallied.finding(at, exam.heading.bands)
    if filter.flagged is some(wanted) and finding.is_flagged() != wanted { continue }
    questions.push(FindingView(exam, at, finding))
  }

  Analysis { candidates, questions }
}

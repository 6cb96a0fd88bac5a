// Shows examiners who chose each option, by ability band, and which questions look faulty.
import format
import json { Json }
import server/db { Tx }
import server/http
import server/verbs { Verbs }
import ./access { Examiner }
import ./bands { Counts }
import ./cohort
import ./exams { QuestionView }
import ./mapping
import ./marking { Option, Question }
import ./survey { Finding, Survey }

pub fn add_routes(edit router: http.Router<Text>) {
  router.with(cohort.route_limits, group => group.query("GET /exams/:id/analysis", analyze))
}

// Band 1 is the ablest.
data BandView is Json { band: Int, candidates: Int, chose: Map<Text, Int>, blanks: Int }

fn BandView.new(at: Size, counts: Counts, question: Question) -> BandView {
  var chose = Map<Text, Int>()
  for option in 0..question.options {
    chose[mapping.letter_of(Option(option))] = counts.chose[option]
  }

  BandView { band: at + 1, candidates: counts.candidates(), chose, blanks: counts.blanks }
}

data FindingView is Json {
  question: format.Flat<QuestionView>,
  received: Int,
  flagged: Bool,
  preferred_to_key: List<Text>,
  bands: List<BandView>,
}

fn FindingView.new(at: Size, question: Question, finding: Finding) -> FindingView {
  FindingView {
    question: format.Flat(QuestionView(at, question)),
    received: finding.received,
    flagged: finding.is_flagged(),
    preferred_to_key: finding.preferred_to_key.map(mapping.letter_of),
    bands: List.filled_by(
      finding.bands.size,
      band => BandView(band, finding.bands[band], question),
    ),
  }
}

data Filter is http.Query { flagged: Bool? = none }
data Analysis is Json { candidates: Int, questions: List<FindingView> }

fn analyze(examiner: Examiner, edit tx: Tx, id: Int, filter: Filter) -> Analysis {
  exam = exams.load(edit tx, id)
  var reader = cohort.Reader(edit tx, exam), tallied = Survey(exam.questions), candidates = 0
  while reader.next_batch(edit tx, access.all_sheets(examiner, id)) is some(batch) {
    for candidate in batch { tallied.add(candidate.responses) }
    candidates += batch.size
  }

  var questions = List<FindingView>()
  for at, question in exam.questions {
    finding = tallied.finding(at, exam.heading.bands)
    if filter.flagged is some(wanted) and finding.is_flagged() != wanted { continue }
    questions.push(FindingView(at, question, finding))
  }

  Analysis { candidates, questions }
}

// Turns a candidate's responses into a grade.
import json { Json }
import sql { Row }
import ./marking { Question, Response, Score, max_questions }

pub const max_grades = 20
pub const max_name_chars = 20

pub type Percent = Decimal(2) where 0 <= it <= 100
pub type GradeName = Text where 1 <= it.char_count() <= max_name_chars

// A grade, and the least share of the marks that earns it.
pub data Boundary is Json, Row { grade: GradeName, min_percent: Percent }

fn is_descending(boundaries: [Boundary]) -> Bool {
  every at in 1..boundaries.size { boundaries[at - 1].min_percent > boundaries[at].min_percent }
}

fn has_distinct_names(boundaries: [Boundary]) -> Bool {
  boundaries.all(one => boundaries.count(other => other.grade == one.grade) == 1)
}

// An exam's grades, best first. A grade is known by its index, so a lower one is better.
pub type Scale = List<Boundary>
  where 2 <= it.size <= max_grades, "must have 2 to 20 grades",
    is_descending(it), "must go from the highest min_percent to the lowest",
    it[it.size - 1].min_percent == 0, "must end with a grade whose min_percent is 0",
    has_distinct_names(it), "can't name a grade twice"

// So a grade's name, which is what's stored and shown, says as much as its index.
pub proof fn names_differ(scale: Scale) { claim scale.all_distinct(boundary => boundary.grade) }

pub spec fn reaches(score: Score, boundary: Boundary) -> Bool {
  score.correct * 10_000 >= boundary.min_percent.units * score.out_of
}

// Returns the best grade that the score reaches. Nothing is rounded.
pub fn grade(scale: Scale, score: Score) -> Size {
  claim never panics
  claim result < scale.size and reaches(score, scale[result])
  claim every better in 0..result { not reaches(score, scale[better]) }

  // It doesn't stop at the first that's reached, or an upload's time would tell its grades.
  var best: Size = scale.size - 1
  for at, boundary in reverse scale {
    if score.correct * 10_000 >= boundary.min_percent.units * score.out_of { best = at }
  }

  best
}

// `grade` is an index into the scale.
pub data Assessment { score: Score, grade: Size }

// Uploads, trials and lookups all go by this, so they can't disagree about a sheet.
pub fn assess(scale: Scale, questions: [Question], responses: [Response]) -> Assessment {
  require responses.size == questions.size <= max_questions
  claim result.score == marking.score(questions, responses)
  claim result.grade == grade(scale, result.score)

  score = marking.score(questions, responses)
  Assessment { score, grade: grade(scale, score) }
}

// Nobody is beaten by a smaller share of the marks, whichever booklets the two sat. Full marks earn
// the best grade, and no marks the worst.
pub proof fn grades_are_earned(scale: Scale, score: Score, other: Score) {
  require score.out_of > 0, other.out_of > 0
  claim if score.correct * other.out_of >= other.correct * score.out_of {
    grade(scale, score) <= grade(scale, other)
  }

  claim if score.correct == score.out_of { grade(scale, score) == 0 }
  claim if score.correct == 0 { grade(scale, score) == scale.size - 1 }
}

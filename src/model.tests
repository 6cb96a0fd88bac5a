// A plain model of one exam, written from SPEC.md and NOTES.md. It calls none of the server's code,
// and stores no grade: each is worked out again from what the candidate meant to choose.
import json

pub type Center = north | south
pub type Name = ann | bo | cy | di | ed
pub type BookletCode = x | y | z | w
pub type At = Int where 0 <= it < 4

// A choice is named by how far it comes after the key as it was set, so that many are right.
pub type Pick = key | next | next_but_one | next_but_two | blank

// An option, by the same count.
pub type Offset = Int where 0 <= it < 4

// A second answer is named by how far it comes after the key in force.
pub type Fate = stands | withdrawn | accepts_next | accepts_next_but_one

// `picks` is in the exam's order, and has a pick even for a question that the booklet leaves out.
pub data Sheet { name: Name, booklet: BookletCode, picks: [Pick; 4] }
pub data Sent { center: Center, sheet: Sheet }

// A question's number, and its options in the order that they're printed.
pub type Layout = List<(Int, Text)>

pub const grade_names: List<Text> = ["merit", "pass", "fail"]

// It has four questions of four options, and two bands.
pub data Exam {
  id: Int,
  keys_as_set: Text,
  merit_percent: Int,
  pass_percent: Int,
  booklets: Map<BookletCode, Layout> = Map(),
  booklets_as_set: Map<BookletCode, Layout> = Map(),
  keys: [Offset; 4] = [0; 4],
  fates: [Fate; 4] = [:stands; 4],
  sheets: Map<Name, Sent> = Map(),
  is_issued: Bool = false,
}

pub fn Exam.option(self, at: Int, offset: Int) -> Text {
  "{Char(u8('A' + (@keys_as_set[at] - 'A' + offset) % 4))}"
}

pub fn Exam.letter(self, at: Int, pick: Pick) -> Text {
  if pick == :blank { "-" } else { @option(at, Int(pick)) }
}

pub fn Exam.key(self, at: Int) -> Text { @option(at, @keys[at]) }

pub fn Exam.second_answer(self, at: Int) -> Text? {
  match @fates[at] {
    :accepts_next => @option(at, @keys[at] + 1)
    :accepts_next_but_one => @option(at, @keys[at] + 2)
    :stands | :withdrawn => none
  }
}

// Returns what the candidate marks on the paper, to choose their picks.
pub fn Exam.marks(self, sheet: Sheet) -> Text {
  layout = @booklets.get(sheet.booklet) else return "A"
  marks = layout.map(((number, options)) => {
    place = options.find(@letter(number - 1, sheet.picks[number - 1])[0]) else return "-"
    "{Char(u8('A' + place))}"
  })

  marks.join("")
}

fn Exam.received(self, sheet: Sheet, at: Int) -> Bool {
  @booklets[sheet.booklet].any(((number, _)) => number == at + 1)
}

fn Exam.is_right(self, at: Int, letter: Text) -> Bool {
  letter == @key(at) or some(letter) == @second_answer(at)
}

// Returns the marks, and what they're out of.
fn Exam.score(self, sheet: Sheet, left_out: Int? = none) -> (Int, Int) {
  var right = 0, asked = 0
  for at, fate in @fates {
    if some(at) == left_out or fate == :withdrawn or not @received(sheet, at) { continue }
    asked += 1
    if @is_right(at, @letter(at, sheet.picks[at])) { right += 1 }
  }

  (right, asked)
}

fn Exam.rank(self, sheet: Sheet) -> Int {
  (right, asked) = @score(sheet)
  [@merit_percent, @pass_percent].count(percent => right * 100 < percent * asked)
}

pub fn Exam.has_nothing_to_grade(self) -> Bool {
  @booklets.any((_, layout) => layout.all(((number, _)) => @fates[number - 1] == :withdrawn))
}

// Returns the exam as if only this booklet's sheets had been sent.
pub fn Exam.only(self, code: BookletCode) -> Exam {
  var alone = copy self
  alone.sheets.retain((_, sent) => sent.sheet.booklet == code)
  alone
}

// Returns the exam as if the booklet had been entered this way from the start, and the same marks
// had been sent. Returns none if they couldn't have been.
pub fn Exam.entered_as(self, code: BookletCode, layout: Layout) -> Exam? {
  var entered = copy self
  entered.booklets[code] = layout
  for name, sent in @only(code).sheets {
    marks = @marks(sent.sheet)
    if marks.size != layout.size { return none }
    for place, (number, options) in layout {
      meant = if marks[place] == '-' { marks[place] } else { options[marks[place] - 'A'] }
      entered.sheets[name].sheet.picks[number - 1] =
        try Pick.all.first_where(pick => @letter(number - 1, pick)[0] == meant)
    }
  }

  entered
}

// ## What the server should show

// Each is like "ANN north X AB-D pass".
pub fn Exam.rows(self) -> List<Text> {
  rows = @sheets.map((name, sent) => {
    code = sent.sheet.booklet.name.upper_ascii()
    grade = grade_names[@rank(sent.sheet)]
    "{name.name.upper_ascii()} {sent.center.name} {code} {@marks(sent.sheet)} {grade}"
  })

  rows.sorted()
}

// Returns a lookup's `marking`.
pub fn Exam.marking(self, sheet: Sheet) -> Text {
  var entries = List<Text>()
  for place, (number, _) in @booklets[sheet.booklet] {
    chose = @letter(number - 1, sheet.picks[number - 1])
    outcome = if @fates[number - 1] == :withdrawn {
      "withdrawn"
    } else if chose == "-" {
      "blank"
    } else if @is_right(number - 1, chose) {
      "right"
    } else {
      "wrong"
    }

    entry = json.object().put("position", place + 1).put("question", number)
    entries.push(entry.text("chose", chose).text("result", outcome).finish())
  }

  (right, asked) = @score(sheet)
  "\{\"mark\":{right},\"out_of\":{asked},\"grade\":\"{grade_names[@rank(sheet)]}\","
    + "\"questions\":[{entries.join(",")}]}"
}

// Returns the reply to a preview, a ruling or a correction that turns this exam into `ruled`.
pub fn Exam.outcome(self, ruled: Exam) -> Text {
  shifts = @sheets.map((name, sent) => (@rank(sent.sheet), ruled.rank(ruled.sheets[name].sheet)))
  var moves = List<Text>()
  for from, before in grade_names {
    for to, after in grade_names {
      count = shifts.count(shift => shift == (from, to))
      if from == to or count == 0 { continue }
      moves.push(
        json.object().put("from", before).put("to", after).put("candidates", count).finish()
      )
    }
  }

  (up, down) = (shifts.count(((from, to)) => to < from), shifts.count(((from, to)) => to > from))
  "\{\"candidates\":{shifts.size},\"moved\":{up + down},\"up\":{up},\"down\":{down},"
    + "\"moves\":[{moves.join(",")}]}"
}

// Returns the picks of the question's top band, and of its bottom one.
pub fn Exam.bands(self, at: Int) -> [List<Pick>; 2] {
  sitters = @sheets.map((_, sent) => sent.sheet).filter(sheet => @received(sheet, at))
  var bands: [List<Pick>; 2] = [[], []]
  for sheet in sitters {
    (right, asked) = @score(sheet, left_out: at)
    abler = sitters.count(other => {
      (other_right, other_asked) = @score(other, left_out: at)
      other_right * max(asked, 1) > right * max(other_asked, 1)
    })

    bands[abler * 2 / sitters.size].push(sheet.picks[at])
  }

  bands
}

pub fn Exam.preferred_to_key(self, at: Int) -> List<Text> {
  top = @bands(at)[0].map(pick => @letter(at, pick))
  options: List<Text> = ["A", "B", "C", "D"]
  accepted = options.filter(option => @is_right(at, option))
  options.filter(wrong => {
    accepted.all(right => top.count(chose => chose == wrong) > top.count(chose => chose == right))
  })
}

pub fn Exam.is_flagged(self, at: Int) -> Bool { not @preferred_to_key(at).is_empty() }

// Returns the booklet's entry in `booklet-flags`.
pub fn Exam.booklet_flags(self, code: BookletCode) -> Text {
  alone = @only(code)
  var flags = List<Text>()
  for place, (number, _) in @booklets[code] {
    if not alone.is_flagged(number - 1) { continue }
    flag = json.object().put("position", place + 1).put("question", number)
    flags.push(flag.put("preferred_to_key", alone.preferred_to_key(number - 1)).finish())
  }

  "\{\"code\":\"{code.name.upper_ascii()}\",\"candidates\":{alone.sheets.size},"
    + "\"flagged\":[{flags.join(",")}]}"
}

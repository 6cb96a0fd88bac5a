// Takes two exams through drawn histories, and compares the server with the model after each step.
import keys
import server/scenarios { Reply, TestClient, kill, start }
import server/test_db
import ./model { At, Center, Exam, Fate, Layout, Name, Offset, Pick, Sent, Sheet, BookletCode }
import ./scenes {
  board, expect_bad_field, expect_refusal, expect_stale, layout_json, preview_ruling, send_booklet,
  send_layout, send_ruling, send_sheets, signed_in, unmarkable_candidate, with_server,
  write_directly,
}

with scenarios
with Keys, keys.KeyChecks = scenes.fake_keys()

// ## Each of these sends a request, checks its reply and updates the model

fn set_exam(exam: Exam) {
  questions = exam.keys_as_set.char_list().map(key => "\{\"options\":4,\"key\":\"{key}\"}")
  reply = board().post(
    "/exams",
    """
      \{"title":"Exam","bands":2,"questions":[{questions.join(",")}],"grades":[
       \{"grade":"merit","min_percent":{exam.merit_percent}},
       \{"grade":"pass","min_percent":{exam.pass_percent}},\{"grade":"fail","min_percent":0}]}
      """,
  )
  expect reply.int_at("id") == exam.id
}

fn add_booklet(edit exam: Exam, code: BookletCode, layout: Layout) {
  reply = send_booklet(code.name.upper_ascii(), layout, exam_id: exam.id)
  var added = copy exam
  added.booklets[code] = layout
  added.booklets_as_set[code] = layout

  if exam.is_issued { return expect_refusal(reply, "issued") }
  if added.has_nothing_to_grade() { return expect_refusal(reply, "nothing_to_grade") }
  if exam.booklets.has(code) { return expect_refusal(reply, "code_taken") }
  expect reply.status() == 201
  exam = added
}

fn upload(edit exam: Exam, clients: [TestClient], center: Center, sheets: [Sheet]) {
  lines =
    sheets.map(sheet => "{sheet.name.name} {sheet.booklet.name} {exam.marks(sheet)}".upper_ascii())
  reply = send_sheets(clients[Int(center)], lines.map(line => line[..]), exam_id: exam.id)
  earlier = sheets.filter_map(sheet => exam.sheets.get(sheet.name).map(sent => sent.center))

  if exam.is_issued { return expect_refusal(reply, "issued") }
  if Set.of(sheets.map(sheet => sheet.name)).size < sheets.size
      or sheets.any(sheet => not exam.booklets.has(sheet.booklet)) {
    expect reply.status() == 400
    return
  }

  if earlier.any(sender => sender != center) { return expect_refusal(reply, "candidate_taken") }
  expect reply.body == "\{\"added\":{sheets.size - earlier.size},\"replaced\":{earlier.size}}"
  for sheet in sheets { exam.sheets[sheet.name] = Sent { center, sheet } }
}

// With no center, it's the board that asks.
fn remove(edit exam: Exam, clients: [TestClient], center: Center?, name: Name) {
  client = if center is some(asker) { copy clients[Int(asker)] } else { board() }
  reply = client.delete("/exams/{exam.id}/sheets/{name.name.upper_ascii()}")

  if exam.is_issued { return expect_refusal(reply, "issued") }
  may_remove =
    exam.sheets.get(name) is some(sent) and (center is none or center == some(sent.center))
  expect reply.status() == if may_remove { 204 } else { 404 }
  if may_remove { _ = exam.sheets.swap_remove(name) }
}

table action_for(fate: Fate) -> Str {
  :stands                                => "restore"
  :withdrawn                             => "withdraw"
  :accepts_next or :accepts_next_but_one => "accept"
}

fn change_fate(edit exam: Exam, at: At, fate: Fate, is_preview: Bool) {
  var ruled = copy exam
  ruled.fates[at] = fate
  (action, option) = (action_for(fate), ruled.second_answer(at))
  reply = if is_preview {
    preview_ruling(at + 1, action, option, exam_id: exam.id)
  } else {
    send_ruling(at + 1, action, option, exam_id: exam.id)
  }

  if exam.is_issued and not is_preview { return expect_refusal(reply, "issued") }
  if ruled.has_nothing_to_grade() { return expect_refusal(reply, "nothing_to_grade") }
  expect reply.body == exam.outcome(ruled)
  if not is_preview { exam = ruled }
}

fn rekey(edit exam: Exam, at: At, key: Offset, is_preview: Bool) {
  var ruled = copy exam
  ruled.keys[at] = key
  ruled.fates[at] = :stands

  reply = if is_preview {
    preview_ruling(at + 1, "rekey", ruled.key(at), exam_id: exam.id)
  } else {
    send_ruling(at + 1, "rekey", ruled.key(at), exam_id: exam.id)
  }

  if exam.is_issued and not is_preview { return expect_refusal(reply, "issued") }
  if key == exam.keys[at] { return expect_bad_field(reply, "option") }
  expect reply.body == exam.outcome(ruled)
  if not is_preview { exam = ruled }
}

// A layout, which has as many questions as the one in force unless it's resized.
data Printing { first: At, is_reversed: Bool, shuffles: [Offset; 4], is_resized: Bool }

fn Printing.layout(self, exam: Exam, code: BookletCode) -> Layout {
  size = exam.booklets.get(code)?.size else 1
  List.filled_by(if @is_resized { size % 4 + 1 } else { size }, place => {
    at = (@first + if @is_reversed { 4 - place } else { place }) % 4
    (at + 1, "{["ABCD", "BCDA", "CABD", "DCBA"][@shuffles[place]]}")
  })
}

fn correct(edit exam: Exam, code: BookletCode, layout: Layout, is_preview: Bool) {
  route = if is_preview { "preview" } else { "correction" }
  reply = send_layout(route, code.name.upper_ascii(), layout, exam_id: exam.id)

  if exam.is_issued and not is_preview { return expect_refusal(reply, "issued") }
  if not exam.booklets.has(code) {
    expect reply.status() == 404
    return
  }

  if layout.all(((number, _)) => exam.fates[number - 1] == :withdrawn) {
    return expect_refusal(reply, "nothing_to_grade")
  }

  corrected = exam.entered_as(code, layout) else {
    named = unmarkable_candidate(reply)
    expect exam.only(code).sheets.any((name, _) => name.name.upper_ascii() == named)
    return
  }

  expect reply.body == exam.only(code).outcome(corrected.only(code))
  if not is_preview { exam = corrected }
}

fn issue(edit exam: Exam) {
  expect board().post("/exams/{exam.id}/issue", "").status() == 200
  exam.is_issued = true
}

// ## Comparing

fn stored_rows() -> List<Text> {
  rows = test_db.rows("""
    select concat_ws(' ', exam_id, candidate, name, booklet, answers, grade)
    from sheet join account on account.id = center_id order by exam_id, candidate
    """)
  rows.filter_map(columns => copy columns[0])
}

fn expected_rows(exam: Exam) -> List<Text> { exam.rows().map(row => "{exam.id} {row}") }

fn expect_stored(exams: [Exam]) { expect stored_rows() == exams.flat_map(expected_rows) }

fn expect_analysis(exam: Exam, shown: Reply) {
  expect shown.int_at("candidates") == exam.sheets.size
  for at in 0..4 {
    expect shown.text_at("questions.{at}.key") == exam.key(at)
    expect shown.text_at("questions.{at}.key_as_set") == exam.option(at, 0)

    bands = exam.bands(at)
    expect shown.int_at("questions.{at}.received") == bands[0].size + bands[1].size
    expect shown.json_at("questions.{at}.flagged") == "{exam.is_flagged(at)}"
    for band, picks in bands {
      expect shown.int_at("questions.{at}.bands.{band}.candidates") == picks.size
      for letter in ["A", "B", "C", "D", "-"] {
        column = if letter == "-" { "blanks" } else { "chose.{letter}" }
        expect shown.int_at("questions.{at}.bands.{band}.{column}")
          == picks.count(pick => exam.letter(at, pick) == letter)
      }
    }
  }
}

fn over_all_bands(analysis: Reply, at: Int, column: Str) -> Int {
  [0, 1].sum(band => analysis.int_at("questions.{at}.bands.{band}.{column}"))
}

fn expect_reports(exam: Exam) {
  path = "/exams/{exam.id}"
  (whole, listed) = (board().get("{path}/analysis"), board().get("{path}/booklets"))
  expect_analysis(exam, whole)

  codes = exam.booklets.keys().sorted_by(code => code.name)
  parts = codes.map(code => board().get("{path}/analysis?booklet={code.name.upper_ascii()}"))
  for at, code in codes {
    expect_analysis(exam.only(code), parts[at])
    expect listed.json_at("items.{at}.questions") == layout_json(exam.booklets[code])
    expect listed.json_at("items.{at}.questions_as_set") == layout_json(exam.booklets_as_set[code])
  }

  expect board().get("{path}/booklet-flags").json_at("items")
    == "[{codes.map(code => exam.booklet_flags(code)).join(",")}]"

  for at in 0..4 {
    for column in ["chose.A", "chose.B", "chose.C", "chose.D", "blanks"] {
      expect parts.sum(part => over_all_bands(part, at, column))
        == over_all_bands(whole, at, column)
    }
  }
}

fn expect_lookup(exam: Exam, clients: [TestClient], name: Name) {
  path = "/exams/{exam.id}/sheets/{name.name.upper_ascii()}"
  for center in Center.all {
    is_own = exam.sheets.get(name)?.center == some(center)
    expect clients[Int(center)].get(path).status() == if is_own { 200 } else { 404 }
  }

  shown = board().get("{path}?marked=true")
  if exam.sheets.get(name) is some(sent) {
    expect shown.text_at("answers") == exam.marks(sent.sheet)
    expect shown.json_at("marking") == exam.marking(sent.sheet)
  } else {
    expect shown.status() == 404
  }
}

// ## Histories

// The exams share their candidates' and booklets' names and nothing else, so a row that's taken
// from the wrong one shows. Each starts with three sheets, which gives a ruling grades to move.
fn set_exams(clients: [TestClient]) -> [Exam; 2] {
  var exams = [
    Exam { id: 1, keys_as_set: "ABCD", merit_percent: 75, pass_percent: 50 },
    Exam { id: 2, keys_as_set: "CCAB", merit_percent: 67, pass_percent: 33 },
  ]
  layouts: [Layout; 3] = [
    [(1, "ABCD"), (2, "DCBA"), (3, "ACBD"), (4, "BADC")],
    [(3, "BCDA"), (1, "BCDA"), (4, "DABC"), (2, "CABD")],
    [(2, "CDAB"), (1, "DABC")],
  ]

  for edit exam in exams {
    set_exam(exam)
    for at, layout in layouts {
      add_booklet(edit exam, BookletCode.all[(at + exam.id) % 3], layout)
    }

    upload(edit exam, clients, :north, [
      Sheet { name: :ann, booklet: :x, picks: [:key, :next, :key, :next] },
      Sheet { name: :bo, booklet: :y, picks: [:next, :key, :key, :key] },
    ])
    upload(edit exam, clients, :south, [
      Sheet { name: :cy, booklet: :z, picks: [:key, :next_but_one, :next, :blank] },
    ])
  }

  exams
}

type Action =
  | rule(At, Fate)
  | rekey(At, Offset)
  | upload(Center, Sheet)
  | upload_two(Center, Sheet, Sheet)
  | replace(Sheet)  // by whichever center sent the candidate's last sheet
  | remove(Center?, Name)
  | preview(At, Fate)
  | preview_rekey(At, Offset)
  | add_booklet_of(At)
  | correct(BookletCode, Printing)
  | preview_correction(BookletCode, Printing)
  | undo_correction(BookletCode)
  | crash

const history_size = 24

data Step { is_on_second_exam: Bool, action: Action }
type StepCount = Int where 0 <= it <= history_size / 2

// The first exam is issued late, since nothing can happen to it afterward.
test "stored grades follow from the sheets, layouts, keys and rulings, whatever came before" (
  steps: [Step; history_size],
  steps_after_issue: StepCount,
) {
  set_time_limit(5m)
  with_server(() => {
    clients = Center.all.map(center => signed_in(center.name, :center))
    var exams = set_exams(clients)
    for at, step in steps {
      if at == history_size - steps_after_issue { issue(edit exams[0]) }
      edit exam = exams[Int(step.is_on_second_exam)]
      match step.action {
        :rule(question, fate) => change_fate(edit exam, question, fate, is_preview: false)
        :preview(question, fate) => change_fate(edit exam, question, fate, is_preview: true)
        :rekey(question, key) => rekey(edit exam, question, key, is_preview: false)
        :preview_rekey(question, key) => rekey(edit exam, question, key, is_preview: true)
        :upload(center, sheet) => upload(edit exam, clients, center, [sheet])
        :upload_two(center, first, second) => upload(edit exam, clients, center, [first, second])
        :replace(sheet) => {
          center = exam.sheets.get(sheet.name)?.center else :north
          upload(edit exam, clients, center, [sheet])
        }
        :remove(center, name) => remove(edit exam, clients, center, name)
        :add_booklet_of(question) => add_booklet(edit exam, :w, [(question + 1, "DACB")])
        :correct(code, printing) =>
          correct(edit exam, code, printing.layout(exam, code), is_preview: false)
        :preview_correction(code, printing) =>
          correct(edit exam, code, printing.layout(exam, code), is_preview: true)
        :undo_correction(code) => if exam.booklets_as_set.get(code) is some(first) {
          correct(edit exam, code, first, is_preview: false)
        }
        :crash => {
          kill()
          start([])
        }
      }

      expect_lookup(exam, clients, Name.all[at % Name.all.size])
      expect_stored(exams)
    }

    for exam in exams { expect_reports(exam) }
  })
}

// ## Another program's writes

type Rank = Int where 0 <= it < 3
type PassPercent = Int where 1 <= it <= 66

// Each changes a stored grade, or something that it follows from, and regrades nobody.
type Meddling =
  | grade(Name, Rank)
  | sheet(Sheet)
  | question(At, Offset, Fate)
  | withdraw_all_on(BookletCode)
  | pass_percent(PassPercent)
  | layout(BookletCode, Printing)

fn meddle(edit exam: Exam, meddling: Meddling) {
  match meddling {
    :grade(name, rank) => write_directly("""
      update sheet set grade = {model.grade_names[rank]}
      where exam_id = {exam.id} and candidate = upper({name.name})
      """)
    :sheet(sheet) => {
      if not exam.booklets.has(sheet.booklet) { return }
      exam.sheets[sheet.name] = Sent {
        center: exam.sheets.get(sheet.name)?.center else :north,
        sheet,
      }

      write_directly("""
        insert into sheet values (
          {exam.id}, upper({sheet.name.name}), 2, upper({sheet.booklet.name}), {exam.marks(sheet)}, 'pass')
        on conflict (exam_id, candidate)
        do update set booklet = excluded.booklet, answers = excluded.answers
        """)
    }
    :question(at, key, fate) => {
      exam.keys[at] = key
      exam.fates[at] = fate
      write_directly("""
        update question set corrected_key = nullif(ascii({exam.key(at)}) - ascii('A'), key),
          second_key = ascii({exam.second_answer(at)}) - ascii('A'), is_withdrawn = {fate == :withdrawn}
        where exam_id = {exam.id} and number = {at + 1}
        """)
    }
    :withdraw_all_on(code) => {
      layout = copy (exam.booklets.get(code) else return)
      for at in 0..4 {
        if layout.any(((number, _)) => number == at + 1) {
          meddle(edit exam, :question(at, exam.keys[at], :withdrawn))
        }
      }
    }
    :layout(code, printing) => {
      if not exam.booklets.has(code) { return }
      layout = printing.layout(exam, code)
      exam = exam.entered_as(code, layout) else return
      write_directly("""
        update booklet set corrected_questions = {layout_json(layout)}::text::jsonb
        where exam_id = {exam.id} and code = upper({code.name})
        """)
    }
    :pass_percent(percent) => {
      exam.pass_percent = percent
      write_directly(
        """
          with gone as (delete from boundary where exam_id = {exam.id} and grade = 'pass' returning *)
          insert into boundary select exam_id, grade, {percent} from gone
          """,
        :read_committed,
      )
    }
  }
}

test "grades are issued just when each is right, whatever another program has written" (
  meddlings: [[Meddling; 3]; 2],
  mended_at: At,
) {
  set_time_limit(5m)
  with_server(() => {
    clients = Center.all.map(center => signed_in(center.name, :center))
    var exams = set_exams(clients)
    for at, drawn in meddlings {
      for meddling in drawn { meddle(edit exams[at], meddling) }
    }

    for edit exam in exams {
      for name, _ in exam.sheets { expect_lookup(exam, clients, name) }
      if exam.has_nothing_to_grade() {
        rows = test_db.read_rows()
        expect_refusal(board().post("/exams/{exam.id}/issue", ""), "nothing_to_grade")
        expect test_db.read_rows() == rows
        for at in 0..4 { meddle(edit exam, :question(at, exam.keys[at], :stands)) }
      }

      (stored, before) = (stored_rows(), test_db.read_rows())
      stale = expected_rows(exam).count(row => not stored.has(row))
      if stale > 0 {
        expect_stale(stale, exam.id)
        expect test_db.read_rows() == before

        // As README.md says, this makes a question's ruling again.
        (action, option) = (action_for(exam.fates[mended_at]), exam.second_answer(mended_at))
        mended = send_ruling(mended_at + 1, action, option, exam_id: exam.id)
        expect mended.int_at("moved") == stale
      }

      issue(edit exam)
    }

    expect_stored(exams)
  })
}

// Helpers for the tests that run the real server, beside an empty database.
import json
import keys { FakeKeys }
import settings
import sql
import server/db { Schema }
import server/scenarios { Reply, TestClient, as_user }
import server/test_db
import ./access { Role }
import ./database
import ./main
import ./model { Layout }

const admin_token: Str = "the admin's token for tests"

// The test database accepts any client, so its password is empty.
pub fn fake_keys() -> FakeKeys {
  FakeKeys.with_keys([("DATABASE_URL", "".bytes), ("ADMIN_TOKEN", admin_token.bytes)])
}

pub fn with_server(scene: fn()) { test_db.run(main.main, database.Migrations.steps, scene) }

pub fn with_token(name: Str, token: Str) -> TestClient {
  as_user(name).with_header("authorization", "Bearer {token}")
}

pub fn board() -> TestClient { with_token("admin", admin_token) }

pub fn signed_in(name: Str, role: Role) -> TestClient {
  body = json.object().text("name", name).text("role", role.name).finish()
  id = board().post("/accounts", body).int_at("id")
  with_token(name, board().post("/accounts/{id}/token", "").text_at("token"))
}

// Four questions, whose keys are A, B, C and D.
pub const chemistry: Str = """
  \{"title":"Chemistry","bands":2,
   "questions":[\{"options":4,"key":"A"},\{"options":4,"key":"B"},\{"options":4,"key":"C"},\{"options":4,"key":"D"}],
   "grades":[\{"grade":"merit","min_percent":75},\{"grade":"pass","min_percent":50},\{"grade":"fail","min_percent":0}]}
  """

pub fn layout_json(layout: Layout) -> Text {
  printed = layout.map(((question, options)) => {
    json.object().put("question", question).text("options", options).finish()
  })

  "[{printed.join(",")}]"
}

pub fn send_booklet(
  code: Str,
  layout: Layout,
  client: TestClient = board(),
  exam_id: Int = 1,
) -> Reply {
  body = "\{\"code\":{json.quote(code)},\"questions\":{layout_json(layout)}}"
  client.post("/exams/{exam_id}/booklets", body)
}

// Sends a layout to a booklet's route, which is "preview" or "correction".
pub fn send_layout(
  route: Str,
  code: Str,
  layout: Layout,
  client: TestClient = board(),
  exam_id: Int = 1,
) -> Reply {
  client.post("/exams/{exam_id}/booklets/{code}/{route}", "\{\"questions\":{layout_json(layout)}}")
}

// Sets `chemistry` as exam 1. A candidate with full marks answers ABCD on X, BDAC on Y and AB on Z.
pub fn set_chemistry() {
  expect board().post("/exams", chemistry).int_at("id") == 1
  set_booklets()
}

pub fn set_booklets() {
  expect send_booklet("X", [(1, "ABCD"), (2, "ABCD"), (3, "ABCD"), (4, "ABCD")]).status() == 201
  expect send_booklet("Y", [(3, "BCDA"), (1, "BCDA"), (4, "DABC"), (2, "CABD")]).status() == 201
  expect send_booklet("Z", [(1, "ABCD"), (2, "ABCD")]).status() == 201
}

// Each sheet is written as its candidate, booklet and answers, as in "ANN X AB-D".
pub fn send_sheets(center: TestClient, sheets: [Str], exam_id: Int = 1) -> Reply {
  objects = sheets.map(sheet => {
    [candidate, booklet, answers] = sheet.words().list() else panic("a sheet has three words")
    json.object()
      .text("candidate", candidate)
      .text("booklet", booklet)
      .text("answers", answers)
      .finish()
  })

  center.post("/exams/{exam_id}/sheets", "\{\"sheets\":[{objects.join(",")}]}")
}

pub fn send_ruling(
  number: Int,
  action: Str,
  option: Str? = none,
  client: TestClient = board(),
  exam_id: Int = 1,
) -> Reply {
  var body = json.object().text("action", action)
  if option is some(letter) { body = body.text("option", letter) }
  client.post("/exams/{exam_id}/questions/{number}/ruling", body.finish())
}

pub fn preview_ruling(
  number: Int,
  action: Str,
  option: Str? = none,
  client: TestClient = board(),
  exam_id: Int = 1,
) -> Reply {
  query = if option is some(letter) { "&option={letter}" } else { "" }
  client.get("/exams/{exam_id}/questions/{number}/preview?action={action}{query}")
}

pub fn up_and_down(outcome: Reply) -> (Int, Int) { (outcome.int_at("up"), outcome.int_at("down")) }

// Returns every candidate's grade from the database, as in "ANN merit, BO fail".
pub fn stored_grades() -> Text {
  rows = test_db.rows("select candidate || ' ' || grade from sheet order by candidate")
  rows.map(columns => columns[0] else panic("neither column is null")).join(", ")
}

// Sets `chemistry` and uploads six sheets, on which the ablest chose A for question 4. Returns
// their center. In the common order they are ABCA, ABCA, ABDA, AAAD, B--D, and AC on the short
// booklet.
pub fn sit_chemistry() -> TestClient {
  set_chemistry()
  north = signed_in("north", :center)
  sheets = ["ANN X ABCA", "BO Y BDBC", "CY Y CDBC", "DI X AAAD", "ED Y -AA-", "FAY Z AC"]
  expect send_sheets(north, sheets).status() == 200
  north
}

// What those six sheets earn before any ruling.
pub const grades_as_set: Str = "ANN merit, BO merit, CY pass, DI pass, ED fail, FAY pass"

// Three questions, whose keys are A, B and C.
pub const readme_exam: Str = """
  \{"title":"Physics","bands":2,
   "questions":[\{"options":3,"key":"A"},\{"options":3,"key":"B"},\{"options":3,"key":"C"}],
   "grades":[\{"grade":"pass","min_percent":70},\{"grade":"fail","min_percent":0}]}
  """

// Sets README.md's exam, or one like it, as exam 1. A candidate with full marks answers AAA on X.
pub fn set_readme_exam(exam: Str = readme_exam) {
  expect board().post("/exams", exam).int_at("id") == 1
  expect send_booklet("X", [(3, "CAB"), (1, "ABC"), (2, "BCA")]).status() == 201
}

// Sets that exam and uploads its sheets. Returns their center. In the common order they are ABA,
// ABA, ABC and -CC, so only CY passes.
pub fn sit_readme_exam(exam: Str = readme_exam) -> TestClient {
  set_readme_exam(exam)
  north = signed_in("north", :center)
  expect send_sheets(north, ["ANN X BAA", "BO X BAA", "CY X AAA", "DI X A-B"]).status() == 200
  north
}

// Adds booklet Y to that exam, with a slip: its question 1 was really printed as CAB. As it was
// entered, only CY and GUS pass.
pub fn sit_mistyped_booklet() -> TestClient {
  north = sit_readme_exam()
  expect send_booklet("Y", [(2, "ABC"), (1, "BCA"), (3, "ABC")]).status() == 201
  expect send_sheets(north, ["ED Y BBC", "FAY Y BBC", "GUS Y BCC", "HAL Y AAA"]).status() == 200
  north
}

// Returns the candidates who pass, as this client is shown them, as in "ANN BO".
pub fn passing(client: TestClient = board()) -> Text {
  shown = client.get("/exams/1/grades")
  var names = List<Text>()
  for at in 0..shown.int_at("items.size") {
    if shown.text_at("items.{at}.grade") == "pass" {
      names.push(shown.text_at("items.{at}.candidate"))
    }
  }

  names.join(" ")
}

// A boundary can only be removed at read committed.
pub type Level = serializable | read_committed

pub fn connect_directly(level: Level) -> db.Database {
  if level == :serializable { return test_db.of_scene() }
  url = settings.parse_postgres("postgres://app@127.0.0.1:5432/app?sslmode=disable")
    else panic("it's `test_db.url`")
  db.open(url, db.all_read_committed())
}

// Sends a statement straight to the database, as another program could.
pub fn write_directly(statement: sql.Statement, level: Level = :serializable) {
  with db.Pool = db.new_pool(), db.Db = connect_directly(level) { _ = db.execute(statement) }
}

pub fn expect_refusal(reply: Reply, code: Str) {
  expect reply.status() == 409 and reply.text_at("code") == code
}

pub fn expect_bad_field(reply: Reply, field: Str) {
  expect reply.status() == 400 and reply.text_at("field") == field
}

// Expects the issue to be refused for this many grades.
pub fn expect_stale(count: Int, exam_id: Int = 1) {
  refused = board().post("/exams/{exam_id}/issue", "")
  expect_refusal(refused, "stale_grades")
  expect refused.text_at("error").words().filter_map(word => word.to_int()) == [count]
}

// Expects a refusal for a sheet that doesn't fit its booklet, and returns the candidate it names.
pub fn unmarkable_candidate(refused: Reply) -> Text {
  expect_refusal(refused, "unmarkable_sheet")
  refused.text_at("error").trim_prefix("the sheet of ").cut_text(" has the wrong number").0
}

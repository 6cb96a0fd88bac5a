// Reads an exam's sheets a batch at a time, since a national cohort won't fit in memory.
import error
import json
import sql { Row }
import server/db { Tx }
import server/http
import ./access { Sheets }
import ./booklets
import ./exams { Exam }
import ./mapping { Booklet }
import ./marking { Response }

// For the routes that read a whole cohort.
pub const route_limits = http.Options { cpu: 2s, time_limit: 5m }

const batch_size = 2000

pub data Candidate { code: Text, stored_grade: Text, responses: List<Response> }

data StoredSheet is Row { candidate: Text, booklet: Text, answers: Text, grade: Text }

// Use one in a snapshot or under the exam's lock, so that the sheets don't change between batches.
pub type Reader {
  pub readonly versions: Map<Text, Booklet>,
  pub readonly only_booklet: Text? = none,
  last_candidate: Text? = none,
}

pub fn Reader.new(edit tx: Tx, exam: Exam) -> Reader {
  Reader { versions: booklets.load(edit tx, exam) }
}

// For the sheets of the booklet with this code, which it maps by this layout.
pub fn Reader.of_booklet(code: Str, booklet: Booklet) -> Reader {
  var versions = Map<Text, Booklet>()
  versions[code] = booklet
  Reader { versions, only_booklet: code }
}

// `sheets` are those of `only_booklet`, if there is one. Returns none once they've all been read.
pub fn Reader.next_batch(edit self, edit tx: Tx, sheets: sql.Rows<Sheets>) -> List<Candidate>? {
  unread = if @last_candidate is some(last) { sheets.where("candidate > {last}") } else { sheets }

  // If Postgres could see the limit, and expected no more sheets than that, it might sort all of
  // the unread ones for each batch.
  stored = tx.all<StoredSheet>("""
    select candidate, booklet, answers, grade from {unread}
    order by candidate limit (select {batch_size}::int)
    """)

  @last_candidate = (try stored.last()).candidate
  stored.map(sheet => {
    booklet = @versions.get(sheet.booklet) else panic("a foreign key keeps each sheet's booklet")
    responses = booklet.to_common_order(sheet.answers) catch _ { fail unmarkable(sheet.candidate) }

    Candidate { code: sheet.candidate, stored_grade: sheet.grade, responses }
  })
}

// ## A sheet that doesn't fit its booklet

// The name is kept apart from the error's message, since that may be logged.
pub fn unmarkable(candidate: Str) -> error.Error {
  error.with_sentence(
    error.conflict("a sheet doesn't fit its booklet", code: "unmarkable_sheet"),
    `the sheet of {candidate} has the wrong number of answers, or a letter that isn't printed`,
    [("candidate", candidate)],
  )
}

// Returns the reply to any failure. It's the library's, except that it names an unmarkable sheet.
pub fn error_reply(request: http.Request, failure: error.Error) -> http.Response {
  if failure.code == "unmarkable_sheet" and failure.sentence() is some((sentence, [(_, name)])) {
    message = sentence.replace(`{candidate}`, name)
    body = json.object().text("error", message).text("code", failure.code).finish()
    return http.json(failure.status, body)
  }

  http.json_errors(request, failure)
}

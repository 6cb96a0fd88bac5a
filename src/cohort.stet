// Reads an exam's sheets a batch at a time, since a national cohort won't fit in memory.
import sql { Row }
import server/db { Tx }
import server/http
import ./access { Sheets }
import ./booklets
import ./exams { Exam }
import ./failures
import ./mapping { Booklet }
import ./marking { Response }

// For the routes that read a whole cohort.
pub const route_limits = http.Options { cpu: 2s, time_limit: 5m }

const batch_size = 2000

pub data Candidate { code: Text, stored_grade: Text, responses: List<Response> }

data StoredSheet is Row { candidate: Text, booklet: Text, answers: Text, grade: Text }

// Use one in a snapshot or under the exam's lock, so that the sheets don't change between batches.
pub type Reader {
  pub readonly booklets: Map<Text, Booklet>,
  pub readonly only_booklet: Text? = none,
  last_candidate: Text? = none,
}

pub fn Reader.new(edit tx: Tx, exam: Exam) -> Reader {
  Reader { booklets: booklets.load(edit tx, exam) }
}

// For the sheets of the booklet with this code, which it maps by this layout.
pub fn Reader.of_booklet(code: Str, booklet: Booklet) -> Reader {
  var by_code = Map<Text, Booklet>()
  by_code[code] = booklet
  Reader { booklets: by_code, only_booklet: code }
}

// `sheets` are those of `only_booklet`, if there is one. Returns none once they've all been read.
pub fn Reader.next_batch(edit self, edit tx: Tx, sheets: sql.Rows<Sheets>) -> List<Candidate>? {
  unread = if @last_candidate is some(last) { sheets.where("candidate > {last}") } else { sheets }

  // If Postgres could see the limit, and expected no more sheets than that, it might sort all of
  // the unread ones for each batch.
  stored = tx.all<StoredSheet>("""
    select candidate, booklet, answers, grade from {unread}
    order by candidate limit (select {batch_size}::int)
    """)

  @last_candidate = (try stored.last()).candidate
  stored.map(sheet => {
    booklet = @booklets.get(sheet.booklet) else panic("a foreign key keeps each sheet's booklet")
    responses = booklet.to_common_order(sheet.answers) catch _ {
      fail failures.unmarkable_sheet(sheet.candidate)
    }

    Candidate { code: sheet.candidate, stored_grade: sheet.grade, responses }
  })
}

// The kinds of route that write or are slow. package.stet leaves no other way to add a write, so
// none can skip these steps. W is the handler's first parameter, and `..A` stands for those that
// are read from the request.
import error
import json { Json }
import serving
import type_parts
import server/db { Tx }
import server/http { Input, Reply }
import server/marks
import server/repeats
import server/row_ids { Searchable }
import server/slots
import server/verbs { Outcome }
import ./access { Caller, Examiner, Identity, Locked }

pub type Router = http.Router<Identity>

// For a write that's quick. The caller's token can't be replaced until it has ended.
pub fn change<W: Caller, A: record of Input, R: Searchable + Outcome of db.Recorded>(
  edit router: Router,
  route: Route<http.Writes, W, A>,
  handler: pure fn(W, edit Tx, ..A) -> R fails error.Error allowing marks.InTx,
  key: repeats.Use = :optional,
) {
  from handler

  router.writes(route.planned, call => {
    refuse_unread<W.By, A>(call)
    verbs.change_once<Router, W, A, R, error.Error>(
      call,
      repeats.key_sent(call, key),
      key,
      (caller, tx) => {
        access.hold_token(edit tx, caller.identity())
        handler(caller, edit tx, ..call.inputs<A>())
      },
    )
  })
}

pub data InExam { id: Int }

// For a write to the exam in the path's `:id`. That's locked before the handler can read anything.
// It may be slow, so the token can be replaced meanwhile, and then nothing is saved.
pub fn change_exam<W: Caller, A: record of Input, R: Searchable + Outcome of db.Recorded>(
  edit router: Router,
  route: Route<http.Writes, W, A, InExam>,
  handler: pure fn(W, edit Tx, Locked, ..A) -> R fails error.Error allowing marks.InTx,
) {
  from handler

  router.writes(route.planned, call => {
    refuse_unread<W.By, A>(call)
    exam_id = call.inputs<InExam>().id
    in_turn("exam {exam_id}", max_writes_to_one_exam, () => {
      in_turn("exam writes", max_exam_writes, () => {
        verbs.change_once<Router, W, A, R, error.Error>(
          call,
          repeats.key_sent(call),
          :optional,
          (caller, tx) => {
            inputs = call.inputs<A>()
            locked = access.lock_exam(edit tx, exam_id)
            reply = handler(caller, edit tx, locked, ..inputs)
            access.hold_token(edit tx, caller.identity())
            reply
          },
        )
      })
    })
  })
}

const takes_body<A: record of Input>: Bool = {
  var is_taken = false
  for part<F> in A {
    if F.source is :body { is_taken = true }
  }

  is_taken
}

data WholeBody { body: http.Body }
data NoFields is Json {}

// A write mustn't go ahead and ignore some of what it was sent, which may say `dry_run`. A body
// that it does take is refused later, if that has an unknown field.
fn refuse_unread<B, A: record of Input>(call: http.Call<B>) {
  if call.request.target().cut('?').1 is some(query) and not query.is_empty() {
    fail error.new(400, "a write takes no query", code: "unexpected_query")
  }

  if takes_body<A> { return }
  sent = call.inputs<WholeBody>().body.bytes
  if sent.is_empty() { return }
  _ = json.decode_strict<NoFields>(sent) catch _ {
    fail error.new(400, "this write takes no body", code: "unexpected_body")
  }
}

// For a handler that reads every sheet of an exam, as they were at one moment.
pub fn read_cohort<A: record of Input, R: Reply>(
  edit router: Router,
  route: Route<http.Reads, Examiner, A>,
  handler: readonly fn(Examiner, edit Tx, ..A) -> R fails error.Error allowing serving.Reads,
) {
  from handler

  router.reads(route.planned, call => in_turn("cohort reads", max_cohort_reads, () => {
    db.snapshot(tx => {
      examiner = Examiner.admit(call.verified(), (), edit tx)
      handler(examiner, edit tx, ..call.inputs<A>()).respond()
    })
  }))
}

// Slow requests take at most 12 of the database's 16 connections, and the rest wait without one. Of
// two writes to one exam, the second reads its input while the first has the exam's lock.
const max_exam_writes = 8
const max_writes_to_one_exam = 2
const max_cohort_reads = 4

// Waits for as long as the request has.
fn in_turn<E>(queue: Str, at_once: Int, f: fn() -> http.Response fails E) -> http.Response
    fails E | error.Error {
  from f

  slots.run_when_free(queue, () => at_once, forever, f)
    else fail error.with_retry_after(error.new(503, code: "busy"), 5s)
}

// A method and a path, as in "POST /exams/:id/issue". It doesn't compile unless each `:name` is
// read.
pub type Route<V, W: Caller, A, InPath = ()> { planned: read http.Planned<V, W.By> }

pub Route<V: http.Verb, W: Caller, A: record of Input, InPath: record of Input> is FromLiteral<()> {
  fn plan(pieces: [Str], _known: [type_parts.Nothing?]) -> http.Planned<V, W.By>
      fails type_parts.Refused {
    http.plan<V, Identity, W.By>(
      pieces[0],
      W.checks,
      http.taken_by<A>,
      http.taken_by<InPath>,
      role: W.role,
    )
  }

  fn fill(plan: http.Planned<V, W.By>, .._holes: ()) -> Route<V, W, A, InPath> {
    Route { planned: plan }
  }
}

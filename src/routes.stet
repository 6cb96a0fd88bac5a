// The kinds of route that write. package.stet leaves no other way to add one, so none can skip
// these steps. W is the handler's first parameter, and `..A` stands for those that are read from
// the request.
import error
import type_parts
import server/db { Tx }
import server/http { Input }
import server/marks
import server/repeats
import server/row_ids { Searchable }
import server/verbs { Outcome }
import ./access { Caller, Identity }

pub type Router = http.Router<Identity>

// For a write that's quick. The caller's token can't be replaced until it has ended.
pub fn change<W: Caller, A: record of Input, R: Searchable + Outcome of db.Recorded>(
  edit router: Router,
  route: Route<http.Writes, W, A>,
  handler: pure fn(W, edit Tx, ..A) -> R fails error.Error allowing marks.InTx,
  key: repeats.Use = :optional,
) {
  from handler

  router.writes(route.planned, call => {
    verbs.change_once<Router, W, A, R, error.Error>(
      call,
      repeats.key_sent(call, key),
      key,
      (caller, tx) => {
        access.hold_token(edit tx, caller.identity())
        handler(caller, edit tx, ..call.inputs<A>())
      },
    )
  })
}

// For a write to an exam, which may be slow. The token can be replaced meanwhile, and then nothing
// is saved.
pub fn change_exam<W: Caller, A: record of Input, R: Searchable + Outcome of db.Recorded>(
  edit router: Router,
  route: Route<http.Writes, W, A>,
  handler: pure fn(W, edit Tx, ..A) -> R fails error.Error allowing marks.InTx,
) {
  from handler

  router.writes(route.planned, call => {
    verbs.change_once<Router, W, A, R, error.Error>(
      call,
      repeats.key_sent(call),
      :optional,
      (caller, tx) => {
        reply = handler(caller, edit tx, ..call.inputs<A>())
        access.hold_token(edit tx, caller.identity())
        reply
      },
    )
  })
}

// A method and a path, as in "POST /exams/:id/issue". It doesn't compile unless each `:name` is
// read.
pub type Route<V, W: Caller, A> { planned: read http.Planned<V, W.By> }

pub Route<V: http.Verb, W: Caller, A: record of Input> is FromLiteral<()> {
  fn plan(pieces: [Str], _known: [type_parts.Nothing?]) -> http.Planned<V, W.By>
      fails type_parts.Refused {
    http.plan<V, Identity, W.By>(pieces[0], W.checks, http.taken_by<A>, role: W.role)
  }

  fn fill(plan: http.Planned<V, W.By>, .._holes: ()) -> Route<V, W, A> { Route { planned: plan } }
}

// Looks up one candidate's sheet.
import error
import server/db { Tx }
import server/http
import server/verbs { Verbs }
import ./access { User }
import ./routes { Router }
import ./sheets { SheetView }

pub fn add_routes(edit router: Router) {
  router.query("GET /exams/:id/sheets/:candidate*", look_up)
}

// Another center's sheet gets 404, as if it didn't exist. The name needn't be a Code, since the
// list has whatever another program stored.
fn look_up(caller: User, edit tx: Tx, id: Int, candidate: http.WithSlashes) -> SheetView {
  error.found(tx.one<SheetView>("""
    select candidate, center_id, booklet, answers from {access.visible_sheets(caller, id)}
    where candidate = {candidate.text}
    """))
}

// Turns each of the server's failures into its reply.
import error
import json
import server/http

// It's the library's reply, unless the failure has a message that's for the caller alone.
pub fn reply(request: http.Request, failure: error.Error) -> http.Response {
  if failure.sentence() is some((_, [("message", message)])) {
    body = json.object().text("error", message).text("code", failure.code).finish()
    return http.json(failure.status, body)
  }

  http.json_errors(request, failure)
}

// A failure's own reason may be logged, so it can't name a candidate. The caller is sent this
// message in its place.
fn with_unlogged_message(take failure: error.Error, message: Str) -> error.Error {
  error.with_sentence(failure, `{message}`, [("message", message)])
}

pub fn unmarkable_sheet(candidate: Str) -> error.Error {
  with_unlogged_message(
    error.conflict("a sheet doesn't fit its booklet", code: "unmarkable_sheet"),
    "the sheet of {candidate} has the wrong number of answers, or a letter that isn't printed",
  )
}

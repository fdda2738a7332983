// Makes the reply for every failure, whether a handler or the server library refused the request.
import error
import server/http { Request, Response }
import ./downloads
import ./turns

pub fn reply(request: Request, failure: error.Error) -> Response {
  http.coded_errors(request, as_sent(request, failure))
}

// The server library has its own limits, as on sheets that clients have yet to read, and answers
// 503 past them. For a download that's the same as not getting a turn. It's changed here, since
// neither a handler nor `Router.with_errors` is given such a failure.
fn as_sent(request: Request, failure: error.Error) -> error.Error {
  is_over_limit = failure.status == 503 and failure.cause is :request_check
  is_download = downloads.is_download(request.method, request.route())
  if is_over_limit and is_download { turns.busy(:download) } else { failure }
}

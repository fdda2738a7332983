// Who is asking for a download, of which study, and with what query.
import format
import url
import server/http { Request, SignedIn }
import server/verbs
import ./refusals { refusal }

// This is the first parameter of each download's handler. The fields of `Q` are the only query
// parameters that the download takes, and any other gets 400 before the handler runs.
pub check Download<Q> { pub caller: SignedIn<Text>, pub id: Text, pub query: Q }

pub data Sent<Q> { request: Request, id: Text, query: Q }

pub Download<Q: http.Query + http.Input + Copy + Owned> is verbs.Caller<Text> {
  checks = []

  fn admit(take by: SignedIn<Text>, given: Sent<Q>, edit _tx: verbs.NoDatabase) -> Download<Q> {
    check_query(given.request, parameters_of<Q>)
    Download { caller: by, id: given.id, query: given.query }
  }
}

const parameters_of<Q: http.Query>: List<Str> = format.names_of<Q, http.InQuery>()

// The server library ignores a name that it doesn't know. A misspelt one would then give the wrong
// sheet, and nothing in the sheet would show it.
fn check_query(request: Request, takes: [Str]) {
  query = request.target().cut('?').1 else return
  stray = url.parse_query(query).first_where(it => not takes.has(it.name)) else return
  fail refusal(stray.name, "isn't a parameter of this download")
}

// Who is asking for a download, of which study, and with what query.
import format
import url
import server/http { Request, SignedIn }
import server/verbs
import ./refusals { refusal }

// This is the first parameter of each download's handler. The fields of `Q` are the only query
// parameters that the download takes. The study's id is private, so no handler can skip `read`.
pub check Download<Q> { pub caller: SignedIn<Text>, id: Text, query: Q, stray: Text? }

// Returns the study's id and the query, or fails with 400 if the query has any other parameter. The
// server library would ignore it, so a misspelt one would give the wrong sheet with no sign of
// that.
pub fn Download.read<Q: Copy + Owned>(self) -> (Text, Q) {
  if @stray is some(name) { fail refusal(name, "isn't a parameter of this download") }
  (@id, @query)
}

pub data Sent<Q> { request: Request, id: Text, query: Q }

pub Download<Q: http.Query + http.Input + Copy + Owned> is verbs.Caller<Text> {
  checks = []
  never_refuses = true  // A refusal from `admit` would come ahead of the library's 413.

  fn admit(take by: SignedIn<Text>, given: Sent<Q>, edit _tx: verbs.NoDatabase) -> Download<Q> {
    stray = first_stray(given.request, parameters_of<Q>)
    Download { caller: by, id: given.id, query: given.query, stray }
  }
}

const parameters_of<Q: http.Query>: List<Str> = format.names_of<Q, http.InQuery>()

fn first_stray(request: Request, takes: [Str]) -> Text? {
  query = try request.target().cut('?').1
  url.parse_query(query).first_where(it => not takes.has(it.name))?.name
}

// The routes that send a finished study's results as CSV.
import server/http { Request, Response, SignedIn }
import server/sheets
import server/verbs { Verbs }
import ./access
import ./reports
import ./state { database }

pub fn add_routes(edit router: http.Router<Text>) {
  router.read("GET /studies/:id/ranking.csv", download_ranking)
}

fn download_ranking(caller: SignedIn<Text>, request: Request, id: Str) -> Response {
  database.read(request, state => {
    entries = access.viewer_for(caller).ranking(state, id)
    sheets.download("ranking.csv", reports.ranking_sheet(entries))
  })
}

// Lays out a study's results as sheets. A number that doesn't exist is an empty cell.
import csv
import ./ranking { Entry }

pub fn ranking_sheet(entries: [Entry]) -> csv.Writer {
  var sheet = csv.Writer.for_people(',', [:general, :words])
  sheet.write_row(["rank", "candidate", "status", "worst_stretch", "total_cost", "cut_off_pairs"])
  for index, entry in entries {
    sheet.write_row(["{index + 1}", entry.name] + score_cells(entry.score))
  }

  sheet
}

fn score_cells(score: ranking.Score) -> List<Text> {
  match score {
    :reachable(worst, total_cost) => ["reachable", worst.rounded().text(), "{total_cost}", "0"]
    :unreachable(cut_off_pairs) => ["unreachable", "", "", "{cut_off_pairs}"]
  }
}

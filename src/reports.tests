test "a candidate's name can't run as a formula, or spill into another cell" {
  entries = ["=1+1", "a,b"].map(name => Entry { name, score: :unreachable(1) })
  var sheet = ranking_sheet(entries)
  expect csv.rows(sheet.take_text(), ',').map(row => row[1]) == ["candidate", "'=1+1", "a,b"]
}

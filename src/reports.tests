import ./examples { group, plan_of }

test "a candidate's name can't run as a formula, or spill into another cell" {
  entries = ["=1+1", "a,b"].map(name => Entry { name, score: :unreachable(1) })
  var sheet = ranking_sheet(entries)
  expect csv.rows(sheet.take_text(), ',').map(row => row[1]) == ["candidate", "'=1+1", "a,b"]
}

test "each kind of route has its own row, with only the numbers that exist" {
  wanted = plan_of([(1, 2, 3), (1, 3, 1), (4, 5, 1)], sources: [1], receivers: [1, 2, 4, 9])
  var sheet = receivers_sheet(wanted, group("rp", [3, 5]))
  expect sheet.take_text().lines()[1..] == [
    "rp,tv,1,1,local,3,0,0,1.0000",
    "rp,tv,1,2,routed,3,5,3,1.6667",
    "rp,tv,1,4,source_cut_off,5,,,",
    "rp,tv,1,9,receiver_cut_off,,,,",
  ]
}

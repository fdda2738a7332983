import ./examples { group, plan_of }
import ./model

test "a candidate's name can't run as a formula, or spill into another cell" {
  entries = ["=1+1", "a,b"].map(name => Entry { name, score: :unreachable(1) })
  var sheet = ranking_sheet(entries)
  expect csv.rows(sheet.take_text(), ',').map(row => row[1]) == ["candidate", "'=1+1", "a,b"]

  wanted = plan_of([(1, 2, 1)], [1], [2], [group("=1+1", [1])])
  survey = resilience.survey(wanted, ranking.rank(wanted), :links)
  expect csv.rows(lines_of(resilience_sheet(survey.standings))[0], ',')[0][1] == "'=1+1"
  expect csv.rows(lines_of(outages_sheet(survey.trials, "=1+1", 0))[0], ',')[0][0] == "'=1+1"
}

test "each kind of route has its own row, with only the numbers that exist" {
  wanted = plan_of([(1, 2, 3), (1, 3, 1), (4, 5, 1)], [1], [1, 2, 4, 9], [group("rp", [3, 5])])
  var sheet = receivers_sheet(wanted, wanted.candidates[0])
  expect sheet.take_text().lines()[1..] == [
    "rp,tv,1,1,local,3,0,0,1.0000",
    "rp,tv,1,2,routed,3,5,3,1.6667",
    "rp,tv,1,4,source_cut_off,5,,,",
    "rp,tv,1,9,receiver_cut_off,,,,",
  ]
}

// 33/32 is 1.03125, which rounding to even would take down, and 35/32 is 1.09375.
test "a stretch that's exactly halfway between two shown values is rounded up in both sheets" {
  links: List<(plan.Router, plan.Router, plan.LinkCost)> = [
    (1, 2, 32),
    (1, 3, 16),
    (3, 2, 17),
    (1, 4, 16),
    (4, 2, 19),
  ]
  wanted = plan_of(links, [1], [2], [group("a", [3]), group("b", [4])])
  expect lines_of(ranking_sheet(ranking.rank(wanted)))
    == ["1,a,reachable,1.0313,33,0", "2,b,reachable,1.0938,35,0"]
  expect wanted.candidates.flat_map(candidate => lines_of(receivers_sheet(wanted, candidate)))
    == ["a,tv,1,2,routed,3,33,32,1.0313", "b,tv,1,2,routed,4,35,32,1.0938"]
}

// Returns the lines under the header.
fn lines_of(take sheet: csv.Writer) -> List<Text> {
  sheet.take_text().lines()[1..].map(line => "{line}")
}

fn cell<T: Shown>(number: T?) -> Text { number.map(it => "{it}") else "" }

// Rounds to four places, with a half going up.
fn four_places(stretch: F64) -> Text {
  units = (stretch * 10_000.0).round().to_int() else panic("a stretch is finite")
  "{units / 10_000}.{(units % 10_000).zero_pad(4)}"
}

fn modeled_status(row: model.Row) -> Str {
  if row.member is none { return "receiver_cut_off" }
  if row.path_cost is none { return "source_cut_off" }
  if row.source == row.receiver { "local" } else { "routed" }
}

fn modeled_line(name: Str, row: model.Row) -> Text {
  labels = "{name},{row.set},{row.source},{row.receiver},{modeled_status(row)}"
  numbers = "{cell(row.member)},{cell(row.path_cost)},{cell(row.shortest_cost)}"
  "{labels},{numbers},{row.stretch().map(four_places) else ""}"
}

test "every row of both sheets matches a slow model" {
  var statuses = Set<Text>()
  for seed in 0..500 {
    wanted = model.any_plan(u32(seed))
    var ranked = List<Text>()
    for index, it in model.ranking_lines(wanted) {
      numbers = if it.is_cut_off {
        "unreachable,,"
      } else {
        "reachable,{four_places(it.worst)},{it.total_cost}"
      }

      ranked.push("{index + 1},{it.name},{numbers},{it.cut_off_pairs}")
    }

    expect lines_of(ranking_sheet(ranking.rank(wanted))) == ranked

    costs = model.all_costs(wanted.topology)
    for candidate in wanted.candidates {
      rows = model.rows(wanted, costs, candidate.routers)
      for row in rows { statuses.add(modeled_status(row)) }
      expect lines_of(receivers_sheet(wanted, candidate))
        == rows.map(row => modeled_line(candidate.name, row))
    }
  }

  expect statuses.size == 4
}

fn modeled_cells(ordeal: model.Ordeal) -> Text {
  it = ordeal.line else return "no_pairs,,,0"
  if it.is_cut_off { return "unreachable,,,{it.cut_off_pairs}" }
  "reachable,{four_places(it.worst)},{it.total_cost},0"
}

test "every row of resilience.csv and outages.csv matches a slow model" {
  var statuses = Set<Text>()
  for seed in 0..200 {
    wanted = model.any_plan(u32(seed))
    survey = resilience.survey(wanted, ranking.rank(wanted), :links_and_routers)
    var expected = List<Text>()
    for index, it in model.survivors(wanted, with_routers: true) {
      cells = if it.is_cut_off {
        "unreachable,,,"
      } else {
        "reachable,{it.breaks},{four_places(it.worst)},{it.worst_outage}"
      }

      expected.push("{index + 1},{it.name},{cells}")
    }

    expect lines_of(resilience_sheet(survey.standings)) == expected

    ordeals = model.ordeals(wanted, with_routers: true)
    for place, ranked in model.ranking_lines(wanted) {
      lines = lines_of(outages_sheet(survey.trials, ranked.name, place))
      for line in lines { statuses.add(line.split(',').list()[2]) }
      expect lines == ordeals[ranked.name].map(
        it => "{ranked.name},{it.outage},{modeled_cells(it)},{it.lost_pairs}"
      )
    }
  }

  expect statuses.size == 3
}

test "every row of receivers.csv under every outage matches a slow model" {
  var statuses = Set<Text>()
  for seed in 0..100 {
    wanted = model.any_plan(u32(seed))
    listed = outages.list(wanted.topology, :links_and_routers)
    for at, failure in model.failures(wanted.topology, with_routers: true) {
      costs = model.all_costs(failure.left)
      for candidate in wanted.candidates {
        lines = lines_of(receivers_sheet(wanted, candidate, listed[at]))
        for line in lines { statuses.add(line.split(',').list()[4]) }
        expect lines == failure.rows(wanted, costs, candidate).map(row => {
          if row.shortest_cost is not none { return modeled_line(candidate.name, row) }
          "{candidate.name},{row.set},{row.source},{row.receiver},lost,,,,"
        })
      }
    }
  }

  // A source that's parted from its receiver's member is parted from the receiver too.
  expect statuses.keys().sorted() == ["local", "lost", "receiver_cut_off", "routed"]
}

// receivers.csv is worked out again at each download, so it could drift from the stored ranking.
test "each candidate's receivers add up to its line in the ranking" (seed: u32) {
  wanted = model.any_plan(seed)
  for line in lines_of(ranking_sheet(ranking.rank(wanted))) {
    [_, name, _, worst, total_cost, cut_off_pairs] = line.split(',').list() else panic("six cells")
    candidate = plan.find(wanted.candidates, name) else panic("the plan has this candidate")
    rows = csv.rows(lines_of(receivers_sheet(wanted, candidate)).join("\n"), ',')
    expect cut_off_pairs.to_int() == rows.count(row => row[4].ends_with("cut_off"))
    if cut_off_pairs == "0" {
      expect total_cost.to_int() == rows.filter_map(row => row[6].to_int()).sum()
      expect rows.max_by(row => row[8].to_float() else 0.0) is some(row) and row[8] == worst
    } else {
      expect worst == "" and total_cost == ""
    }
  }
}

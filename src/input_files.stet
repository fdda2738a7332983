// Reads the CSV files of a study. Each fails with a 400 that says which line is wrong.
import csv
import error
import ./link_changes { Change }
import ./plan { Group, Link, LinkCost, Name, Router, Topology, max_routers }

// A line with only `from` names a router that has no links.
data TopologyLine is csv.Csv { from: Router, to: Router?, cost: LinkCost? }
data SetLine is csv.Csv { set: Name, router: Router }
data CandidateLine is csv.Csv { candidate: Name, router: Router }

pub fn topology(file: [u8]) -> Topology {
  var routers = Set<Router>(), links = List<Link>()
  for (number, line) in lines_of<TopologyLine>(file, plan.max_topology_lines) {
    routers.add(line.from)
    match (line.to, line.cost) {
      (some(to), some(cost)) => {
        routers.add(to)
        links.push(Link { from: line.from, to, cost })
      }
      (none, none) => {}
      _ => fail error.bad_request("a link needs both to and cost, on line {number}")
    }
  }

  if routers.size > max_routers { fail error.bad_request("has over {max_routers} routers") }
  Topology { routers: routers.keys(), links }
}

// The columns are a topology's, but a line with no cost removes a link.
pub fn changes(file: [u8]) -> List<Change> {
  lines_of<TopologyLine>(file, plan.max_topology_lines).map(((number, line)) => {
    if line.to is some(to) and to != line.from {
      return Change { line: number, from: line.from, to, cost: line.cost }
    }

    fail error.bad_request("a change needs two different routers, on line {number}")
  })
}

pub fn sources(file: [u8]) -> List<Group> { sets(file, plan.max_source_lines) }

pub fn receivers(file: [u8]) -> List<Group> { sets(file, plan.max_receiver_lines) }

fn sets(file: [u8], max_lines: Int) -> List<Group> {
  grouped(lines_of<SetLine>(file, max_lines).map(((_, line)) => (line.set, line.router)))
}

// Lines that share a name make an anycast set.
pub fn candidates(file: [u8]) -> List<Group> {
  lines = lines_of<CandidateLine>(file, plan.max_candidate_lines)
  grouped(lines.map(((_, line)) => (line.candidate, line.router)))
}

// Returns the groups in order of name, with any repeats dropped.
fn grouped(take lines: List<(Name, Router)>) -> List<Group> {
  lines.sort()
  lines.dedup()
  var groups = List<Group>()
  for same_name in lines.chunks_by(line => line.0) {
    groups.push(Group { name: same_name[0].0, routers: same_name.map(line => line.1) })
  }

  groups
}

// An export may have other columns, which are ignored.
const max_columns = 100

// Returns each line under the header, with its number. There's at least one.
fn lines_of<T: csv.Csv + Owned>(file: [u8], max_lines: Int) -> List<(Int, T)> {
  text = file.utf8() else fail error.bad_request("isn't UTF-8 text")
  if first_broken_cell(text) is some(line) {
    fail error.bad_request("a quote begins a cell that has a line break, on line {line}")
  }

  var lines = List<(Int, T)>()
  {
    var reader = csv.named_reader(text, ',', max_cells: max_columns)
    reader.rename_columns(name => name.trim().lower_ascii())
    while reader.next() {
      if reader.row.all(cell => cell.is_blank()) { continue }
      if lines.size == max_lines { fail error.bad_request("has over {max_lines} lines") }
      lines.push((reader.line, reader.decode<T>(csv.RecordOptions { trim_cells: true })))
    }
  } catch e {
    fail match e {
      csv.ParseError(problem) => problem.error()
      csv.RecordError(problem) => problem.error()
      error.Error(problem) => problem
    }
  }

  if lines.is_empty() {
    fail error.bad_request("needs a header, and at least one line under it")
  }

  lines
}

// After a closing quote, another is the second of a doubled one, and the cell goes on.
type Quoting = may_open | open | unquoted

// Returns the line on which the first cell with a line break begins. CSV allows such a cell, but
// two ditto marks make one too, which swallows the lines between them. This comes before the file
// is parsed, since the parser may only find fault with a later line.
fn first_broken_cell(text: Str) -> Int? {
  var line = 1, quoting = Quoting.may_open
  for byte in text.trim_prefix("\u{feff}").bytes {
    quoting = match (quoting, byte) {
      (:open, '\n' | '\r') => return line
      (:open, '"') => :may_open
      (:open, _) | (:may_open, '"') => :open
      (_, ',' | '\n') => :may_open
      _ => :unquoted
    }

    if byte == '\n' { line += 1 }
  }

  none
}

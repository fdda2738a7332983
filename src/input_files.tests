import ./examples { group }

fn topology_problem(text: Str) -> Text {
  _ = topology(text) catch e { return e.public_message() }
  "none"
}

fn changes_problem(text: Str) -> Text {
  _ = changes(text) catch e { return e.public_message() }
  "none"
}

fn candidates_problem(text: Str) -> Text {
  _ = candidates(text) catch e { return e.public_message() }
  "none"
}

test "a topology has its links, and any routers without links" {
  expect topology("from,to,cost\n1,2,10\n7,,\n")
    == Topology { routers: [1, 2, 7], links: [Link { from: 1, to: 2, cost: 10 }] }
}

test "a file may be as a spreadsheet saves it" {
  expect topology("\u{feff}Cost, From ,To,Note\r\n10, 1, 2,\"dark, fibre\"\r\n,,,\r\n")
    == topology("from,to,cost\n1,2,10")
}

test "lines with one name make a group, and a repeated line counts once" {
  expect candidates("candidate,router\nb,10\na,3\nb,9\nb,10\n")
    == [group("a", [3]), group("b", [9, 10])]
  expect receivers("set,router\ntv,2\ntv,2\nweb,2\n") == [group("tv", [2]), group("web", [2])]
}

test "a bad topology is refused, with its line" {
  expect topology_problem("from,to,cost\n1,2,1\n1,3,0") == "cost: must be 1 to 16777215, on line 3"
  expect topology_problem("from,to,cost\n1,2,-1") == "cost: must be 1 to 16777215, on line 2"
  expect topology_problem("from,to,cost\n1,2,16777216") == "cost: must be 1 to 16777215, on line 2"
  expect topology_problem("from,to,cost\n1,2,1.5") == "cost: must be a whole number, on line 2"
  expect topology_problem("from,to,cost\n4294967296,2,1")
    == "from: must be from 0 to 4294967295, on line 2"
  expect topology_problem("from,to,cost\n1,2,") == "a link needs both to and cost, on line 2"
  expect topology_problem("from,to,cost\n1,,5") == "a link needs both to and cost, on line 2"
  expect topology_problem("from,to,cost\n1,2")
    == "a row has a different number of cells than the header, on line 2"
  expect topology_problem("from,too,price\n1,2,3")
    == "to: there's no column with this name, on line 2"
  expect topology_problem("from,to,cost\n") == "needs a header, and at least one line under it"
  expect topology_problem("") == "needs a header, and at least one line under it"
}

test "a change has its line's number, and no cost if that's empty" {
  expect changes("\u{feff}Cost, From ,To,Note\r\n9, 1, 2,dearer\r\n,,,\r\n ,5,3,gone\r\n")
    == [Change { line: 2, from: 1, to: 2, cost: 9 }, Change { line: 4, from: 5, to: 3, cost: none }]
}

test "a bad change is refused, with its line" {
  expect changes_problem("from,to,cost\n1,2,9\n{each("2,2,5", "2,2,", "9,,", "9,,5")}")
    == "a change needs two different routers, on line 3"
  expect changes_problem("from,to,cost\n,2,5")
    == "from: is empty, but must be a whole number, on line 2"
  expect changes_problem("from,to,cost\n1,2,0") == "cost: must be 1 to 16777215, on line 2"
  expect changes_problem("from,to,cost\n") == "needs a header, and at least one line under it"
}

test "a cost that's missing, and not just empty, doesn't remove a link" {
  expect changes_problem(each("from,to\n1,2", "from,to,price\n1,2,9"))
    == "cost: there's no column with this name, on line 2"
  expect changes_problem("from,to,cost\n1,2")
    == "a row has a different number of cells than the header, on line 2"
}

test "a bad candidate is refused, with its line" {
  expect candidates_problem("candidate,router\n ,1")
    == "candidate: must be 1 to 100 bytes, on line 2"
  expect candidates_problem("candidate,router\nrp,core-1")
    == "router: must be a whole number, on line 2"
  expect candidates([0xff, 0xfe]) fails error.Error { status: 400, .. }
}

test "a file may reach its limits, but not pass them" {
  lone_routers = List.filled_by(10_000, i => "{i},,\n").join("")
  expect topology_problem("from,to,cost\n{lone_routers}") == "none"
  expect topology_problem("from,to,cost\n{lone_routers}10000,,") == "has over 10000 routers"

  parallel = "1,2,1\n".repeat(50_000)
  expect changes_problem("from,to,cost\n{parallel}") == "none"
  expect changes_problem("from,to,cost\n{parallel}1,2,1") == "has over 50000 lines"

  members = "rp,1\n".repeat(2_000)
  expect candidates_problem("candidate,router\n{members}") == "none"
  expect candidates_problem("candidate,router\n{members}rp,2") == "has over 2000 lines"
}

test "any bytes are read or get a 400" (bytes: List<u8>) {
  _ = topology(concat(["from,to,cost\n", bytes])) catch e { expect e.status == 400 }
  _ = changes(concat(["from,to,cost\n", bytes])) catch e { expect e.status == 400 }
  _ = sources(concat(["set,router\n", bytes])) catch e { expect e.status == 400 }
}

// What may be typed in a column that's ignored. Only the first two are whole cells.
const notes: List<Text> = ["fibre", `"a, ""b"""`, `"`, `"a`, `a"`]

// The file has the columns of all five kinds, and its notes are first, in the middle or last.
test "a file is refused or has every line read, whatever its notes are" {
  typed = [each(notes), each(notes), each(notes), each(notes)]
  column = each(0, 3, 6)
  lines = List.filled_by(typed.size, i => {
    var cells: List<Text> = if i == 0 {
      ["from", "to", "cost", "set", "candidate", "router"]
    } else {
      ["0", "{i}", "1", "tv", "rp", "{i}"]
    }

    cells.insert(column, typed[i])
    cells.join(",")
  })

  file = lines.join(each("\n", "\r\n"))
  are_whole = typed.all(note => notes[..2].has(note))
  expect lines_read(file) == List.filled(5, if are_whole { some(3) } else { none })
}

// Reads the file as each of the five kinds. Returns how many lines each found, or none for a 400.
fn lines_read(file: Str) -> List<Size?> {
  [
    unless_refused(() => topology(file).links.size),
    unless_refused(() => changes(file).size),
    unless_refused(() => sources(file)[0].routers.size),
    unless_refused(() => receivers(file)[0].routers.size),
    unless_refused(() => candidates(file)[0].routers.size),
  ]
}

fn unless_refused(count: fn() -> Size fails error.Error) -> Size? {
  count() catch error.Error { status: 400, .. } { return none }
}

// Line 2 is blank, and line 4 has only empty cells.
test "a line break in any cell is refused, with the line where that cell begins" {
  (row, column) = (each(0..4), each(0..3))
  var rows: List<List<Text>> = [
    ["candidate", "router", "note"],
    ["rp", "1", `"a ""b"""`],
    ["", "", ""],
    ["rp", "2", ""],
  ]

  cell = rows[row][column].replace(`"`, "")
  rows[row][column] = "\"{cell}{each("\n", "\r\n", "\r", "\"\"\n\n")}{each("\"", "\"x", "\",", "")}"
  lines = rows.map(cells => cells.join(","))
  file = "{each("", "\u{feff}")}{lines[0]}\n\n{lines[1..].join("\r\n")}"
  expect candidates_problem(file)
    == "a quote begins a cell that has a line break, on line {[1, 3, 4, 5][row]}"
}

test "a quote that's out of place within its line is refused as that" {
  expect candidates_problem("candidate,router,note\nrp,1,19\" rack\nrp,2,19\" rack\n")
    == "an unquoted cell contains a quote, on line 2"
  expect candidates_problem("candidate,router,note\nrp,1,\"") == "a quote isn't closed, on line 2"
}

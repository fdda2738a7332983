import ./examples { group }

fn topology_problem(text: Str) -> Text {
  _ = topology(text) catch e { return e.public_message() }
  "none"
}

fn changes_problem(text: Str) -> Text {
  _ = changes(text) catch e { return e.public_message() }
  "none"
}

fn candidates_problem(text: Str) -> Text {
  _ = candidates(text) catch e { return e.public_message() }
  "none"
}

test "a topology has its links, and any routers without links" {
  expect topology("from,to,cost\n1,2,10\n7,,\n")
    == Topology { routers: [1, 2, 7], links: [Link { from: 1, to: 2, cost: 10 }] }
}

test "a file may be as a spreadsheet saves it" {
  expect topology("\u{feff}Cost, From ,To,Note\r\n10, 1, 2,\"dark, fibre\"\r\n,,,\r\n")
    == topology("from,to,cost\n1,2,10")
}

test "lines with one name make a group, and a repeated line counts once" {
  expect candidates("candidate,router\nb,10\na,3\nb,9\nb,10\n")
    == [group("a", [3]), group("b", [9, 10])]
  expect receivers("set,router\ntv,2\ntv,2\nweb,2\n") == [group("tv", [2]), group("web", [2])]
}

test "a bad topology is refused, with its line" {
  expect topology_problem("from,to,cost\n1,2,1\n1,3,0") == "cost: must be 1 to 16777215, on line 3"
  expect topology_problem("from,to,cost\n1,2,-1") == "cost: must be 1 to 16777215, on line 2"
  expect topology_problem("from,to,cost\n1,2,16777216") == "cost: must be 1 to 16777215, on line 2"
  expect topology_problem("from,to,cost\n1,2,1.5") == "cost: must be a whole number, on line 2"
  expect topology_problem("from,to,cost\n4294967296,2,1")
    == "from: must be from 0 to 4294967295, on line 2"
  expect topology_problem("from,to,cost\n1,2,") == "a link needs both to and cost, on line 2"
  expect topology_problem("from,to,cost\n1,,5") == "a link needs both to and cost, on line 2"
  expect topology_problem("from,to,cost\n1,2")
    == "a row has a different number of cells than the header, on line 2"
  expect topology_problem("from,too,price\n1,2,3")
    == "to: there's no column with this name, on line 2"
  expect topology_problem("from,to,cost\n") == "needs a header, and at least one line under it"
  expect topology_problem("") == "needs a header, and at least one line under it"
}

test "a change has its line's number, and no cost if that's empty" {
  expect changes("\u{feff}Cost, From ,To,Note\r\n9, 1, 2,dearer\r\n,,,\r\n ,5,3,gone\r\n")
    == [Change { line: 2, from: 1, to: 2, cost: 9 }, Change { line: 4, from: 5, to: 3, cost: none }]
}

test "a bad change is refused, with its line" {
  expect changes_problem("from,to,cost\n1,2,9\n{each("2,2,5", "2,2,", "9,,", "9,,5")}")
    == "a change needs two different routers, on line 3"
  expect changes_problem("from,to,cost\n,2,5")
    == "from: is empty, but must be a whole number, on line 2"
  expect changes_problem("from,to,cost\n1,2,0") == "cost: must be 1 to 16777215, on line 2"
  expect changes_problem("from,to,cost\n") == "needs a header, and at least one line under it"
}

test "a cost that's missing, and not just empty, doesn't remove a link" {
  expect changes_problem(each("from,to\n1,2", "from,to,price\n1,2,9"))
    == "cost: there's no column with this name, on line 2"
  expect changes_problem("from,to,cost\n1,2")
    == "a row has a different number of cells than the header, on line 2"
}

test "a bad candidate is refused, with its line" {
  expect candidates_problem("candidate,router\n ,1")
    == "candidate: must be 1 to 100 bytes, on line 2"
  expect candidates_problem("candidate,router\nrp,core-1")
    == "router: must be a whole number, on line 2"
  expect candidates([0xff, 0xfe]) fails error.Error { status: 400, .. }
}

test "a file may reach its limits, but not pass them" {
  lone_routers = List.filled_by(10_000, i => "{i},,\n").join("")
  expect topology_problem("from,to,cost\n{lone_routers}") == "none"
  expect topology_problem("from,to,cost\n{lone_routers}10000,,") == "has over 10000 routers"

  parallel = "1,2,1\n".repeat(50_000)
  expect changes_problem("from,to,cost\n{parallel}") == "none"
  expect changes_problem("from,to,cost\n{parallel}1,2,1") == "has over 50000 lines"

  members = "rp,1\n".repeat(2_000)
  expect candidates_problem("candidate,router\n{members}") == "none"
  expect candidates_problem("candidate,router\n{members}rp,2") == "has over 2000 lines"
}

test "any bytes are read or get a 400" (bytes: List<u8>) {
  _ = topology(concat(["from,to,cost\n", bytes])) catch e { expect e.status == 400 }
  _ = changes(concat(["from,to,cost\n", bytes])) catch e { expect e.status == 400 }
  _ = sources(concat(["set,router\n", bytes])) catch e { expect e.status == 400 }
}

import ./examples { group, plan_of }

fn form_of(files: [(Str, Str)]) -> Form {
  form = multipart.encode(files.map(((name, text)) => :file(name, "a.csv", "text/csv", text.bytes)))
  multipart.read_with_files(form.content_type, form.body)
}

// Lines that put routers 1 to `count` under one name.
fn lines(name: Str, count: Size) -> Text { List.filled_by(count, i => "{name},{i + 1}\n").join("") }

// Returns why these lines are refused, in a topology of routers 1 to 400.
fn problem(sources: Str = "tv,1", receivers: Str = "tv,2", candidates: Str = "rp,3") -> Text? {
  topology = List.filled_by(400, i => "{i + 1},,\n").join("")
  _ = plan_in(
    form_of([
      ("topology", "from,to,cost\n{topology}"),
      ("sources", "set,router\n{sources}"),
      ("receivers", "set,router\n{receivers}"),
      ("candidates", "candidate,router\n{candidates}"),
    ]),
    :no_outages,
  ) catch e {
    return e.public_message()
  }

  none
}

test "every file is needed" {
  expect problem() is none
  expect plan_in(form_of([("topology", "from,to,cost\n1,2,3")]), :no_outages) fails e
    and e.public_message() == "sources: is needed"
}

test "an upload that lacks one file is told which" {
  files: List<(Str, Str)> = [
    ("topology", "from,to,cost\n1,2,3"),
    ("sources", "set,router\ntv,1"),
    ("receivers", "set,router\ntv,2"),
    ("candidates", "candidate,router\nrp,1"),
  ]

  left_out = files[each(0..4)].0
  expect plan_in(form_of(files.filter(file => file.0 != left_out)), :no_outages) fails e
    and e.public_message() == "{left_out}: is needed"
}

test "a file's problem names the file" {
  expect problem(receivers: "tv,x") == "receivers.router: must be a whole number, on line 2"
  expect problem(sources: "") == "sources: needs a header, and at least one line under it"
}

test "every router has to be in the topology" {
  reason = "router 999 isn't in the topology. If it has no links, add the line '999,,' there"
  expect problem(sources: "tv,1\ntv,999") == "sources[tv]: {reason}"
  expect problem(receivers: "tv,999") == "receivers[tv]: {reason}"
  expect problem(candidates: "a,1\nb,999") == "candidates[b]: {reason}"
}

test "a set needs both sources and receivers" {
  expect problem(sources: "tv,1\nweb,1") == "sources[web]: this set has no receivers"
  expect problem(receivers: "tv,2\nTV,3") == "receivers[TV]: this set has no sources"
}

test "a study may reach its limits, but not pass them" {
  expect problem(lines("tv", 250), lines("tv", 400), lines("rp", 100)) is none
  expect problem(lines("tv", 250) + "web,1", lines("tv", 400) + "web,2")
    == "receivers: make 100001 pairs with their sources, and the most is 100000"
  expect problem(candidates: lines("rp", 101)) == "candidates[rp]: has over 100 members"
}

test "a rerun replaces the files that it sends, and keeps the others" {
  earlier = plan_of([(1, 2, 1)], [1], [2], [group("rp", [3])])
  expect plan_in(form_of([("receivers", "set,router\ntv,5")]), :no_outages, earlier)
    == plan_of([(1, 2, 1)], [1], [5], [group("rp", [3])])
  expect plan_in(form_of([("sources", "set,router\ntv,5")]), :no_outages, earlier)
    == plan_of([(1, 2, 1)], [5], [2], [group("rp", [3])])
  expect plan_in(form_of([("candidates", "candidate,router\nnew,5")]), :no_outages, earlier)
    == plan_of([(1, 2, 1)], [1], [2], [group("new", [5])])
}

test "the files that a rerun keeps have to fit its new topology" {
  earlier = plan_of([(1, 2, 1)], [1], [2], [group("rp", [3])])
  expect plan_in(form_of([("topology", "from,to,cost\n1,2,1")]), :no_outages, earlier) fails e
    and e.public_message().starts_with("candidates[rp]: router 3 isn't in the topology")
}

test "a misnamed file, or one that's sent as text, isn't ignored" {
  earlier = plan_of([(1, 2, 1)], [1], [2], [group("rp", [3])])
  expect plan_in(form_of([("topolgy", "from,to,cost\n1,2,1")]), :no_outages, earlier) fails e
    and e.public_message() == "topolgy: isn't one of a study's files"

  for (name, reason) in [
    ("topology", "has to be sent as a file"),
    ("link_changes", "has to be sent as a file"),
    ("links", "isn't one of the form's fields"),
  ] {
    sent = multipart.encode([:field(name, "links.csv")])
    expect plan_in(
      multipart.read_with_files(sent.content_type, sent.body),
      :no_outages,
      earlier,
    ) fails refused and refused.public_message() == "{name}: {reason}"
  }
}

// The earlier plan is one that was saved before such topologies were refused.
test "a rerun is refused if it keeps a topology that disagrees, but not if it mends it" {
  earlier = plan_of([(1, 2, 2), (2, 1, 100)], [1], [2])
  files: List<(Str, Str)> = [("receivers", "set,router\ntv,5")]
  expect plan_in(form_of(files[..each(0, 1)]), :no_outages, earlier) fails e
    and e.public_message().starts_with("topology: 1 to 2 costs 2, but 2 to 1 costs 100, and 1 pair")

  mended = plan_in(form_of([("topology", "from,to,cost\n1,2,2\n2,1,2")]), :no_outages, earlier)
  expect mended.topology.links.map(link => link.cost) == [2, 2]
}

test "a topology that disagrees is refused before the other files are read" {
  expect plan_in(
    form_of([("topology", "from,to,cost\n1,2,2\n2,1,3"), ("sources", "")]),
    :no_outages,
  ) fails e and error.field_of(e) == "topology"
}

fn changes_form(changes: Str, others: [(Str, Str)] = []) -> Form {
  file = "from,to,cost\n{changes}"
  form_of(others + [("link_changes", file[..])])
}

fn changes_problem(changes: Str, earlier: Plan?, others: [(Str, Str)] = []) -> Text? {
  _ = plan_in(changes_form(changes, others), :no_outages, earlier) catch e {
    return e.public_message()
  }

  none
}

test "link changes edit the earlier topology, and may come with the other files" {
  earlier = plan_of([(1, 2, 1), (2, 3, 1)], [1], [2], [group("rp", [3])])
  expect plan_in(changes_form("3,2,\n1,4,5"), :no_outages, earlier)
    == plan_of([(1, 2, 1), (1, 4, 5)], [1], [2], [group("rp", [3])])

  others: List<(Str, Str)> = [
    ("sources", "set,router\ntv,20"),
    ("receivers", "set,router\ntv,21"),
    ("candidates", "candidate,router\nnew,21"),
  ]
  wanted = plan_in(changes_form("20,21,1", others), :no_outages, earlier)
  expect wanted.sources == [group("tv", [20])] and wanted.receivers == [group("tv", [21])]
  expect wanted.candidates == [group("new", [21])]
}

test "link changes are refused with a topology or in a first upload, whatever the files hold" {
  changes = each("1,2,9", "1,2,x")
  topology: List<(Str, Str)> = [("topology", each("from,to,cost\n1,2,1", "x"))]
  expect changes_problem(changes, plan_of([(1, 2, 1)], [1], [2]), topology)
    == "link_changes: can't be sent with a topology"
  expect changes_problem(changes, none, topology[..each(0, 1)])
    == "link_changes: is only for a rerun"
}

test "two files of link changes are refused, so that neither is ignored" {
  earlier = plan_of([(1, 2, 1)], [1], [2])
  form = changes_form("1,2,9", [("link_changes", "from,to,cost\n1,3,1")])
  expect plan_in(form, :no_outages, earlier) fails e and error.field_of(e) == "link_changes"
}

test "a removal that's refused is named, with its line" {
  earlier = plan_of([(1, 2, 1)], [1], [2])
  expect changes_problem("1,2,5\n\n3,1,", earlier)
    == "link_changes: the earlier study has no link between 3 and 1 to remove, on line 4"
  expect changes_problem("2,1,\n1,2,5", earlier)
    == "link_changes: the link between 2 and 1 is given a cost, but is removed on line 2"
}

test "link changes can't take a topology past its limits" {
  expect changes_problem("1,3,1", plan_of(List.filled(50_000, (u32(1), u32(2), 1)), [1], [2]))
    == "link_changes: would leave the topology with over 50000 links"
  star = List.filled_by(9_992, i => "1,{i + 10},1\n").join("")
  expect changes_problem(star, plan_of([], [1], [2]))
    == "link_changes: would leave the topology with over 10000 routers"
}

test "directions are compared once the link changes are made" {
  agreeing = plan_of([(1, 2, 2), (2, 1, 2)], [1], [2])
  expect changes_problem(each("1,2,9", "2,1,9", "1,2,9\n2,1,9"), agreeing) is none
  expect changes_problem("1,2,9\n2,1,5", agreeing) is some(reason)
    and reason.starts_with("topology: 1 to 2 costs 9, but 2 to 1 costs 5, and 1 pair")

  // This one was saved before such topologies were refused.
  disagreeing = plan_of([(1, 2, 2), (2, 1, 100)], [1], [2])
  expect changes_problem(each("1,2,9", "2,1,"), disagreeing) is none
  expect changes_problem("1,3,9", disagreeing) is some(kept)
    and kept.starts_with("topology: 1 to 2 costs 2, but 2 to 1 costs 100, and 1 pair")
}

fn scope_in(sent: Str) -> Scope? {
  form = multipart.encode([:field("outages", sent)])
  scope(multipart.read_with_files(form.content_type, form.body))
}

test "outages is none, links or all, unless it's left out or blank" {
  expect scope_in("none") == :no_outages and scope_in("links") == :links
  expect scope_in("all") == :links_and_routers
  expect scope_in(each("", " ")) is none and scope(form_of([])) is none
  expect scope_in(each("routers", "All", " all", "no_outages", "links,all")) fails e
    and e.public_message() == "outages: must be none, links or all"
}

// A chain of 1,000 routers with one source, and `members` candidates.
fn chain(receivers: Size, members: Size) -> Plan {
  routers = List.filled_by(1_000, i => u32(i))
  links = routers[1..].map(router => Link { from: router - 1, to: router, cost: 1 })
  Plan(
    plan.Topology { routers, links },
    [group("tv", [0])],
    [group("tv", routers[..receivers])],
    routers[..members].map(router => group("rp{router}", [router])),
  )
}

test "a study's outages may reach their limit, but not pass it" {
  _ = plan_in(form_of([]), :links, chain(202, 474))
  expect plan_in(form_of([]), :links, chain(203, 474)) fails e
    and e.public_message()
      == "outages: would take 2000285000 steps, and the most is 2000000000. "
        + "Ask for fewer outages, or send fewer sources, receivers or candidates"

  _ = plan_in(form_of([]), :no_outages, chain(1_000, 1_000))
}

test "the limit on outages counts the changed topology" {
  _ = plan_in(changes_form("0,1,"), :links, chain(203, 474))
  expect plan_in(changes_form("0,2,1"), :links, chain(202, 474)) fails e
    and error.field_of(e) == "outages"
}

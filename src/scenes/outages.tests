// Asking for outages, and downloading what they do to each candidate.
import server/scenarios { anonymous, kill, start }
import ../main { with_server }
import ./samples { Sample, ring, ring_ranks }
import ./steps { add_study, count_jobs, count_stored_rows, finished, ranks, rerun, sheet, sign_up }

test "every reply shows a study's outages, which don't change ranking.csv or receivers.csv"
    with scenarios {
  with_server(() => {
    north = sign_up("north")
    cases: List<(Str?, Str)> = [
      (none, "none"),
      ("", "none"),
      ("none", "none"),
      ("links", "links"),
      ("all", "all"),
    ]
    for (sent, shown) in cases {
      accepted = add_study(north, ring, outages: sent)
      path = finished(north, accepted)
      expect accepted.text_at("outages") == shown and north.get(path).text_at("outages") == shown
      expect north.get("/studies").text_at("studies.0.outages") == shown
      expect ranks(north, path) == ring_ranks
      expect sheet(north, "{path}/receivers.csv")[1..]
        == ["core,tv,1,3,routed,2,2,2,1.0000", "core,tv,1,5,routed,2,3,3,1.0000"]
    }
  })
}

test "a rerun keeps its outages, unless it names others" with scenarios {
  with_server(() => {
    north = sign_up("north")
    base = finished(north, add_study(north, ring, outages: "all"))
    expect rerun(north, base, title: "Fall").text_at("outages") == "all"
    expect rerun(north, base, outages: "").text_at("outages") == "all"
    expect rerun(north, base, outages: "none").text_at("outages") == "none"
  })
}

test "outages that are unknown or too many are refused, and nothing is saved" with scenarios {
  with_server(() => {
    north = sign_up("north")
    base = finished(north, add_study(north, ring, outages: "all"))
    links = List.filled_by(9_000, i => "{i + 1},{i + 2},1\n").join("")
    many = List.filled_by(5, i => "rp,{i + 1}\n").join("")
    for refused in [
      add_study(north, ring, outages: "routers"),
      rerun(north, base, outages: "routers"),
      rerun(north, base, [("outages", "all")]),
      add_study(north, ring.plus_links(links).plus_candidates(many), outages: "links"),
      rerun(north, base, [("topology", "from,to,cost\n{links}")]),
    ] {
      expect refused.status() == 400 and refused.text_at("field") == "outages"
    }

    expect count_stored_rows() == 4 and count_jobs() == 0
  })
}

const ring_resilience: List<Text> = [
  "rank,candidate,status,breaking_outages,worst_stretch,worst_outage",
  "1,pair,reachable,0,1.5000,link-1-2",
  "2,core,reachable,1,1.5000,link-1-2",
  "3,edge,reachable,1,3.0000,link-1-4",
]

const ring_outages: List<Text> = [
  "candidate,outage,status,worst_stretch,total_cost,cut_off_pairs,lost_pairs",
  "core,link-1-2,reachable,1.5000,13,0,0",
  "core,link-1-4,reachable,1.0000,5,0,0",
  "core,link-2-3,reachable,1.5000,13,0,0",
  "core,link-3-4,reachable,1.0000,5,0,0",
  "core,link-3-5,reachable,1.0000,2,0,1",
  "core,router-1,no_pairs,,,0,2",
  "core,router-2,unreachable,,,2,0",
  "core,router-3,no_pairs,,,0,2",
  "core,router-4,reachable,1.0000,5,0,0",
  "core,router-5,reachable,1.0000,2,0,1",
]

test "resilience.csv and outages.csv are downloaded, by their own campus alone" with scenarios {
  with_server(() => {
    (north, south) = (sign_up("north"), sign_up("south"))
    sample = ring.plus_links(each("", "2,1,1\n1,2,7\n4,4,3\n"))
    path = finished(north, add_study(north, sample, outages: "all"))
    expect sheet(north, "{path}/resilience.csv") == ring_resilience
    expect sheet(north, "{path}/outages.csv") == ring_outages

    pair = sheet(north, "{path}/outages.csv?candidate=pair")
    expect pair.has("pair,link-2-3,reachable,1.0000,9,0,0")
    expect pair.has("pair,router-2,reachable,1.0000,9,0,0")
    expect north.get("{path}/outages.csv?candidate=attic").status() == 404

    for name in ["resilience.csv", "outages.csv"] {
      expect south.get("{path}/{name}").status() == 404
      expect anonymous().get("{path}/{name}").status() == 401
    }
  })
}

test "receivers.csv shows every pair under one of the study's outages" with scenarios {
  with_server(() => {
    north = sign_up("north")
    path = "{finished(north, add_study(north, ring, outages: "all"))}/receivers.csv"
    expect sheet(north, "{path}?candidate=pair&outage=link-2-3")[1..]
      == ["pair,tv,1,3,routed,4,4,4,1.0000", "pair,tv,1,5,routed,4,5,5,1.0000"]
    expect sheet(north, "{path}?outage=router-2")[1..]
      == ["core,tv,1,3,receiver_cut_off,,,4,", "core,tv,1,5,receiver_cut_off,,,5,"]
    expect sheet(north, "{path}?outage=link-3-5")[1..]
      == ["core,tv,1,3,routed,2,2,2,1.0000", "core,tv,1,5,lost,,,,"]
    expect sheet(north, "{path}?outage=") == sheet(north, path)
    for unknown in ["link-2-1", "link-1-3", "router-6", "link-01-2"] {
      expect north.get("{path}?outage={unknown}").status() == 404
    }

    expect sign_up("south").get("{path}?outage=link-1-2").status() == 404
    untried = finished(north, add_study(north, ring, outages: "none"))
    expect north.get("{untried}/receivers.csv?outage=link-1-2").status() == 404
  })
}

test "a candidate that no outage worsens names none, and an unreachable one has no numbers"
    with scenarios {
  with_server(() => {
    north = sign_up("north")
    sample = ring.plus_links("9,,\n").plus_candidates("stub,5\nhome,1\nannex,9\n")
    path = finished(north, add_study(north, sample, outages: "all"))
    expect sheet(north, "{path}/resilience.csv")[1..] == [
      "1,home,reachable,0,1.0000,",
      "2,pair,reachable,0,1.5000,link-1-2",
      "3,core,reachable,1,1.5000,link-1-2",
      "4,edge,reachable,1,3.0000,link-1-4",
      "5,stub,reachable,2,2.0000,",
      "6,annex,unreachable,,,",
    ]

    stub = sheet(north, "{path}/outages.csv?candidate=stub")[1..]
    expect stub.size == 11 and stub.has("stub,link-3-5,unreachable,,,1,1")
    expect stub.has("stub,router-9,reachable,2.0000,7,0,0")
  })
}

test "a pair that never had a path makes a candidate unreachable, but is lost in each outage"
    with scenarios {
  with_server(() => {
    north = sign_up("north")
    sample = Sample { ..ring.plus_links("9,,\n"), receivers: ring.receivers + "tv,9\n" }
    path = finished(north, add_study(north, sample, outages: "all"))
    expect ranks(north, path)[0] == "1,core,unreachable,,,1"
    expect sheet(north, "{path}/resilience.csv")[1] == "1,core,unreachable,,,"
    expect sheet(north, "{path}/outages.csv")[1] == "core,link-1-2,reachable,1.5000,13,0,1"
  })
}

test "a rerun with links tries no routers, and leaves the first study as it was" with scenarios {
  with_server(() => {
    north = sign_up("north")
    first = finished(north, add_study(north, ring, outages: "all"))
    second = finished(north, rerun(north, first, outages: "links"))
    expect sheet(north, "{second}/resilience.csv")[1..] == [
      "1,core,reachable,0,1.5000,link-1-2",
      "2,pair,reachable,0,1.5000,link-1-2",
      "3,edge,reachable,0,3.0000,link-1-4",
    ]
    expect sheet(north, "{second}/outages.csv") == ring_outages[..6]
    expect north.get("{second}/receivers.csv?outage=router-2").status() == 404
    expect rerun(north, second, title: "Fall").text_at("outages") == "links"

    if each(false, true) {
      kill()
      start([])
    }

    expect north.get(first).text_at("outages") == "all"
    expect sheet(north, "{first}/resilience.csv") == ring_resilience
    expect sheet(north, "{first}/outages.csv") == ring_outages
  })
}

// ranking.csv and receivers.csv, and what every download shares: when it's ready, how a candidate
// is named, and which queries are refused.
import csv
import server/scenarios { Reply, anonymous, becomes_true, set_disk_fault }
import ../downloads { is_download }
import ../main { with_server }
import ./samples { Sample, ring, star, star_ranks }
import ./steps { add_study, finished, ranks, sheet, sign_up }

test "the ranking is downloaded as CSV, by its own campus alone" with scenarios {
  with_server(() => {
    north = sign_up("north")
    study = finished(north, add_study(north, star))
    expect ranks(north, study) == star_ranks
    expect sign_up("south").get("{study}/ranking.csv").status() == 404
    expect anonymous().get("{study}/ranking.csv").status() == 401
  })
}

test "candidates that tie are in order of their names' bytes" with scenarios {
  with_server(() => {
    north = sign_up("north")
    sample = Sample { ..ring, candidates: "candidate,router\nrp2,2\nrp10,2\nRP3,2\n" }
    expect ranks(north, finished(north, add_study(north, sample)))
      == ["1,RP3,reachable,1.0000,5,0", "2,rp10,reachable,1.0000,5,0", "3,rp2,reachable,1.0000,5,0"]
  })
}

test "a receiver counts once in each of its sets, however often it's listed" with scenarios {
  with_server(() => {
    north = sign_up("north")
    sample = Sample {
      ..ring,
      sources: ring.sources + "web,4\n",
      receivers: ring.receivers + "web,5\nweb,5\n",
    }

    expect ranks(north, finished(north, add_study(north, sample))) == [
      "1,core,reachable,1.6667,10,0",
      "2,pair,reachable,1.6667,10,0",
      "3,edge,reachable,2.0000,12,0",
    ]
  })
}

test "each receiver's stretch is downloaded for the best candidate, or a chosen one"
    with scenarios {
  with_server(() => {
    north = sign_up("north")
    path = "{finished(north, add_study(north, star))}/receivers.csv"
    expect sheet(north, path) == [
      "candidate,set,source,receiver,status,rp,path_cost,shortest_cost,stretch",
      "pair,tv,1,2,routed,2,2,2,1.0000",
      "pair,tv,1,3,routed,3,3,3,1.0000",
    ]
    expect sheet(north, "{path}?candidate=side")[1..]
      == ["side,tv,1,2,routed,4,6,2,3.0000", "side,tv,1,3,routed,4,7,3,2.3333"]
    expect sheet(north, "{path}?candidate=annex")[1..]
      == ["annex,tv,1,2,receiver_cut_off,,,2,", "annex,tv,1,3,receiver_cut_off,,,3,"]
    expect north.get("{path}?candidate=attic").status() == 404
  })
}

test "a study has no ranking until it's done" with scenarios {
  with_server(() => {
    north = sign_up("north")
    set_disk_fault(:slow(2s))
    id = add_study(north, star).text_at("id")
    early = north.get("/studies/{id}/ranking.csv")
    expect early.status() == 409 and early.text_at("error") == "not_ready"
  })
}

test "a queued study's downloads get 409, but resilience.csv and outages.csv 404 without outages"
    with scenarios {
  with_server(() => {
    north = sign_up("north")
    set_disk_fault(:slow(2s))
    tried = add_study(north, ring, outages: "all")
    for name in ["ranking.csv", "receivers.csv?outage=link-1-2", "resilience.csv", "outages.csv"] {
      early = north.get("/studies/{tried.text_at("id")}/{name}")
      expect early.status() == 409 and early.text_at("error") == "not_ready"
    }

    untried = add_study(north, ring, outages: "none")
    for status in ["queued", "done"] {
      path = "/studies/{untried.text_at("id")}"
      expect becomes_true(10s, () => north.get(path).text_at("status") == status)
      for name in ["resilience.csv", "outages.csv"] {
        refused = north.get("{path}/{name}")
        expect refused.status() == 404
          and refused.text_at("message")
            == "the study has no outages, so rerun it with outages set to links or all"
      }
    }
  })
}

// The ranking has a ' before such names, so that a spreadsheet leaves them as they are.
test "a candidate is found by the name that was uploaded, or the one that the ranking shows"
    with scenarios {
  with_server(() => {
    name = each("10.0.0.1", "007", "3-4", "=rp", "'=rp", "'tis")
    north = sign_up("north")
    path = finished(north, add_study(north, star.plus_candidates("{name},1")))
    shown = csv.rows(sheet(north, "{path}/ranking.csv")[1], ',')[0][1]
    for asked in [name, shown] {
      rows = sheet(north, "{path}/receivers.csv?candidate={asked.percent_encode()}")
      expect csv.rows(rows[1], ',')[0] == [shown, "tv", "1", "2", "routed", "1", "2", "2", "1.0000"]
    }
  })
}

test "a name that was uploaded comes before one that's only shown that way" with scenarios {
  with_server(() => {
    north = sign_up("north")
    path = finished(north, add_study(north, star.plus_candidates("007,1\n'007,4")))
    for (name, rp) in [("007", "1"), ("%27007", "4")] {
      expect csv.rows(sheet(north, "{path}/receivers.csv?candidate={name}")[1], ',')[0][5] == rp
    }
  })
}

test "outages.csv finds a candidate by the name that a sheet shows, too" with scenarios {
  with_server(() => {
    north = sign_up("north")
    path = finished(north, add_study(north, ring.plus_candidates("007,4\n"), outages: "links"))
    rows = sheet(north, "{path}/outages.csv?candidate={each("007", "%27007")}")
    expect csv.rows(rows[2], ',')[0] == ["'007", "link-1-4", "reachable", "3.0000", "13", "0", "0"]
  })
}

fn expect_unknown_parameter(refused: Reply, name: Str) {
  expect refused.status() == 400 and refused.text_at("error") == "bad_request"
  expect refused.text_at("field") == name
}

test "a misspelt query is refused, and one that's right or blank gives its sheet" with scenarios {
  with_server(() => {
    north = sign_up("north")
    path = finished(north, add_study(north, ring, outages: "all"))
    for (download, name) in [
      ("receivers.csv?outages=link-1-2", "outages"),
      ("receivers.csv?canddate=edge", "canddate"),
      ("receivers.csv?Candidate=edge", "Candidate"),
      ("receivers.csv?candidate=edge&outages=", "outages"),
      ("ranking.csv?outage=router-2", "outage"),
      ("resilience.csv?candidate=edge", "candidate"),
      ("outages.csv?candidate=edge&outage=router-2", "outage"),
    ] {
      expect_unknown_parameter(north.get("{path}/{download}"), name)
    }

    expect sheet(north, "{path}/receivers.csv?outage=link-1-2")[1..]
      == ["core,tv,1,3,routed,2,6,4,1.5000", "core,tv,1,5,routed,2,7,5,1.4000"]
    expect sheet(north, "{path}/receivers.csv?candidate=&outage=")[1..]
      == ["core,tv,1,3,routed,2,2,2,1.0000", "core,tv,1,5,routed,2,3,3,1.0000"]
  })
}

test "a query is refused before the study is looked up, so it doesn't show whether there is one"
    with scenarios {
  with_server(() => {
    (north, south) = (sign_up("north"), sign_up("south"))
    for study in [finished(north, add_study(north, ring)), "/studies/{"0".repeat(32)}"] {
      expect_unknown_parameter(south.get("{study}/ranking.csv?x=1"), "x")
      expect south.get("{study}/ranking.csv").status() == 404
    }
  })
}

test "a stray parameter is refused only after a body that's too large, or a repeated parameter"
    with scenarios {
  with_server(() => {
    north = sign_up("north")
    path = "{finished(north, add_study(north, ring))}/receivers.csv?x=1&candidate=a&candidate=b"
    expect north.call("GET", path, " ".repeat(70_000)).status() == 413
    expect_unknown_parameter(north.get(path), "candidate")
  })
}

// This finds each download by itself. None of these values is the one that's used by default.
test "every part of a download's query changes its sheet, or is refused by name" with scenarios {
  with_server(() => {
    north = sign_up("north")
    study = finished(north, add_study(north, ring, outages: "all"))
    downloads = scenarios.served_routes().filter(((_, path)) => path.ends_with(".csv"))
    expect downloads.size >= 4
    var taken = List<Text>()
    for (_, pattern) in downloads {
      path = pattern.replace("/studies/:id", study)
      for (name, value) in [("candidate", "edge"), ("outage", "link-1-2")] {
        reply = north.get("{path}?{name}={value}")
        if reply.status() == 200 {
          expect reply.body != north.get(path).body
          expect north.get("{path}?&%{u8(name[0]).hex(2)}{name[1..]}={value}&").body == reply.body
          expect_unknown_parameter(north.get("{path}?{name}=&{name}={value}"), name)
          taken.push("{pattern.trim_prefix("/studies/:id/")}?{name}")
        } else {
          expect_unknown_parameter(reply, name)
        }

        before = if reply.status() == 200 { "{name}={value}&" } else { "" }
        for typo in [name[1..], name.upper_ascii(), "{name}s", "{name} ", "{name}[]", "{name}é"] {
          for rest in ["", "=", "={value}"] {
            refused = north.get("{path}?{before}{typo.percent_encode()}{rest}")
            expect_unknown_parameter(refused, typo)
          }
        }

        expect north.get("{path}?{before}={value}").status() == 400
      }
    }

    expect taken.sorted()
      == ["outages.csv?candidate", "receivers.csv?candidate", "receivers.csv?outage"]
  })
}

// A download gets 429 in place of the server library's 503, which test/floods.py brings about.
test "the routes that count as downloads are those that send a sheet" with scenarios {
  with_server(() => {
    for (method, route) in scenarios.served_routes() {
      expect is_download(method, route) == route.ends_with(".csv")
    }
  })
}

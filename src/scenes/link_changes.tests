// Reruns that send `link_changes`.
import csv
import tasks
import server/scenarios { TestClient, kill, start }
import ../input_files
import ../main { with_server }
import ../model
import ../plan { Topology }
import ./samples { Sample, ring, ring_ranks }
import ./steps {
  add_study, count_jobs, count_stored_rows, finished, ranks, rerun, send_changes, send_form, sheet,
  sign_up,
}

fn outage_names(client: TestClient, study: Str) -> List<Text> {
  sheet(client, "{study}/outages.csv")[1..].map(line => csv.rows(line, ',')[0][1])
}

test "a rerun sets a link's cost, in place of every earlier line, and leaves the base as it was"
    with scenarios {
  with_server(() => {
    north = sign_up("north")
    base = finished(north, add_study(north, ring.plus_links(each("", "1,2,3\n"))))
    changed = finished(north, send_changes(north, base, each("1,2,9", "1,2,12\n1,2,9")))
    expect ranks(north, changed) == [
      "1,edge,reachable,1.0000,9,0", "2,core,reachable,1.5000,13,0", "3,pair,reachable,1.5000,13,0",
    ]
    expect ranks(north, base) == ring_ranks
  })
}

test "a rerun removes a link, and keeps the router that's left with none" with scenarios {
  with_server(() => {
    north = sign_up("north")
    base = finished(north, add_study(north, ring))
    changed = finished(north, send_changes(north, base, "5,3,", outages: "all"))
    expect ranks(north, changed)
      == ["1,core,unreachable,,,1", "2,edge,unreachable,,,1", "3,pair,unreachable,,,1"]
    expect outage_names(north, changed) == [
      "link-1-2", "link-1-4", "link-2-3", "link-3-4", "router-1", "router-2", "router-3",
      "router-4", "router-5",
    ]
  })
}

test "a rerun adds a link to a new router, which its other files may name" with scenarios {
  with_server(() => {
    north = sign_up("north")
    base = finished(north, add_study(north, ring))
    accepted = send_changes(north, base, "4,6,1", [("receivers", "set,router\ntv,3\ntv,5\ntv,6")])
    changed = finished(north, accepted)
    expect ranks(north, changed) == [
      "1,pair,reachable,1.0000,8,0", "2,core,reachable,1.6667,10,0", "3,edge,reachable,2.0000,12,0",
    ]
    expect sheet(north, "{changed}/receivers.csv").last() == "pair,tv,1,6,routed,4,3,3,1.0000"
  })
}

test "a mistyped router is added like any other that's new" with scenarios {
  with_server(() => {
    north = sign_up("north")
    base = finished(north, add_study(north, ring))
    accepted = send_changes(north, base, "1,22,9", outages: "links")
    expect accepted.status() == 202

    changed = finished(north, accepted)
    expect ranks(north, changed) == ring_ranks
    lines = sheet(north, "{changed}/outages.csv")[1..]
    expect lines.size == 6 and lines[2] == "core,link-1-22,reachable,1.0000,5,0,0"
  })
}

test "a rerun moves a link, with its lines in either order" with scenarios {
  with_server(() => {
    north = sign_up("north")
    base = finished(north, add_study(north, ring))
    changes = each("3,5,\n4,5,1", "4,5,1\n3,5,")
    changed = finished(north, send_changes(north, base, changes, outages: "links"))
    expect ranks(north, changed) == [
      "1,pair,reachable,1.0000,5,0", "2,core,reachable,1.6667,7,0", "3,edge,reachable,2.0000,7,0",
    ]
    expect outage_names(north, changed)
      == ["link-1-2", "link-1-4", "link-2-3", "link-3-4", "link-4-5"]
    expect sheet(north, "{changed}/resilience.csv")[1..] == [
      "1,pair,reachable,0,1.5000,link-1-2",
      "2,core,reachable,0,3.0000,link-1-2",
      "3,edge,reachable,0,3.0000,link-1-4",
    ]
  })
}

test "link changes add up, even once the base is deleted and the server restarts" with scenarios {
  with_server(() => {
    north = sign_up("north")
    base = finished(north, add_study(north, ring))
    first = finished(north, send_changes(north, base, "1,2,9"))
    expect north.delete(base).status() == 204
    kill()
    start([])

    second = finished(north, send_changes(north, first, "1,4,20"))
    third = finished(north, rerun(north, second, title: "Fall"))
    for study in [second, third] {
      expect ranks(north, study) == [
        "1,core,reachable,1.0000,21,0",
        "2,pair,reachable,1.0000,21,0",
        "3,edge,reachable,1.4000,29,0",
      ]
    }
  })
}

test "link changes that can't be made are refused, and nothing is saved" with scenarios {
  with_server(() => {
    north = sign_up("north")
    base = finished(north, add_study(north, ring))
    listed = north.get("/studies").body
    first_upload = ring.files() + [("link_changes", "from,to,cost\n1,2,9")]
    for (refused, field) in [
      (send_changes(north, base, "1,3,"), "link_changes"),
      (send_changes(north, base, "2,2,5"), "link_changes"),
      (send_changes(north, base, "9,,"), "link_changes"),
      (send_changes(north, base, "1,2,\n1,2,5"), "link_changes"),
      (send_changes(north, base, ""), "link_changes"),
      (send_changes(north, base, "1,2,9", ring.files()[..1]), "link_changes"),
      (send_form(north, "/studies", "Ring", first_upload), "link_changes"),
      (send_changes(north, base, "1,2,0"), "link_changes.cost"),
      (send_changes(north, base, "1,2,9\n2,1,5"), "topology"),
    ] {
      expect refused.status() == 400 and refused.text_at("field") == field
    }

    expect send_changes(north, base, "1,2,9\n1,3,").text_at("message")
      == "link_changes: the earlier study has no link between 1 and 3 to remove, on line 3"

    // A refusal would tell another campus which links the study has.
    expect send_changes(sign_up("south"), base, each("1,2,", "1,3,")).status() == 404
    expect north.get("/studies").body == listed
    expect count_stored_rows() == 3 and count_jobs() == 0
  })
}

test "reruns that change one study at the same time, while it's deleted, each get their own changes"
    with scenarios {
  with_server(() => {
    north = sign_up("north")
    base = finished(north, add_study(north, ring))
    cases = [("1,2,2", 7), ("2,3,", 13), ("3,5,4", 8)]
    replies = simulate(only: [], () => tasks.map_index(4, i => {
      if i == 3 { north.delete(base) } else { send_changes(north, base, cases[i].0) }
    }))

    expect replies[3].status() == 204
    for i, (_, total_cost) in cases {
      if replies[i].status() == 404 { continue }
      rows = ranks(north, finished(north, replies[i])).map(line => csv.rows(line, ',')[0])
      expect rows.first_where(row => row[1] == "core") is some(core) and core[4] == "{total_cost}"
    }

    expect count_stored_rows() == 3 * replies.count(reply => reply.status() == 202)
  })
}

// Lists the routers and links backward, which mustn't matter.
fn as_file(edited: Topology) -> Text {
  lines = edited.routers.map(router => "{router},,")
    + edited.links.map(link => "{link.from},{link.to},{link.cost}")
  "from,to,cost\n{lines.reversed().join("\n")}"
}

fn every_download(client: TestClient, study: Str) -> List<Text> {
  var names: List<Text> = ["ranking.csv", "resilience.csv"]
  for candidate in ["core", "edge", "pair"] {
    names += ["outages.csv?candidate={candidate}", "receivers.csv?candidate={candidate}"]
  }

  names += outage_names(client, study).map(outage => "receivers.csv?outage={outage}")
  names.flat_map(name => sheet(client, "{study}/{name}"))
}

test "a chain of drawn link changes has the downloads of a topology that's edited by hand"
    with scenarios {
  set_time_limit(2m)
  with_server(() => {
    north = sign_up("north")
    var study = finished(north, add_study(north, ring, outages: "all"))
    var links = input_files.topology(ring.topology), compared = 0
    for seed in 0..20 {
      edits = model.any_edits(u32(seed), links)
      lines = edits.map(((from, to, cost)) => "{from},{to},{cost.map(it => "{it}") else ""}")
      accepted = send_changes(north, study, lines.join("\n"))
      edited = model.edited_by_hand(links, edits)
      if edited is some(by_hand) and model.disagreements(by_hand).is_empty() {
        sample = Sample { ..ring, topology: as_file(by_hand) }
        uploaded = finished(north, add_study(north, sample, outages: "all"))
        study = finished(north, accepted)
        expect every_download(north, study) == every_download(north, uploaded)
        links = by_hand
        compared += 1
      } else {
        expect accepted.status() == 400
        expect accepted.text_at("field") == if edited is none { "link_changes" } else { "topology" }
      }
    }

    expect 8 <= compared < 20
  })
}

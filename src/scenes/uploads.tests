// Which uploads are accepted, and what the others are told.
import server/scenarios { Reply, anonymous, kill, start }
import ../main { with_server }
import ./samples { Sample, connected_star, ring, ring_ranks, star, star_ranks }
import ./steps {
  add_study, count_jobs, count_stored_rows, finished, ranks, rerun, send_form, sign_up,
}

test "a bad upload is refused with its reason, and nothing is saved" with scenarios {
  with_server(() => {
    north = sign_up("north")
    refused = send_form(north, "/studies", "Core", [("topology", "from,to,cost\n1,2,0")])
    expect refused.status() == 400
    expect refused.text_at("message") == "topology.cost: must be 1 to 16777215, on line 2"
    expect send_form(north, "/studies", none, []).text_at("message") == "title: is needed"
    expect add_study(north, star, "").text_at("message") == "title: is needed"
    expect add_study(north, star, "a".repeat(201)).text_at("message")
      == "title: must be at most 200 bytes"
    expect north.post("/studies", "\{}").status() == 415
    expect add_study(anonymous(), star).status() == 401
    expect north.get("/studies").int_at("studies.size") == 0
  })
}

test "a study is saved once for each idempotency key, and survives a crash" with scenarios {
  with_server(() => {
    north = sign_up("north")
    expect add_study(north.with_header("idempotency-key", "k"), star).status() == 202

    // The server library keeps no response to a multipart form.
    expect add_study(north.with_header("idempotency-key", "k"), star).text_at("error")
      == "already_done"

    kill()
    start([])
    expect north.get("/studies").int_at("studies.size") == 1
  })
}

test "more lines for a link don't change a ranking, if the cheapest each way agree" with scenarios {
  with_server(() => {
    added = each("", "2,1,2\n3,1,3\n4,1,2", "1,2,9\n2,1,50\n2,1,2\n4,4,1\n4,4,5", "1,2,100")
    north = sign_up("north")
    path = finished(north, add_study(north, connected_star.plus_links(added)))
    expect ranks(north, path) == star_ranks[..3]
  })
}

test "an upload or a rerun whose two directions disagree is refused, and nothing is saved"
    with scenarios {
  with_server(() => {
    north = sign_up("north")
    first = finished(north, add_study(north, connected_star.plus_links("2,1,2\n3,1,3\n4,1,2")))
    listed = north.get("/studies").body
    for (sample, reason) in [
      (
        connected_star.plus_links("2,1,100"),
        "1 to 2 costs 2, but 2 to 1 costs 100, and 1 pair disagrees",
      ),
      (
        connected_star.plus_links("1,2,9\n2,1,9"),
        "1 to 2 costs 2, but 2 to 1 costs 9, and 1 pair disagrees",
      ),
      (
        Sample {
          ..connected_star,
          topology: "from,to,cost\n4,1,7\n1,4,2\n3,1,1\n3,1,8\n1,3,3\n1,2,2",
        },
        "1 to 3 costs 3, but 3 to 1 costs 1, and 2 pairs disagree",
      ),
    ] {
      for refused in [add_study(north, sample), rerun(north, first, sample.files(), "Core")] {
        expect refused.status() == 400 and refused.text_at("error") == "bad_request"
        expect refused.text_at("field") == "topology"
        expect refused.text_at("message")
          == "topology: {reason} in all. Make the two costs equal, "
            + "or write parallel links with their routers in the same order"
      }
    }

    expect north.get("/studies").body == listed
    expect count_stored_rows() == 3 and count_jobs() == 0
  })
}

fn expect_line_break(refused: Reply, file: Str, line: Int) {
  expect refused.status() == 400 and refused.text_at("field") == file
  expect refused.text_at("message")
    == "{file}: a quote begins a cell that has a line break, on line {line}"
}

test "ditto marks in a topology are refused, unless they're quoted as a spreadsheet saves them"
    with scenarios {
  with_server(() => {
    north = sign_up("north")
    typed = "from,to,cost,note\n2,3,1,fibre\n3,4,2,\"\n1,2,1,\"\n1,4,2,copper\n3,5,1,copper\n"
    expect_line_break(add_study(north, Sample { ..ring, topology: typed }), "topology", 3)
    expect count_stored_rows() == 0 and count_jobs() == 0

    saved = typed.replace(`"`, `""""`)
    path = finished(north, add_study(north, Sample { ..ring, topology: saved }))
    expect ranks(north, path) == ring_ranks
  })
}

test "ditto marks in a rerun's files are refused" with scenarios {
  with_server(() => {
    north = sign_up("north")
    base = finished(north, add_study(north, ring))
    for (file, text) in [
      ("candidates", "candidate,router,note\nedge,4,\"\ncore,2,\"\npair,2,x"),
      ("sources", "set,router,note\ntv,1,\"\ntv,2,\""),
      ("receivers", "set,router,note\ntv,5,\"\ntv,3,\""),
      ("link_changes", "from,to,note,cost\n3,5,\",1\n1,2,\",9"),
    ] {
      expect_line_break(rerun(north, base, [(file, text)]), file, 2)
    }

    expect count_stored_rows() == 3 and count_jobs() == 0
  })
}

// Showing, rerunning and deleting studies, and a campus's quota of them.
import tasks
import server/scenarios { Reply, TestClient, becomes_true, kill, set_disk_fault, start, wait }
import ../main { with_server }
import ./samples { connected_star, rewired_ranks, rewiring, ring, star, star_ranks }
import ./steps { add_study, count_stored_rows, finished, ranks, rerun, send_changes, sign_up }

// Expects the list, and each study's own reply, to be as it was accepted but for its status.
fn expect_done_as_accepted(client: TestClient, newest_first: [Reply]) {
  listed = client.get("/studies")
  expect listed.int_at("studies.size") == newest_first.size
  for i, accepted in newest_first {
    expected = accepted.body.replace(`"status":"queued"`, `"status":"done"`)
    expect listed.json_at("studies.{i}") == expected
    expect client.get("/studies/{accepted.text_at("id")}").body == expected
  }
}

test "a study keeps the title, creation time and rerun_of that it was accepted with"
    with scenarios {
  with_server(() => {
    north = sign_up("north")
    set_disk_fault(:slow(1s))  // So each is accepted, and is done, at a time of its own.
    spring = add_study(north, connected_star, "Spring")
    first = finished(north, spring)
    fall = rerun(north, first, title: "Fall")
    _ = finished(north, fall)
    set_disk_fault(:ok)
    expect spring.text_at("title") == "Spring" and not spring.contains("rerun_of")
    expect fall.text_at("title") == "Fall" and fall.text_at("rerun_of") == spring.text_at("id")
    expect spring.text_at("created_at") < fall.text_at("created_at")
    expect_done_as_accepted(north, [fall, spring])

    kill()
    start([])
    expect_done_as_accepted(north, [fall, spring])

    expect north.delete(first).status() == 204
    expect_done_as_accepted(north, [fall])
  })
}

test "a rerun ranks the changed topology, and leaves the first study as it was" with scenarios {
  with_server(() => {
    north = sign_up("north")
    first = finished(north, add_study(north, star, "Spring"))
    accepted = rerun(north, first, rewiring)
    expect accepted.text_at("title") == "Spring"
    expect "/studies/{accepted.text_at("rerun_of")}" == first
    expect ranks(north, finished(north, accepted)) == rewired_ranks
    expect ranks(north, first) == star_ranks
    expect north.get("/studies").text_at("studies.0.id") == accepted.text_at("id")
    expect rerun(north, first, title: "Fall").text_at("title") == "Fall"
    expect rerun(sign_up("south"), first, rewiring).status() == 404
  })
}

test "a deleted study leaves nothing, and its rerun stays" with scenarios {
  with_server(() => {
    north = sign_up("north")
    first = finished(north, add_study(north, star))
    second = finished(north, rerun(north, first, rewiring))
    expect north.delete(first).status() == 204
    expect north.get(first).status() == 404 and north.get("{first}/ranking.csv").status() == 404
    expect ranks(north, second) == rewired_ranks
    expect count_stored_rows() == 3
  })
}

// With `only: []` there are no faults, and just the order of the server's tasks changes.
test "a study may be deleted twice and rerun, all while it's being worked on" with scenarios {
  with_server(() => {
    north = sign_up("north")
    replies = simulate(only: [], () => {
      path = "/studies/{add_study(north, star).text_at("id")}"
      tasks.map_index(3, i => {
        if i == 0 { rerun(north, path, rewiring) } else { north.delete(path) }
      })
    })

    expect replies[1..].map(reply => reply.status()).sorted() == [204, 404]
    wait(5s)
    if replies[0].status() == 202 {
      expect ranks(north, finished(north, replies[0])) == rewired_ranks
      expect count_stored_rows() == 3
    } else {
      expect replies[0].status() == 404 and count_stored_rows() == 0
    }
  })
}

test "a campus that leaves while its study is queued leaves nothing" with scenarios {
  with_server(() => {
    north = sign_up("north")
    _ = finished(north, add_study(north, star))
    simulate(only: [], () => {
      expect add_study(north, star).status() == 202 and north.delete("/me").status() == 204
    })

    expect becomes_true(1m, () => count_stored_rows() == 0)
  })
}

test "a study's outages go when it's deleted, or its campus leaves" with scenarios {
  with_server(() => {
    north = sign_up("north")
    path = finished(north, add_study(north, ring, outages: "all"))
    _ = finished(north, add_study(north, ring, outages: "links"))
    expect north.delete(path).status() == 204 and count_stored_rows() == 4
    expect north.get("{path}/resilience.csv").status() == 404
    expect north.delete("/me").status() == 204
    expect becomes_true(1m, () => count_stored_rows() == 0)
  })
}

test "a campus with 500 studies has to delete one before it adds another" with scenarios {
  set_time_limit(2m)
  with_server(() => {
    (north, south) = (sign_up("north"), sign_up("south"))
    base = finished(south, add_study(south, ring))
    for _ in 0..499 { expect rerun(south, base).status() == 202 }

    refused = rerun(south, base)
    expect refused.status() == 409 and refused.text_at("error") == "conflict"
    expect refused.text_at("message") == "You have too many studies. Delete some first."
    mistaken = send_changes(south, base, "1,2,0")
    expect mistaken.status() == 400 and mistaken.text_at("field") == "link_changes.cost"

    listed = south.get("/studies")
    expect listed.int_at("studies.size") == 500
    expect add_study(north, ring).status() == 202
    expect south.delete("/studies/{listed.text_at("studies.0.id")}").status() == 204
    expect rerun(south, base).status() == 202
  })
}

// How the workers finish studies, and are shared between campuses.
import tasks
import server/scenarios { TestClient, becomes_true, set_disk_fault, wait }
import ../main { with_server }
import ./samples { Sample, ring, star, star_ranks }
import ./steps { add_study, count_jobs, finished, is_done, ranks, sheet, sign_up }

test "a study is queued, and then done" with scenarios {
  with_server(() => {
    north = sign_up("north")
    accepted = add_study(north, star)
    expect accepted.text_at("status") == "queued"
    expect becomes_true(5s, () => is_done(north, accepted.text_at("id")))
  })
}

// These studies all have the same candidates, so no stored rule could tell their rankings apart.
test "studies that run at the same time each get the ranking of their own files" with scenarios {
  with_server(() => {
    campuses = [sign_up("north"), sign_up("south")]
    replies = simulate(only: [], () => {
      sent = tasks.map_index(4, i => add_study(campuses[i % 2], Sample {
        ..star,
        topology: "from,to,cost\n1,2,{i + 1}\n1,3,10\n",
        candidates: "candidate,router\nrp,1\n",
      }))

      wait(1s)
      sent
    })

    for i, accepted in replies {
      path = finished(campuses[i % 2], accepted)
      expect ranks(campuses[i % 2], path) == ["1,rp,reachable,1.0000,{i + 11},0"]
      expect sheet(campuses[i % 2], "{path}/receivers.csv")[1]
        == "rp,tv,1,2,routed,1,{i + 1},{i + 1},1.0000"
    }
  })
}

// These have the same candidates and outages, so no stored rule could tell their surveys apart.
test "studies that run at the same time each get the outages of their own files" with scenarios {
  with_server(() => {
    campuses = [sign_up("north"), sign_up("south")]
    replies = simulate(only: [], () => {
      sent = tasks.map_index(4, i => {
        add_study(campuses[i % 2], ring.plus_links("1,5,{10 + i}\n"), outages: "all")
      })

      wait(1s)
      sent
    })

    stretches = ["1.2000", "1.1818", "1.1667", "1.1538"]
    for i, accepted in replies {
      lines = sheet(campuses[i % 2], "{finished(campuses[i % 2], accepted)}/outages.csv")
      expect lines.has("core,link-3-5,reachable,{stretches[i]},{14 + i},0,0")
    }
  })
}

// This runs many times, each with a different fault inside `simulate`: a crash, a power loss, a
// full disk or a failed sync, at each write and sync in turn.
test "whatever fails, an accepted study is finished and a retry doesn't add it twice"
    with scenarios {
  set_time_limit(5m)
  with_server(() => {
    campuses = [sign_up("north"), sign_up("south")].map(c => c.with_header("idempotency-key", "k"))
    asked = ["none", "all"]
    replies = simulate(() => {
      sent = tasks.map_index(2, i => add_study(campuses[i], star, outages: asked[i]))
      wait(1s)  // The workers save their results here, so faults reach those too.
      sent
    })

    for i, campus in campuses {
      // A client that got no reply can't tell if its study was saved, so it tries again.
      if replies[i].end is not :status(202) { _ = add_study(campus, star, outages: asked[i]) }

      saved = campus.get("/studies")
      expect saved.int_at("studies.size") == 1
      id = saved.text_at("studies.0.id")
      if replies[i].end is :status(202) { expect replies[i].text_at("id") == id }
      expect becomes_true(2m, () => is_done(campus, id))
      expect ranks(campus, "/studies/{id}") == star_ranks
      if asked[i] == "all" {
        expect sheet(campus, "/studies/{id}/outages.csv")[1..].size == 3 + 5
      }
    }
  })
}

fn count_done(client: TestClient) -> Int { client.get("/studies").body.count(`"status":"done"`) }

const backlog = 24

// A study takes no time in a scene, but it holds its worker until its result is saved. So on a disk
// that takes a second to sync, each worker finishes at most one study a second.
fn with_backlogs(scenario: fn(TestClient, TestClient, TestClient)) {
  with_server(() => {
    (north, south, east) = (sign_up("north"), sign_up("south"), sign_up("east"))
    set_disk_fault(:slow(1s))
    for campus in [north, south] {
      expect tasks.map_index(backlog, _ => add_study(campus, star).status()).all(it => it == 202)
    }

    scenario(north, south, east)
  })
}

test "two campuses with backlogs take turns at the workers" with scenarios {
  with_backlogs((north, south, _) => {
    wait(2500ms)  // From here on, each look falls between two syncs.
    var done = [count_done(north), count_done(south)]
    expect done.all(count => count < backlog / 2)
    while done.all(count => count < backlog - 2) {
      wait(1s)
      now = [count_done(north), count_done(south)]
      expect [now[0] - done[0], now[1] - done[1]].sorted() == [1, 2]
      done = now
    }

    expect becomes_true(30s, () => count_done(north) + count_done(south) == 2 * backlog)
  })
}

// The limit of two workers for a campus isn't enough here, since two backlogs can fill all three.
test "a third campus doesn't wait for two others' backlogs" with scenarios {
  with_backlogs((north, south, east) => {
    id = add_study(east, star).text_at("id")
    expect becomes_true(4s, () => is_done(east, id))
    expect count_done(north) < backlog / 2 and count_done(south) < backlog / 2
  })
}

test "a campus that's alone still leaves a worker free" with scenarios {
  with_server(() => {
    north = sign_up("north")
    set_disk_fault(:slow(1s))
    expect tasks.map_index(backlog, _ => add_study(north, star).status()).all(it => it == 202)
    wait(2500ms)
    done = count_done(north)
    wait(5s)
    expect count_done(north) == done + 2 * 5
  })
}

// A deleted study's job stays until a worker reaches it, and here the workers are slow.
test "a campus can't pile up jobs by adding studies and deleting them" with scenarios {
  set_time_limit(2m)
  with_server(() => {
    (north, south) = (sign_up("north"), sign_up("south"))
    set_disk_fault(:slow(1s))
    var accepted = List<Int>()
    for _ in 0..12 {
      replies = tasks.map_index(100, _ => add_study(north, star))
      ids = replies.filter(reply => reply.status() == 202).map(reply => reply.text_at("id"))
      expect replies.all(reply => reply.status() == 202 or reply.text_at("error") == "busy")
      expect tasks.map(ids, id => north.delete("/studies/{id}").status()).all(it => it == 204)
      accepted.push(ids.size)
    }

    // It may still delete a full backlog, and queue another.
    expect accepted[..10].all(count => count == 100)
    expect count_jobs() <= 1_000
    expect add_study(south, star).status() == 202

    set_disk_fault(:ok)
    expect becomes_true(1m, () => count_jobs() == 0)
    _ = finished(north, add_study(north, star))
  })
}

import tasks

// Sends these requests at once, and each takes `length`. Returns how long each one waited for its
// turn, in seconds, or none if it was refused.
fn waits(requests: [(Str, Work)], length: Duration) -> List<Int?> {
  began = Clock.monotonic()
  tasks.map_index(requests.size, i => wait_of(requests[i].0, requests[i].1, began, length))
}

fn wait_of(campus: Str, kind: Work, began: MonotonicTime, length: Duration) -> Int? {
  in_line(campus, kind, kind.max_in_line, turn => turn.with_core(() => {
    waited = Clock.monotonic() - began
    _ = tasks.sleep(length)
    waited.seconds()
  })) catch e {
    expect e.status == 429
    return none
  }
}

test "a campus has two requests of a kind worked on at once, and waits only for its own" {
  crowd: List<(Str, Work)> = List.filled(5, ("north", Work.download))
  expect waits(crowd + [("south", Work.download), ("north", Work.upload)], 4s)
    == [0, 0, 4, 4, 8, 0, 0]
}

test "a request that doesn't get its turn in time is refused" {
  expect waits(List.filled(5, ("north", Work.upload)), 15s) == [0, 0, 15, 15, none]
  expect waits(List.filled(5, ("north", Work.download)), 60s) == [0, 0, 60, 60, none]
}

test "a download that would make its campus's line too long is refused at once" {
  began = Clock.monotonic()
  north: List<(Str, Work)> = List.filled(202, ("north", Work.download))
  found = waits(north + [("south", Work.download)], 500ms)
  expect found[..200].all(wait => wait is not none) and found[200..] == [none, none, some(0)]
  expect Clock.monotonic() - began == 50s
}

test "a line has as many places as there's room for replies, from 2 to 200" {
  expect [1, 5, 6, 333, 334, 5_000].map(reply => places_in_line(:download, reply, 1_000))
    == [200, 200, 166, 3, 2, 2]
  expect places_in_line(:download, 5_000, none) == 200
  expect places_in_line(:upload, 0, 1_000) == system.no_limit
}

// Sends downloads of these sizes, which share 100 bytes, and each takes `length`. Returns the
// second at which each began or was refused, and whether it began.
fn starts(sizes: [Size], length: Duration) -> List<(Int, Bool)> {
  began = Clock.monotonic()
  tasks.map_index(sizes.size, i => {
    in_line(
      "north",
      :download,
      200,
      turn => turn.with_memory(sizes[i], 100, () => turn.with_core(() => {
        waited = Clock.monotonic() - began
        _ = tasks.sleep(length)
        (waited.seconds(), true)
      })),
    ) catch error.Error { status: 429, .. } {
      ((Clock.monotonic() - began).seconds(), false)
    }
  })
}

test "a campus has half of the memory for downloads, or one larger download at a time" {
  expect starts([25, 25], 4s) == [(0, true), (0, true)]
  expect starts([25, 26], 4s) == [(0, true), (4, true)]
  expect starts([500, 500], 4s) == [(0, true), (4, true)]
}

test "waiting for memory and then for a core takes 100 s at most in all" {
  expect starts(List.filled(6, 15), 60s)
    == [(0, true), (0, true), (60, true), (60, true), (100, false), (100, false)]
}

import tasks

// Sends these requests at once, and each takes `length`. Returns how long each one waited for its
// turn, in seconds, or none if it was refused.
fn waits(requests: [(Str, Work)], length: Duration) -> List<Int?> {
  began = Clock.monotonic()
  tasks.map_index(requests.size, i => wait_of(requests[i].0, requests[i].1, began, length))
}

fn wait_of(campus: Str, kind: Work, began: MonotonicTime, length: Duration) -> Int? {
  in_turn(campus, kind, () => {
    waited = Clock.monotonic() - began
    _ = tasks.sleep(length)
    waited.seconds()
  }) catch e {
    expect e.status == 429
    return none
  }
}

test "a campus has two requests of a kind worked on at once, and waits only for its own" {
  crowd: List<(Str, Work)> = List.filled(5, ("north", Work.download))
  expect waits(crowd + [("south", Work.download), ("north", Work.upload)], 4s)
    == [0, 0, 4, 4, 8, 0, 0]
}

test "a request that doesn't get its turn in time is refused" {
  expect waits(List.filled(5, ("north", Work.upload)), 15s) == [0, 0, 15, 15, none]
  expect waits(List.filled(5, ("north", Work.download)), 60s) == [0, 0, 60, 60, none]
}

// These tests try every route, and find each one by themselves. They run the real server on a
// simulated network, disk and clock, as do those in scenes/, which has a file for each subject.
import server/access_test { Customer }
import server/request_search
import server/scenarios { anonymous }
import server/two_worlds
import ./scenes/samples { star }
import ./scenes/steps { add_study, finished, log_in, rerun, send_changes, sign_up }

pub fn with_server(scenario: fn()) { scenarios.run(main, scenario) }

// If the tests can't make up a request that works for a new route, send one here.
fn set_up_customer(name: Str) -> Customer {
  (owner, spare) = (sign_up(name), log_in(name))
  sample = star.plus_candidates("{name},1")
  path = finished(owner, add_study(owner, sample, "{name}'s core", outages: "all"))
  _ = owner.get("{path}/outages.csv?candidate={name}")
  _ = owner.get("{path}/receivers.csv?outage=link-1-2")
  _ = owner.get("{path}/receivers.csv?candidate={name}")
  _ = finished(owner, rerun(owner, path, [("topology", star.topology)], "{name}'s rerun"))
  _ = finished(owner, send_changes(owner, path, "1,4,\n4,9,1"))
  Customer { people: [owner], leavers: [(spare, spare.new_request("POST", "/logout", ""))] }
}

test "each route keeps campuses apart" with scenarios {
  set_time_limit(5m)
  access_test.run(with_server, set_up_customer)
}

// This fails if a generated request breaks a rule in state.stet, causes a panic or gets a 500.
test "no sequence of requests breaks a rule" (seed: request_search.Seed) with scenarios {
  request_search.run(with_server, seed, set_up_customer)
}

// This runs in two worlds, and North adds its study in only one. Then South and a guest try every
// route, and the test fails if they're sent anything different.
test "nobody else can tell that a campus has a study" with scenarios {
  two_worlds.run(with_server, worlds => {
    (north, south) = (set_up_customer("north").people[0], set_up_customer("south").people[0])
    _ = worlds.secretly(
      owner: north,
      outsiders: [south, anonymous()],
      () => add_study(north, star, outages: "all"),
    )
  })
}

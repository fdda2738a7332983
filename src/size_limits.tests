// upload.tests tries each limit on a form.
import ./examples { group, plan_of }

test "the work of a study's outages is counted as README.md says" {
  links: List<(plan.Router, plan.Router, plan.LinkCost)> = [
    (1, 2, 1),
    (2, 1, 1),
    (2, 3, 1),
    (4, 4, 1),
  ]
  wanted = plan_of(links, [1, 2], [1, 2, 3], [group("a", [1]), group("b", [1, 2, 3, 4])])
  each_network = 2 * (9 + 4) * (2 + 5 + 1) + 6 * (5 + 5)
  expect outage_work(wanted, :links) == (2 + 1) * each_network
  expect outage_work(wanted, :links_and_routers) == (2 + 9 + 1) * each_network
}

test "a study with the most candidates may have 706 outages" {
  expect most_outages(plan.max_candidate_lines) == 706
}

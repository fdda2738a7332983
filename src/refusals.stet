// Puts what's wrong with a request into words, as a 400 that names the field to mend.
import error
import ./directions { Disagreement }
import ./link_changes
import ./plan

pub fn refusal(field: Str, take reason: error.Sentence) -> error.Error {
  error.with_field(error.bad_request(reason), field)
}

pub fn missing(file: Str) -> error.Error { refusal(file, "is needed") }

pub fn for_plan(problem: plan.Problem) -> error.Error {
  match problem {
    :unknown_router(file, group, stray) => refusal(
      "{file.name}[{group}]",
      "router {stray} isn't in the topology. If it has no links, add the line '{stray},,' there",
    )
    :no_receivers(set) => refusal("sources[{set}]", "this set has no receivers")
    :no_sources(set) => refusal("receivers[{set}]", "this set has no sources")
    :too_large | :unknown_end(_) | :repeated_name(_) | :no_candidates =>
      panic("no file is read that way")
  }
}

pub fn for_link_changes(problem: link_changes.Problem) -> error.Error {
  reason: error.Sentence = match problem {
    :no_such_link(it) =>
      "the earlier study has no link between {it.from} and {it.to} to remove, on line {it.line}"
    :also_has_cost(it) =>
      "the link between {it.from} and {it.to} is given a cost, but is removed on line {it.line}"
    :too_many_links => "would leave the topology with over {plan.max_topology_lines} links"
    :too_many_routers => "would leave the topology with over {plan.max_routers} routers"
  }

  refusal("link_changes", reason)
}

pub fn for_directions(first: Disagreement, count: Size) -> error.Error {
  Disagreement { low, high, cost, cost_back } = first
  costs: error.Sentence = "{low} to {high} costs {cost}, but {high} to {low} costs {cost_back}"
  pairs: Literal = if count == 1 { "pair disagrees" } else { "pairs disagree" }
  refusal("topology", "{costs}, and {count} {pairs} in all. {how_to_mend}")
}

const how_to_mend: Literal =
  "Make the two costs equal, or write parallel links with their routers in the same order"

// Reads a study from an upload form, and checks that its files agree with each other.
import error
import multipart { Form }
import ./input_files
import ./plan { Group, Plan, Router, max_members, max_pairs }
import ./state { Title }

// Returns none if the form has no title, or a browser sent it blank.
pub fn title(form: Form) -> Title? {
  sent = try form.fields.get("title")
  if sent.is_blank() { return none }
  error.check_field("title", Title.of(sent), "must be at most 200 bytes")
}

// A rerun passes the `earlier` plan, which stands in for each file that the form leaves out.
pub fn plan_in(form: Form, earlier: Plan? = none) -> Plan {
  check_parts(form)
  topology = read_file(form, "topology", input_files.topology) else copy earlier?.topology
  sources = read_file(form, "sources", input_files.sources) else copy earlier?.sources
  receivers = read_file(form, "receivers", input_files.receivers) else copy earlier?.receivers
  candidates = read_file(form, "candidates", input_files.candidates) else copy earlier?.candidates
  wanted = Plan {
    topology: topology else fail missing("topology"),
    sources: sources else fail missing("sources"),
    receivers: receivers else fail missing("receivers"),
    candidates: candidates else fail missing("candidates"),
  }

  check_routers(wanted)
  check_sets(wanted)
  check_candidates(wanted.candidates)
  wanted
}

const file_names: List<Text> = ["topology", "sources", "receivers", "candidates"]

// If a misnamed file were ignored, a rerun would seem to show that the change made no difference.
fn check_parts(form: Form) {
  for file in form.files {
    if not file_names.has(file.header.field_name) {
      fail refusal(file.header.field_name, "isn't one of a study's files")
    }
  }

  for (name, _) in form.fields.all {
    if file_names.has(name) { fail refusal(name, "has to be sent as a file") }
    if name != "title" { fail refusal(name, "isn't one of the form's fields") }
  }
}

// Returns none if the form has no such file. A failure's field is the file, and then any column.
fn read_file<T: Owned>(form: Form, name: Str, parse: fn([u8]) -> T fails error.Error) -> T? {
  file = try form.file(name)
  parse(file.content) catch e {
    column = error.field_of(e)
    field = if column.is_empty() { "{name}" } else { "{name}.{column}" }
    fail error.with_field(e, field)
  }
}

fn missing(file: Str) -> error.Error { refusal(file, "is needed") }

fn refusal(field: Str, take reason: error.Sentence) -> error.Error {
  error.with_field(error.bad_request(reason), field)
}

// A mistyped number would otherwise pass for a router that's cut off, and spoil the ranking.
fn check_routers(wanted: Plan) {
  known = Set.of(wanted.topology.routers)
  check_known(known, "sources", wanted.sources)
  check_known(known, "receivers", wanted.receivers)
  check_known(known, "candidates", wanted.candidates)
}

fn check_known(known: Set<Router>, file: Str, groups: [Group]) {
  for group in groups {
    stray = group.routers.first_where(router => not known.has(router)) else continue
    fail refusal(
      "{file}[{group.name}]",
      "router {stray} isn't in the topology. If it has no links, add the line '{stray},,' there",
    )
  }
}

fn check_sets(wanted: Plan) {
  var pairs = 0
  for set in wanted.sources {
    receivers = plan.find(wanted.receivers, set.name)
      else fail refusal("sources[{set.name}]", "this set has no receivers")
    pairs += set.routers.size * receivers.routers.size
  }

  for set in wanted.receivers {
    if plan.find(wanted.sources, set.name) is none {
      fail refusal("receivers[{set.name}]", "this set has no sources")
    }
  }

  if pairs > max_pairs {
    fail refusal("receivers", "make {pairs} pairs with their sources, and the most is {max_pairs}")
  }
}

fn check_candidates(candidates: [Group]) {
  for candidate in candidates {
    if candidate.routers.size > max_members {
      fail refusal("candidates[{candidate.name}]", "has over {max_members} members")
    }
  }
}

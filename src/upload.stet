// Reads a study from an upload form, and checks that its files agree with each other.
import error
import multipart { Form }
import ./directions
import ./input_files
import ./link_changes
import ./outages { Scope }
import ./plan { Link, Plan, Topology }
import ./refusals { missing, refusal }
import ./size_limits
import ./state { Title }

// Returns none if the form has no title, or a browser sent it blank.
pub fn title(form: Form) -> Title? {
  sent = try form.fields.get("title")
  if sent.is_blank() { return none }
  error.check_field("title", Title.of(sent), "must be at most 200 bytes")
}

// Returns none if the form has no `outages`, or a browser sent it blank.
pub fn scope(form: Form) -> Scope? {
  sent = try form.fields.get("outages")
  if sent.is_blank() { return none }
  error.check_field(
    "outages",
    Scope.all.first_where(it => it.word == sent),
    "must be none, links or all",
  )
}

// A rerun passes the `earlier` plan, which stands in for each file that the form leaves out.
pub fn plan_in(form: Form, asked: Scope, earlier: Plan? = none) -> Plan {
  claim if succeeds { directions.nothing_is_undercut(result.topology.links) }
  claim if succeeds and form.file("link_changes") is some(file) {
    earlier is some(base)
      and result.topology == link_changes.apply(base.topology, input_files.changes(file.content))
  }

  check_parts(form)
  topology = changed_topology(form, earlier)
    else read_file(form, "topology", input_files.topology)
    else copy earlier?.topology
  if topology is some(chosen) { check_directions(chosen.links) }
  sources = read_file(form, "sources", input_files.sources) else copy earlier?.sources
  receivers = read_file(form, "receivers", input_files.receivers) else copy earlier?.receivers
  candidates = read_file(form, "candidates", input_files.candidates) else copy earlier?.candidates
  wanted = Plan(
    topology else fail missing("topology"),
    sources else fail missing("sources"),
    receivers else fail missing("receivers"),
    candidates else fail missing("candidates"),
  ) catch plan.Problem(problem) {
    fail refusals.for_plan(problem)
  }

  size_limits.enforce(wanted, asked)
  wanted
}

const file_names: List<Text> = ["topology", "link_changes", "sources", "receivers", "candidates"]

// If a misnamed file were ignored, a rerun would seem to show that the change made no difference.
fn check_parts(form: Form) {
  for file in form.files {
    if not file_names.has(file.header.field_name) {
      fail refusal(file.header.field_name, "isn't one of a study's files")
    }
  }

  for (name, _) in form.fields.all {
    if file_names.has(name) { fail refusal(name, "has to be sent as a file") }
    if name is not "title" | "outages" { fail refusal(name, "isn't one of the form's fields") }
  }
}

// Returns none if the form has no `link_changes`.
fn changed_topology(form: Form, earlier: Plan?) -> Topology? {
  file = try form.file("link_changes")
  base = earlier else fail refusal("link_changes", "is only for a rerun")
  if form.file("topology") is not none {
    fail refusal("link_changes", "can't be sent with a topology")
  }

  changes = parsed("link_changes", file.content, input_files.changes)
  link_changes.apply(base.topology, changes) catch problem {
    fail refusals.for_link_changes(problem)
  }
}

// Returns none if the form has no such file.
fn read_file<T: Owned>(form: Form, name: Str, parse: fn([u8]) -> T fails error.Error) -> T? {
  file = try form.file(name)
  parsed(name, file.content, parse)
}

// A failure's field is the file, and then any column.
fn parsed<T: Owned>(name: Str, content: [u8], parse: fn([u8]) -> T fails error.Error) -> T {
  parse(content) catch e {
    column = error.field_of(e)
    field = if column.is_empty() { "{name}" } else { "{name}.{column}" }
    fail error.with_field(e, field)
  }
}

// This isn't a rule of `Plan`, since plans that were saved before it still have to load.
fn check_directions(links: [Link]) {
  claim succeeds == directions.nothing_is_undercut(links)

  found = directions.disagreements(links)
  if not found.is_empty() { fail refusals.for_directions(found[0], found.size) }
}

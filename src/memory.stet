// Estimates the memory that studies need, so that one is accepted only if there's room for it. What
// is in use now would say too little: a queued study has yet to run, and a restart lays out the
// same rows differently. test/full_memory.py tries these figures on the built server.
import error
import runtime
import server/private_rows { Private }
import server/store
import ./outages { Scope }
import ./plan { Group, Plan }
import ./resilience { Survey }
import ./size_limits
import ./state { State, Study }
import ./workers

// The most that each use may take of the server's memory. The runtime begins to refuse logins and
// to stop work once three quarters is in use. These add up to a little more, but all except
// `bodies` are counted by estimates that leave slack. test/floods.py checks the real total.
pub table Share | divisor: Int {
  studies       | 2
  downloads     | 8   // sheets that are being made
  uploads       | 16  // forms that are being read and saved
  bodies        | 8   // forms and sheets on their way in or out
}

// Returns none if the server has no memory limit, as in a simulation.
pub fn Share.bytes(self) -> Size? { (try runtime.read(:memory_limit)) / @divisor }

// Fails with 507 unless every study can be kept with its results, while each worker runs the
// largest and its largest sheet is made.
pub fn check_room(state: State, room: Size?) {
  if room is some(bytes) and needed(state) > bytes {
    fail error.with_client_message(
      error.new(507, "the studies would need {needed(state)} bytes of {bytes}", code: "full"),
      "The server has no room for this study. Delete some, or ask for more memory.",
    )
  }
}

fn needed(state: State) -> Int {
  kept = state.plans.sum_by(it => it.kept, total)
    + state.studies.sum_by(it => it.promised, total)
    + state.surveys.sum_by(it => it.kept, total)

  // A worker runs a study, and then copies its survey as it saves it.
  per_worker =
    largest(state.plans.all_by(it => it.by_run)) + largest(state.studies.all_by(it => it.by_survey))
  kept + workers.count * per_worker + largest(state.plans.all_by(it => it.by_download))
}

fn largest<V: Copy + Owned>(
  take by_size: store.Iter<(Text, Text), V, store.InMemory, store.ByIndex<Int>>,
) -> Int {
  for row in by_size.reversed() { return row.walk_key() }
  0
}

// The store keeps these indexes up to date, and builds them afresh at each start. So they cover
// every row, whichever build saved it. Those named `by_…` put the rows in order of an estimate, to
// find the largest. The others add up their rows' estimates under this one key.
const total = 0

pub data PlanSizes {
  kept: store.Index<Int>,
  by_run: store.Index<Int>,
  by_download: store.Index<Int>,
}

pub PlanSizes is store.Indexes<(Text, Text), Private<Plan>> {
  fn add_keys(edit self, _key: (Text, Text), row: Private<Plan>) {
    wanted = row.read_for_index(@kept)
    @kept.add_amount(total, bytes_to_keep(wanted))
    @by_run.add(bytes_to_run(wanted))
    @by_download.add(bytes_to_download(wanted))
  }
}

// A queued study is promised the room for its survey.
pub data StudySizes { promised: store.Index<Int>, by_survey: store.Index<Int> }

pub StudySizes is store.Indexes<(Text, Text), Private<Study>> {
  fn add_keys(edit self, _key: (Text, Text), row: Private<Study>) {
    study = row.read_for_index(@promised)
    if study.status is not :queued or study.outages is :no_outages { return }
    bytes = study.survey_bytes else largest_survey
    @promised.add_amount(total, bytes)
    @by_survey.add(bytes)
  }
}

pub data SurveySizes { kept: store.Index<Int> }

pub SurveySizes is store.Indexes<(Text, Text), Private<Frozen<Survey>>> {
  fn add_keys(edit self, _key: (Text, Text), row: Private<Frozen<Survey>>) {
    survey = row.read_for_index(@kept)
    @kept.add_amount(total, bytes_of_survey(survey.trials.size, survey.standings.size))
  }
}

// The bytes of one item, rounded up. If you add a field to one of these types, or a column to a
// sheet, raise its number. The text of a name is counted apart, unless it's mentioned here.
const per_study = 4_096      // a `Study`, its job, and the fixed parts of its other rows
const per_router = 4         // a `plan.Router`, in a topology or a group
const per_link = 16          // a `plan.Link`
const per_group = 64         // a `plan.Group`, without its routers
const per_entry = 64         // a `ranking.Entry`
const per_network_item = 64  // a router or a link in a `network.Network`
const per_tree_router = 12   // a router in a `network.Tree`
const per_pair = 96          // a `routing.Pair` and its `routing.Route`
const per_trial = 64         // a `trials.Trial`, without its scores
const per_score = 32         // a `ranking.Score` in a trial
const per_standing = 192     // a `resilience.Standing`, with its name
const per_sheet_line = 100   // a line of receivers.csv or outages.csv

// Lists grow by doubling, and so do the blocks that hold them, so data may take nearly twice its
// size.
const slack = 2

// A plan and its ranking, with the study's own row and its job.
fn bytes_to_keep(wanted: Plan) -> Size {
  topology = per_router * wanted.topology.routers.size + per_link * wanted.topology.links.size
  sets = bytes_of_groups(wanted.sources) + bytes_of_groups(wanted.receivers)
  candidates = bytes_of_groups(wanted.candidates)
  ranking = wanted.candidates.sum(candidate => per_entry + candidate.name.size)
  slack * (per_study + topology + sets + candidates + ranking)
}

fn bytes_of_groups(groups: [Group]) -> Size {
  groups.sum(group => per_group + group.name.size + per_router * group.routers.size)
}

// A copy of the plan, its network, a tree for each member of one candidate, and every pair's route.
fn bytes_to_run(wanted: Plan) -> Size {
  routers = wanted.topology.routers.size
  network = per_network_item * (routers + wanted.topology.links.size)
  most_members = wanted.candidates.map(candidate => candidate.routers.size).max() else 0
  trees = per_tree_router * routers * most_members
  pairs = wanted.sum_over_pairs(set => per_pair + set.size)
  bytes_to_keep(wanted) + slack * (network + trees + pairs)
}

// A survey has a trial for each outage, and a score in each trial for each candidate.
fn bytes_of_survey(trials: Size, candidates: Size) -> Size {
  slack * (trials * (per_trial + per_score * candidates) + per_standing * candidates)
}

// What a study's survey will take, worked out before the study has run.
pub fn bytes_to_promise(wanted: Plan, scope: Scope) -> Size {
  bytes_of_survey(outages.list(wanted.topology, scope).size, wanted.candidates.size)
}

// This is promised to a queued study that has no `survey_bytes`. memory.tests checks that fewer
// candidates can't make a larger one.
const largest_survey =
  bytes_of_survey(size_limits.most_outages(plan.max_candidate_lines), plan.max_candidate_lines)

// What a request takes while it's worked on, and how much of that its reply keeps until it's read.
pub data Need { working: Size, reply: Size }

// This is for the largest form, since a form's size isn't known until it's read.
pub const for_upload = Need { working: 48 << 20, reply: 0 }

// This is for any of the candidates. Its routes are worked out as they are in a run.
pub fn for_receivers_sheet(wanted: Plan) -> Need {
  longest_name = wanted.candidates.map(candidate => cell_size(candidate.name)).max() else 0
  sheet = wanted.sum_over_pairs(set => per_sheet_line + longest_name + cell_size(set))
  Need { working: bytes_to_run(wanted) + slack * sheet, reply: sheet }
}

pub fn for_outages_sheet(outage_count: Size) -> Need {
  sheet = outage_count * (per_sheet_line + longest_cell)
  Need { working: slack * sheet, reply: sheet }
}

// Making the study's largest sheet.
fn bytes_to_download(wanted: Plan) -> Size {
  most_outages = wanted.topology.routers.size + wanted.topology.links.size
  max(for_receivers_sheet(wanted).working, for_outages_sheet(most_outages).working)
}

// A sheet writes each quote twice.
fn cell_size(name: Str) -> Size { name.size + name.count("\"") }

// This is for the longest `plan.Name`, if it's all quotes.
const longest_cell = 200

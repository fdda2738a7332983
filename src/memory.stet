// Estimates the memory that studies need, so that one is accepted only if there's room for it. What
// is in use now would say too little: a queued study has yet to run, and a restart lays out the
// same rows differently. test/full_memory.py tries these figures on the built server.
import error
import runtime
import server/private_rows { Private }
import server/store
import ./outages { Scope }
import ./plan { Group, Plan }
import ./resilience { Survey }
import ./state { State, Study }
import ./workers

// The most that each use may take of the server's memory. The runtime begins to refuse logins and
// to stop work once three quarters is in use. These add up to a little more, but all except
// `bodies` are counted by estimates that leave slack. test/floods.py checks the real total.
pub table Share | divisor: Int {
  studies       | 2
  downloads     | 8   // sheets that are being made
  uploads       | 16  // forms that are being read and saved
  bodies        | 8   // forms and sheets on their way in or out
}

// Returns none if the server has no memory limit, as in a simulation.
pub fn Share.bytes(self) -> Size? { (try runtime.read(:memory_limit)) / @divisor }

// Fails with 507 unless every study can be kept with its results, while each worker runs the
// largest and its largest sheet is made.
pub fn check_room(state: State, room: Size?) {
  if room is some(bytes) and needed(state) > bytes {
    fail error.with_client_message(
      error.new(507, "the studies would need {needed(state)} bytes of {bytes}", code: "full"),
      "The server has no room for this study. Delete some, or ask for more memory.",
    )
  }
}

fn needed(state: State) -> Int {
  kept = state.plans.sum_by(it => it.kept, total)
    + state.studies.sum_by(it => it.promised, total)
    + state.surveys.sum_by(it => it.kept, total)

  // A survey is copied as it's saved.
  to_run =
    largest(state.plans.all_by(it => it.to_run)) + largest(state.studies.all_by(it => it.to_save))
  kept + workers.count * to_run + largest(state.plans.all_by(it => it.to_download))
}

fn largest<V: Copy + Owned>(
  take by_size: store.Iter<(Text, Text), V, store.InMemory, store.ByIndex<Int>>,
) -> Int {
  for row in by_size.reversed() { return row.walk_key() }
  0
}

// The store keeps these indexes up to date, and builds them afresh at each start. So they cover
// every row, whichever build saved it. All of the amounts are added up under this one key.
const total = 0

pub data PlanSizes {
  kept: store.Index<Int>,
  to_run: store.Index<Int>,
  to_download: store.Index<Int>,
}

pub PlanSizes is store.Indexes<(Text, Text), Private<Plan>> {
  fn add_keys(edit self, _key: (Text, Text), row: Private<Plan>) {
    wanted = row.read_for_index(@kept)
    @kept.add_amount(total, to_keep(wanted))
    @to_run.add(to_run(wanted))
    @to_download.add(to_download(wanted))
  }
}

// A queued study is promised the room for its survey.
pub data StudySizes { promised: store.Index<Int>, to_save: store.Index<Int> }

pub StudySizes is store.Indexes<(Text, Text), Private<Study>> {
  fn add_keys(edit self, _key: (Text, Text), row: Private<Study>) {
    study = row.read_for_index(@promised)
    if study.status is not :queued or study.outages is :no_outages { return }
    bytes = study.survey_bytes else largest_survey
    @promised.add_amount(total, bytes)
    @to_save.add(bytes)
  }
}

pub data SurveySizes { kept: store.Index<Int> }

pub SurveySizes is store.Indexes<(Text, Text), Private<Frozen<Survey>>> {
  fn add_keys(edit self, _key: (Text, Text), row: Private<Frozen<Survey>>) {
    survey = row.read_for_index(@kept)
    @kept.add_amount(total, survey_of(survey.trials.size, survey.standings.size))
  }
}

// The numbers below are the bytes of each item, rounded up. Lists grow by doubling, and so do the
// blocks that hold them, so data may take nearly twice its size.
const slack = 2

// A plan and its ranking, with the study's own row and its job.
fn to_keep(wanted: Plan) -> Size {
  topology = 4 * wanted.topology.routers.size + 16 * wanted.topology.links.size
  groups = size_of(wanted.sources) + size_of(wanted.receivers) + size_of(wanted.candidates)
  ranking = wanted.candidates.sum(candidate => 64 + candidate.name.size)
  slack * (4_096 + topology + groups + ranking)
}

fn size_of(groups: [Group]) -> Size {
  groups.sum(group => 64 + group.name.size + 4 * group.routers.size)
}

// A copy of the plan, its network, a tree for each member of one candidate, and every pair's route.
fn to_run(wanted: Plan) -> Size {
  routers = wanted.topology.routers.size
  network = 64 * (routers + wanted.topology.links.size)
  members = wanted.candidates.map(candidate => candidate.routers.size).max() else 0
  to_keep(wanted)
    + slack * (network + 12 * routers * members + wanted.sum_over_pairs(it => 96 + it.size))
}

// What a request takes while it's worked on, and how much of that its reply keeps until it's read.
pub data Need { working: Size, reply: Size }

// This is for the largest form, since a form's size isn't known until it's read.
pub const for_upload = Need { working: 48 << 20, reply: 0 }

// A sheet's line has up to this many bytes, apart from its names.
const line_size = 100

// This is for any of the candidates. Its routes are worked out as they are in a run.
pub fn for_receivers_sheet(wanted: Plan) -> Need {
  name = wanted.candidates.map(candidate => cell_size(candidate.name)).max() else 0
  sheet = wanted.sum_over_pairs(set => line_size + name + cell_size(set))
  Need { working: to_run(wanted) + slack * sheet, reply: sheet }
}

// The longest name has 100 quotes, and each is written twice.
pub fn for_outages_sheet(outage_count: Size) -> Need {
  sheet = outage_count * (line_size + 200)
  Need { working: slack * sheet, reply: sheet }
}

fn to_download(wanted: Plan) -> Size {
  most_outages = wanted.topology.routers.size + wanted.topology.links.size
  max(for_receivers_sheet(wanted).working, for_outages_sheet(most_outages).working)
}

fn cell_size(name: Str) -> Size { name.size + name.count("\"") }

pub fn survey_bytes(wanted: Plan, scope: Scope) -> Size {
  survey_of(outages.list(wanted.topology, scope).size, wanted.candidates.size)
}

fn survey_of(trials: Size, candidates: Size) -> Size {
  slack * (trials * (64 + 32 * candidates) + 192 * candidates)
}

// The limit on steps allows this many outages with the most candidates.
const largest_survey = survey_of(706, plan.max_candidate_lines)

// Runs studies in the background. A study's job is saved in the same change as the study, so it
// outlasts a crash, and campuses take turns at the workers.
import cores
import error
import json { Json }
import tasks
import server/http
import server/jobs
import server/private_rows { Private }
import server/saved_state { Tx }
import ./access
import ./outages { Scope }
import ./plan { Plan }
import ./ranking { Entry }
import ./resilience { Survey }
import ./state { database, max_studies, State }

// Other modules can't build one, so only `queue` can say which campus a job reads for.
pub type Run { pub readonly campus: Text, pub readonly study: Text }
Run is Json { is_saved = true }

data Runs {}

Runs is jobs.Queue {
  name = "studies"
  Value = Run
}

// A deleted study's job stays until a worker reaches it, so the quota of studies doesn't limit
// jobs. This lets a campus delete a full backlog and queue another.
const max_jobs = 2 * max_studies

// Call this in the change that adds the study.
pub inline fn queue(edit tx: Tx, study: Str) {
  claim if succeeds { Runs {}.count_for(tx, tx.user_id) <= max_jobs }

  campus = copy tx.user_id
  if Runs {}.count_for(tx, campus) >= max_jobs {
    fail error.new(429, "Your deleted studies are still in the queue. Try later.", code: "busy")
  }

  Runs {}.add(edit tx, campus, Run { campus, study })
}

pub const count = 3

// One campus never has every worker, so another's study can start at once.
const options = jobs.Options {
  max_concurrent: count,
  max_concurrent_per_owner: 2,
  give_up: :not_ever,
  try_timeout: 30m,
  limits: tasks.Limits { cpu: :total(10m) },
}

// Far more than the largest study needs. It's under the limit in `options`, so that a study that
// runs away is marked as failed, and isn't tried forever.
const study_limits = tasks.Limits { cpu: :total(5m) }

pub fn start(edit router: http.Router<Text>) {
  database.background(
    edit router,
    operator => Runs {}.run(
      database,
      :exact,
      job => work_on(job.value),
      (state, tx, run, outcome) => {
        tx.act_for(operator, run.campus)
        save(edit state, tx, run.study, outcome)
      },
      options,
    ),
  )
}

// There's no survey if the study asked for no outages.
data Results { entries: List<Entry>, survey: Frozen<Survey>? = none }

type Outcome = ranked(Results) | failed | deleted

fn work_on(job: Run) -> Outcome {
  (wanted, scope) = access.plan_for_job(database.state(), job) else return :deleted
  attempt(() => results_of(wanted, scope))
}

fn results_of(wanted: Plan, scope: Scope) -> Results {
  entries = ranking.rank(wanted)
  if scope is :no_outages { return Results { entries } }
  Results { entries, survey: Frozen.of(resilience.survey(wanted, entries, scope)) }
}

// Fails if another try might go better, and the queue then makes one.
fn attempt(rank: pure fn() -> Results) -> Outcome {
  results = tasks.isolated(study_limits, () => cores.compute(rank)) catch tasks.StopReport(report) {
    match report.reason {
      :panic | :cpu => return :failed
      :memory | :canceled | :shutdown => fail error.unavailable("the study was stopped")
    }
  }

  :ranked(results else fail error.unavailable("the server is too busy for a study"))
}

fn save(edit state: State, tx: Tx, id: Str, outcome: Outcome) {
  viewer = access.writer_for(tx)
  key = viewer.key(id)
  if not state.studies.has(key) { return }  // It was deleted while it ran.

  var study = viewer.study(state, id)
  if study.status is not :queued { return }  // The first result stands.

  // The rules in state.stet make this impossible, but their proofs rest on the test. They don't
  // assume that the rules held before this change.
  if not state.plans.has(key) or state.rankings.has(key) or state.surveys.has(key) {
    panic("a queued study has a plan and no results")
  }

  match outcome {
    :ranked(results) => {
      study.status = :done
      state.rankings.insert(key, Private(tx.user_id, results.entries))
      if study.outages is not :no_outages {
        // The proof that such a study has a survey once it's done rests on this panic.
        survey = results.survey else panic("a study that asked for outages was surveyed")
        state.surveys.insert(key, Private(tx.user_id, survey))
      }
    }
    :failed => study.status = :failed
    :deleted => panic("a deleted study doesn't come back")
  }

  state.studies.put(key, Private(tx.user_id, study))
}

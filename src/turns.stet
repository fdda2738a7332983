// Shares the CPU between campuses, for the long work that a request does itself. A few bytes can
// ask for seconds of it, and it competes with the workers that run everyone's studies.
import error
import server/http { Request, SignedIn }
import server/slots

// Each kind has its own line, so a campus can still upload while its downloads wait. A wait leaves
// time for the work itself, within its route's time limit.
pub table Work | longest_wait: Duration {
  upload       | 20s
  download     | 100s
}

const max_per_campus = 2

// Runs `work` once the caller's campus has room for it. Fails with 429 if that takes too long.
pub fn compute<R: Copy + Owned>(
  caller: SignedIn<Text>,
  request: Request,
  kind: Work,
  work: pure fn() -> R fails error.Error,
) -> R {
  in_turn(caller.id, kind, () => request.compute(work))
}

fn in_turn<R: Owned>(campus: Str, kind: Work, work: fn() -> R fails error.Error) -> R {
  slots.run_when_free("{kind.name} {campus}", () => max_per_campus, kind.longest_wait, work)
    else fail error.new(429, "Your campus has too many {kind}s at once.", code: "busy")
}

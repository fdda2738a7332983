// Shares the CPU and memory between campuses, for the long work that a request does itself. A few
// bytes can ask for a lot of both, and it competes with the workers that run everyone's studies.
import error
import system
import server/http { Request, SignedIn }
import server/slots
import ./memory { Need, Share }

// Each kind has its own line, so a campus can still upload while its downloads wait. A wait leaves
// time for the work itself, within its route's time limit. The server bounds the uploads in line.
pub table Work | longest_wait: Duration | max_in_line: Int | share: Share {
  upload       | 20s                    | system.no_limit  | :uploads
  download     | 100s                   | 200              | :downloads
}

const max_per_campus = 2

// Only this module makes one, so a request can't compute without having memory set aside.
pub type Turn { campus: Text, kind: Work, wait_until: MonotonicTime }

// Runs `work` once there's memory for it. Load anything large inside `work`, so that a request
// holds nothing while it waits. Fails with 429 if the line is too long, or takes too long.
pub fn hold<R: Owned>(
  caller: SignedIn<Text>,
  kind: Work,
  need: Need,
  work: fn(Turn) -> R fails error.Error,
) -> R {
  places = places_in_line(kind, need.reply, Share.bodies.bytes())
  in_line(caller.id, kind, places, turn => {
    turn.with_memory(need.working, kind.share.bytes(), () => work(turn))
  })
}

// All of a line's replies have to fit in `room`, since the client may read none until it has the
// last, and the server library cuts off such a client when it runs short.
fn places_in_line(kind: Work, reply: Size, room: Size?) -> Int {
  if room is some(bytes) and reply > 0 {
    (bytes / reply).clamp(max_per_campus, kind.max_in_line)
  } else {
    kind.max_in_line
  }
}

fn in_line<R: Owned>(
  campus: Str,
  kind: Work,
  places: Int,
  work: fn(Turn) -> R fails error.Error,
) -> R {
  turn = Turn { campus, kind, wait_until: Clock.monotonic() + kind.longest_wait }
  slots.try_run(slots.Limit { name: "line", max_per_key: places }, turn.key(), () => work(turn))
    else fail busy(kind)
}

// A campus may have half of `room`, so that some is left for another. Larger work runs alone.
fn Turn.with_memory<R: Owned>(
  self,
  bytes: Size,
  room: Size?,
  work: fn() -> R fails error.Error,
) -> R {
  all = room else return work()
  slots.run_when_free_by_size(@kind.name, bytes, all, @time_left(), max_per_tenant: all / 2, work)
    else fail busy(@kind)
}

// Runs `work` once the campus may use another core. Fails with 429 if that takes too long.
pub fn Turn.compute<R: Copy + Owned>(
  self,
  request: Request,
  work: pure fn() -> R fails error.Error,
) -> R {
  @with_core(() => request.compute(work))
}

fn Turn.with_core<R: Owned>(self, work: fn() -> R fails error.Error) -> R {
  slots.run_when_free(@key(), () => max_per_campus, @time_left(), work) else fail busy(@kind)
}

fn Turn.key(self) -> Text { "{@kind.name} {@campus}" }

fn Turn.time_left(self) -> Duration { @wait_until - Clock.monotonic() }

pub fn busy(kind: Work) -> error.Error {
  error.new(429, "There are too many {kind}s at once. Try later.", code: "busy")
}

// What the server does about its memory limit, beyond what the library does.
//
// The store refuses most writes at 75% of the limit, and keeps the room from there to 77% as a
// reserve for small ones. A route chooses how to write by what should happen to it then:
//
// - `database.write` suits most routes. It gets 507 at 75%.
// - `write_unless_full` is for rows that pile up without end, as posts and replies do. It gets 507
//   sooner, so that they leave room for the rest.
// - `write_even_if_full` is for a change that only adds a few small rows to record what it did, as
//   a move or a break does. It uses the reserve, and gets 507 if there's no room there at that
//   moment.
// - `write_urgently` is for what someone's safety or privacy depends on, which is a request to be
//   kept apart or deleting an account. It uses the reserve too, and waits for room there.
import backoff { Backoff }
import error
import runtime
import semaphore { Semaphore }
import settings
import tasks
import server/http { Request, Response, SignedIn }
import server/saved_state { Tx }
import ./state { database, State }

// Below this, the library sets no memory aside for checking a password.
const smallest_limit = 112 << 20

pub fn check_limit() {
  if runtime.read(:memory_limit) is some(limit) and limit < smallest_limit {
    fail settings.invalid(
      "STET_MEMORY",
      "must be at least 112M, or nobody could log in or delete their account once memory is full",
    )
  }
}

// Runs work for a route that writes, and fails with 507 if it runs out of memory before it has
// saved anything. If the whole request ran out, the library would answer that it may have been
// done.
pub fn if_there_is_room<R: Copy + Owned>(work: concurrent fn() -> R fails error.Error) -> R {
  tasks.isolated(work) catch tasks.StopReport(stop) {
    if stop.had_side_effect {
      fail error.outcome_unknown("the work was stopped", :stopped, :app)
    }

    match stop.reason {
      :memory => fail no_room()
      :canceled | :shutdown => fail error.unavailable()
      :panic | :cpu => fail error.other("{stop}")
    }
  }
}

fn no_room() -> error.Error {
  error.new(507, "memory is full, so nothing was saved", code: "memory")
}

// Each open request takes some 60 KB of the reserve. Stopping posts here, short of the store's 75%,
// leaves enough for as many requests as the server lets in at once.
const full_percent = 72

pub inline fn write_unless_full(
  request: Request,
  caller: SignedIn<Text>,
  change: saved_state.Edit<State, Response>,
) -> Response {
  // Memory is measured out here, because a change can't use that port. The refusal comes last, so
  // that a repeat of a saved request still gets its first answer, and a request that's wrong anyway
  // gets its own 4xx. Failing discards the edits.
  is_full = is_over(full_percent)
  database.write(request, caller, (state, tx) => {
    response = change(edit state, edit tx)
    if is_full { fail no_room() }
    response
  })
}

pub inline fn write_even_if_full(
  request: Request,
  caller: SignedIn<Text>,
  change: saved_state.Edit<State, Response>,
) -> Response {
  database.write(request, caller, (state, tx) => using_reserve(edit state, edit tx, change))
}

inline fn using_reserve(
  edit state: State,
  edit tx: Tx,
  change: saved_state.Edit<State, Response>,
) -> Response {
  response = change(edit state, edit tx)
  tx.allow_when_full()
  response
}

// The store counts against the reserve what it only needs for a moment: a roster for each change
// that's being saved, and buffers while it rewrites its log. So when memory is tight these writes
// take turns, and one that's refused tries again for about 15 seconds.
pub inline fn write_urgently(
  request: Request,
  caller: SignedIn<Text>,
  change: saved_state.Edit<State, Response>,
) -> Response {
  var waits = Backoff(max_attempts: 24, first_delay: 50ms, max_delay: 1s), is_retry = false
  loop {
    return in_turn(() => {
      // A second `write` would only repeat the first one's refusal.
      if is_retry {
        database.change(caller, (state, tx) => using_reserve(edit state, edit tx, change))
      } else {
        write_even_if_full(request, caller, change)
      }
    }) catch refusal {
      if refusal.status != 507 or not is_tight() or not waits.wait() { fail refusal }
      is_retry = true
      continue
    }
  }
}

// It has one permit, for all of the cores.
pub locked port Reserve = Semaphore

fn in_turn(write: concurrent fn() -> Response fails error.Error) -> Response {
  if not is_tight() { return write() }
  semaphore.with_permit(Reserve, () => if_there_is_room(write)) catch tasks.CancelReason(_) {
    fail error.unavailable()
  }
}

// Below this there's plenty of room for what's only needed for a moment. So taking turns would just
// be slower, and a 507 has a cause that waiting is unlikely to cure, such as a full disk.
const tight_percent = 50

fn is_tight() -> Bool { is_over(tight_percent) }

// Whether what outlasts a request takes more than this much of the limit.
fn is_over(percent: Int) -> Bool {
  runtime.read(:memory_limit) is some(limit)
    and runtime.read(:memory_long_lived) is some(used)
    and used > limit / 100 * percent
}

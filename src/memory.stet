// What the server does about its memory limit, beyond what the library does.
import backoff { Backoff }
import error
import runtime
import semaphore { Semaphore }
import settings
import tasks
import server/http { Request, Response, SignedIn }
import server/saved_state
import ./state { database, State }

// Below this, the library sets no memory aside for checking a password.
const smallest_limit = 112 << 20

pub fn check_limit() {
  if runtime.read(:memory_limit) is some(limit) and limit < smallest_limit {
    fail settings.invalid(
      "STET_MEMORY",
      "must be at least 112M, or nobody could log in or delete their account once memory is full",
    )
  }
}

// Runs work for a route that writes, and fails with 507 if it runs out of memory before it has
// saved anything. If the whole request ran out, the library would answer that it may have been
// done.
pub fn if_there_is_room<R: Copy + Owned>(work: concurrent fn() -> R fails error.Error) -> R {
  tasks.isolated(work) catch tasks.StopReport(stop) {
    if stop.had_side_effect {
      fail error.outcome_unknown("the work was stopped", :stopped, :app)
    }

    match stop.reason {
      :memory => fail no_room()
      :canceled | :shutdown => fail error.unavailable()
      :panic | :cpu => fail error.other("{stop}")
    }
  }
}

fn no_room() -> error.Error {
  error.new(507, "memory is full, so nothing was saved", code: "memory")
}

// The store's own reserve is from 75% to 77% of the limit, and each open request takes some 60 KB
// of it. Stopping here leaves enough for as many requests as the server lets in at once.
const full_percent = 72

// Like `database.write`, for the posts and replies that fill memory in the end.
pub inline fn write_unless_full(
  request: Request,
  caller: SignedIn<Text>,
  change: saved_state.Edit<State, Response>,
) -> Response {
  is_full = is_over(full_percent)
  database.write(request, caller, (state, tx) => {
    response = change(edit state, edit tx)
    if is_full { fail no_room() }
    response
  })
}

// It has one permit, for all of the cores.
pub locked port Reserve = Semaphore

// Like `database.write`, for a change that calls `allow_when_full` and has to work for as long as
// the reserve lasts. The store counts against the reserve what it only needs for a moment: a roster
// for each change that's being saved, and buffers while it rewrites its log. So these take turns,
// and one that's refused tries again for about 15 seconds.
pub inline fn write_from_reserve(
  request: Request,
  caller: SignedIn<Text>,
  change: saved_state.Edit<State, Response>,
) -> Response {
  var waits = Backoff(max_attempts: 24, first_delay: 50ms, max_delay: 1s), is_retry = false
  loop {
    return in_turn(() => {
      // A second `write` would only repeat the first one's refusal.
      if is_retry {
        database.change(caller, change)
      } else {
        database.write(request, caller, change)
      }
    }) catch refusal {
      if refusal.status != 507 or not is_over(50) or not waits.wait() { fail refusal }
      is_retry = true
      continue
    }
  }
}

fn in_turn(write: concurrent fn() -> Response fails error.Error) -> Response {
  if not is_over(50) { return write() }
  semaphore.with_permit(Reserve, () => if_there_is_room(write)) catch tasks.CancelReason(_) {
    fail error.unavailable()
  }
}

// Whether what outlasts a request takes more than this much of the limit.
fn is_over(percent: Int) -> Bool {
  runtime.read(:memory_limit) is some(limit)
    and runtime.read(:memory_long_lived) is some(used)
    and used > limit / 100 * percent
}

// What the server does about its memory limit, beyond what the library does.
import error
import runtime
import settings
import tasks

// Below this, the library sets no memory aside for checking a password.
const smallest_limit = 112 << 20

pub fn check_limit() {
  if runtime.read(:memory_limit) is some(limit) and limit < smallest_limit {
    fail settings.invalid(
      "STET_MEMORY",
      "must be at least 112M, or nobody could log in or delete their account once memory is full",
    )
  }
}

// For work that saves nothing, in a route that writes. If the whole request ran out of memory, the
// library would answer that it may have been done.
pub fn if_there_is_room<R: Copy + Owned>(work: concurrent fn() -> R fails error.Error) -> R {
  tasks.isolated(work) catch tasks.StopReport(stop) {
    match stop.reason {
      :memory => fail error.new(507, "there's no room to work it out", code: "memory")
      :canceled | :shutdown => fail error.unavailable()
      :panic | :cpu => fail error.other("{stop}")
    }
  }
}

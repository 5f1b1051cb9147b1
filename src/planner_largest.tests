// Plans for the largest practice, with as many ties and requests as the quotas allow.
import random
import runtime
import ./matching { Facts }
import ./plan
import ./planner
import ./roster { Limits }
import ./worlds { befriend, bond, world }

const client_count = 500
const quota = 50

// Everyone is unplaced, and has a bond with each mate from two earlier circles of six.
fn drawn_practice(limits: Limits, has_requests: Bool) -> Facts {
  var rng = random.new(u64(limits.min))
  var clients =
    List.filled_by(client_count, i => "{Char.of(u32(0x100 + i)) else panic("a letter")}")
  var facts = world("", clients.join(""), limits)
  for _ in 0..2 {
    rng.shuffle(edit clients)
    for circle in clients.chunks(6) {
      for at, one in circle {
        for other in circle[..at] { bond(edit facts, one, other) }
      }
    }
  }

  rng.shuffle(edit clients)
  for at, one in clients {
    for step in 1..=quota / 2 {
      befriend(edit facts, one, clients[(at + step) % client_count])
    }
  }

  if not has_requests { return facts }
  facts.roster.edit_value(
    roster => for asker in roster.active.keys() {
      rng.shuffle(edit clients)
      for other in clients[..quota].filter(it => it != asker) { roster.keep_apart(asker, other) }
    }
  )

  facts
}

fn steps_so_far() -> Int {
  runtime.read(:test_steps) else panic("a test counts its steps")
}

// Steps stand for time, and don't depend on the machine. The built server takes a few seconds over
// this many.
const max_steps = 50_000_000_000

test "the largest practice is planned in a few seconds, and nobody who fits is left out" {
  set_time_limit(2m)
  limits = each(Limits { min: 3, max: 6 }, Limits { min: 7, max: 12 }, Limits { min: 12, max: 12 })
  facts = drawn_practice(limits, has_requests: each(false, true))
  before = steps_so_far()
  changes = planner.propose(facts)
  expect steps_so_far() - before < max_steps
  expect plan.moves_in(changes).size == min(client_count, client_count / limits.min * limits.max)
}

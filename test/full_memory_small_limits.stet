// At any setting at which the server starts, a client can log in and leave when memory is full, and
// a trainer who asks for a plan gets a plain answer.
import error
import exec
import io
import web
import ./steps/built {
  Created, join_all, leave, log_in, max_clients, seat, sign_up_trainer, try_starting,
}
import ./steps/memory { limit_of, Talkers }

const settings: List<Literal> = ["32M", "64M", "96M", "111M", "112M"]
const talker_count = 180
const circle_size = 6

// The answer is a new plan, or 507 with the last one unchanged.
fn ask_for_plan(trainer: web.Client) {
  last = trainer.get_json<Created>("/plans/latest")
  latest = trainer.post_json<Created>("/plans", "\{}") catch error.Error { code: "507", .. } {
    last
  }

  if trainer.get_json<Created>("/plans/latest") != latest { panic("that isn't the latest plan") }
}

// Returns false if the server refuses to start.
fn fill_and_use(limit: exec.EnvVar) -> Bool {
  var server = try_starting([limit]) else return false
  trainer = sign_up_trainer()
  clients = join_all(trainer, talker_count)
  seat(trainer, clients, circle_size)
  _ = trainer.post_json<Created>("/plans", "\{}")
  var talkers = Talkers(clients)

  // A large plan is asked for with less and less room.
  _ = join_all(trainer, max_clients - talker_count, "latecomer")
  while talkers.fill_some() { ask_for_plan(trainer) }

  for round in 1..=2 {
    talkers.fill_memory()
    leave(log_in("client{talker_count - round}"))
    ask_for_plan(trainer)
    server.kill_and_restart()
  }

  server.stop()
  io.remove_tree("data")
  true
}

fn main() {
  var has_started = false
  for setting in settings { has_started = fill_and_use(limit_of(setting)) }
  if not has_started {
    panic("the server should start at the setting that README.md gives")
  }
}

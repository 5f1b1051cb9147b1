// At any setting at which the server starts, a client can log in and leave when memory is full, and
// a trainer who asks for a plan gets a plain answer.
import error
import exec
import io
import json
import web
import ./steps/built {
  Account, api_for, Created, join, leave, seat, sign_up_trainer, start, try_starting,
}
import ./steps/memory { limit_of, Talkers }

const settings: List<Literal> = ["32M", "64M", "96M", "111M", "112M"]
const client_count = 500
const talker_count = 180
const circle_size = 6

fn log_in(name: Str) -> Account {
  login = json.object().put("name", name).put("password", "a long password").finish()
  api_for(none).post_json<Account>("/login", login)
}

// The answer is a new plan, or 507 with the last one unchanged.
fn ask_for_plan(trainer: web.Client) {
  last = trainer.get_json<Created>("/plans/latest")
  latest = trainer.post_json<Created>("/plans", "\{}") catch error.Error { code: "507", .. } {
    last
  }

  if trainer.get_json<Created>("/plans/latest") != latest { panic("that isn't the latest plan") }
}

// Returns false if the server refuses to start.
fn fill_and_use(limit: exec.EnvVar) -> Bool {
  var server = try_starting([limit]) else return false
  trainer = sign_up_trainer()
  clients = List.filled_by(talker_count, i => join(trainer, "client{i}"))
  seat(trainer, clients, circle_size)
  _ = trainer.post_json<Created>("/plans", "\{}")
  var talkers = Talkers(clients)

  // A large plan is asked for with less and less room.
  for i in talker_count..client_count { _ = join(trainer, "client{i}") }
  while talkers.fill_some() { ask_for_plan(trainer) }

  for round in 1..=2 {
    talkers.fill_memory()
    leave(log_in("client{talker_count - round}"))
    ask_for_plan(trainer)
    _ = exec.stop(server, :kill, 0s)
    server = start([limit])
  }

  if exec.stop(server, :term, 10s) is not :exited(0) { panic("the server didn't stop cleanly") }
  io.remove_tree("data")
  true
}

fn main() {
  var has_started = false
  for setting in settings { has_started = fill_and_use(limit_of(setting)) }
  if not has_started {
    panic("the server should start at the setting that README.md gives")
  }
}

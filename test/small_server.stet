// Fills the memory of a small server, and then logs in, deletes an account and asks for a plan.
import error
import exec
import json
import web
import ./steps/built {
  Account, api_for, Created, join, leave, seat, sign_up_trainer, start, try_starting,
}
import ./steps/memory { limit_of, Talkers }

const client_count = 180
const circle_size = 6

fn log_in(name: Str) -> Account {
  login = json.object().put("name", name).put("password", "a long password").finish()
  api_for(none).post_json<Account>("/login", login)
}

// The answer is a new plan, or 507 with the last one unchanged.
fn ask_for_plan(trainer: web.Client) {
  last = trainer.get_json<Created>("/plans/latest")
  latest = trainer.post_json<Created>("/plans", "\{}") catch error.Error { code: "507", .. } {
    last
  }

  if trainer.get_json<Created>("/plans/latest") != latest { panic("that isn't the latest plan") }
}

fn main() {
  limit = limit_of("64M")
  var server = try_starting([limit]) else return

  trainer = sign_up_trainer()
  clients = List.filled_by(client_count, i => join(trainer, "client{i}"))
  seat(trainer, clients, circle_size)
  _ = trainer.post_json<Created>("/plans", "\{}")
  var talkers = Talkers(clients)

  for round in 1..=2 {
    talkers.fill_memory()
    leave(log_in("client{client_count - round}"))
    ask_for_plan(trainer)
    _ = exec.stop(server, :kill, 0s)
    server = start([limit])
  }

  if exec.stop(server, :term, 10s) is not :exited(0) { panic("the server didn't stop cleanly") }
}

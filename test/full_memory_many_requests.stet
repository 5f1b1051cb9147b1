// The largest practice already has 21,000 requests to be kept apart, so each change to its roster
// is large. In a full memory, one caller makes more without a pause, deletes accounts and asks for
// a plan.
import error
import tasks
import ./steps/built {
  Account, avoid, Created, dismiss, join_all, leave, max_clients, seat, sign_up_trainer, start,
}
import ./steps/memory { limit_of, Talkers }

const circle_size = 5
const earlier_requests = 42
const more_requests = 4

// Each client in turn asks about the next one that they haven't yet, starting outside their circle.
fn ask(clients: [Account], first_round: Int, rounds: Int, callers_at_once: Int) {
  tasks.each_index(rounds * max_clients, callers_at_once, at => {
    (round, i) = (first_round + at / max_clients, at % max_clients)
    avoid(clients[i], clients[(i + 10 + round) % max_clients])
  })
}

fn main() {
  server = start([limit_of("256M")])
  trainer = sign_up_trainer()
  clients = join_all(trainer, max_clients)
  seat(trainer, clients, circle_size)
  ask(clients, 0, earlier_requests, callers_at_once: 4)
  var talkers = Talkers(clients)

  talkers.fill_memory()
  ask(clients, earlier_requests, more_requests, callers_at_once: 1)
  for i in 0..5 {
    dismiss(trainer, clients[400 + i * circle_size])
    leave(clients[450 + i * circle_size])
  }

  _ = trainer.post_json<Created>("/plans", "\{}") catch error.Error { code: "507", .. } {
    Created { id: "" }
  }

  server.stop()
}

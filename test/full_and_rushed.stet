// The worst case for the reserve: the smallest server, the largest practice, and a crowd of callers
// at once. They use up their quotas of requests to be kept apart, and then most of them go.
import backoff { Backoff }
import error
import exec
import json { Json }
import tasks
import web
import ./steps/built {
  Account, api_for, avoid, dismiss, join, leave, Named, seat, sign_up_trainer, start,
}
import ./steps/memory { limit_of, Talkers }

data Me is Json { apart: List<Named>, apart_former: List<Named> }

const client_count = 500
const circle_size = 5
const max_kept_apart = 50
const earlier_requests = 46
const callers_at_once = 100
const stayers = 100
const leavers = 20  // who delete their own accounts. The trainer deletes the rest.

fn main() {
  var server = start([limit_of("112M")])
  trainer = sign_up_trainer()
  clients = List.filled_by(client_count, i => join(trainer, "client{i}"))
  seat(trainer, clients, circle_size)
  tasks.each_index(client_count, 4, i => {
    for step in 0..earlier_requests { avoid(clients[i], clients[(i + 10 + step) % client_count]) }
  })

  var talkers = Talkers(clients)
  talkers.fill_memory()

  // Most of these are about circle mates, so they close the circles too.
  tasks.each_index(client_count, callers_at_once, i => {
    for step in 1..=max_kept_apart - earlier_requests {
      avoid(clients[i], clients[(i + step) % client_count])
    }
  })

  tasks.each_index(client_count - stayers, callers_at_once, i => {
    client = clients[client_count - 1 - i]
    if i < leavers { leave(client) } else { dismiss_when_admitted(trainer, client) }
  })

  _ = exec.stop(server, :kill, 0s)
  server = start([limit_of("112M")])
  for client in clients[..stayers] {
    me = api_for(client).get_json<Me>("/me")
    if me.apart.size + me.apart_former.size != max_kept_apart { panic("a request is lost") }
  }

  if exec.stop(server, :term, 10s) is not :exited(0) { panic("the server didn't stop cleanly") }
}

// When a core is short of time, the library turns away some of its heaviest caller's requests with
// 503, before their handler runs. That's the trainer here. Any other refusal fails the test.
fn dismiss_when_admitted(trainer: web.Client, client: Account) {
  var waits = Backoff(max_attempts: 8, first_delay: 500ms, max_delay: 2s)
  loop {
    dismiss(trainer, client) catch refusal {
      if refusal is not error.Error { code: "503", .. } or not waits.wait() { fail refusal }
      continue
    }

    return
  }
}

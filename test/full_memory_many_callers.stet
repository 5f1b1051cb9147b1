// The worst case for the reserve: the smallest server, the largest practice, and a crowd of callers
// at once. They use up their quotas of requests to be kept apart, and then most of them go.
//
// Run it with --thorough, as the gate does. Without that it gets a development build, whose code
// takes 5 MB more of the limit, and some of the deletions then often run out of memory.
import backoff { Backoff }
import error
import tasks
import web
import ./steps/built {
  Account, avoid, dismiss, join_all, leave, max_clients, max_kept_apart, requests_of, seat,
  sign_up_trainer, start,
}
import ./steps/memory { limit_of, Talkers }

const circle_size = 5
const earlier_requests = 46
const callers_at_once = 100
const stayers = 100
const leavers = 20  // who delete their own accounts. The trainer deletes the rest.

fn main() {
  var server = start([limit_of("112M")])
  trainer = sign_up_trainer()
  clients = join_all(trainer, max_clients)
  seat(trainer, clients, circle_size)
  tasks.each_index(max_clients, 4, i => {
    for step in 0..earlier_requests { avoid(clients[i], clients[(i + 10 + step) % max_clients]) }
  })

  var talkers = Talkers(clients)
  talkers.fill_memory()

  // Most of these are about circle mates, so they close the circles too.
  tasks.each_index(max_clients, callers_at_once, i => {
    for step in 1..=max_kept_apart - earlier_requests {
      avoid(clients[i], clients[(i + step) % max_clients])
    }
  })

  tasks.each_index(max_clients - stayers, callers_at_once, i => {
    client = clients[max_clients - 1 - i]
    if i < leavers { leave(client) } else { dismiss_when_admitted(trainer, client) }
  })

  server.kill_and_restart()
  for client in clients[..stayers] {
    me = requests_of(client)
    if me.apart.size + me.apart_former.size != max_kept_apart { panic("a request is lost") }
  }

  server.stop()
}

// When a core is short of time, the library turns away some of its heaviest caller's requests with
// 503, before their handler runs. That's the trainer here. Any other refusal fails the test.
fn dismiss_when_admitted(trainer: web.Client, client: Account) {
  var waits = Backoff(max_attempts: 8, first_delay: 500ms, max_delay: 2s)
  loop {
    dismiss(trainer, client) catch refusal {
      if refusal is not error.Error { code: "503", .. } or not waits.wait() { fail refusal }
      continue
    }

    return
  }
}

// Tries each kind of write that has to work in a full memory, one at a time and with the largest
// circles: a request to be kept apart, a move, a break and the return from it, deleting an account,
// and withdrawing a request. It then checks that the requests outlast a kill.
import exec
import web
import ./steps/built {
  api_for, avoid, delete, dismiss, join, join_all, max_kept_apart, Named, requests_of, seat,
  set_active, set_limits, sign_up_trainer, start,
}
import ./steps/memory { limit_of, say, Talkers }

const circle_size = 12  // the largest, and also the least, so anyone's leaving closes their circle
const circle_count = 9
const earlier_moves = 100
const key = "open-sesame-please"

fn new_talkers(trainer: web.Client) -> Talkers {
  clients = join_all(trainer, circle_size * circle_count, "talker")
  set_limits(trainer, circle_size, circle_size)
  seat(trainer, clients, circle_size, first_circle: 1)
  Talkers(clients)
}

fn main() {
  var server = start([limit_of("112M"), exec.EnvVar { name: "TRAINER_KEY", value: key }])
  trainer = sign_up_trainer(key)
  var talkers = new_talkers(trainer)
  ed = join(trainer, "ed")
  crowd = List.filled_by(max_kept_apart + 1, i => join(trainer, "{i}".pad_end(64, 'x')))

  // These circles will close, so they aren't the talkers'.
  bystanders = join_all(trainer, circle_size * 3, "bystander")
  for round in 0..=earlier_moves {
    seat(trainer, bystanders, circle_size, first_circle: round + 1_000)
  }

  ann = copy bystanders[0]

  talkers.fill_memory()
  while say(ann, "/posts") { talkers.fill_memory() }
  avoid(ann, ed)
  avoid(ann, bystanders[1])  // who is her circle mate

  // The trainer can still move a circle, and close one in either way.
  talkers.fill_memory()
  seat(trainer, bystanders[circle_size..][..circle_size], circle_size, first_circle: 2_000)
  talkers.fill_memory()
  _ = set_active(trainer, bystanders[circle_size], false)
  talkers.fill_memory()
  dismiss(trainer, bystanders[circle_size * 2])

  // Someone can come back from a break, whether or not their circle is still there.
  set_limits(trainer, circle_size - 1, circle_size)
  _ = set_active(trainer, talkers.clients[0], false)
  talkers.fill_memory()
  if set_active(trainer, talkers.clients[0], true) != 1 { panic("they should be back") }
  talkers.fill_memory()
  if set_active(trainer, bystanders[circle_size], true) is not none { panic("that circle closed") }

  // However many requests there are already, there's room for one more.
  for asker in crowd {
    talkers.fill_memory()
    for other in crowd.filter(it => it.id != asker.id) { avoid(asker, other) }
  }

  // However many are about someone, their account can be deleted, and its name kept.
  for leaver in crowd[1..] {
    talkers.fill_memory()
    dismiss(trainer, leaver)
  }

  talkers.fill_memory()
  delete(api_for(crowd[0]), "/me/apart/{crowd[1].id}")

  server.kill_and_restart()
  if not requests_of(ann).apart.has(Named { id: ed.id })
      or requests_of(crowd[0]).apart_former.size != max_kept_apart - 1 {
    panic("the requests should outlast a restart")
  }

  server.stop()
}

// Fills the built server's memory, which a scene can't do, and then asks to be kept apart.
import exec
import json { Json }
import web
import ./steps/built {
  Account, api_for, avoid, delete, dismiss, join, Named, put, seat, set_active, start,
}
import ./steps/memory { limit_of, say, Talkers }

data Me is Json { apart: List<Named>, apart_former: List<Named> }

const circle_size = 12  // the largest, and also the least, so anyone's leaving closes their circle
const circle_count = 9
const earlier_moves = 100
const max_kept_apart = 50

fn start_small() -> exec.Child {
  start([limit_of("112M"), exec.EnvVar { name: "TRAINER_KEY", value: "open-sesame-please" }])
}

fn new_talkers(trainer: web.Client) -> Talkers {
  clients = List.filled_by(circle_size * circle_count, i => join(trainer, "talker{i}"))
  put(trainer, "/limits", "\{\"min\":{circle_size},\"max\":{circle_size}}")
  seat(trainer, clients, circle_size, first_circle: 1)
  Talkers(clients)
}

fn main() {
  var server = start_small()
  login = json.object().put("name", "tess").put("password", "a long password")
  form = login.put("key", "open-sesame-please").finish()
  trainer = api_for(api_for(none).post_json<Account>("/trainers", form))
  var talkers = new_talkers(trainer)
  ed = join(trainer, "ed")
  crowd = List.filled_by(max_kept_apart + 1, i => join(trainer, "{i}".pad_end(64, 'x')))

  // These circles will close, so they aren't the talkers'.
  bystanders = List.filled_by(circle_size * 3, i => join(trainer, "bystander{i}"))
  for round in 0..=earlier_moves {
    seat(trainer, bystanders, circle_size, first_circle: round + 1_000)
  }

  ann = copy bystanders[0]

  talkers.fill_memory()
  while say(ann, "/posts") { talkers.fill_memory() }
  avoid(ann, ed)
  avoid(ann, bystanders[1])  // who is her circle mate

  // The trainer can still move a circle, and close one in either way.
  talkers.fill_memory()
  seat(trainer, bystanders[circle_size..][..circle_size], circle_size, first_circle: 2_000)
  talkers.fill_memory()
  _ = set_active(trainer, bystanders[circle_size], false)
  talkers.fill_memory()
  dismiss(trainer, bystanders[circle_size * 2])

  // Someone can come back from a break, whether or not their circle is still there.
  put(trainer, "/limits", "\{\"min\":{circle_size - 1},\"max\":{circle_size}}")
  _ = set_active(trainer, talkers.clients[0], false)
  talkers.fill_memory()
  if set_active(trainer, talkers.clients[0], true) != 1 { panic("they should be back") }
  talkers.fill_memory()
  if set_active(trainer, bystanders[circle_size], true) is not none { panic("that circle closed") }

  // However many requests there are already, there's room for one more.
  for asker in crowd {
    talkers.fill_memory()
    for other in crowd.filter(it => it.id != asker.id) { avoid(asker, other) }
  }

  // However many are about someone, their account can be deleted, and its name kept.
  for leaver in crowd[1..] {
    talkers.fill_memory()
    dismiss(trainer, leaver)
  }

  talkers.fill_memory()
  delete(api_for(crowd[0]), "/me/apart/{crowd[1].id}")

  _ = exec.stop(server, :kill, 0s)
  server = start_small()
  if not api_for(ann).get_json<Me>("/me").apart.has(Named { id: ed.id })
      or api_for(crowd[0]).get_json<Me>("/me").apart_former.size != max_kept_apart - 1 {
    panic("the requests should outlast a restart")
  }

  if exec.stop(server, :term, 10s) is not :exited(0) { panic("the server didn't stop cleanly") }
}

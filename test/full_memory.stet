// Fills the built server's memory, which a scene can't do, and then asks to be kept apart.
import error
import exec
import json { Json }
import web
import ./steps/built { Account, api_for, Created, join, Named, put, start }

data Move is Json { client: Text, to: Int }
data Me is Json { apart: List<Named>, apart_former: List<Named> }

const circle_size = 6
const circle_count = 9
const daily_replies = 100
const max_kept_apart = 50

fn start_small() -> exec.Child { start([exec.EnvVar { name: "STET_MEMORY", value: "32M" }]) }

// Returns false if there's no room for it.
fn say(client: Account, path: Url) -> Bool {
  message = json.object().put("text", "🏃".repeat(2_000)).finish()
  _ = api_for(client).post_json<Created>(path, message) catch error.Error { code: "507", .. } {
    return false
  }

  true
}

fn fill_memory(clients: [Account]) {
  for client in clients {
    post = api_for(client).post_json<Created>("/posts", `{"text":"Ran 5k"}`)
    for _ in 0..daily_replies {
      if not say(client, "/posts/{post.id}/replies") { return }
    }
  }

  panic("the memory should be full by now")
}

fn delete(api: web.Client, path: Url) { _ = api.request(path, web.Request { method: "DELETE" }) }

fn main() {
  var server = start_small()
  login = json.object().put("name", "tess").put("password", "a long password").finish()
  trainer = api_for(api_for(none).post_json<Account>("/trainers", login))
  clients = List.filled_by(circle_size * circle_count, i => join(trainer, "client{i}"))
  moves = List.filled_by(clients.size, i => Move { client: clients[i].id, to: i / circle_size + 1 })
  _ = trainer.post_json<json.RawJson>("/moves", json.object().put("moves", moves).finish())
  (ann, ed) = (clients[0], join(trainer, "ed"))

  fill_memory(clients)
  if say(ann, "/posts") { panic("Ann's post should be refused") }

  // She uses her whole quota. Her circle mates come last, since naming one unseats her.
  put(api_for(ann), "/me/apart/{ed.id}")
  for other in clients[1..max_kept_apart].reversed() { put(api_for(ann), "/me/apart/{other.id}") }
  put(api_for(ed), "/me/apart/{ann.id}")

  // Her requests can still be kept under a name, and withdrawn.
  for other in clients[1..=2] { delete(trainer, "/clients/{other.id}") }
  for other in clients[2..=3] { delete(api_for(ann), "/me/apart/{other.id}") }

  _ = exec.stop(server, :kill, 0s)
  server = start_small()
  me = api_for(ann).get_json<Me>("/me")
  if not me.apart.any(other => other.id == ed.id)
      or me.apart.size != max_kept_apart - 3
      or me.apart_former != [Named { id: clients[1].id }] {
    panic("Ann's requests should outlast a restart")
  }

  if exec.stop(server, :term, 10s) is not :exited(0) { panic("the server didn't stop cleanly") }
}

// Steps that the scripts share. A script starts in an empty folder, with the built program's path
// in PROGRAM and its address in URL.
import exec
import json { Json }
import settings
import tasks
import web

// The server's quotas.
pub const max_clients = 500
pub const max_kept_apart = 50

const password = "a long password"

pub data Account is Json { id: Text, token: Text }
pub data Created is Json { id: Text }
pub data Named is Json { id: Text }
pub data Circle is Json { members: List<Named> }
pub data Circles is Json { circles: List<Circle>, unplaced: List<Named> }
data Placement is Json { circle: Int? }
data Invitation is Json { code: Text }

// Whom a client has asked to be kept apart from.
pub data Requests is Json { apart: List<Named>, apart_former: List<Named> }

data Move { client: Text, to: Int? }
Move is Json { writes_null = true }

pub type Server { process: exec.Child, variables: List<exec.EnvVar> }

// Starts the server, and waits until it says that it's ready.
pub fn start(variables: List<exec.EnvVar> = []) -> Server {
  try_starting(variables) else panic("the server refused a setting")
}

// Returns none if the server refuses a setting.
pub fn try_starting(variables: List<exec.EnvVar>) -> Server? {
  program = settings.program("PROGRAM") else panic("PROGRAM isn't set")
  options = exec.Start {
    output: :pipe,
    error: :discard,
    settings: variables,
    overrides: exec.any_environment(),
  }

  :started(process) = exec.start(program, options) else panic("the server didn't start")
  if Exec.stream(process, :output)?.next() is not none { return Server { process, variables } }
  if Exec.wait(process) is not :exited(2) { panic("the server didn't start") }
  none
}

pub fn Server.stop(self) {
  if exec.stop(@process, :term, 10s) is not :exited(0) { panic("the server didn't stop cleanly") }
}

pub fn Server.kill_and_restart(edit self) {
  _ = exec.stop(@process, :kill, 0s)
  self = start(@variables)
}

pub fn api_for(account: Account?) -> web.Client {
  url = settings.url("URL") else panic("URL isn't set")
  web.Client {
    site: web.site(url),
    auth: account.map(it => web.bearer_from_secret(copy it.token, url)),
  }
}

pub fn put(api: web.Client, path: Url, body: Str = "\{}") {
  _ = api.request(path, web.Request { method: "PUT", body: :json(body) })
}

pub fn delete(api: web.Client, path: Url) {
  _ = api.request(path, web.Request { method: "DELETE" })
}

// `key` is for a server that has a TRAINER_KEY.
pub fn sign_up_trainer(key: Str? = none) -> web.Client {
  var form = json.object().put("name", "tess").put("password", password)
  if key is some(text) { form = form.put("key", text) }
  api_for(api_for(none).post_json<Account>("/trainers", form.finish()))
}

pub fn join(trainer: web.Client, name: Str) -> Account {
  code = trainer.post_json<Invitation>("/invitations", "\{}").code
  form = json.object().put("code", code).put("name", name).put("password", password)
  api_for(none).post_json<Account>("/join", form.finish())
}

// Their names are the prefix and a number from 0.
pub fn join_all(
  trainer: web.Client,
  count: Int,
  prefix: Str = "client",
  callers_at_once: Int = 1,
) -> List<Account> {
  tasks.map_index(count, callers_at_once, i => join(trainer, "{prefix}{i}"))
}

pub fn log_in(name: Str) -> Account {
  form = json.object().put("name", name).put("password", password)
  api_for(none).post_json<Account>("/login", form.finish())
}

pub fn set_limits(trainer: web.Client, min: Int, max: Int) {
  put(trainer, "/limits", json.object().put("min", min).put("max", max).finish())
}

// `to` is given a client's position in the list, and returns their circle.
pub fn move(trainer: web.Client, clients: [Account], to: fn(Int) -> Int?) {
  moves = List.filled_by(clients.size, i => Move { client: clients[i].id, to: to(i) })
  _ = trainer.post_json<Circles>("/moves", json.object().put("moves", moves).finish())
}

// Fills one circle after another.
pub fn seat(trainer: web.Client, clients: [Account], circle_size: Int, first_circle: Int = 1) {
  move(trainer, clients, to: i => first_circle + i / circle_size)
}

pub fn requests_of(client: Account) -> Requests { api_for(client).get_json<Requests>("/me") }

pub fn avoid(asker: Account, other: Account) { put(api_for(asker), "/me/apart/{other.id}") }

pub fn dismiss(trainer: web.Client, client: Account) { delete(trainer, "/clients/{client.id}") }

pub fn leave(client: Account) {
  form = json.object().put("password", password).finish()
  _ = api_for(client).request("/me", web.Request { method: "DELETE", body: :json(form) })
}

// Returns the client's circle.
pub fn set_active(trainer: web.Client, client: Account, is_active: Bool) -> Int? {
  form = json.object().put("active", is_active).finish()
  request = web.Request { method: "PUT", body: :json(form) }
  json.decode<Placement>(trainer.request("/clients/{client.id}/active", request).body).circle
}

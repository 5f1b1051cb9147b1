// Steps that the scripts share. A script starts in an empty folder, with the built program's path
// in PROGRAM and its address in URL.
import exec
import json { Json }
import settings
import web

pub data Account is Json { id: Text, token: Text }
pub data Created is Json { id: Text }
pub data Named is Json { id: Text }
data Placement is Json { circle: Int? }
data Invitation is Json { code: Text }

pub data Move { client: Text, to: Int? }
pub Move is Json { writes_null = true }

// Starts the server, and waits until it says that it's ready.
pub fn start(variables: List<exec.EnvVar> = []) -> exec.Child {
  try_starting(variables) else panic("the server refused a setting")
}

// Returns none if the server refuses a setting.
pub fn try_starting(variables: List<exec.EnvVar>) -> exec.Child? {
  program = settings.program("PROGRAM") else panic("PROGRAM isn't set")
  options = exec.Start {
    output: :pipe,
    error: :discard,
    settings: variables,
    overrides: exec.any_environment(),
  }

  :started(server) = exec.start(program, options) else panic("the server didn't start")
  if Exec.stream(server, :output)?.next() is not none { return server }
  if Exec.wait(server) is not :exited(2) { panic("the server didn't start") }
  none
}

pub fn api_for(account: Account?) -> web.Client {
  url = settings.url("URL") else panic("URL isn't set")
  web.Client {
    site: web.site(url),
    auth: account.map(it => web.bearer_from_secret(copy it.token, url)),
  }
}

pub fn put(api: web.Client, path: Url, body: Str = "\{}") {
  _ = api.request(path, web.Request { method: "PUT", body: :json(body) })
}

pub fn delete(api: web.Client, path: Url) {
  _ = api.request(path, web.Request { method: "DELETE" })
}

pub fn sign_up_trainer() -> web.Client {
  login = json.object().put("name", "tess").put("password", "a long password").finish()
  api_for(api_for(none).post_json<Account>("/trainers", login))
}

// Fills one circle after another.
pub fn seat(trainer: web.Client, clients: [Account], circle_size: Int, first_circle: Int = 1) {
  moves = List.filled_by(clients.size, i => {
    Move { client: clients[i].id, to: first_circle + i / circle_size }
  })

  _ = trainer.post_json<json.RawJson>("/moves", json.object().put("moves", moves).finish())
}

pub fn join(trainer: web.Client, name: Str) -> Account {
  code = trainer.post_json<Invitation>("/invitations", "\{}").code
  form = json.object().put("code", code).put("name", name).put("password", "a long password")
  api_for(none).post_json<Account>("/join", form.finish())
}

pub fn avoid(asker: Account, other: Account) { put(api_for(asker), "/me/apart/{other.id}") }

pub fn dismiss(trainer: web.Client, client: Account) { delete(trainer, "/clients/{client.id}") }

pub fn leave(client: Account) {
  request = web.Request { method: "DELETE", body: :json(`{"password":"a long password"}`) }
  _ = api_for(client).request("/me", request)
}

// Returns the client's circle.
pub fn set_active(trainer: web.Client, client: Account, is_active: Bool) -> Int? {
  form = json.object().put("active", is_active).finish()
  request = web.Request { method: "PUT", body: :json(form) }
  json.decode<Placement>(trainer.request("/clients/{client.id}/active", request).body).circle
}

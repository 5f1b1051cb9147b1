// Runs the built server on real sockets and files. It starts in an empty folder, with the program's
// path in PROGRAM and its address in URL.
import exec
import json { Json }
import settings
import web

data Login is Json { name: Text, password: Text }
data Account is Json { id: Text, token: Text }

// Starts the server, and waits until it says that it's ready.
fn start() -> exec.Child {
  program = settings.program("PROGRAM") else panic("PROGRAM isn't set")
  options = exec.Start { output: :pipe, error: :inherit, overrides: exec.any_environment() }
  :started(server) = exec.start(program, options) else panic("the server didn't start")
  if Exec.stream(server, :output)?.next() is none { panic("the server didn't start") }
  server
}

fn main() {
  url = settings.url("URL") else panic("URL isn't set")
  api = web.Client { site: web.site(url) }
  var server = start()
  login = json.encode(Login { name: "tess", password: "a long password" })
  trainer = api.post_json<Account>("/trainers", login)

  _ = exec.stop(server, :kill, 0s)
  server = start()
  if api.post_json<Account>("/login", login).id != trainer.id { panic("the trainer is lost") }
  if exec.stop(server, :term, 10s) is not :exited(0) { panic("the server didn't stop cleanly") }
}

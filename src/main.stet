// A service that keeps a trainer's clients in small conversation circles. NOTES.md lists the rules
// that must always hold, and README.md says what checks each of them.
import cores
import semaphore { Semaphore }
import settings
import system
import server/auth
import server/config
import server/http
import server/members
import server/saved_state
import ./accounts
import ./circles
import ./clients
import ./feed
import ./invitations
import ./leaving
import ./me
import ./memory
import ./monthly
import ./plans
import ./posts
import ./privacy
import ./replies
import ./report
import ./state { database }

fn add_routes(edit router: http.Router<Text>) {
  accounts.add_routes(edit router)
  invitations.add_routes(edit router)
  clients.add_routes(edit router)
  circles.add_routes(edit router)
  me.add_routes(edit router)
  posts.add_routes(edit router)
  replies.add_routes(edit router)
  feed.add_routes(edit router)
  report.add_routes(edit router)
  plans.add_routes(edit router)
  monthly.add_jobs(edit router)
  leaving.add_routes(edit router)
  router.health("/healthz", () => true)
}

fn sign_in(request: http.SignInRequest) -> auth.SignIn<Text> {
  members.identify_caller(request, database.members())
}

pub fn main() {
  system.private_file_modes()  // so that this machine's other users can't read what it saves
  host = settings.host("HOST") else "127.0.0.1"
  port = settings.port("PORT") else 8080
  http_config = http.Config { max_body: 65_536, logged_params: ["id"] }

  // Check the settings first, since opening the data may upgrade it, and that can't be undone.
  http_config.validate(host)
  memory.check_limit()
  sign_up = accounts.read_sign_up()
  with saved_state.Store = database.open(),
      settings.Given = settings.give(sign_up),
      memory.Reserve = Semaphore(1) {
    cores.each(config.core_count(port), _ => {
      http.serve(
        host,
        port,
        http_config,
        sign_in,
        http.coded_errors,
        add_routes,
        store: database.upkeep(),
      )
    })
  }
}

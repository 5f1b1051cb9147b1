// Signing up, logging in and logging out.
import error
import settings
import sha256
import server/account
import server/http { Anyone, NoLimit, Request, Response, SignedIn }
import server/members
import server/saved_state { Draft }
import server/verbs { Verbs }
import ./monthly
import ./roster { Roster }
import ./state { database, Practice }

pub fn add_routes(edit router: http.Router<Text>) {
  router.write("POST /logout", log_out)

  // These hash a password, so they get a longer time limit. server/members limits their rate.
  router.with(members.slow, group => {
    group.write("POST /trainers", sign_up_trainer)
    group.write("POST /login", log_in)
  })
}

// Who may become a trainer: anyone, or whoever has the key with this hash.
pub type SignUp = open | with_key([u8; 32])

// `settings.secret` would take an empty key for none, and so leave sign-up open by accident.
pub fn read_sign_up() -> SignUp {
  key = Env.get("TRAINER_KEY") else return :open
  if key.is_empty() { fail settings.invalid("TRAINER_KEY", "can't be empty") }
  :with_key(sha256.sha256(key))
}

// A key that can't be read, such as a number, is a wrong one. The right one is never empty.
fn check_key(request: Request) {
  :with_key(hash) = settings.Given<SignUp>.get() else return
  sent = account.text_in(request, "key") catch _ { "" }
  if not sha256.constant_time_eq(sha256.sha256(sent), hash) {
    fail error.forbidden("signing up as a trainer needs the server's key", code: "bad_key")
  }
}

fn sign_up_trainer(_: Anyone<NoLimit>, request: Request) -> Response {
  check_key(request)  // This comes first, so that a stranger can't find out which names are taken.
  login = members.login_in(request, "name")
  members.sign_up_and_log_in(request, login, database, (Draft { state, tx }, member) => {
    state.practices.insert(tx.user_id, Practice { trainer_name: member.name })
    state.rosters.insert(tx.user_id, Frozen.of(Roster()))
    monthly.schedule(edit state, tx.user_id, tx.now)
    member.to_member().to_response(201)
  })
}

fn log_in(_: Anyone<NoLimit>, request: Request) -> Response {
  members.log_in_by_name(request, database)
}

fn log_out(caller: SignedIn<Text>, request: Request) -> Response {
  members.log_out(request, caller, database)
}

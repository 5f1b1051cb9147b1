// Signing up, logging in and logging out.
import server/http { Anyone, NoLimit, Request, Response, SignedIn }
import server/members
import server/saved_state { Draft }
import server/verbs { Verbs }
import ./monthly
import ./roster { Roster }
import ./state { database, Practice }

pub fn add_routes(edit router: http.Router<Text>) {
  router.write("POST /logout", log_out)

  // These hash a password, so they get a longer time limit. server/members limits their rate.
  router.with(members.slow, group => {
    group.write("POST /trainers", sign_up_trainer)
    group.write("POST /login", log_in)
  })
}

fn sign_up_trainer(_: Anyone<NoLimit>, request: Request) -> Response {
  login = members.login_in(request, "name")
  members.sign_up_and_log_in(request, login, database, (Draft { state, tx }, member) => {
    state.practices.insert(tx.user_id, Practice { trainer_name: member.name })
    state.rosters.insert(tx.user_id, Frozen.of(Roster()))
    monthly.schedule(edit state, tx.user_id, tx.now)
    member.to_member().to_response(201)
  })
}

fn log_in(_: Anyone<NoLimit>, request: Request) -> Response {
  members.log_in_by_name(request, database)
}

fn log_out(caller: SignedIn<Text>, request: Request) -> Response {
  members.log_out(request, caller, database)
}

// A client joins a practice with a code from its trainer, which works once.
import codec
import error
import json { Json }
import sha256
import server/account
import server/http { Anyone, Created, NoLimit, Reply, Request, Response, SignedIn }
import server/members
import server/saved_state { Draft }
import server/verbs { Verbs }
import ./access
import ./state { Client, database, Invitation, State }

const lifetime = 168h
const max_clients = 500
const max_open_invitations = 500

pub fn add_routes(edit router: http.Router<Text>) {
  router.write("POST /invitations", invite)
  router.with(members.slow, group => group.write("POST /join", join))
}

fn hash_of(code: Str) -> Text { codec.hex(sha256.sha256(code)) }

data InvitationView is Json { code: Text, expires_at: Moment }

fn invite(caller: SignedIn<Text>, request: Request) -> Response {
  code = codec.hex(Random.bytes(16))
  database.write(request, caller, (state, tx) => {
    practice = access.trainer(state, tx.user_id).practice
    for (hash, earlier) in state.invitations.all_with_key(it => it.practice, practice).to_list() {
      if earlier.expires_at <= tx.now { state.invitations.remove(hash) }
    }

    if state.invitations.count_by(it => it.practice, practice) >= max_open_invitations {
      fail error.conflict("too many invitations are open", code: "too_many_invitations")
    }

    expires_at = tx.now + lifetime
    state.invitations.insert(hash_of(code), Invitation { practice, expires_at })
    tx.mark_response_secret()
    Created(InvitationView { code, expires_at }).respond()
  })
}

fn invited_to(state: State, code: Str, now: Moment) -> Text {
  if state.invitations.get(hash_of(code)) is some(invitation) and now < invitation.expires_at {
    return invitation.practice
  }

  fail error.forbidden("the invitation is unknown, used or expired", code: "bad_invitation")
}

data Joining is Json { code: Text, name: Text, password: account.Password }

fn join(_: Anyone<NoLimit>, request: Request, form: Joining) -> Response {
  // This is checked first too, so that a wrong code costs no password hash.
  _ = invited_to(database.state(), form.code, Clock.now())
  login = members.Login(form.name, form.password)
  members.sign_up_and_log_in(request, login, database, (Draft { state, tx }, member) => {
    practice = invited_to(state, form.code, tx.now)
    if state.clients.count_by(it => it.practice, practice) >= max_clients {
      fail error.conflict("the trainer has no room for another client", code: "too_many_clients")
    }

    state.invitations.remove(hash_of(form.code))
    client = Client { practice, name: member.name, joined_at: tx.now }
    state.add_client(tx.user_id, client, state.namesakes_of(tx, practice, tx.user_id))
    member.to_member().to_response(201)
  })
}

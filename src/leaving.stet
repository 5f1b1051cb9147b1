// Deleting an account, and then all that its owner wrote.
import error
import json { Json }
import server/account
import server/http { Request, Response, SignedIn }
import server/members
import server/verbs { Verbs }
import ./access
import ./memory
import ./state { database, State }

const rows_per_batch = 1_000

pub fn add_routes(edit router: http.Router<Text>) {
  router.with(members.slow, group => group.write("DELETE /me", leave))
  router.write("DELETE /clients/:id", dismiss)

  // Each batch is made in the removed member's own name, which the rules go by.
  database.background(edit router, operator => {
    members.clean_up_removed(
      operator,
      database,
      (state, tx, _) => erase_batch(edit state, tx.user_id),
    )
  })
}

data Confirmation is Json { password: account.Password }

fn leave(caller: SignedIn<Text>, request: Request, form: Confirmation) -> Response {
  members.confirm_password(request, caller, form.password, database)
  memory.write_urgently(request, caller, (state, tx) => {
    user = copy tx.user_id
    if state.clients.has(user) {
      state.retire_client(user)
    } else {
      close_practice(edit state, access.trainer(state, user).practice)
    }

    members.remove_account(edit tx, user, members.as_self(), database)
    http.empty(204)
  })
}

fn close_practice(edit state: State, practice: Str) {
  if state.clients.count_by(it => it.practice, practice) > 0 {
    fail error.conflict("remove your clients first", code: "has_clients")
  }

  _ = state.invitations.remove_range_by(it => it.practice, :exactly(practice))
  state.plan_dates.remove(practice)
  state.plans.remove(practice)
  state.rosters.remove(practice)
  state.practices.remove(practice)
}

fn dismiss(caller: SignedIn<Text>, request: Request, id: Str) -> Response {
  memory.write_urgently(request, caller, (state, tx) => {
    me = access.trainer(state, tx.user_id)
    me.check_is_own_client(state, tx, id)
    state.retire_client(id)
    members.remove_account(edit tx, id, members.allowed_by_app(), database)
    http.empty(204)
  })
}

// Erases some of a removed client's rows, and returns whether more may be left. Their own row goes
// last, because the others refer to it for their name.
fn erase_batch(edit state: State, id: Str) -> Bool {
  if not state.clients.has(id) { return false }

  // Replies go before posts, so that none is ever left without its post.
  if state.replies.remove_range_by(it => it.author, :under(id), rows_per_batch).size > 0
      or state.replies.remove_range_by(it => it.recipient, :under(id), rows_per_batch).size > 0
      or state.posts.remove_range_by(it => it.author, :under(id), rows_per_batch).size > 0 {
    return true
  }

  if state.past_seats.count_under(id) > 0 {
    _ = state.past_seats.remove_range(:under(id), rows_per_batch)
    return true
  }

  _ = state.friends.remove_range(:under(id))
  _ = state.friends.remove_range_by(it => it.friend, :exactly(id))
  state.remove_client(id)
  false
}

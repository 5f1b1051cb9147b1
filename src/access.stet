// Who is asking. A handler gets its practice from one of these checks, and never from the request,
// so it can't be led to another practice's rows.
import error
import server/saved_state { Tx }
import ./history
import ./message { Message }
import ./roster { Audience, Roster, Stay }
import ./state { State }

pub check AsTrainer { pub readonly practice: Text }

pub fn trainer(state: State, user: Str) -> AsTrainer {
  claim if succeeds { result.practice == user }

  if not state.practices.has(user) {
    fail error.forbidden("only a trainer may do this", code: "not_trainer")
  }

  AsTrainer { practice: user }
}

pub check AsClient {
  pub readonly id: Text,
  pub readonly practice: Text,
  pub readonly roster: Frozen<Roster>,  // as it was when the check was made
  pub readonly avoided: List<Text>,     // whom they've asked to be kept apart from
  pub readonly past_stays: List<Stay>,  // the latest first
}

pub fn client(state: State, user: Str) -> AsClient {
  claim if succeeds {
    result.id == user
      and state.clients.row(user)?.practice == result.practice
      and identical(state.rosters.row(result.practice), some(result.roster))
      and result.avoided == result.roster.avoided_by(user)
      and every audience: Audience {
        result.was_there(audience) == history.was_there(state, user, audience)
      }
  }

  row = state.clients.get(user)
    else fail error.forbidden("only a client may do this", code: "not_client")
  roster = state.roster(row.practice)
  AsClient {
    id: user,
    practice: row.practice,
    avoided: roster.avoided_by(user),
    roster,
    past_stays: state.past_stays(user),
  }
}

pub fn active_client(state: State, user: Str) -> AsClient {
  me = client(state, user)
  me.check_is_active()
  me
}

fn AsClient.check_is_active(self) {
  if not @roster.active.has(@id) {
    fail error.forbidden("your trainer has marked you as inactive", code: "inactive")
  }
}

// Whether the client was in that circle then.
pub fn AsClient.was_there(self, audience: Audience) -> Bool {
  @roster.has_stayed_since(@id, audience) or @past_stays.any(stay => stay.covers(audience))
}

// Whom the client's post or reply would be for.
pub fn AsClient.audience(self) -> Audience {
  @roster.audience_of(@id) else fail error.conflict("you aren't in a circle yet", code: "unplaced")
}

// Another practice's client gets 404, as if they didn't exist. So does a deleted one, whose row
// stays until the rest of theirs have been erased.
fn check_is_client_of(state: State, tx: Tx, practice: Str, id: Str) {
  claim if succeeds { state.clients.row(id)?.practice == practice }

  if state.clients.get(id)?.practice != practice or tx.members.get(id) is none {
    fail error.not_found()
  }
}

pub fn AsTrainer.check_is_own_client(self, state: State, tx: Tx, id: Str) {
  check_is_client_of(state, tx, @practice, id)
}

pub fn AsClient.check_is_other_client(self, state: State, tx: Tx, id: Str) {
  check_is_client_of(state, tx, @practice, id)
  error.check(id != @id, "you can't name yourself")
}

// A post that the client may not read gets 404 too. An inactive client may only ask for their own.
pub fn AsClient.post(self, state: State, id: Str) -> Message {
  stored = state.posts.get((@practice, id))
  if stored?.author != @id { @check_is_active() }
  post = error.found(stored)
  if post.text_for(self) is none { fail error.not_found() }
  post
}

// Proves that nothing a client reads depends on a request to be kept apart that someone else made.
// Nothing calls this code. Give each new GET route for clients a function here.
import error
import server/members { Members }
import ./feed
import ./me
import ./posts { Paging }
import ./replies
import ./state { State }

// A request, and a client who isn't to learn of it.
pub data Secret { practice: Text, asker: Text, other: Text, viewer: Text }

type Outcome<T> = replied(T) | refused(error.Error)

fn outcome<T>(reply: fn() -> T fails error.Error) -> Outcome<T> {
  :replied(reply() catch refusal { return :refused(refusal) })
}

// Whether the reply, or the refusal, is the same before and after the request is made. That leaves
// out a request about a circle mate, since the asker is then seen to leave.
fn is_hidden<T: Owned>(
  edit state: State,
  secret: Secret,
  reply: fn(State) -> T fails error.Error,
) -> ProofOnly<Bool> {
  Secret { practice, asker, other, viewer } = secret
  roster = state.rosters.get(practice) else return proof_only(true)
  are_mates =
    roster.seats.get(asker) is some(seat) and roster.seats.get(other)?.circle == seat.circle
  if asker == viewer or asker == other or are_mates { return proof_only(true) }

  before = outcome(() => reply(state))
  state.edit_roster(practice, it => it.keep_apart(asker, other))
  after = outcome(() => reply(state))
  proof_only(identical(before, after))
}

pub fn hidden_from_me(edit state: State, secret: Secret) -> ProofOnly<Bool> fails nothing {
  claim result

  is_hidden(edit state, secret, it => me.view(it, secret.viewer))
}

pub fn hidden_from_people(edit state: State, secret: Secret, accounts: Members) -> ProofOnly<Bool>
    fails nothing {
  claim result

  is_hidden(edit state, secret, it => me.people_view(it, accounts, secret.viewer))
}

pub fn hidden_from_feed(edit state: State, secret: Secret, now: Moment) -> ProofOnly<Bool>
    fails nothing {
  claim result

  is_hidden(edit state, secret, it => feed.view(it, secret.viewer, now))
}

pub fn hidden_from_post(edit state: State, secret: Secret, id: Str) -> ProofOnly<Bool>
    fails nothing {
  claim result

  is_hidden(edit state, secret, it => posts.one_view(it, secret.viewer, id))
}

pub fn hidden_from_posts(edit state: State, secret: Secret, paging: Paging) -> ProofOnly<Bool>
    fails nothing {
  claim result

  is_hidden(edit state, secret, it => posts.page_view(it, secret.viewer, paging))
}

pub fn hidden_from_journal(edit state: State, secret: Secret, paging: Paging) -> ProofOnly<Bool>
    fails nothing {
  claim result

  is_hidden(edit state, secret, it => posts.journal_view(it, secret.viewer, paging))
}

pub fn hidden_from_replies(
  edit state: State,
  secret: Secret,
  id: Str,
  paging: Paging,
) -> ProofOnly<Bool> fails nothing {
  claim result

  is_hidden(edit state, secret, it => replies.page_view(it, secret.viewer, id, paging))
}

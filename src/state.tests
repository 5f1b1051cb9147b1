// These tests break each rule in `State.rules` on purpose. The routes never do, so nothing else
// would notice if a rule were weakened or removed.
import ./roster { Move }

const now = Moment.epoch()

fn seat(edit state: State, clients: Str) {
  moves = clients.words().map(client => Move { client, to: 1 })
  state.edit_roster("tess", roster => roster.regroup(moves, now))
}

// Tess has Ann, Bo and Cy in a circle, and Di, who is kept apart from Ed. Tom has no clients.
fn sample() -> State {
  var state = State {}
  for trainer in ["tess", "tom"] {
    state.practices.insert(trainer, Practice { trainer_name: trainer })
    state.rosters.insert(trainer, Frozen.of(Roster()))
  }

  for name in ["ann", "bo", "cy", "di", "ed"] {
    state.clients.insert(name, Client { practice: "tess", name, joined_at: now })
    state.edit_roster("tess", roster => roster.activate(name))
  }

  seat(edit state, "ann bo cy")
  state.edit_roster("tess", roster => roster.keep_apart("di", "ed"))
  state
}

fn is_allowed<E>(user: Str, make_edit: fn(edit State) fails E) -> Bool {
  before = sample()
  var after = copy before, tx = saved_state.fake_tx(user, now)
  make_edit(edit after)
  saved_state.run_rules(before, after, edit tx)
  tx.broken_rule is none
}

test "nobody changes another practice's data" {
  user = each("tess", "tom", "")
  is_hers = user == "tess"
  invitation = Invitation { practice: "tess", expires_at: now }
  expect is_allowed(user, state => state.practices.remove("tess")) == is_hers
  expect is_allowed(user, state => state.edit_roster("tess", it => it.deactivate("di"))) == is_hers
  expect is_allowed(user, state => state.invitations.insert("hash", invitation)) == is_hers
  expect is_allowed(user, state => state.clients.remove("di")) == is_hers
  expect is_allowed(user, state => state.friends.put(("ann", "bo"), Friendship {})) == is_hers
}

test "only the trainer puts someone into a circle" {
  expect is_allowed("tess", state => seat(edit state, "di"))
  expect not is_allowed("di", state => seat(edit state, "di"))
  expect is_allowed("ann", state => state.edit_roster("tess", it => it.keep_apart("ann", "bo")))
}

test "only its asker withdraws a request to be kept apart" {
  user = each("di", "ed", "tess")
  expect is_allowed(user, state => state.edit_roster("tess", it => it.allow_together("di", "ed")))
    == (user == "di")
}

// These tests break each rule in `State.rules` on purpose. The routes never do, so nothing else
// would notice if a rule were weakened or removed.
import server/members
import ./access
import ./plan { Proposal }
import ./roster { Audience, Move }

const now = Moment.epoch()

fn seat(edit state: State, clients: Str) {
  moves = clients.words().map(client => Move { client, to: 1 })
  state.edit_roster("tess", roster => roster.regroup(moves, now))
}

fn post(
  edit state: State,
  id: Str,
  author: Str,
  audience: Audience = Audience { circle: 1, version: 1 },
) {
  state.posts.put(("tess", id), Message(access.client(state, author), audience, "Hello", now))
}

// Tess has Ann, Bo and Cy in a circle, and Di, who is kept apart from Ed. Tom has no clients.
fn sample() -> State {
  var state = State {}
  for trainer in ["tess", "tom"] {
    state.practices.insert(trainer, Practice { trainer_name: trainer })
    state.rosters.insert(trainer, Frozen.of(Roster()))
  }

  for name in ["ann", "bo", "cy", "di", "ed"] {
    state.clients.insert(name, Client { practice: "tess", name, joined_at: now })
    state.edit_roster("tess", roster => roster.activate(name))
  }

  seat(edit state, "ann bo cy")
  state.edit_roster("tess", roster => roster.keep_apart("di", "ed"))
  post(edit state, "first", "ann")
  state
}

fn is_allowed<E>(user: Str, make_edit: fn(edit State) fails E) -> Bool {
  before = sample()
  var after = copy before, tx = saved_state.fake_tx(user, now)
  make_edit(edit after)
  saved_state.run_rules(before, after, edit tx)
  tx.broken_rule is none
}

test "nobody changes another practice's data" {
  user = each("tess", "tom", "")
  is_hers = user == "tess"
  invitation = Invitation { practice: "tess", expires_at: now }
  expect is_allowed(user, state => state.practices.remove("tess")) == is_hers
  expect is_allowed(user, state => state.edit_roster("tess", it => it.deactivate("di"))) == is_hers
  expect is_allowed(user, state => state.invitations.insert("hash", invitation)) == is_hers
  expect is_allowed(user, state => state.clients.remove("di")) == is_hers
  expect is_allowed(user, state => state.friends.put(("ann", "bo"), Friendship {})) == is_hers
  expect is_allowed(user, state => state.posts.remove(("tess", "first"))) == is_hers
}

test "only the trainer puts someone into a circle" {
  expect is_allowed("tess", state => seat(edit state, "di"))
  expect not is_allowed("di", state => seat(edit state, "di"))
  expect is_allowed("ann", state => state.edit_roster("tess", it => it.keep_apart("ann", "bo")))
}

test "only its asker withdraws a request to be kept apart" {
  user = each("di", "ed", "tess")
  expect is_allowed(user, state => state.edit_roster("tess", it => it.allow_together("di", "ed")))
    == (user == "di")
}

// Someone joins under Ed's name, and takes on the requests about the namesakes.
fn is_allowed_to_join(was_ed_deleted: Bool, namesakes: [Text]) -> Bool {
  var before = sample(), signing_up = saved_state.fake_tx("", now)
  if was_ed_deleted {
    before.former_clients.insert(("tess", "ed"), FormerClient { name: "ed" })
  }

  id = members.add_account(edit signing_up, "ED", members.no_password(), database).id

  var after = copy before, tx = saved_state.fake_tx(id, now)
  tx.members = signing_up.members
  after.add_client(id, Client { practice: "tess", name: "ED", joined_at: now }, namesakes)
  saved_state.run_rules(before, after, edit tx)
  tx.broken_rule is none
}

test "a request passes to someone who joins just when it's about a former client of that name" {
  expect is_allowed_to_join(true, ["ed"]) and is_allowed_to_join(false, [])
  expect not is_allowed_to_join(true, []) and not is_allowed_to_join(false, ["ed"])
}

test "a deleted client's own name is kept, by their own practice" {
  (user, name) = (each("tess", "tom"), each("ed", "eddie"))
  expect is_allowed(user, state => state.former_clients.put(("tess", "ed"), FormerClient { name }))
    == (user == "tess" and name == "ed")
}

test "a roster can't be swapped for one that backdates a seat" {
  var forged = Roster()
  for name in ["ann", "bo", "cy", "di"] { forged.activate(name) }
  forged.keep_apart("di", "ed")
  forged.regroup(forged.unplaced().map(client => Move { client, to: 1 }), now)
  expect not is_allowed("tess", state => state.rosters.put("tess", Frozen.of(forged)))
}

test "each seat of a circle that closes is kept" {
  var state = sample()
  state.edit_roster("tess", it => it.keep_apart("ann", "bo"))
  expect state.past_seats.all().keys() == [("ann", 1), ("bo", 1), ("cy", 1)]
  expect not is_allowed("tess", it => {
    it.begin_break("ann")
    it.past_seats.remove(("bo", 1))
  })
}

test "a past seat is one that its client has just left" {
  (client, circle, version) = (each("ann", "di"), each(1, 2), each(1, 2))
  seat = Seat { circle, since_version: each(0, 1), joined_at: now }
  is_true = client == "ann" and circle == 1 and version == 1 and seat.since_version == 1
  expect not is_allowed("tess", state => state.past_seats.put((client, version), seat))
  expect is_true == is_allowed("tess", state => {
    state.begin_break("ann")
    state.past_seats.put((client, version), seat)
  })
}

test "nobody erases another's past seat" {
  user = each("ann", "bo", "tess")
  var before = sample(), tx = saved_state.fake_tx(user, now)
  before.begin_break("ann")
  var after = copy before
  after.past_seats.remove(("ann", 1))
  saved_state.run_rules(before, after, edit tx)
  expect (tx.broken_rule is none) == (user == "ann")
}

test "a break names the circle that its client has just left" {
  (client, left) =
    (each("ann", "bo", "di"), Audience { circle: each(1, 2), version: each(0, 1, 2) })
  is_true = client == "ann" and left == Audience { circle: 1, version: 1 }
  expect not is_allowed("tess", state => state.breaks.put(client, left))
  expect is_true == is_allowed("tess", state => {
    state.begin_break("ann")
    state.breaks.put(client, left)
  })
}

test "another practice can't erase a break" {
  user = each("tess", "tom", "")
  var before = sample(), tx = saved_state.fake_tx(user, now)
  before.begin_break("ann")
  var after = copy before
  after.breaks.remove("ann")
  saved_state.run_rules(before, after, edit tx)
  expect (tx.broken_rule is none) == (user == "tess")
}

test "a post is for its author's present circle, and is never edited" {
  expect is_allowed("bo", state => post(edit state, "new", "bo"))
  expect not is_allowed("bo", state => post(edit state, "new", "ann"))
  expect not is_allowed("bo", state => post(edit state, "first", "bo"))
  expect not is_allowed("di", state => post(edit state, "new", "di"))

  wrong = each(Audience { circle: 2, version: 1 }, Audience { circle: 1, version: 2 })
  expect not is_allowed("bo", state => post(edit state, "new", "bo", wrong))
}

test "a reply is for its author's present circle, which has the post's author" {
  (user, circle, post_id) = (each("bo", "di"), each(1, 2), each("first", "missing"))
  is_sound = user == "bo" and circle == 1 and post_id == "first"
  expect is_sound == is_allowed(user, state => {
    reply = Message(access.client(state, user), Audience { circle, version: 1 }, "Hi", now)
    state.replies.insert(("tess", post_id, "new"), PostReply { message: reply, to: "ann" })
  })
}

test "nobody replies to a post whose author is in another circle" {
  is_author_moved = each(true, false)
  var before = sample(), tx = saved_state.fake_tx("bo", now)
  moves = (if is_author_moved { "bo cy di ann" } else { "bo cy di" }).words().list()
  before.edit_roster("tess", roster => {
    roster.regroup(
      [Move { client: "ann", to: none }] + moves.map(it => Move { client: it, to: 2 }),
      now,
    )
  })

  var after = copy before
  bo = access.client(after, "bo")
  reply = PostReply { message: Message(bo, bo.audience(), "Hi", now), to: "ann" }
  after.replies.insert(("tess", "first", "new"), reply)
  saved_state.run_rules(before, after, edit tx)
  expect (tx.broken_rule is none) == is_author_moved
}

test "only the trainer decides on a plan" {
  user = each("tess", "tom", "ann", "")
  proposal = Proposal { made_at: now, roster_version: 1, changes: [] }
  approved = Plan { id: "plan", proposal, decision: :approved }
  expect is_allowed(user, state => state.plans.put("tess", approved)) == (user == "tess")

  may_propose = user == "tess" or user == ""
  pending = Plan { id: "plan", proposal }
  expect is_allowed(user, state => state.plans.put("tess", pending)) == may_propose
  expect is_allowed(user, state => state.plan_dates.put("tess", PlanDate { due_at: now }))
    == may_propose
}

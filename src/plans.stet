// Making a plan from the stored data, and the trainer's decision on it.
import error
import json { Json }
import server/http { Created, Reply, Request, Response, SignedIn }
import server/saved_state { Tx }
import server/verbs { Verbs }
import ./access { AsTrainer }
import ./activity
import ./matching { Facts }
import ./memory
import ./plan { Kind, Plan, Proposal, Reason }
import ./planner
import ./roster { CircleNumber, Move, Roster }
import ./state { database, State }

pub fn add_routes(edit router: http.Router<Text>) {
  router.write("POST /plans", create)
  router.read("GET /plans/latest", show)
  router.write("POST /plans/:id/approve", approve)
  router.write("POST /plans/:id/reject", reject)
}

// This can take a while, so don't call it inside a change.
pub fn propose(state: State, practice: Str, now: Moment) -> Proposal {
  facts = gather_facts(state, practice, now)
  Proposal { made_at: now, roster_version: facts.roster.version, changes: planner.propose(facts) }
}

fn gather_facts(state: State, practice: Str, now: Moment) -> Facts {
  claim identical(state.rosters.row(practice), some(result.roster)) and result.now == now

  // The planner is told of every friendship that both have named, and of no other.
  claim every one in result.roster.active {
    every other in result.roster.active {
      result.mutual_friends.has((one, other))
        == (state.friends.row((one, other)) is not none
          and state.friends.row((other, one)) is not none)
    }
  }

  // It's told who answers whom, among the unplaced too.
  claim every one in result.roster.active {
    every other in result.roster.active {
      (result.activity.answers.get((one, other)) else 0)
        == activity.posts_answered(state, one, other, now)
    }
  }

  roster = state.roster(practice)
  active = roster.active.keys()
  var mutual_friends = Set<(Text, Text)>()
  for at, id in active {
    invariant every pair: (Text, Text) {
      mutual_friends.has(pair)
        == (active[..at].has(pair.0)
          and state.friends.row(pair) is not none
          and state.friends.row((pair.1, pair.0)) is not none)
    }

    mutual_friends.extend(state.mutual_friends_of(id).map(friend => (copy id, copy friend)))
  }

  Facts {
    roster,
    profiles: Map.of(active, id => (id, state.client(id).profile)),
    mutual_friends,
    activity: activity.measure(state, roster, roster.active, now),
    now,
  }
}

// Replaces the practice's last plan.
pub fn save(edit state: State, edit tx: Tx, practice: Str, proposal: Proposal) {
  state.plans.put(practice, Plan { id: tx.new_id(), proposal })
}

// The roster that approving would give, or none if the proposal has been overtaken. Its circles may
// have changed, or a request to be kept apart or a bond may have come since.
fn outcome(state: State, practice: Str, proposal: Proposal, now: Moment) -> Roster? {
  // It's stale for just these reasons, and the bonds are those of the whole practice.
  spec wanted = plan.wanted_by(proposal.changes)
  claim state.rosters.row(practice) is some(before)
    and (result is not none)
      == (before.version == proposal.roster_version
        and before.allows(wanted)
        and every one, _ in before.seats {
          every other, _ in before.seats {
            if activity.are_close(state, before, one, other, now) {
              before.destination(wanted, one) == before.destination(wanted, other)
            }
          }
        })

  roster = state.roster(practice)
  if roster.version != proposal.roster_version { return none }
  affected = in_circles_left(roster, plan.moves_in(proposal.changes))
  plan.carry_out(proposal.changes, roster, activity.measure(state, roster, affected, now), now)
}

// Everyone in the circles that the moves take people out of. No other bond can be parted.
fn in_circles_left(roster: Roster, moves: [Move]) -> Set<Text> {
  claim every move in moves {
    every client, seat in roster.seats {
      if roster.circle_of(move.client) == seat.circle { result.has(client) }
    }
  }

  sources = Set.of(moves.filter_map(move => roster.circle_of(move.client)))
  Set.of(roster.seats.keys().filter(client => sources.has(roster.seats[client].circle)))
}

type Status = pending | stale | approved | rejected

// `name` is null if the client's account has since been deleted.
data MoveView {
  client: Text,
  name: Text?,
  from: CircleNumber?,
  to: CircleNumber,
  reasons: List<Reason>,
}

MoveView is Json { writes_null = true }

data ChangeView { kind: Kind, moves: List<MoveView> }
data PlanView is Json { id: Text, made_at: Moment, status: Status, changes: List<ChangeView> }

fn latest(state: State, me: AsTrainer) -> Plan { error.found(state.plans.get(me.practice)) }

fn view(state: State, me: AsTrainer, now: Moment) -> PlanView {
  Plan { id, proposal, decision } = latest(state, me)
  status: Status = match decision {
    :approved => :approved
    :rejected => :rejected
    :pending => if outcome(state, me.practice, proposal, now) is none { :stale } else { :pending }
  }

  changes = proposal.changes.map(change => ChangeView {
    kind: change.kind,
    moves: change.moves.map(move => MoveView {
      client: move.client,
      name: state.clients.get(move.client)?.name,
      from: move.from,
      to: move.to,
      reasons: move.reasons,
    }),
  })

  PlanView { id, made_at: proposal.made_at, status, changes }
}

fn create(caller: SignedIn<Text>, request: Request) -> Response {
  now = Clock.now()
  proposal = memory.if_there_is_room(() => database.read(request, state => {
    propose(state, access.trainer(state, caller.id).practice, now)
  }))

  database.write(request, caller, (state, tx) => {
    me = access.trainer(state, tx.user_id)
    save(edit state, edit tx, me.practice, proposal)
    Created(view(state, me, tx.now)).respond()
  })
}

fn show(caller: SignedIn<Text>, request: Request) -> PlanView {
  now = Clock.now()
  database.read(request, state => view(state, access.trainer(state, caller.id), now))
}

// A decision names its plan, so that it can't fall on a newer one that the trainer hasn't seen.
fn undecided(state: State, me: AsTrainer, id: Str) -> Plan {
  found = latest(state, me)
  if found.id != id { fail error.not_found() }
  if found.decision is not :pending {
    fail error.conflict("you have already decided on this plan", code: "decided")
  }

  found
}

fn approve(caller: SignedIn<Text>, request: Request, id: Str) -> Response {
  memory.write_even_if_full(request, caller, (state, tx) => {
    me = access.trainer(state, tx.user_id)
    chosen = undecided(state, me, id)
    after = outcome(state, me.practice, chosen.proposal, tx.now)
      else fail error.conflict("things have changed, so ask for a new plan", code: "stale")
    state.replace_roster(me.practice, after)
    state.plans.put(me.practice, Plan { ..chosen, decision: :approved })
    http.json_of(200, view(state, me, tx.now))
  })
}

fn reject(caller: SignedIn<Text>, request: Request, id: Str) -> Response {
  database.write(request, caller, (state, tx) => {
    me = access.trainer(state, tx.user_id)
    state.plans.put(me.practice, Plan { ..undecided(state, me, id), decision: :rejected })
    http.json_of(200, view(state, me, tx.now))
  })
}

// Runs a long drawn history of breaks on the stored state, and compares each return with a plain
// model of the rules. The model has no versions: a break just lists who was there.
import random
import ./roster { CircleNumber, CircleSize, Limits, Move, Roster }
import ./state { Client, State }

const now = Moment.epoch()
const names = ["a", "b", "c", "d", "e", "f", "g", "h", "i"]

data Break { circle: CircleNumber?, mates: List<Text> }

type Outcome = not_away | was_unplaced | closed | strangers | full | kept_apart | back

fn outcome_of(away: Break?, who: Str, roster: Roster) -> Outcome {
  Break { circle, mates } = away else return :not_away
  members = roster.members(circle else return :was_unplaced)
  if members.is_empty() { return :closed }
  if not members.any(member => mates.has(member)) { return :strangers }
  if members.size == roster.limits.max { return :full }
  if members.any(it => roster.avoids(it, who) or roster.avoids(who, it)) { return :kept_apart }
  :back
}

fn expect_return(edit state: State, who: Str, away: Break?) -> Outcome {
  before = state.roster("tess")
  state.end_break(who, now)
  after = state.roster("tess")

  outcome = outcome_of(away, who, before)
  expect after.active.has(who)
  expect after.circle_of(who) == if outcome is :back { away?.circle } else { before.circle_of(who) }
  expect (after.version > before.version) == (outcome is :back)
  expect names.all(other => other == who or after.seats.get(other) == before.seats.get(other))
  outcome
}

// Changes the circles in some other way, which may be refused.
fn rearrange(edit roster: Roster, edit rng: random.Rng) {
  var people = names.map(name => copy name)
  rng.shuffle(edit people)
  to = CircleNumber.of(rng.below(4))
  match rng.below(20) {
    0 => roster.keep_apart(people[0], people[1])
    1..=4 => for other in names { roster.allow_together(people[0], other) }
    5 => roster.set_limits(Limits { min: 2, max: CircleSize(3 + rng.below(2)) }) catch _ {}
    else => {
      moves = people[..1 + rng.below(3)].map(client => Move { client, to })
      roster.regroup(moves, now) catch _ {}
    }
  }
}

test "whatever happens during a break, a client comes back where the rules say" {
  var rng = random.new(each(0..4)), state = State {}
  state.rosters.insert("tess", Frozen.of(Roster()))
  for name in names {
    state.add_client(name, Client { practice: "tess", name, joined_at: now }, [])
  }

  var breaks = Map<Text, Break>(), outcomes = Set<Text>()
  for _ in 0..10_000 {
    (who, roster) = (names[rng.below(names.size)], state.roster("tess"))
    match rng.below(20) {
      0 => {
        if not breaks.has(who) {
          breaks[who] = Break { circle: roster.circle_of(who), mates: roster.mates_of(who) }
        }

        state.begin_break(who)
      }
      1..=3 => outcomes.add(expect_return(edit state, who, breaks.swap_remove(who)).name)
      else => state.edit_roster("tess", it => rearrange(edit it, edit rng))
    }
  }

  expect Outcome.all.all(outcome => outcomes.has(outcome.name))
}

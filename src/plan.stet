// What a plan says, and what carrying it out does to a roster.
import ./activity { Activity }
import ./roster { CircleNumber, Move, Roster }

// How many of a plan's changes may take people out of their circles.
pub const max_regroupings = 3

pub type Kind =
  | place    // Unplaced clients join a circle.
  | form     // Unplaced clients start a new one, if need be with others to make up the numbers.
  | move     // Clients leave one circle for another.
  | swap     // Two circles exchange clients.
  | merge    // A whole circle joins another.
  | disband  // A circle's members go to several others.

// Why a client is moved, and what speaks for the circle that they're moved to.
pub type Reason =
  | unplaced
  | quiet_circle
  | overlooked
  | makes_up_numbers
  | shared_schedule
  | shared_goal
  | mutual_friend
  | answer_each_other
  | lively_circle

pub data PlannedMove { client: Text, from: CircleNumber?, to: CircleNumber, reasons: List<Reason> }
pub data Change { kind: Kind, moves: List<PlannedMove> }
pub data Proposal { made_at: Moment, roster_version: Size, changes: List<Change> }

pub type Decision = pending | approved | rejected
pub data Plan { id: Text, proposal: Proposal, decision: Decision = :pending }

pub spec fn wanted_by(changes: [Change]) -> [Move] {
  changes.flat_map(change => change.moves.map(it => Move { client: it.client, to: it.to }))
}

pub fn moves_in(changes: [Change]) -> List<Move> {
  claim result == wanted_by(changes)

  changes.flat_map(change => change.moves.map(it => Move { client: it.client, to: it.to }))
}

// Whether each client that the changes name is in a circle that they were sent to, and everyone
// else has the seat that they had.
pub spec fn are_carried_out(changes: [Change], before: Roster, after: Roster) -> Bool {
  every client: Text {
    if changes.any(change => change.moves.any(it => it.client == client)) {
      changes.any(change => {
        change.moves.any(it => it.client == client and after.circle_of(client) == it.to)
      })
    } else {
      after.seats.get(client) == before.seats.get(client)
    }
  }
}

// Whether these are circle mates who have each answered two of the other's posts.
spec fn are_bonded_mates(roster: Roster, activity: Activity, one: Text, other: Text) -> Bool {
  roster.seats.get(one) is some(seat)
    and roster.seats.get(other)?.circle == seat.circle
    and (activity.answers.get((one, other)) else 0) >= 2
    and (activity.answers.get((other, one)) else 0) >= 2
}

// Returns the roster after the changes, or none if they'd break its rules or part a bond.
pub fn carry_out(changes: [Change], before: Roster, activity: Activity, now: Moment) -> Roster? {
  // Circle mates who have each answered two of the other's posts are still together.
  claim if result is some(after) {
    every one: Text {
      every other: Text {
        if are_bonded_mates(before, activity, one, other) {
          after.circle_of(one) == after.circle_of(other)
        }
      }
    }
  }

  // The moves are made, and nothing else changes.
  claim if result is some(after) {
    are_carried_out(changes, before, after)
      and identical(after.active, before.active)
      and identical(after.apart, before.apart)
      and after.limits == before.limits
  }

  // Changes that keep the roster's rules and every bond are always carried out.
  spec wanted = wanted_by(changes)
  claim (result is not none)
    == (before.allows(wanted) and every one, _ in before.seats {
      every other, _ in before.seats {
        if are_bonded_mates(before, activity, one, other) {
          before.destination(wanted, one) == before.destination(wanted, other)
        }
      }
    })

  var after = copy before
  after.regroup(moves_in(changes), now) catch _ { return none }
  if keeps_bonds(before, after, activity) { after } else { none }
}

fn keeps_bonds(before: Roster, after: Roster, activity: Activity) -> Bool {
  before.seats.all((one, one_seat) => before.seats.all((other, other_seat) => {
    one_seat.circle != other_seat.circle
      or not activity.are_bonded(one, other)
      or after.circle_of(one) == after.circle_of(other)
  }))
}

// Proposes a plan, in four steps:
//
// 1. matching.stet scores each pair of clients.
// 2. placing.stet finds circles for the unplaced. Its opening comment lays out its own stages.
// 3. regrouping.stet helps quiet circles and overlooked clients. It comes after placing, so that
//    the unplaced have the first call on free seats, and on the few regroupings that a plan may
//    have.
// 4. The answer is checked, since those two use heuristics.
//
// Both of them edit one draft (draft.stet), which keeps the list of changes.
import ./budget { Effort }
import ./draft { Draft }
import ./matching { Facts, Matches }
import ./placing
import ./plan { Change }
import ./regrouping

pub fn propose(facts: Facts, effort: Effort = budget.max_effort) -> List<Change> {
  claim result.count(change => change.moves.any(move => move.from is not none)) <= 3

  matches = Matches(facts)
  var draft = Draft(facts, matches)
  placing.place_newcomers(edit draft, effort)
  regrouping.regroup(edit draft)
  changes = draft.changes()
  if changes.count(change => change.moves.any(move => move.from is not none))
      > plan.max_regroupings {
    panic("the planner proposes only a few regroupings")
  }

  if plan.carry_out(changes, facts.roster, facts.activity, facts.now) is none {
    panic("the planner only proposes what can be carried out")
  }

  changes
}

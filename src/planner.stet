// Proposes a plan. The search uses heuristics, so its answer is checked before it's returned.
import ./draft { Draft }
import ./matching { Facts, Matches }
import ./placing
import ./plan { Change }
import ./regrouping
import ./reuniting { Effort }

pub fn propose(facts: Facts, effort: Effort = reuniting.max_effort) -> List<Change> {
  claim result.count(change => change.moves.any(move => move.from is not none)) <= 3

  matches = Matches(facts)
  var draft = Draft(facts, matches)
  placing.place_unplaced(edit draft, effort)
  regrouping.regroup(edit draft)
  changes = draft.changes()
  if changes.count(change => change.moves.any(move => move.from is not none))
      > plan.max_regroupings {
    panic("the planner proposes only a few regroupings")
  }

  if plan.carry_out(changes, facts.roster, facts.activity, facts.now) is none {
    panic("the planner only proposes what can be carried out")
  }

  changes
}

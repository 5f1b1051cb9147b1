// Proposes a plan. The search uses heuristics, so its answer is checked before it's returned.
import ./draft { Draft }
import ./matching { Facts }
import ./placing
import ./plan { Change }

pub fn propose(facts: Facts) -> List<Change> {
  var draft = Draft(facts)
  _ = placing.place_unplaced(edit draft)
  changes = draft.changes()
  if plan.carry_out(changes, facts.roster, facts.activity, facts.now) is none {
    panic("the planner only proposes what can be carried out")
  }

  changes
}

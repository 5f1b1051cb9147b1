// What the rules that are only proved mean. rules.stet lists them. Nothing here runs.
part of state

// Whether each roster names only its own practice's clients. So once they've all been erased, it
// has no request to be kept apart left, and can go too. A request may be about a former client too,
// so long as their name is kept.
pub spec fn State.has_sound_rosters(self) -> Bool {
  every practice, roster in @rosters.contents() {
    (every id in roster.active { @is_client_of(practice, id) })
      and roster.apart.name_only(
        askers: id => @is_client_of(practice, id),
        others: id => @is_client_of(practice, id)
          or @former_clients.row((practice, id)) is not none,
      )
  }
}

pub proof fn new_state_has_sound_rosters() { claim State {}.has_sound_rosters() }

spec fn State.is_client_of(self, practice: Text, id: Text) -> Bool {
  @clients.row(id)?.practice == practice
}

spec fn returns_are_harmless(before: State, after: State) -> Bool {
  every practice, later in after.rosters.contents() {
    every id in later.active {
      if before.clients.row(id) is not none
          and before.rosters.row(practice)?.active.has(id) != true {
        is_harmless_return(before, after, practice, id)
      }
    }
  }
}

// Whether a change that has made this client active ends their break, changes nobody else's seat,
// and seats them only in the circle that they left, beside someone who was with them there.
spec fn is_harmless_return(before: State, after: State, practice: Text, id: Text) -> Bool {
  after.breaks.row(id) is none
    and before.rosters.row(practice) is some(earlier)
    and after.rosters.row(practice) is some(later)
    and (every other: Text {
      other == id or later.seats.get(other) == earlier.seats.get(other)
    })
    and if later.seats.has(id) {
      before.breaks.row(id) is some(left)
        and later.circle_of(id) == left.circle
        and any mate, _ in later.seats {
          mate != id and later.are_together(id, mate) and history.was_there(before, mate, left)
        }
    }
}

spec fn approvals_are_fair(before: State, after: State, now: Moment) -> Bool {
  every practice, saved in after.plans.contents() {
    if saved.decision is :approved and before.plans.row(practice) != saved {
      is_fair_approval(before, after, practice, now)
    }
  }
}

// Whether a plan that was pending has been carried out as it was shown, and has parted no bond.
spec fn is_fair_approval(before: State, after: State, practice: Text, now: Moment) -> Bool {
  before.plans.row(practice) is some(shown)
    and shown.decision is :pending
    and after.plans.row(practice)?.proposal == shown.proposal
    and before.rosters.row(practice) is some(earlier)
    and after.rosters.row(practice) is some(later)
    and plan.are_carried_out(shown.proposal.changes, earlier, later)
    and every one, _ in earlier.seats {
      every other, _ in earlier.seats {
        if activity.are_close(before, earlier, one, other, now) {
          later.circle_of(one) == later.circle_of(other)
        }
      }
    }
}

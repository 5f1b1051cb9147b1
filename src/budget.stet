// Bounds the search in reuniting.stet. Its work is counted and not timed, so that a busy machine
// makes the same plan.

// An amount of work. Trying a move takes one for every client, since it goes through all of the
// circles.
pub type Effort = Int

pub const max_effort: Effort = 700_000_000  // about two seconds

// When the allowed effort is spent, the search goes on for seats alone. With nobody to keep apart,
// seating all who fit takes a small part of this.
const extra_for_seats: Effort = 200_000_000

pub type Budget { allowed: Effort, per_move: Effort, spent: Effort = 0 }

pub fn Budget.new(allowed: Effort, client_count: Int) -> Budget {
  Budget { allowed, per_move: client_count }
}

pub fn Budget.spend(edit self, moves: Int) { @spent += moves * @per_move }

pub fn Budget.may_seek_ties(self) -> Bool { @spent < @allowed }

pub fn Budget.may_seek_seats(self) -> Bool { @spent < @allowed + extra_for_seats }

// Finds circles for the newcomers, who are the clients that were unplaced. There can be 500, which
// is too many to try every way, so it goes in stages. Each makes up for what the ones before it
// miss:
//
// 1. greedy.stet seats one party after another. That's quick, but an early choice can cost someone
//    later their seat, or their place beside a friend.
// 2. reuniting.stet mends that, by rearranging newcomers for as long as it helps. It misses a
//    better seating that can only be reached by way of a worse one.
// 3. exhaustive.stet misses nothing, but is only fast enough for ten newcomers.
// 4. borrowing.stet forms circles for those who are still left over. It comes last, since it's the
//    only stage that takes anyone out of a circle.
//
// The first three only work out a *seating*, which is a list of circles that begins with the
// draft's own. It's `adopt` that turns a seating into the draft's changes.
import ./borrowing
import ./budget { Effort }
import ./draft { Circle, Draft }
import ./exhaustive
import ./greedy
import ./reuniting { merit }

// How many end up with seats is only known after borrowing: those whom the best seating leaves over
// may be the hardest to borrow for, and sparing someone's friend may cost a seat. So this tries
// each seating with each way to borrow, and keeps the first that leaves the fewest over.
pub fn place_newcomers(edit draft: Draft, effort: Effort) {
  var attempts = List<Draft>()
  for seating in seatings(draft, effort) {
    for order in [borrowing.Order.tied_last, :by_fit_alone] {
      var attempt = copy draft
      adopt(edit attempt, seating)
      borrowing.seat_left_over(edit attempt, order)
      if attempt.left_over().is_empty() {
        draft = attempt
        return
      }

      attempts.push(attempt)
    }
  }

  draft = copy attempts.min_by(it => it.left_over().size) else panic("there's always a seating")
}

// The one or two that are worth trying, with the better one first.
fn seatings(draft: Draft, effort: Effort) -> List<List<Circle>> {
  var trial = copy draft
  greedy.seat_newcomers(edit trial)
  reunited = reuniting.reunite(trial, effort)
  if exhaustive.best_seating(draft) is some(best) and merit(draft, best) > merit(draft, reunited) {
    [best, reunited]
  } else {
    [reunited]
  }
}

fn adopt(edit draft: Draft, seating: [Circle]) {
  existing = draft.circles.size
  for at, circle in seating[..existing] {
    newcomers = circle.members.filter(person => draft.is_newcomer(person))
    for party in draft.matches.parties(newcomers) { draft.place(party, at) }
  }

  for circle in seating[existing..] { draft.form(circle.members) }
}

// Finds circles for the unplaced.
import ./draft { Circle, Draft, Party }
import ./matching { Person }
import ./reuniting { Effort }
import ./seating

pub fn place_unplaced(edit draft: Draft, effort: Effort) {
  // Seating one party after another can leave people apart who could be together.
  var trial = copy draft
  seat_in_turn(edit trial)
  found = reuniting.reunite(trial, effort)
  best = seating.better_than(draft, found) else return place_as(edit draft, found)

  // Those whom the best seating leaves over may be harder to borrow for.
  var fallback = copy draft
  place_as(edit fallback, found)
  place_as(edit draft, best)
  if left_over(fallback).size < left_over(draft).size { draft = fallback }
}

fn left_over(draft: Draft) -> List<Person> {
  draft.newcomers().filter(person => draft.circle_of(person) is none)
}

// Seats the newcomers as these circles have them, and then borrows people to seat the rest.
fn place_as(edit draft: Draft, circles: [Circle]) {
  adopt(edit draft, circles)
  if left_over(draft).is_empty() { return }

  // A seat counts for more than a friend.
  var fallback = copy draft
  seat_by_borrowing(edit fallback, :anyone)
  seat_by_borrowing(edit draft, :friends_last)
  if left_over(fallback).size < left_over(draft).size { draft = fallback }
}

// Who may be taken out of their circles for a new one. The friends are the newcomers' friends and
// bonds, who would be taken from them.
type Borrowing = nobody | friends_last | anyone

fn seat_by_borrowing(edit draft: Draft, borrowing: Borrowing) {
  var waiting = split_up(left_over(draft))

  // Borrowing frees seats too, which may suit those who are still left.
  while draft.may_regroup() and form_circle(edit draft, edit waiting, borrowing) {
    fill_seats(edit draft, edit waiting)
  }
}

// Seats the newcomers without moving anyone else.
fn seat_in_turn(edit draft: Draft) {
  // A chain of bonds may be too long for one circle, or link two people who are kept apart.
  var waiting = draft.matches.parties(draft.newcomers()).flat_map(party => {
    can_share = party.size <= draft.limits.max and not draft.matches.clash(party, party)
    if can_share { List.filled(1, party) } else { split_up(party) }
  })

  place(edit draft, edit waiting)

  // It's better to be placed without one's party than not at all.
  waiting = waiting.flat_map(party => split_up(party))
  place(edit draft, edit waiting)
}

// Seats the newcomers as these circles have them. The draft's own circles come first in the list.
fn adopt(edit draft: Draft, circles: [Circle]) {
  existing = draft.circles.size
  for at, circle in circles[..existing] {
    newcomers = circle.members.filter(person => draft.is_newcomer(person))
    for party in draft.matches.parties(newcomers) { draft.place(party, at) }
  }

  for circle in circles[existing..] { draft.form(circle.members) }
}

fn split_up(party: Party) -> List<Party> { party.map(person => List.filled(1, person)) }

// Places as many of the parties as it can, and leaves the rest in `waiting`.
fn place(edit draft: Draft, edit waiting: List<Party>) {
  while waiting.sum(party => party.size) > comfortable_room(draft) {
    if not form_circle(edit draft, edit waiting) { break }
  }

  fill_seats(edit draft, edit waiting)
  while form_circle(edit draft, edit waiting) { fill_seats(edit draft, edit waiting) }
}

// The seats that are free up to halfway between the limits. Circles of that size can later gain or
// lose someone.
fn comfortable_room(draft: Draft) -> Int {
  size = (draft.limits.min + draft.limits.max).ceil_div(2)
  draft.circles.sum(circle => max(size - circle.members.size, 0))
}

data Candidate {
  party: Party,
  options: Int,   // how many circles it could join
  prospect: Int,  // how well it would do in the best of them
  clashes: Int,   // how many of the waiting parties it can't share a circle with
}

fn size_up(draft: Draft, waiting: [Party]) -> List<Candidate> {
  waiting.map(party => {
    appeals = draft.circles.filter_map(circle => draft.appeal(circle, party))
    clashes = waiting.count(other => draft.matches.clash(party, other))
    Candidate { party, options: appeals.size, prospect: appeals.max() else 0, clashes }
  })
}

// Those with only one option choose first, and then those with the most to gain, so that a seat
// beside a friend isn't given away.
fn fill_seats(edit draft: Draft, edit waiting: List<Party>) {
  queue = size_up(draft, waiting).sorted_by(it => (it.options > 1, -it.prospect))
  waiting.clear()
  for candidate in queue {
    match draft.best_circle(draft.circles, candidate.party) {
      some(circle) => draft.place(candidate.party, circle)
      none => waiting.push(candidate.party)
    }
  }
}

// Forms one circle around the party that's hardest to place. Returns false if none can be formed.
fn form_circle(
  edit draft: Draft,
  edit waiting: List<Party>,
  borrowing: Borrowing = :nobody,
) -> Bool {
  candidates = size_up(draft, waiting).sorted_by(it => (it.prospect, -it.clashes))
  for first in candidates {
    var founders = gather(draft, first.party, candidates)
    if borrowing is not :nobody { borrow(draft, edit founders, borrowing) }
    if founders.size < draft.limits.min { continue }
    draft.form(founders)
    waiting.retain(party => not founders.has(party[0]))
    return true
  }

  false
}

// Adds whoever gains most by joining, until there are enough for a circle or nobody else can join.
fn gather(draft: Draft, first: Party, candidates: [Candidate]) -> List<Person> {
  var founders = copy first
  while founders.size < draft.limits.min {
    able = candidates.filter(it => can_join(draft, it.party, founders))
    best = able.max_by(it => draft.matches.party_fit(it.party, founders) - it.prospect) else break
    founders.extend(best.party)
  }

  founders
}

// Makes up the numbers with people whose own circles can spare them, and who lose least by leaving.
fn borrow(draft: Draft, edit founders: List<Person>, borrowing: Borrowing) {
  // Those who are still waiting may get the seats that this frees.
  waiting = left_over(draft).filter(person => not founders.has(person))
  spare = draft.unchanged_circles().flat_map(circle => {
    home = draft.circles[circle].members
    draft.movable_parties(circle).map(party => {
      is_friend = party.any(it => draft.is_joined_by(it, home) or draft.is_joined_by(it, waiting))
      (copy home, party, is_friend and borrowing is :friends_last)
    })
  })

  while founders.size < draft.limits.min {
    able = spare.filter(((home, party, _)) => {
      home.count(person => not founders.has(person)) - party.size >= draft.limits.min
        and can_join(draft, party, founders)
    })

    (_, best, _) = able.max_by(((home, party, goes_last)) => {
      gain = draft.matches.party_fit(party, founders) - draft.matches.party_fit(party, home)
      (not goes_last, gain)
    }) else break

    founders.extend(best)
  }
}

fn can_join(draft: Draft, party: Party, founders: [Person]) -> Bool {
  not founders.has(party[0])
    and founders.size + party.size <= draft.limits.max
    and not draft.matches.clash(party, founders)
}

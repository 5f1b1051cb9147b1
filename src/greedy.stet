// The first stage of placing.stet. It seats one party after another, and never goes back on a
// choice.
import ./draft { Draft, Party, split_up }
import ./matching { Person }

// Moves nobody else.
pub fn seat_newcomers(edit draft: Draft) {
  // A chain of bonds may be too long for one circle, or link two people who are kept apart.
  var waiting = draft.matches.parties(draft.newcomers()).flat_map(party => {
    can_share = party.size <= draft.limits.max and not draft.matches.clash(party, party)
    if can_share { List.filled(1, party) } else { split_up(party) }
  })

  form_and_fill(edit draft, edit waiting)

  // It's better to be placed without one's party than not at all.
  waiting = waiting.flat_map(party => split_up(party))
  form_and_fill(edit draft, edit waiting)
}

// Seats as many of the parties as it can, in new circles and old, and leaves the rest in `waiting`.
fn form_and_fill(edit draft: Draft, edit waiting: List<Party>) {
  while waiting.sum(party => party.size) > comfortable_room(draft) {
    if not form_circle(edit draft, edit waiting, add_nobody) { break }
  }

  fill_seats(edit draft, edit waiting)
  while form_circle(edit draft, edit waiting, add_nobody) { fill_seats(edit draft, edit waiting) }
}

// The seats that are free up to halfway between the limits. Circles of that size can later gain or
// lose someone.
fn comfortable_room(draft: Draft) -> Int {
  size = (draft.limits.min + draft.limits.max).ceil_div(2)
  draft.circles.sum(circle => max(size - circle.members.size, 0))
}

data Candidate {
  party: Party,
  options: Int,   // how many circles it could join
  prospect: Int,  // how well it would do in the best of them
  clashes: Int,   // how many of the waiting parties it can't share a circle with
}

fn size_up(draft: Draft, waiting: [Party]) -> List<Candidate> {
  waiting.map(party => {
    appeals = draft.circles.filter_map(circle => draft.appeal(circle, party))
    clashes = waiting.count(other => draft.matches.clash(party, other))
    Candidate { party, options: appeals.size, prospect: appeals.max() else 0, clashes }
  })
}

// Those with only one option choose first, and then those with the most to gain, so that a seat
// beside a friend isn't given away.
pub fn fill_seats(edit draft: Draft, edit waiting: List<Party>) {
  queue = size_up(draft, waiting).sorted_by(it => (it.options > 1, -it.prospect))
  waiting.clear()
  for candidate in queue {
    match draft.best_circle(draft.circles, candidate.party) {
      some(circle) => draft.place(candidate.party, circle)
      none => waiting.push(candidate.party)
    }
  }
}

// Forms one circle around the party that's hardest to place. Returns false if none can be formed.
// If those who are waiting are too few for it, `make_up_numbers` may add others to its founders.
pub fn form_circle(
  edit draft: Draft,
  edit waiting: List<Party>,
  make_up_numbers: fn(Draft, edit List<Person>),
) -> Bool {
  candidates = size_up(draft, waiting).sorted_by(it => (it.prospect, -it.clashes))
  for first in candidates {
    var founders = gather(draft, first.party, candidates)
    make_up_numbers(draft, edit founders)
    if founders.size < draft.limits.min { continue }
    draft.form(founders)
    waiting.retain(party => not founders.has(party[0]))
    return true
  }

  false
}

fn add_nobody(_draft: Draft, edit _founders: List<Person>) {}

// Adds whoever gains most by joining, until there are enough for a circle or nobody else can join.
fn gather(draft: Draft, first: Party, candidates: [Candidate]) -> List<Person> {
  var founders = copy first
  while founders.size < draft.limits.min {
    able = candidates.filter(it => can_join(draft, it.party, founders))
    best = able.max_by(it => draft.matches.party_fit(it.party, founders) - it.prospect) else break
    founders.extend(best.party)
  }

  founders
}

pub fn can_join(draft: Draft, party: Party, founders: [Person]) -> Bool {
  not founders.has(party[0])
    and founders.size + party.size <= draft.limits.max
    and not draft.matches.clash(party, founders)
}

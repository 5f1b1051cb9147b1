// A plan seats newcomers with their bonds and friends, though their times may pull them apart.
import ./drawn_worlds { letter, Venue, Who }
import ./matching { Facts }
import ./profile { PartOfDay }
import ./roster { Limits, Move, Roster }
import ./worlds { befriend, bond, keep_apart, roster_after, set_time }

type NewcomerTimes = List<PartOfDay> where it.size <= 7
data Times { circles: [PartOfDay; 3], newcomers: NewcomerTimes }

// Each circle trains at one time, and so does each newcomer, apart from two more who have no times.
fn with_times(venue: Venue, times: Times) -> Facts {
  var facts = venue.with_unplaced(times.newcomers.size + 2)
  for at, circle in venue.circles() { set_time(edit facts, circle, times.circles[at]) }
  for who, time in times.newcomers { set_time(edit facts, letter(who), time) }
  facts
}

// Ties a newcomer to anyone else, and returns the two.
fn add_tie(edit facts: Facts, newcomer: Who, pick: Who, is_bond: Bool) -> (Text, Text) {
  unplaced = facts.roster.unplaced()
  one = unplaced[newcomer % unplaced.size]
  others = facts.roster.active.keys().reversed().filter(id => id != one)
  other = others[pick % others.size]
  if is_bond { bond(edit facts, one, other) } else { befriend(edit facts, one, other) }
  (one, other)
}

// Whether this many newcomers can have seats with the two together. With nobody to keep apart,
// that's only a matter of counting.
fn could_share(before: Roster, other: Str, seated: Int) -> Bool {
  Limits { min, max } = before.limits
  free = before.circles().map(circle => max - before.members(circle).size)
  for formed in 0..=seated / min {
    if seated > formed * max + free.sum() { continue }
    spare = seated - formed * min
    can_share = match before.circle_of(other) {
      some(circle) => spare >= 1 and free[circle - 1] >= 1
      none => formed > 0 or (spare >= 2 and free.any(seats => seats >= 2))
    }

    if can_share { return true }
  }

  false
}

test "two with a tie are seated together whenever the numbers allow it" (
  venue: Venue,
  times: Times,
  newcomer: Who,
  pick: Who,
  is_bond: Bool,
) {
  var facts = with_times(venue, times)
  (one, other) = add_tie(edit facts, newcomer, pick, is_bond)
  after = roster_after(facts)
  if after.seats.has(one) and after.seats.has(other) {
    expect (after.circle_of(one) == after.circle_of(other))
      == could_share(facts.roster, other, after.seats.size - facts.roster.seats.size)
  }
}

test "the trainer can't add a tie to a plan's by just moving a newcomer, or swapping two" (
  venue: Venue,
  times: Times,
  picks: List<(Who, Who, Bool)>,
  avoidances: List<(Who, Who)>,
) {
  var facts = with_times(venue, times)
  ties = picks.first_items(4).map(((one, pick, is_bond)) => add_tie(edit facts, one, pick, is_bond))
  (newcomers, everyone) = (facts.roster.unplaced(), facts.roster.active.keys())
  for (who, pick) in avoidances.first_items(3) {
    (asker, other) = (newcomers[who % newcomers.size], everyone[pick % everyone.size])
    if asker != other { keep_apart(edit facts, asker, other) }
  }

  planned = roster_after(facts)
  kept = ties_kept(planned, ties)
  seated = newcomers.filter(id => planned.seats.has(id))
  for one in seated {
    joins = planned.circles().map(to => List.filled(1, Move { client: one, to }))
    swaps = seated.map(
      other => List.filled(1, Move { client: one, to: planned.circle_of(other) })
        + [Move { client: other, to: planned.circle_of(one) }]
    )
    for moves in joins + swaps {
      var edited = copy planned
      edited.regroup(moves, facts.now) catch _ { continue }
      kept_then = ties_kept(edited, ties)
      expect kept_then == kept or not kept_then.has_all(kept)
    }
  }
}

fn ties_kept(roster: Roster, ties: [(Text, Text)]) -> Set<(Text, Text)> {
  Set.of(ties.filter(((one, other)) => {
    roster.seats.has(one) and roster.circle_of(one) == roster.circle_of(other)
  }))
}

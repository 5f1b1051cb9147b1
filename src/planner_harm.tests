// What a plan must never do to anyone, tried on drawn practices.
import ./drawn_worlds { busy_world, Event, Few, Regular, settled_world, Standing, world_after }
import ./matching { Facts }
import ./plan { Change }
import ./planner { propose }
import ./worlds { has_no_requests }

// This replays the plan on a plain Map, and uses nothing of the planner's own check.
test "no plan does harm" (smallest: Few, spread: Few, events: List<Event>) {
  facts = world_after(smallest, spread, events)
  before = facts.roster
  changes = propose(facts)
  var circles = Map.of_pairs(before.seats.map((id, seat) => (copy id, seat.circle)))
  var moved = Set<Text>()
  for move in changes.flat_map(change => change.moves) {
    expect moved.add(move.client) and before.active.has(move.client)
    expect circles.get(move.client) == move.from and move.from != move.to
    expect not move.reasons.is_empty()
    if before.seats.get(move.client) is some(seat) { expect facts.now - seat.joined_at >= 24h * 14 }
    circles[move.client] = move.to
  }

  for _, circle in circles {
    expect before.limits.min <= circles.count((_, it) => it == circle) <= before.limits.max
  }

  for one, others in before.apart.by_asker {
    for other in others {
      expect not circles.has(one) or circles.get(one) != circles.get(other)
    }
  }

  for (one, other), _ in facts.activity.answers {
    if before.seats.has(one) and before.circle_of(one) == before.circle_of(other) {
      expect circles.get(one) == circles.get(other)
    }
  }

  // With nobody to keep apart, there's no excuse for leaving out enough people for a circle.
  if has_no_requests(before) { expect before.active.size - circles.size < before.limits.min }
}

// The notes' rule, in a form that uses nothing of activity.stet.
fn is_quiet(facts: Facts, circle: Int) -> Bool {
  var members = 0, settled = 0, answered = 0, unanswered = 0
  for id, seat in facts.roster.seats {
    if seat.circle != circle { continue }
    members += 1
    if facts.now - seat.joined_at >= 24h * 14 { settled += 1 }
    answered += facts.activity.tallies.get(id)?.answered else 0
    unanswered += facts.activity.tallies.get(id)?.unanswered else 0
  }

  members > 0 and settled * 2 >= members and (answered < members or unanswered > answered)
}

fn expect_good_cause(facts: Facts) {
  before = facts.roster
  for change in propose(facts) {
    for move in change.moves {
      from = move.from else continue
      if is_quiet(facts, move.to) { expect is_quiet(facts, from) }
      if change.kind is :form {
        expect change.moves.any(it => it.from is none)

        // With nobody to keep apart, it's only for want of a free seat.
        free_seats = before.circles().size * before.limits.max - before.seats.size
        if has_no_requests(before) { expect before.unplaced().size > free_seats }
      } else {
        is_ignored = facts.activity.tallies.get(move.client)?.unanswered == 2
        expect is_ignored or is_quiet(facts, from)
      }
    }
  }
}

test "nobody is taken out of a circle without good cause" (
  smallest: Few,
  spread: Few,
  events: List<Event>,
) {
  expect_good_cause(world_after(smallest, spread, events))
}

test "nobody is taken out of a busy circle without good cause" (
  standings: [Standing; 12],
  spread: Few,
  newcomers: Few,
) {
  expect_good_cause(busy_world(standings, spread, newcomers))
}

fn are_tied(facts: Facts, one: Text, other: Text) -> Bool {
  facts.mutual_friends.has((one, other)) or facts.activity.answers.has((one, other))
}

// Whether the changes send a friend or a bond of this client's to the circle that the client was
// in.
fn is_joined(facts: Facts, changes: [Change], client: Text) -> Bool {
  plan.moves_in(changes).any(move => {
    move.to == facts.roster.circle_of(client) and are_tied(facts, client, move.client)
  })
}

// Whether the same newcomers could be seated by borrowing someone whom nobody joins instead.
fn has_substitute(facts: Facts, changes: [Change], borrowed: Text) -> Bool {
  seating = changes.filter(change => change.kind is :place | :form)
  facts.roster.seats.keys().any(other => {
    var edited = copy seating
    for edit change in edited {
      for edit move in change.moves {
        if move.client == borrowed { move.client = other }
      }
    }

    not plan.moves_in(seating).any(move => move.client == other)
      and not is_joined(facts, seating, other)
      and plan.carry_out(edited, facts.roster, facts.activity, facts.now) is not none
  })
}

test "nobody is moved away from a friend or a bond who joins them, unless a seat depends on it" (
  regulars: [Regular; 11],
  smallest: Few,
  spread: Few,
  newcomers: Few,
) {
  facts = settled_world(regulars, smallest, spread, newcomers)
  changes = propose(facts)
  for change in changes {
    for move in change.moves {
      if move.from is none { continue }
      expect not is_joined(facts, changes, move.client)
        or (change.kind is :form and not has_substitute(facts, changes, move.client))
    }
  }
}

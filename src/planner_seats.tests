// Compares a plan's seats with the best that there are, which are worked out without the planner.
import ./drawn_worlds { Event, Few, Venue, world_after }
import ./matching { Facts }
import ./planner
import ./profile { PartOfDay }
import ./roster { Limits, Roster }
import ./worlds { befriend, bond, has_no_requests, ids, keep_apart, roster_after, set_time }

type Pick = Int where 0 <= it < 60
type Link = nothing | bond | friends | apart

// Each newcomer trains at one time, and has up to two links to others, who are mostly newcomers.
data Newcomer { time: PartOfDay, links: [(Link, Pick); 2] }

fn with_newcomers(venue: Venue, newcomers: [Newcomer], may_avoid: Bool) -> Facts {
  var facts = venue.with_unplaced(newcomers.size)
  others = facts.roster.unplaced() + venue.circles().flat_map(circle => ids(circle.first_bytes(2)))
  for at, newcomer in newcomers {
    one = others[at]
    set_time(edit facts, one, newcomer.time)
    for (link, pick) in newcomer.links {
      other = others[(at + 1 + pick) % others.size]
      if other == one { continue }
      match link {
        :nothing => {}
        :bond => bond(edit facts, one, other)
        :friends => befriend(edit facts, one, other)
        :apart => if may_avoid { keep_apart(edit facts, one, other) }
      }
    }
  }

  facts
}

// What a seating falls short by. Each field counts for more than all that follow it.
data Loss is Ordered { seats: Int = 0, bonds: Int = 0, friendships: Int = 0 }

// Adds a newcomer, who is either left out or given a seat beside these mates.
fn Loss.after(self, facts: Facts, newcomer: Text, earlier: [Text], mates: [Text]?) -> Loss {
  parted = earlier.filter(other => mates?.has(other) != true)
  Loss {
    seats: @seats + Int(mates is none),
    bonds: @bonds + parted.count(other => facts.activity.answers.has((newcomer, other))),
    friendships: @friendships + parted.count(other => facts.mutual_friends.has((newcomer, other))),
  }
}

fn loss_of(facts: Facts, after: Roster) -> Loss {
  var loss = Loss {}, earlier = facts.roster.seats.keys()
  for newcomer in facts.roster.unplaced() {
    loss = match after.circle_of(newcomer) {
      some(circle) => loss.after(facts, newcomer, earlier, after.members(circle))
      none => loss.after(facts, newcomer, earlier, none)
    }

    earlier.push(newcomer)
  }

  loss
}

// Tries each newcomer in turn in every circle, in a new one and in none.
type Search { facts: Facts, everyone: List<Text>, circles: List<List<Text>> }

// The least loss, if that's under `best`. Those before `next` have been dealt with.
fn Search.least_loss(edit self, next: Int, so_far: Loss, best: Loss) -> Loss {
  Limits { min, max } = @facts.roster.limits
  empty_seats = @circles.sum(circle => if circle.size < min { min - circle.size } else { 0 })
  if so_far >= best or empty_seats > @everyone.size - next { return best }
  if next == @everyone.size { return so_far }

  (newcomer, earlier) = (copy @everyone[next], copy @everyone[..next])
  var least = best
  for at in 0..=@circles.size {
    if at == @circles.size { @circles.push([]) }
    if @circles[at].size < max and @circles[at].all(mate => {
      not @facts.roster.avoids(newcomer, mate) and not @facts.roster.avoids(mate, newcomer)
    }) {
      loss = so_far.after(@facts, newcomer, earlier, @circles[at])
      @circles[at].push(newcomer)
      least = @least_loss(next + 1, loss, least)
      _ = @circles[at].pop()
    }
  }

  _ = @circles.pop()
  @least_loss(next + 1, so_far.after(@facts, newcomer, earlier, none), least)
}

fn least_loss(facts: Facts, at_most: Loss) -> Loss {
  before = facts.roster
  var search = Search {
    facts,
    everyone: before.seats.keys() + before.unplaced(),
    circles: before.circles().map(circle => before.members(circle)),
  }

  search.least_loss(before.seats.size, Loss {}, at_most)
}

type Absent = Int where 0 <= it <= 9

test "with up to ten unplaced, no seating has more seats, then more bonds, then more friends" (
  venue: Venue,
  newcomers: [Newcomer; 10],
  absent: Absent,
) {
  set_time_limit(2m)
  facts = with_newcomers(venue, newcomers[absent..], may_avoid: true)
  loss = loss_of(facts, roster_after(facts))
  expect least_loss(facts, loss) == loss
}

type Count = Int where 11 <= it <= 26

// With nobody to keep apart, it's only a matter of counting.
test "however many are unplaced, all who fit are seated if none is to be kept apart" (
  venue: Venue,
  newcomers: [Newcomer; 26],
  count: Count,
) {
  set_time_limit(2m)
  facts = with_newcomers(venue, newcomers[..count], may_avoid: false)
  Limits { min, max } = facts.roster.limits
  free_seats = facts.roster.circles().size * max - facts.roster.seats.size
  left_over = count - free_seats - count / min * max
  expect roster_after(facts).unplaced().size == if left_over > 0 { left_over } else { 0 }
}

test "a search that's cut short gives up no promised seat" (
  smallest: Few,
  spread: Few,
  events: List<Event>,
  effort: u8,
) {
  facts = world_after(smallest, spread, events)
  seated =
    planner.propose(facts, Int(effort)).sum(change => change.moves.count(it => it.from is none))

  // Without borrowing, the seats that the notes promise are a matter of counting.
  Limits { min: least, max: most } = facts.roster.limits
  waiting = facts.roster.unplaced().size
  free = facts.roster.circles().size * most - facts.roster.seats.size
  promised = min(waiting, free + waiting / least * most)
  expect seated >= promised or not has_no_requests(facts.roster)
}

// Who is in which circle, for one trainer. The fields are private, so the claims below hold for
// every roster that the program ever saves. How one is saved, and read from an earlier release's
// data, is in roster/saved.stet.
part proofs/roster, roster/saved

import json { Json }
import server/store
import ./requests { Requests }

// A circle is the clients who have a seat with its number. It needs no creating or deleting.
pub type CircleNumber = Int where 1 <= it <= 9_999

pub type CircleSize = Int where 2 <= it <= 12
pub data Limits is Json { min: CircleSize, max: CircleSize } where min <= max

pub data Seat { circle: CircleNumber, since_version: Size, joined_at: Moment }

// Whom a message is for: those who were in the circle at that version of the roster. It's a version
// and not a time, so that neither a tie nor a clock that's set back can let a newcomer in.
pub data Audience { circle: CircleNumber, version: Size }

// A client's time in one circle, from one version of the roster through another.
pub data Stay { circle: CircleNumber, first: Size, last: Size }

pub fn Seat.held_through(self, version: Size) -> Stay {
  Stay { circle: @circle, first: @since_version, last: version }
}

pub fn Stay.covers(self, audience: Audience) -> Bool {
  @circle == audience.circle and @first <= audience.version <= @last
}

// A client who is moved to no circle becomes unplaced.
pub data Move { client: Text, to: CircleNumber? }

pub type Refusal = not_active | circle_size | kept_apart

pub type Roster {
  pub readonly limits: Limits = Limits { min: 3, max: 6 },
  pub readonly active: Set<Text> = Set(),
  pub readonly seats: Map<Text, Seat> = Map(),  // An active client with no seat is unplaced.
  pub readonly version: Size = 0,               // It goes up just when the seats change.
  pub readonly apart: Requests = Requests(),
}
  // Only an active client is in a circle.
  claim every client, _ in @seats { @active.has(client) }

  // Every circle is within the size limits.
  claim every _, seat in @seats {
    @limits.min <= @seats.values().count(other => other.circle == seat.circle) <= @limits.max
  }

  // People who asked to be kept apart never share a circle.
  claim every asker, others in @apart.by_asker {
    every other in others {
      if @seats.get(asker) is some(seat) { @seats.get(other)?.circle != seat.circle }
    }
  }

  // A seat is dated by the change that gave it. proofs/roster.stet goes on from these two.
  claim every _, seat in @seats { seat.since_version <= @version }
  claim every method { @follows(old self) }

  // The version tells whether anyone's seat has changed, which is what makes a plan stale.
  claim every method {
    (@version == old @version)
      == every client: Text { @seats.get(client) == (old @seats).get(client) }
  }

pub fn Roster.new() -> Roster { Roster {} }

pub fn Roster.circle_of(self, client: Str) -> CircleNumber? { @seats.get(client)?.circle }

// Whether these two are in one circle now.
pub fn Roster.are_together(self, one: Str, other: Str) -> Bool {
  claim result == (@circle_of(one) is some(circle) and @circle_of(other) == circle)

  share_a_circle(@seats, one, other)
}

pub fn Roster.members(self, circle: CircleNumber) -> List<Text> {
  claim every client: Text { result.has(client) == (@circle_of(client) == circle) }

  @seats.keys().filter(client => @circle_of(client) == circle)
}

pub fn Roster.mates_of(self, client: Str) -> List<Text> {
  claim every other: Text {
    result.has(other)
      == (other != client and @circle_of(client) is some(circle) and @circle_of(other) == circle)
  }

  circle = @circle_of(client) else return []
  @members(circle).filter(other => other != client)
}

pub fn Roster.unplaced(self) -> List<Text> {
  // Every active client is either in a circle or listed here, and never both.
  claim every client: Text {
    result.has(client) == (@active.has(client) and @circle_of(client) is none)
  }

  @active.keys().filter(client => not @seats.has(client))
}

// The numbers in use, in order.
pub fn Roster.circles(self) -> List<CircleNumber> {
  claim every _, seat in @seats { result.has(seat.circle) }

  Set.of(@seats.values().map(seat => seat.circle)).keys().sorted()
}

// The people that this client has asked to be kept apart from.
pub fn Roster.avoided_by(self, asker: Str) -> List<Text> { @apart.made_by(asker) }

pub fn Roster.avoids(self, asker: Str, other: Str) -> Bool { @apart.has(asker, other) }

pub fn Roster.is_avoided(self, client: Str) -> Bool {
  claim result == any _, others in @apart.by_asker { others.any(it => it.value == client) }

  @apart.any((_, other) => other == client)
}

// Whom this client would be writing to now.
pub fn Roster.audience_of(self, author: Str) -> Audience? {
  claim (result is none) == (@circle_of(author) is none)
  claim if result is some(audience) { audience.version <= @version }

  // At first, those who have stayed since are the author's circle mates, and nobody else.
  claim if result is some(audience) {
    every reader: Text {
      @has_stayed_since(reader, audience) == (@circle_of(reader) == @circle_of(author))
    }
  }

  Audience { circle: try @circle_of(author), version: @version }
}

// Whether the reader was in that circle then, and hasn't left it since.
pub fn Roster.has_stayed_since(self, reader: Str, audience: Audience) -> Bool {
  @seats.get(reader) is some(seat)
    and seat.circle == audience.circle
    and seat.since_version <= audience.version
}

// Whether every seat that's new since `before` is dated after it.
pub fn Roster.follows(self, before: Roster) -> Bool {
  @version >= before.version and @seats.all((client, seat) => {
    before.seats.get(client) == seat or seat.since_version > before.version
  })
}

// A client who wasn't active starts as unplaced.
pub fn Roster.activate(edit self, client: Str) {
  claim @active.has(client) and identical(@seats, old @seats)
  claim every other: Text {
    @active.has(other) == ((old @active).has(other) or other == client)
  }

  claim every asker, others in (old @apart).by_asker {
    identical(@apart.by_asker.get(asker), some(others))
  }

  claim every asker, others in @apart.by_asker {
    ((old @apart).by_asker.has(asker) or asker == client)
      and every other in others { (old self).avoids(asker, other) }
  }

  @active.add(client)
  @apart.add_asker(client)
}

// Whether the circle would be within the limits with this client too, and has nobody who is to be
// kept apart from them.
pub spec fn Roster.has_place_for(self, client: Text, circle: CircleNumber) -> Bool {
  @limits.min <= @seats.count((_, seat) => seat.circle == circle) + 1 <= @limits.max
    and not @avoids(client, client)
    and every other, seat in @seats {
      if seat.circle == circle { not @avoids(client, other) and not @avoids(other, client) }
    }
}

// A client who wasn't active joins the circle, unless it's full or has someone to be kept apart
// from them. Then they're unplaced, and nobody is moved to make way.
pub fn Roster.bring_back(edit self, client: Str, circle: CircleNumber?, now: Moment) {
  claim if (old @active).has(client) {
    identical(self, old self)
  } else if circle is some(number) and (old self).has_place_for(client, number) {
    @seats.get(client) is some(seat) and seat.circle == number and seat.joined_at == now
  } else {
    not @seats.has(client)
  }

  // Nobody else's seat changes.
  claim every other: Text {
    other == client or @seats.get(other) == (old @seats).get(other)
  }

  claim every other: Text {
    @active.has(other) == ((old @active).has(other) or other == client)
  }

  claim every asker, others in (old @apart).by_asker {
    identical(@apart.by_asker.get(asker), some(others))
  }

  claim every asker, others in @apart.by_asker {
    ((old @apart).by_asker.has(asker) or asker == client)
      and every other in others { (old self).avoids(asker, other) }
  }

  if @active.has(client) { return }
  @activate(client)
  number = circle else return
  moves = [Move { client, to: number }]
  proof one_more_is_allowed(self, moves, client, number)
  @regroup(moves, now) catch refusal {
    if refusal is :not_active { panic("they've just been made active") }
  }
}

// For a new account. The requests about the deleted accounts that had its name are now about it.
pub fn Roster.admit(edit self, client: Str, namesakes: [Text]) {
  require not @seats.has(client)
  claim identical(@seats, old @seats)
  claim every other: Text {
    @active.has(other) == ((old @active).has(other) or other == client)
  }

  claim @apart.are_passed_on(old @apart, namesakes, client)
  claim every asker, others in @apart.by_asker {
    ((old @apart).by_asker.has(asker) or asker == client) and every other in others {
      other == client or ((old self).avoids(asker, other) and not namesakes.has(other))
    }
  }

  @apart.pass_on(namesakes, client)
  @activate(client)
}

// Their requests to be kept apart stay, in case they come back.
pub fn Roster.deactivate(edit self, client: Str) {
  claim every other: Text {
    @active.has(other) == ((old @active).has(other) and other != client)
  }

  claim identical(@apart, old @apart)

  @unseat(client)
  @active.swap_remove(client)
}

// For a deleted account. Its own requests end with it, but those about it stay.
pub fn Roster.forget(edit self, client: Str) {
  claim every other in @active { (old @active).has(other) and other != client }
  claim every other, seat in @seats { (old @seats).get(other) == seat }
  claim every asker: Text {
    if asker == client {
      not @apart.by_asker.has(asker)
    } else {
      @apart.by_asker.get(asker) == (old @apart).by_asker.get(asker)
    }
  }

  @deactivate(client)
  @apart.remove_asker(client)
}

// Takes a client out of their circle, and closes the circle if that leaves it too small.
fn Roster.unseat(edit self, client: Str) {
  claim not @seats.has(client)

  circle = @circle_of(client) else return
  if size_of(@seats, circle) > @limits.min {
    _ = @seats.swap_remove(client)
  } else {
    @seats.retain((_, seat) => seat.circle != circle)
  }

  @version += 1
}

// If the two share a circle, it's the asker who leaves, so that nobody can push another person out.
pub fn Roster.keep_apart(edit self, asker: Str, other: Str) {
  require asker != other
  claim @avoids(asker, other)
  claim @avoided_by(asker) == (old self).avoided_by(asker)
    or @avoided_by(asker) == (old self).avoided_by(asker) + [other]
  claim every client: Text {
    client == asker or identical(@apart.by_asker.get(client), (old @apart).by_asker.get(client))
  }

  claim every client, others in @apart.by_asker {
    ((old @apart).by_asker.has(client) or client == asker)
      and every it in others { it.value == other or (old self).avoids(client, it) }
  }

  claim if (old self).circle_of(asker) is none
      or (old self).circle_of(asker) != (old self).circle_of(other) {
    identical(@seats, old @seats) and @version == old @version
  }

  // Nobody else loses their seat, unless the asker's leaving makes the circle too small.
  claim every client, seat in old @seats {
    @seats.get(client) == seat
      or ((old self).circle_of(asker) == seat.circle
        and (old self).circle_of(other) == seat.circle
        and (client == asker or size_of(old @seats, seat.circle) == @limits.min))
  }

  if @circle_of(asker) == @circle_of(other) { @unseat(asker) }
  @apart.add(asker, other)
}

// Withdraws the asker's request. One that the other person has made still stands.
pub fn Roster.allow_together(edit self, asker: Str, other: Str) {
  claim every client, others in @apart.by_asker {
    (old @apart).by_asker.has(client) and every it in others { (old self).avoids(client, it) }
  }

  @apart.withdraw(asker, other)
}

pub fn Roster.set_limits(edit self, limits: Limits) {
  claim succeeds == every _, seat in old @seats {
    limits.min <= (old @seats).values().count(other => other.circle == seat.circle) <= limits.max
  }

  claim if succeeds { @limits == limits }
  claim identical(@seats, old @seats)

  if not are_within(@seats, limits) { fail Refusal.circle_size }
  @limits = limits
}

// Where the moves send a client. If several name them, it's the last that counts.
pub spec fn Roster.destination(self, moves: [Move], client: Text) -> CircleNumber? {
  claim if moves.any(move => move.client == client) {
    moves.any(move => move.client == client and move.to == result)
  } else {
    result == @seats.get(client)?.circle
  }

  last = moves.last() else return @seats.get(client)?.circle
  if last.client == client { last.to } else { @destination(moves[..moves.size - 1], client) }
}

// Whether only active clients are moved, and the rules would hold with everyone at their
// destination.
pub spec fn Roster.allows(self, moves: [Move]) -> Bool {
  (every move in moves { @active.has(move.client) })
    and (every client in @active {
      if @destination(moves, client) is some(circle) {
        @limits.min <= @active.keys().count(it => @destination(moves, it) == circle) <= @limits.max
      }
    })
    and (every asker, others in @apart.by_asker {
      every other in others {
        if @destination(moves, asker) is some(circle) { @destination(moves, other) != circle }
      }
    })
}

// Makes all of the moves or none. Only the outcome has to follow the rules, so one call can form a
// circle, or swap two people between full ones.
pub fn Roster.regroup(edit self, moves: [Move], now: Moment) {
  // Allowed moves are accepted, and everyone ends up where they were sent.
  claim succeeds == (old self).allows(moves)
  claim if succeeds {
    every client: Text { @circle_of(client) == (old self).destination(moves, client) }
  }

  claim if fails { identical(self, old self) }
  claim every client, seat in @seats { (old @seats).get(client) == seat or seat.joined_at == now }
  claim identical(@active, old @active) and identical(@apart, old @apart) and @limits == old @limits

  // Nobody else's seat changes.
  claim every client: Text {
    moves.any(move => move.client == client) or @seats.get(client) == (old @seats).get(client)
  }

  var seats = copy @seats
  for at, move in moves {
    invariant every client: Text {
      seats.get(client)?.circle == @destination(moves[..at], client)
    }

    invariant every client, _ in seats { @active.has(client) }
    invariant every i in 0..at { @active.has(moves[i].client) }

    if not @active.has(move.client) { fail Refusal.not_active }
    match move.to {
      none => _ = seats.swap_remove(move.client)
      some(circle) => seats[move.client] = @seat_in(circle, move.client, now)
    }
  }

  prove every client: Text { seats.get(client)?.circle == @destination(moves, client) }
  prove every circle: CircleNumber {
    size_of(seats, circle) == @active.keys().count(it => @destination(moves, it) == circle)
  } by {
    size_is_count_of_clients(seats, @active, circle)
    count_same(
      @active.keys(),
      it => seats.get(it)?.circle == circle,
      it => @destination(moves, it) == circle,
    )
  }

  if not are_within(seats, @limits) { fail Refusal.circle_size }
  if @apart.any((asker, other) => share_a_circle(seats, asker, other)) { fail Refusal.kept_apart }
  if seats == @seats { return }
  @seats = seats
  @version += 1
}

// Someone who is moved to the circle that they're already in keeps their seat.
fn Roster.seat_in(self, circle: CircleNumber, client: Str, now: Moment) -> Seat {
  if @seats.get(client) is some(seat) and seat.circle == circle { return seat }
  Seat { circle, since_version: @version + 1, joined_at: now }
}

fn size_of(seats: Map<Text, Seat>, circle: CircleNumber) -> Int {
  seats.count((_, seat) => seat.circle == circle)
}

fn are_within(seats: Map<Text, Seat>, limits: Limits) -> Bool {
  seats.all((_, seat) => limits.min <= size_of(seats, seat.circle) <= limits.max)
}

fn share_a_circle(seats: Map<Text, Seat>, one: Str, other: Str) -> Bool {
  seats.get(one) is some(seat) and seats.get(other)?.circle == seat.circle
}

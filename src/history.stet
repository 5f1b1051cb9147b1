// Who was there for a post or a reply, going by the stored seats. It's proved to start as the
// writer's circle, and never to change. Nothing here runs.
import ./roster { Audience }
import ./state { State }

pub spec fn had_seat(state: State, client: Text, audience: Audience) -> Bool {
  any key, seat in state.past_seats.contents() {
    key.0 == client
      and seat.circle == audience.circle
      and seat.since_version <= audience.version <= key.1
  }
}

pub spec fn was_there(state: State, client: Text, audience: Audience) -> Bool {
  had_seat(state, client, audience)
    or (state.clients.row(client) is some(row)
      and state.rosters.row(row.practice) is some(roster)
      and roster.has_stayed_since(client, audience))
}

// Whether a change edits no past seat, and adds only those that it ends.
pub spec fn adds_only_ended_seats(before: State, after: State) -> Bool {
  every key, seat in after.past_seats.contents() {
    before.past_seats.row(key) == seat
      or (before.past_seats.row(key) is none
        and any practice, earlier in before.rosters.contents() {
          earlier.seats.get(key.0) == seat
            and earlier.version == key.1
            and after.rosters.row(practice) is some(later)
            and key.1 < later.version
        })
  }
}

// Whether it dates each new seat, and keeps each one that it ends.
pub spec fn tracks_seats(before: State, after: State) -> Bool {
  every practice, earlier in before.rosters.contents() {
    if after.rosters.row(practice) is some(later) {
      later.follows(earlier) and every client, seat in earlier.seats {
        later.seats.get(client) == seat or after.past_seats.row((client, earlier.version)) == seat
      }
    }
  }
}

// Whether each client starts with no past seat, and stays with one roster. A past seat needs that,
// since it doesn't name its practice.
pub spec fn keeps_clients_at_home(before: State, after: State) -> Bool {
  every id, client in after.clients.contents() {
    (before.rosters.row(client.practice) is none or after.rosters.row(client.practice) is not none)
      and if before.clients.row(id) is some(was) {
        was.practice == client.practice
      } else {
        every key, _ in before.past_seats.contents() { key.0 != id }
      }
  }
}

// `State.rules` proves each of these for every route and job.
spec fn is_lawful(before: State, after: State) -> Bool {
  before.has_sound_rosters()
    and adds_only_ended_seats(before, after)
    and tracks_seats(before, after)
    and keeps_clients_at_home(before, after)
}

// Whether every past seat ended before its roster's present version. That's so of a new store, and
// of one from an earlier release, since they have none.
spec fn is_past(state: State) -> Bool {
  every key, _ in state.past_seats.contents() {
    if state.clients.row(key.0) is some(row) {
      state.rosters.row(row.practice) is some(roster) and key.1 < roster.version
    }
  }
}

pub proof fn stays_past(before: State, after: State) {
  require is_past(before) and is_lawful(before, after)
  claim is_past(after)
}

// As something is written, those who are there for it are exactly its writer's circle.
pub proof fn starts_as_the_circle(state: State, writer: Text, reader: Text) {
  require is_past(state)
  claim if state.clients.row(reader) is some(client)
      and state.rosters.row(client.practice) is some(roster)
      and roster.audience_of(writer) is some(audience) {
    was_there(state, reader, audience) == roster.are_together(writer, reader)
  }
}

// No later change adds anyone to them, not even someone who joins the practice by it.
pub proof fn nobody_is_added(before: State, after: State, reader: Text, audience: Audience) {
  require is_lawful(before, after) and predates(audience, before, after, reader)
  claim if was_there(after, reader, audience) { was_there(before, reader, audience) }
}

// Nor does it drop anyone, unless it erases their past seats.
pub proof fn nobody_is_dropped(before: State, after: State, reader: Text, audience: Audience) {
  require is_lawful(before, after) and predates(audience, before, after, reader)
  require every key, _ in before.past_seats.contents() {
    if key.0 == reader { after.past_seats.row(key) is not none }
  }

  claim if was_there(before, reader, audience) { was_there(after, reader, audience) }
}

// Whether something with this audience could have been written in the reader's practice by then.
spec fn predates(audience: Audience, before: State, after: State, reader: Text) -> Bool {
  after.clients.row(reader) is some(client)
    and before.rosters.row(client.practice) is some(earlier)
    and audience.version <= earlier.version
}

part of roster

// No change gives anyone a seat from before a post. history.stet goes on to the seats that have
// ended.
pub proof fn moving_exposes_nothing(before: Roster, after: Roster, reader: Str, post: Audience) {
  require after.follows(before) and post.version <= before.version
  claim if after.has_stayed_since(reader, post) { before.has_stayed_since(reader, post) }
}

// Nor does any series of changes.
pub proof fn changes_add_up(first: Roster, second: Roster, third: Roster) {
  require second.follows(first) and third.follows(second)
  claim third.follows(first)
}

proof fn size_is_count_of_clients(
  seats: Map<Text, Seat>,
  clients: Set<Text>,
  circle: CircleNumber,
) {
  require every client, _ in seats { clients.has(client) }
  claim size_of(seats, circle) == clients.keys().count(it => seats.get(it)?.circle == circle)

  entries = seats.entry_list().filter(it => it.value.circle == circle)
  members = clients.keys().filter(it => seats.get(it)?.circle == circle)
  pigeonhole(entries, it => it.key, members)
  pigeonhole(members, it => it, entries.map(it => it.key))
}

proof fn one_more_is_allowed(roster: Roster, moves: [Move], client: Text, circle: CircleNumber) {
  require roster.active.has(client) and not roster.seats.has(client)
  require moves.size == 1 and moves[0].client == client and moves[0].to == circle
  claim roster.allows(moves) == roster.has_place_for(client, circle)

  prove every it: Text {
    roster.destination(moves, it)
      == if it == client { some(circle) } else { roster.seats.get(it)?.circle }
  }

  at = roster.active.keys().find(client) else return
  prove every number: CircleNumber {
    roster.active.keys().count(it => roster.destination(moves, it) == number)
      == size_of(roster.seats, number) + Int(number == circle)
  } by {
    size_is_count_of_clients(roster.seats, roster.active, number)
    count_differs_at(
      roster.active.keys(),
      at,
      it => roster.destination(moves, it) == number,
      it => roster.seats.get(it)?.circle == number,
    )
  }
}

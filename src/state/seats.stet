// Changing a roster, and keeping the seats that end.
part of state

pub fn State.edit_roster<E>(edit self, practice: Str, change: fn(edit Roster) fails E) {
  var roster = @roster(practice).into_owned()
  change(edit roster)
  @replace_roster(practice, roster)
}

pub fn State.replace_roster(edit self, practice: Str, take later: Roster) {
  earlier = @roster(practice)
  if later.version > earlier.version { keep_ended_seats(edit @past_seats, earlier, later) }
  @rosters.put(practice, Frozen.of(later))
}

// They say who was there for a post or a reply.
fn keep_ended_seats(edit past: store.Table<(Text, Size), Seat>, earlier: Roster, later: Roster) {
  claim every key: (Text, Size) {
    if has_ended(earlier, later, key) {
      (old past).row(key) is none and past.row(key) == earlier.seats.get(key.0)
    } else {
      past.row(key) == (old past).row(key)
    }
  }

  for client, seat in earlier.seats {
    invariant every key: (Text, Size) {
      if has_ended(earlier, later, key) and not _rest.has(key.0) {
        (old past).row(key) is none and past.row(key) == earlier.seats.get(key.0)
      } else {
        past.row(key) == (old past).row(key)
      }
    }

    if later.seats.get(client) != seat { past.insert((client, earlier.version), seat) }
  }
}

spec fn has_ended(earlier: Roster, later: Roster, key: (Text, Size)) -> Bool {
  key.1 == earlier.version
    and earlier.seats.get(key.0) is some(seat)
    and later.seats.get(key.0) != seat
}

// The latest comes first.
pub fn State.past_stays(self, client: Str) -> List<Stay> {
  claim every audience: Audience {
    result.any(stay => stay.covers(audience)) == history.had_seat(self, client, audience)
  }

  @past_seats.all()
    .under(client)
    .reversed()
    .to_list()
    .map(((key, seat)) => seat.held_through(key.1))
}

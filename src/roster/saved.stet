// A roster's saved version, and the upgrades from the earlier ones. Each of those keeps the claims
// that it was saved with, which the upgrade from it relies on.
part of roster

pub Roster is store.Row {
  version = 3

  fn upgrade(take old: RosterV2) -> Roster {
    RosterV2 { limits, active, seats, apart, version } = take old
    Roster { limits, active, seats, version, apart: Requests.of(apart) }
  }
}

// A roster as it used to be saved, with an id written out for each request to be kept apart.
type RosterV2 {
  limits: Limits = Limits { min: 3, max: 6 },
  active: Set<Text> = Set(),
  seats: Map<Text, Seat> = Map(),
  version: Size = 0,
  apart: Map<Text, List<Text>> = Map(),
}
  claim every client, _ in @seats { @active.has(client) }

  claim every _, seat in @seats {
    @limits.min <= @seats.values().count(other => other.circle == seat.circle) <= @limits.max
  }

  claim every asker, others in @apart {
    every other in others {
      if @seats.get(asker) is some(seat) { @seats.get(other)?.circle != seat.circle }
    }
  }

  claim every _, seat in @seats { seat.since_version <= @version }

pub RosterV2 is store.Row {
  version = 2

  fn upgrade(take old: RosterV1) -> RosterV2 {
    RosterV1 { limits, active, seats, apart, version } = take old
    RosterV2 { limits, active, seats, version, apart: pairs_as_lists(active, apart) }
  }
}

// As it was saved before that, with a pair for each request.
type RosterV1 {
  limits: Limits = Limits { min: 3, max: 6 },
  active: Set<Text> = Set(),
  seats: Map<Text, Seat> = Map(),
  apart: Set<(Text, Text)> = Set(),
  version: Size = 0,
}
  claim every client, _ in @seats { @active.has(client) }

  claim every _, seat in @seats {
    @limits.min <= @seats.values().count(other => other.circle == seat.circle) <= @limits.max
  }

  claim every pair in @apart {
    if @seats.get(pair.0) is some(one) and @seats.get(pair.1) is some(other) {
      one.circle != other.circle
    }
  }

  claim every _, seat in @seats { seat.since_version <= @version }

pub RosterV1 is store.Row

// Every active client gets a list, even if it's empty.
fn pairs_as_lists(active: Set<Text>, requests: Set<(Text, Text)>) -> Map<Text, List<Text>> {
  claim every pair: (Text, Text) {
    requests.has(pair) == (result.get(pair.0)?.has(pair.1) == true)
  }

  var apart = Map.of(active.keys(), client => (client, List<Text>()))
  for request in requests {
    invariant every pair: (Text, Text) {
      (requests.has(pair) and not _rest.has(pair)) == (apart.get(pair.0)?.has(pair.1) == true)
    }

    apart.get_or_insert(request.0, []).push(request.1)
  }

  apart
}

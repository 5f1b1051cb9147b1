// A roster's requests to be kept apart, and how they're saved. There can be 25,000. Every change to
// a roster copies it, writes it whole and reads it back, all in what a full memory leaves. So the
// copies share their lists, the lists share their ids, and each id is written only once.

// By asker: whom they're to be kept apart from, which may be a deleted account.
pub data Requests { by_asker: Map<Text, Frozen<List<Frozen<Text>>>> = Map() }

pub fn Requests.of(lists: Map<Text, List<Text>>) -> Requests {
  // No request is lost or added.
  claim every asker: Text {
    result.by_asker.get(asker).map(others => others.map(it => it.value)) == lists.get(asker)
  }

  askers = Map.of(lists.keys(), id => (id, Frozen.of(id)))
  by_asker = Map.of(lists.keys(), asker => {
    (asker, Frozen.of(lists[asker].map(id => askers.get(id) else Frozen.of(id))))
  })

  Requests { by_asker }
}

// Returns the id that the lists already share, if any has it.
pub fn Requests.shared(self, id: Str) -> Frozen<Text> {
  claim result.value == id

  for _, others in @by_asker {
    if others.first_where(it => it.value == id) is some(found) { return found }
  }

  Frozen.of(id)
}

// The askers come first in `ids`, and each has a list of positions there.
pub data SavedRequests { ids: List<Text>, lists: List<List<u32>> }

pub Requests is StandIn {
  fn stand_in(self) -> SavedRequests {
    var ids = Set.of(@by_asker.keys()), lists = List<List<u32>>()
    for _, others in @by_asker {
      lists.push(others.map(id => u32(position_in(edit ids, id.value))))
    }

    SavedRequests { ids: ids.keys(), lists }
  }

  rejection = "must only refer to its own ids"

  fn from_stand_in(take saved: SavedRequests) -> Requests? {
    ids = saved.ids.map(id => Frozen.of(id))
    var requests = Requests {}
    for at, positions in saved.lists {
      var others = List<Frozen<Text>>()
      others.reserve(positions.size)
      for position in positions { others.push(try ids.get(Int(position))) }

      requests.by_asker[try saved.ids.get(at)] = Frozen.of(others)
    }

    requests
  }
}

// Adds the id if it's new.
fn position_in(edit ids: Set<Text>, id: Text) -> Size {
  if ids.position(id) is some(at) { return at }
  ids.add(id)
  ids.size - 1
}

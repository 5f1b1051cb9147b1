// A roster's requests to be kept apart, and how they're saved. There can be 25,000. Every change to
// a roster copies it, writes it whole and reads it back, all in what a full memory leaves. So the
// copies share their lists, the lists share their ids, and each id is written only once.

pub type Requests {
  // Whom each asker is to be kept apart from, which may be a deleted account. Only this module can
  // build or edit the lists. The roster's claims read them, and all other code uses the methods.
  pub readonly by_asker: Map<Text, Frozen<List<Frozen<Text>>>> = Map(),
}

pub fn Requests.new() -> Requests { Requests {} }

pub fn Requests.of(lists: Map<Text, List<Text>>) -> Requests {
  // No request is lost or added.
  claim every asker: Text {
    result.by_asker.get(asker).map(others => others.map(it => it.value)) == lists.get(asker)
  }

  askers = Map.of(lists.keys(), id => (id, Frozen.of(id)))
  by_asker = Map.of(lists.keys(), asker => {
    (asker, Frozen.of(lists[asker].map(id => askers.get(id) else Frozen.of(id))))
  })

  Requests { by_asker }
}

pub fn Requests.has(self, asker: Str, other: Str) -> Bool {
  @by_asker.get(asker) is some(others) and others.any(it => it.value == other)
}

// The people that this client has asked about.
pub fn Requests.made_by(self, asker: Str) -> List<Text> {
  @by_asker.get(asker).map(others => others.map(it => copy it.value)) else []
}

pub fn Requests.is_empty(self) -> Bool { @by_asker.all((_, others) => others.is_empty()) }

// `test` is given each request's asker, and then the other person.
pub fn Requests.any(self, test: fn(Str, Str) -> Bool) -> Bool {
  @by_asker.any((asker, others) => others.any(other => test(asker, other)))
}

// So is `visit`.
pub fn Requests.each(self, visit: fn(Str, Str)) {
  for asker, others in @by_asker {
    for other in others { visit(asker, other) }
  }
}

// Whether `later` has each of these requests, apart from those that may end. Most lists are
// unchanged, and that's quick to see.
pub fn Requests.are_kept_in(self, later: Requests, may_end: fn(Str, Str) -> Bool) -> Bool {
  @by_asker.all((asker, others) => {
    later.by_asker.get(asker) == others
      or others.all(other => may_end(asker, other) or later.has(asker, other))
  })
}

// Whether everyone who has a list is one of the `askers`, and it names only `others`.
pub spec fn Requests.name_only(self, askers: fn(Text) -> Bool, others: fn(Text) -> Bool) -> Bool {
  every asker, list in @by_asker {
    askers(asker) and every other in list { others(other) }
  }
}

// Whether it has each of the earlier requests, with those about the namesakes now about the heir.
pub spec fn Requests.are_passed_on(self, earlier: Requests, namesakes: [Text], heir: Str) -> Bool {
  every asker, others in earlier.by_asker {
    every other in others {
      @has(asker, if namesakes.has(other) { heir } else { other })
    }
  }
}

// When memory is full, the store only takes a change that adds about 2 KB or less. So a client has
// a list from the start, and a request enlarges nothing but that short list.
pub fn Requests.add_asker(edit self, asker: Str) {
  if not @by_asker.has(asker) { @by_asker[asker] = Frozen.of([]) }
}

// Their own requests go too, but not those about them.
pub fn Requests.remove_asker(edit self, asker: Str) { @by_asker.swap_remove(asker) }

pub fn Requests.add(edit self, asker: Str, other: Str) {
  if @has(asker, other) { return }
  id = @shared(other)
  @by_asker.get_or_insert(asker, Frozen.of([])).edit_value(it => it.push(id))
}

pub fn Requests.withdraw(edit self, asker: Str, other: Str) {
  if edit @by_asker.get(asker) is some(others) {
    others = Frozen.of(others.filter(it => it.value != other))
  }
}

// Makes each request about one of the namesakes a request about the heir.
pub fn Requests.pass_on(edit self, namesakes: [Text], heir: Str) {
  id = @shared(heir)
  @by_asker = Map.of(@by_asker.keys(), asker => {
    others = @by_asker[asker].map(it => if namesakes.has(it.value) { copy id } else { copy it })
    (asker, Frozen.of(others))
  })
}

// Returns the id that the lists already share, if any has it.
fn Requests.shared(self, id: Str) -> Frozen<Text> {
  claim result.value == id

  for _, others in @by_asker {
    if others.first_where(it => it.value == id) is some(found) { return found }
  }

  Frozen.of(id)
}

// The askers come first in `ids`, and each has a list of positions there.
pub data SavedRequests { ids: List<Text>, lists: List<List<u32>> }

pub Requests is StandIn {
  fn stand_in(self) -> SavedRequests {
    var ids = Set.of(@by_asker.keys()), lists = List<List<u32>>()
    for _, others in @by_asker {
      lists.push(others.map(id => u32(position_in(edit ids, id.value))))
    }

    SavedRequests { ids: ids.keys(), lists }
  }

  rejection = "must only refer to its own ids"

  fn from_stand_in(take saved: SavedRequests) -> Requests? {
    ids = saved.ids.map(id => Frozen.of(id))
    var requests = Requests {}
    for at, positions in saved.lists {
      var others = List<Frozen<Text>>()
      others.reserve(positions.size)
      for position in positions { others.push(try ids.get(Int(position))) }

      requests.by_asker[try saved.ids.get(at)] = Frozen.of(others)
    }

    requests
  }
}

// Adds the id if it's new.
fn position_in(edit ids: Set<Text>, id: Text) -> Size {
  if ids.position(id) is some(at) { return at }
  ids.add(id)
  ids.size - 1
}

// How a reply names a client.
import json { Json }
import ./state { State }

pub data Named is Json { id: Text, name: Text }

pub fn named(state: State, id: Str) -> Named {
  client = state.clients.get(id) else panic("a client's row outlasts the rows that refer to it")
  Named { id, name: client.name }
}

// These are in order of name.
pub fn all_named(state: State, ids: [Text]) -> List<Named> {
  ids.map(id => named(state, id)).sorted_by(person => person.name[..])
}

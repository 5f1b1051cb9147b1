// How a reply describes a client.
import json { Json }
import ./roster { Roster }
import ./state { State }

pub data Named is Json { id: Text, name: Text }

pub fn named(state: State, id: Str) -> Named { Named { id, name: state.client(id).name } }

// These are in order of name.
pub fn all_named(state: State, ids: [Text]) -> List<Named> {
  ids.map(id => named(state, id)).sorted_by(person => person.name[..])
}

// Whom a client has asked to be kept apart from.
pub data Avoided {
  present: List<Text>,
  former: List<Named>,  // the deleted accounts, in order of name
}

pub fn avoided_by(state: State, practice: Str, asker: Str) -> Avoided {
  ids = state.roster(practice).avoided_by(asker)
  former =
    ids.filter_map(id => Named { id, name: try state.former_clients.get((practice, id))?.name })
  Avoided {
    present: ids.filter(id => not state.former_clients.has((practice, id))),
    former: former.sorted_by(person => person.name[..]),
  }
}

pub type Status = placed | unplaced | inactive

pub fn status(roster: Roster, id: Str) -> Status {
  if roster.seats.has(id) { :placed } else if roster.active.has(id) { :unplaced } else { :inactive }
}

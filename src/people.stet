// How a reply describes a client.
import json { Json }
import ./roster { Roster }
import ./state { State }

pub data Named is Json { id: Text, name: Text }

pub fn named(state: State, id: Str) -> Named { Named { id, name: state.client(id).name } }

// These are in order of name.
pub fn all_named(state: State, ids: [Text]) -> List<Named> {
  ids.map(id => named(state, id)).sorted_by(person => person.name[..])
}

// The deleted accounts that a client asked to be kept apart from, in order of name.
pub fn apart_former(roster: Roster, asker: Str) -> List<Named> {
  former = roster.formerly_avoided_by(asker).map(((id, name)) => Named { id, name })
  former.sorted_by(person => person.name[..])
}

pub type Status = placed | unplaced | inactive

pub fn status(roster: Roster, id: Str) -> Status {
  if roster.seats.has(id) { :placed } else if roster.active.has(id) { :unplaced } else { :inactive }
}

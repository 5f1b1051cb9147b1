// Adding and deleting clients, and keeping a deleted one's name for the requests to be kept apart
// that are about them.
part of state

// The old ids of the practice's former clients whose name would now log in to this account. Only
// the library knows just which spellings count as one name.
pub fn State.namesakes_of(self, tx: Tx, practice: Str, id: Str) -> List<Text> {
  claim every other in result { @former_clients.row((practice, other)) is not none }

  @former_clients.all().under(practice).to_list().filter_map(((key, former)) => {
    if tx.members.by_name(former.name)?.id == id { copy key.1 } else { none }
  })
}

// The requests about their namesakes pass to the new client.
pub fn State.add_client(edit self, id: Str, client: Client, namesakes: [Text]) {
  require @past_seats.keys_in(:under(id)).is_empty()
  claim every key, _ in (old @past_seats).contents() { key.0 != id }
  claim if (old self).has_sound_rosters() { @has_sound_rosters() }
  claim @clients.row(id) is not none and (old @clients).row(id) is none
  claim @rosters.differs_only_at(old @rosters, client.practice)
  claim (old @rosters).row(client.practice) is some(earlier)
    and @rosters.row(client.practice) is some(later)
    and later.apart.are_passed_on(earlier.apart, namesakes, id)

  @clients.insert(id, client)
  @edit_roster(client.practice, roster => roster.admit(id, namesakes))
  @drop_unneeded_names(client.practice, namesakes)
}

// For the change that deletes a client's account, and so frees their name.
pub fn State.retire_client(edit self, id: Str) {
  claim if (old self).has_sound_rosters() { @has_sound_rosters() }

  @edit_roster(@client(id).practice, roster => roster.deactivate(id))
  @breaks.remove(id)
  @keep_name_if_needed(id)
}

// For a deleted client whose other rows have been erased.
pub fn State.remove_client(edit self, id: Str) {
  claim if (old self).has_sound_rosters() { @has_sound_rosters() }
  claim every practice, later in @rosters.contents() {
    (old @rosters).row(practice) is some(earlier) and seats_nobody(earlier, later)
  }

  practice = @client(id).practice
  avoided = @roster(practice).avoided_by(id)
  @edit_roster(practice, roster => roster.forget(id))
  @keep_name_if_needed(id)  // An older release may have deleted the account.
  @clients.remove(id)
  @drop_unneeded_names(practice, avoided)
}

pub fn State.withdraw_request(edit self, practice: Str, asker: Str, other: Str) {
  claim if (old self).has_sound_rosters() { @has_sound_rosters() }

  @edit_roster(practice, roster => roster.allow_together(asker, other))
  @drop_unneeded_names(practice, [other])
}

// A deleted account's name is kept just while there's a request about it.
fn State.keep_name_if_needed(edit self, id: Str) {
  Client { practice, name, .. } = @client(id)
  if @roster(practice).is_avoided(id) { @former_clients.put((practice, id), FormerClient { name }) }
}

fn State.drop_unneeded_names(edit self, practice: Str, ids: [Text]) {
  claim if (old self).has_sound_rosters() { @has_sound_rosters() }

  for id in ids {
    if @former_clients.has((practice, id)) and not @roster(practice).is_avoided(id) {
      @former_clients.remove((practice, id))
    }
  }
}

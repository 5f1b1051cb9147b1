// Beginning and ending a client's break.
part of state

// Only a client who has a seat gets a row, so doing this again changes nothing.
pub fn State.begin_break(edit self, id: Str) {
  claim if (old self).has_sound_rosters() { @has_sound_rosters() }
  claim @clients.row(id) is some(client)
    and (old @rosters).row(client.practice) is some(earlier)
    and @breaks.row(id) == (earlier.audience_of(id) else (old @breaks).row(id))

  practice = @client(id).practice
  if @roster(practice).audience_of(id) is some(left) { @breaks.put(id, left) }
  @edit_roster(practice, roster => roster.deactivate(id))
}

// An active client has no break, so for them this changes nothing.
pub fn State.end_break(edit self, id: Str, now: Moment) {
  claim if (old self).has_sound_rosters() { @has_sound_rosters() }

  // They go back exactly when there's an old mate and a place for them.
  claim if (old self).has_sound_rosters()
      and @clients.row(id) is some(client)
      and (old @rosters).row(client.practice) is some(earlier)
      and not earlier.active.has(id) {
    is_harmless_return(old self, self, client.practice, id)
      and @rosters.row(client.practice) is some(later)
      and later.active.has(id)
      and if (old @breaks).row(id) is some(left)
          and has_old_mate(old self, earlier, left)
          and earlier.has_place_for(id, left.circle) {
            later.circle_of(id) == left.circle and later.seats.get(id)?.joined_at == now
          } else {
            not later.seats.has(id)
          }
  }

  (practice, old_circle) = (@client(id).practice, @old_circle_of(id))
  @edit_roster(practice, roster => roster.bring_back(id, old_circle, now))
  @breaks.remove(id)
}

// The circle that a client left for their break, so long as it has someone who was with them then.
fn State.old_circle_of(self, id: Str) -> CircleNumber? {
  claim if @has_sound_rosters()
      and @clients.row(id) is some(client)
      and @rosters.row(client.practice) is some(present) {
    result
      == if @breaks.row(id) is some(it) and has_old_mate(self, present, it) {
        some(it.circle)
      } else {
        none
      }
  }

  left = try @breaks.get(id)
  roster = @roster(@client(id).practice)
  is_theirs = roster.members(left.circle).any(member => {
    roster.has_stayed_since(member, left) or @past_stays(member).any(stay => stay.covers(left))
  })

  if is_theirs { left.circle } else { none }
}

spec fn has_old_mate(state: State, roster: Roster, left: Audience) -> Bool {
  any member, seat in roster.seats {
    seat.circle == left.circle and history.was_there(state, member, left)
  }
}

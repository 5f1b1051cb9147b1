// The stored data, and the rules that every change to it has to follow.
import server/saved_state { Tx }
import server/store
import ./profile { Profile }
import ./roster { Roster }

// One trainer's business. Its id is the trainer's own.
pub data Practice { trainer_name: Text }

pub data Invitation { practice: Text, expires_at: Moment }
pub data Client { practice: Text, name: Text, joined_at: Moment, profile: Profile = Profile {} }
pub data Friendship {}

pub data ClientIndexes { practice: store.Index<Text> }

pub ClientIndexes is store.Indexes<Text, Client> {
  fn add_keys(edit self, _id: Text, client: Client) { @practice.add(client.practice) }
}

pub data InvitationIndexes { practice: store.Index<Text> }

pub InvitationIndexes is store.Indexes<Text, Invitation> {
  fn add_keys(edit self, _hash: Text, invitation: Invitation) { @practice.add(invitation.practice) }
}

pub type State {
  pub practices: store.Table<Text, Practice> = store.Table(),

  // By practice. Nearly every request reads one, and a Frozen isn't copied when it's read.
  pub rosters: store.Table<Text, Frozen<Roster>> = store.Table(),

  // By the hash of the code.
  pub invitations: store.Table<Text, Invitation, store.InMemory, InvitationIndexes> = store.Table(),

  pub clients: store.Table<Text, Client, store.InMemory, ClientIndexes> = store.Table(),

  // By the client who named the friend, and then the friend.
  pub friends: store.Table<(Text, Text), Friendship> = store.Table(),
}

pub State is store.Tables

pub const database = saved_state.Database<State>.new()

pub fn State.roster(self, practice: Str) -> Frozen<Roster> {
  @rosters.get(practice) else panic("every practice has a roster")
}

pub fn State.edit_roster<E>(edit self, practice: Str, change: fn(edit Roster) fails E) {
  var roster = @roster(practice).into_owned()
  change(edit roster)
  @rosters.put(practice, Frozen.of(roster))
}

pub fn State.client(self, id: Str) -> Client {
  @clients.get(id) else panic("a client's row outlasts the rows that refer to it")
}

// The people that this client has named as friends, whether or not that's mutual.
pub fn State.friends_of(self, id: Str) -> List<Text> {
  @friends.all().under(id).keys().map(key => copy key.1)
}

// The practice that someone runs or is a client of.
fn State.practice_of(self, user: Str) -> Text? {
  if @practices.has(user) { user } else { @clients.get(user)?.practice }
}

fn seats_nobody(before: Roster, after: Roster) -> Bool {
  after.seats.all((client, seat) => before.seats.get(client) == seat)
}

pub State is saved_state.Stored {
  keeps_members = true

  fn rules(before: State, after: State, edit tx: Tx) {
    // A new table won't compile until it's listed here.
    State { practices, rosters, invitations, clients, friends } = after
    user = tx.user_id
    home = before.practice_of(user) else after.practice_of(user)

    stays_home = practices.all_changes(before.practices, (id, _, _) => id == user)
      and rosters.all_changes(before.rosters, (id, _, _) => id == home)
      and invitations.all_old_rows(before.invitations, row => row.practice == home)
      and invitations.all_new_values(before.invitations, row => row.practice, id => id == user)
      and clients.all_old_rows(before.clients, row => row.practice == home)
      and clients.all_new_values(before.clients, row => row.practice, id => id == home)
      and friends.all_changes(before.friends, ((one, other), _, _) => {
        before.practice_of(one) == home and before.practice_of(other) == home
      })

    tx.guard_rule("nobody changes another practice's data", stays_home)

    trainer_seats = rosters.all_changes(before.rosters, (id, was, now) => {
      id == user or (was is some(earlier) and now is some(later) and seats_nobody(earlier, later))
    })

    tx.guard_rule("only the trainer puts someone into a circle", trainer_seats)

    requests_stand = rosters.all_changes(before.rosters, (_, was, now) => {
      earlier = was else return true
      earlier.apart.all(pair => pair.0 == user or now?.apart.has(pair) == true)
    })

    tx.guard_rule("only its asker withdraws a request to be kept apart", requests_stand)
  }
}

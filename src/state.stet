// The stored data: its rows, its tables and the plain ways to read them. The changes that take more
// than one table are in the parts, and so are the rules that every change has to follow.
part state/accounts, state/breaks, state/indexes, state/proved_rules, state/rules, state/seats

import server/saved_state { Tx }
import server/store
import ./activity
import ./history
import ./message { Message, PostReply }
import ./plan { Plan }
import ./profile { Profile }
import ./roster { Audience, CircleNumber, Roster, Seat, Stay }

// One trainer's business. Its id is the trainer's own.
pub data Practice { trainer_name: Text }

pub data Invitation { practice: Text, expires_at: Moment }
pub data Client { practice: Text, name: Text, joined_at: Moment, profile: Profile = Profile {} }
pub data Friendship {}

// A deleted account that someone has asked to be kept apart from.
pub data FormerClient { name: Text }

pub data PlanDate { due_at: Moment }

pub type State {
  pub practices: store.Table<Text, Practice> = store.Table(),

  // By practice. Nearly every request reads one, and a Frozen isn't copied when it's read.
  pub rosters: store.Table<Text, Frozen<Roster>> = store.Table(),

  // The seats that have ended, by client and the roster's last version that had them. When memory
  // is full, the store takes about 20 of these rows in one change, so keep them small and
  // unindexed.
  pub past_seats: store.Table<(Text, Size), Seat> = store.Table(),

  // By inactive client: the circle that they left, and the roster's last version that had them. As
  // for a post, the seats then say who was with them, so this row is small and names nobody else.
  pub breaks: store.Table<Text, Audience> = store.Table(),

  // By the hash of the code.
  pub invitations: store.Table<Text, Invitation, store.InMemory, InvitationIndexes> = store.Table(),

  pub clients: store.Table<Text, Client, store.InMemory, ClientIndexes> = store.Table(),

  // By practice and old id.
  pub former_clients: store.Table<(Text, Text), FormerClient> = store.Table(),

  // By the client who named the friend, and then the friend.
  pub friends: store.Table<(Text, Text), Friendship, store.InMemory, FriendIndexes> = store.Table(),

  // By practice and id.
  pub posts: store.Table<(Text, Text), Message, store.InMemory, PostIndexes> = store.Table(),

  // By practice, post and id.
  pub replies: store.Table<(Text, Text, Text), PostReply, store.InMemory, ReplyIndexes> =
    store.Table(),

  // By practice. Only the latest is kept.
  pub plans: store.Table<Text, Plan> = store.Table(),

  // By practice: when its next monthly plan is due.
  pub plan_dates: store.Table<Text, PlanDate, store.InMemory, PlanDateIndexes> = store.Table(),
}

pub State is store.Tables

pub const database = saved_state.Database<State>.new()

pub fn State.roster(self, practice: Str) -> Frozen<Roster> {
  @rosters.get(practice) else panic("every practice has a roster")
}

pub fn State.client(self, id: Str) -> Client {
  @clients.get(id) else panic("a client's row outlasts the rows that refer to it")
}

// The people that this client has named as friends, whether or not that's mutual.
pub fn State.friends_of(self, id: Str) -> List<Text> {
  claim every other: Text { result.has(other) == (@friends.row((id, other)) is not none) }

  @friends.all().under(id).keys().map(key => copy key.1)
}

pub fn State.mutual_friends_of(self, id: Str) -> List<Text> {
  claim every other: Text {
    result.has(other)
      == (@friends.row((id, other)) is not none and @friends.row((other, id)) is not none)
  }

  @friends_of(id).filter(friend => @friends.has((friend, id)))
}

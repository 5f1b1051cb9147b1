// The stored data, and the rules that every change to it has to follow.
import server/saved_state { Tx }
import server/store
import ./activity
import ./history
import ./message { Message, PostReply }
import ./plan { Plan }
import ./profile { Profile }
import ./roster { Audience, CircleNumber, Roster, Seat, Stay }

// One trainer's business. Its id is the trainer's own.
pub data Practice { trainer_name: Text }

pub data Invitation { practice: Text, expires_at: Moment }
pub data Client { practice: Text, name: Text, joined_at: Moment, profile: Profile = Profile {} }
pub data Friendship {}

// A deleted account that someone has asked to be kept apart from.
pub data FormerClient { name: Text }

pub data ClientIndexes { practice: store.Index<Text> }

pub ClientIndexes is store.Indexes<Text, Client> {
  fn add_keys(edit self, _id: Text, client: Client) { @practice.add(client.practice) }
}

pub data InvitationIndexes { practice: store.Index<Text> }

pub InvitationIndexes is store.Indexes<Text, Invitation> {
  fn add_keys(edit self, _hash: Text, invitation: Invitation) { @practice.add(invitation.practice) }
}

pub data FriendIndexes { friend: store.Index<Text> }

pub FriendIndexes is store.Indexes<(Text, Text), Friendship> {
  fn add_keys(edit self, key: (Text, Text), _row: Friendship) { @friend.add(key.1) }
}

// A practice or an author, and then a post's circle, version and id. The id lets a page start in
// the middle of a version.
pub type AudienceKey = (Text, Int, Int, Text)

pub data PostIndexes {
  audience: store.Index<AudienceKey>,
  author_and_circle: store.Index<AudienceKey>,
  author: store.Index<(Text, Moment)>,

  // By author, and then by id. That's the order of writing, even if the clock has been set back.
  written_by: store.Index<Text>,
}

pub PostIndexes is store.Indexes<(Text, Text), Message> {
  fn add_keys(edit self, key: (Text, Text), post: Message) {
    @audience.add((post.practice, post.audience.circle, post.audience.version, key.1))
    @author_and_circle.add((post.author, post.audience.circle, post.audience.version, key.1))
    @author.add((post.author, post.at))
    @written_by.add(post.author)
  }
}

pub data ReplyIndexes {
  author: store.Index<(Text, Moment)>,
  recipient: store.Index<(Text, Moment)>,  // only for answers
}

pub ReplyIndexes is store.Indexes<(Text, Text, Text), PostReply> {
  fn add_keys(edit self, _key: (Text, Text, Text), reply: PostReply) {
    @author.add((reply.message.author, reply.message.at))
    if reply.is_answer() { @recipient.add((reply.to, reply.message.at)) }
  }
}

pub data PlanDate { due_at: Moment }
pub data PlanDateIndexes { due: store.Due }

pub PlanDateIndexes is store.Indexes<Text, PlanDate> {
  fn add_keys(edit self, _practice: Text, date: PlanDate) { @due.add(date.due_at) }
}

pub type State {
  pub practices: store.Table<Text, Practice> = store.Table(),

  // By practice. Nearly every request reads one, and a Frozen isn't copied when it's read.
  pub rosters: store.Table<Text, Frozen<Roster>> = store.Table(),

  // The seats that have ended, by client and the roster's last version that had them. When memory
  // is full, the store takes about 20 of these rows in one change, so keep them small and
  // unindexed.
  pub past_seats: store.Table<(Text, Size), Seat> = store.Table(),

  // By inactive client: the circle that they left, and the roster's last version that had them. As
  // for a post, the seats then say who was with them, so this row is small and names nobody else.
  pub breaks: store.Table<Text, Audience> = store.Table(),

  // By the hash of the code.
  pub invitations: store.Table<Text, Invitation, store.InMemory, InvitationIndexes> = store.Table(),

  pub clients: store.Table<Text, Client, store.InMemory, ClientIndexes> = store.Table(),

  // By practice and old id.
  pub former_clients: store.Table<(Text, Text), FormerClient> = store.Table(),

  // By the client who named the friend, and then the friend.
  pub friends: store.Table<(Text, Text), Friendship, store.InMemory, FriendIndexes> = store.Table(),

  // By practice and id.
  pub posts: store.Table<(Text, Text), Message, store.InMemory, PostIndexes> = store.Table(),

  // By practice, post and id.
  pub replies: store.Table<(Text, Text, Text), PostReply, store.InMemory, ReplyIndexes> =
    store.Table(),

  // By practice. Only the latest is kept.
  pub plans: store.Table<Text, Plan> = store.Table(),

  // By practice: when its next monthly plan is due.
  pub plan_dates: store.Table<Text, PlanDate, store.InMemory, PlanDateIndexes> = store.Table(),
}

pub State is store.Tables

pub const database = saved_state.Database<State>.new()

pub fn State.roster(self, practice: Str) -> Frozen<Roster> {
  @rosters.get(practice) else panic("every practice has a roster")
}

pub fn State.edit_roster<E>(edit self, practice: Str, change: fn(edit Roster) fails E) {
  var roster = @roster(practice).into_owned()
  change(edit roster)
  @replace_roster(practice, roster)
}

pub fn State.replace_roster(edit self, practice: Str, take later: Roster) {
  earlier = @roster(practice)
  if later.version > earlier.version { keep_ended_seats(edit @past_seats, earlier, later) }
  @rosters.put(practice, Frozen.of(later))
}

// They say who was there for a post or a reply.
fn keep_ended_seats(edit past: store.Table<(Text, Size), Seat>, earlier: Roster, later: Roster) {
  claim every key: (Text, Size) {
    if has_ended(earlier, later, key) {
      (old past).row(key) is none and past.row(key) == earlier.seats.get(key.0)
    } else {
      past.row(key) == (old past).row(key)
    }
  }

  for client, seat in earlier.seats {
    invariant every key: (Text, Size) {
      if has_ended(earlier, later, key) and not _rest.has(key.0) {
        (old past).row(key) is none and past.row(key) == earlier.seats.get(key.0)
      } else {
        past.row(key) == (old past).row(key)
      }
    }

    if later.seats.get(client) != seat { past.insert((client, earlier.version), seat) }
  }
}

spec fn has_ended(earlier: Roster, later: Roster, key: (Text, Size)) -> Bool {
  key.1 == earlier.version
    and earlier.seats.get(key.0) is some(seat)
    and later.seats.get(key.0) != seat
}

// The latest comes first.
pub fn State.past_stays(self, client: Str) -> List<Stay> {
  claim every audience: Audience {
    result.any(stay => stay.covers(audience)) == history.had_seat(self, client, audience)
  }

  @past_seats.all()
    .under(client)
    .reversed()
    .to_list()
    .map(((key, seat)) => seat.held_through(key.1))
}

pub fn State.client(self, id: Str) -> Client {
  @clients.get(id) else panic("a client's row outlasts the rows that refer to it")
}

// The people that this client has named as friends, whether or not that's mutual.
pub fn State.friends_of(self, id: Str) -> List<Text> {
  claim every other: Text { result.has(other) == (@friends.row((id, other)) is not none) }

  @friends.all().under(id).keys().map(key => copy key.1)
}

pub fn State.mutual_friends_of(self, id: Str) -> List<Text> {
  claim every other: Text {
    result.has(other)
      == (@friends.row((id, other)) is not none and @friends.row((other, id)) is not none)
  }

  @friends_of(id).filter(friend => @friends.has((friend, id)))
}

// The old ids of the practice's former clients whose name would now log in to this account. Only
// the library knows just which spellings count as one name.
pub fn State.namesakes_of(self, tx: Tx, practice: Str, id: Str) -> List<Text> {
  claim every other in result { @former_clients.row((practice, other)) is not none }

  @former_clients.all().under(practice).to_list().filter_map(((key, former)) => {
    if tx.members.by_name(former.name)?.id == id { copy key.1 } else { none }
  })
}

// The requests about their namesakes pass to the new client.
pub fn State.add_client(edit self, id: Str, client: Client, namesakes: [Text]) {
  require @past_seats.keys_in(:under(id)).is_empty()
  claim every key, _ in (old @past_seats).contents() { key.0 != id }
  claim if (old self).has_sound_rosters() { @has_sound_rosters() }
  claim @clients.row(id) is not none and (old @clients).row(id) is none
  claim @rosters.differs_only_at(old @rosters, client.practice)
  claim (old @rosters).row(client.practice) is some(earlier)
    and @rosters.row(client.practice) is some(later)
    and every asker, others in earlier.apart.by_asker {
      every other in others {
        later.avoids(asker, if namesakes.has(other) { id } else { other })
      }
    }

  @clients.insert(id, client)
  @edit_roster(client.practice, roster => roster.admit(id, namesakes))
  @drop_unneeded_names(client.practice, namesakes)
}

// Only a client who has a seat gets a row, so doing this again changes nothing.
pub fn State.begin_break(edit self, id: Str) {
  claim if (old self).has_sound_rosters() { @has_sound_rosters() }
  claim @clients.row(id) is some(client)
    and (old @rosters).row(client.practice) is some(earlier)
    and @breaks.row(id) == (earlier.audience_of(id) else (old @breaks).row(id))

  practice = @client(id).practice
  if @roster(practice).audience_of(id) is some(left) { @breaks.put(id, left) }
  @edit_roster(practice, roster => roster.deactivate(id))
}

// An active client has no break, so for them this changes nothing.
pub fn State.end_break(edit self, id: Str, now: Moment) {
  claim if (old self).has_sound_rosters() { @has_sound_rosters() }

  // They go back exactly when there's an old mate and a place for them.
  claim if (old self).has_sound_rosters()
      and @clients.row(id) is some(client)
      and (old @rosters).row(client.practice) is some(earlier)
      and not earlier.active.has(id) {
    is_harmless_return(old self, self, client.practice, id)
      and @rosters.row(client.practice) is some(later)
      and later.active.has(id)
      and if (old @breaks).row(id) is some(left)
          and has_old_mate(old self, earlier, left)
          and earlier.has_place_for(id, left.circle) {
            later.circle_of(id) == left.circle and later.seats.get(id)?.joined_at == now
          } else {
            not later.seats.has(id)
          }
  }

  (practice, old_circle) = (@client(id).practice, @old_circle_of(id))
  @edit_roster(practice, roster => roster.bring_back(id, old_circle, now))
  @breaks.remove(id)
}

// The circle that a client left for their break, so long as it has someone who was with them then.
fn State.old_circle_of(self, id: Str) -> CircleNumber? {
  claim if @has_sound_rosters()
      and @clients.row(id) is some(client)
      and @rosters.row(client.practice) is some(present) {
    result
      == if @breaks.row(id) is some(it) and has_old_mate(self, present, it) {
        some(it.circle)
      } else {
        none
      }
  }

  left = try @breaks.get(id)
  roster = @roster(@client(id).practice)
  is_theirs = roster.members(left.circle).any(member => {
    roster.has_stayed_since(member, left) or @past_stays(member).any(stay => stay.covers(left))
  })

  if is_theirs { left.circle } else { none }
}

spec fn has_old_mate(state: State, roster: Roster, left: Audience) -> Bool {
  any member, seat in roster.seats {
    seat.circle == left.circle and history.was_there(state, member, left)
  }
}

// For the change that deletes a client's account, and so frees their name.
pub fn State.retire_client(edit self, id: Str) {
  claim if (old self).has_sound_rosters() { @has_sound_rosters() }

  @edit_roster(@client(id).practice, roster => roster.deactivate(id))
  @breaks.remove(id)
  @keep_name_if_needed(id)
}

// For a deleted client whose other rows have been erased.
pub fn State.remove_client(edit self, id: Str) {
  claim if (old self).has_sound_rosters() { @has_sound_rosters() }
  claim every practice, later in @rosters.contents() {
    (old @rosters).row(practice) is some(earlier) and seats_nobody(earlier, later)
  }

  practice = @client(id).practice
  avoided = @roster(practice).avoided_by(id)
  @edit_roster(practice, roster => roster.forget(id))
  @keep_name_if_needed(id)  // An older release may have deleted the account.
  @clients.remove(id)
  @drop_unneeded_names(practice, avoided)
}

pub fn State.withdraw_request(edit self, practice: Str, asker: Str, other: Str) {
  claim if (old self).has_sound_rosters() { @has_sound_rosters() }

  @edit_roster(practice, roster => roster.allow_together(asker, other))
  @drop_unneeded_names(practice, [other])
}

// A deleted account's name is kept just while there's a request about it.
fn State.keep_name_if_needed(edit self, id: Str) {
  Client { practice, name, .. } = @client(id)
  if @roster(practice).is_avoided(id) { @former_clients.put((practice, id), FormerClient { name }) }
}

fn State.drop_unneeded_names(edit self, practice: Str, ids: [Text]) {
  claim if (old self).has_sound_rosters() { @has_sound_rosters() }

  for id in ids {
    if @former_clients.has((practice, id)) and not @roster(practice).is_avoided(id) {
      @former_clients.remove((practice, id))
    }
  }
}

// The practice that someone runs or is a client of.
fn State.practice_of(self, user: Str) -> Text? {
  if @practices.has(user) { user } else { @clients.get(user)?.practice }
}

fn seats_nobody(before: Roster, after: Roster) -> Bool {
  after.seats.all((client, seat) => before.seats.get(client) == seat)
}

spec fn State.is_client_of(self, practice: Text, id: Text) -> Bool {
  @clients.row(id)?.practice == practice
}

// Whether each roster names only its own practice's clients. So once they've all been erased, it
// has no request to be kept apart left, and can go too. A request may be about a former client too,
// so long as their name is kept.
pub spec fn State.has_sound_rosters(self) -> Bool {
  every practice, roster in @rosters.contents() {
    (every id in roster.active { @is_client_of(practice, id) })
      and (every asker, others in roster.apart.by_asker {
        @is_client_of(practice, asker) and every other in others {
          @is_client_of(practice, other) or @former_clients.row((practice, other)) is not none
        }
      })
  }
}

pub proof fn new_state_has_sound_rosters() { claim State {}.has_sound_rosters() }

// Whether a plan that was pending has been carried out as it was shown, and has parted no bond.
spec fn is_fair_approval(before: State, after: State, practice: Text, now: Moment) -> Bool {
  before.plans.row(practice) is some(shown)
    and shown.decision is :pending
    and after.plans.row(practice)?.proposal == shown.proposal
    and before.rosters.row(practice) is some(earlier)
    and after.rosters.row(practice) is some(later)
    and plan.are_carried_out(shown.proposal.changes, earlier, later)
    and every one, _ in earlier.seats {
      every other, _ in earlier.seats {
        if activity.are_close(before, earlier, one, other, now) {
          later.circle_of(one) == later.circle_of(other)
        }
      }
    }
}

// Whether a change that has made this client active ends their break, changes nobody else's seat,
// and seats them only in the circle that they left, beside someone who was with them there.
spec fn is_harmless_return(before: State, after: State, practice: Text, id: Text) -> Bool {
  after.breaks.row(id) is none
    and before.rosters.row(practice) is some(earlier)
    and after.rosters.row(practice) is some(later)
    and (every other: Text {
      other == id or later.seats.get(other) == earlier.seats.get(other)
    })
    and if later.seats.has(id) {
      before.breaks.row(id) is some(left)
        and later.circle_of(id) == left.circle
        and any mate, _ in later.seats {
          mate != id and later.are_together(id, mate) and history.was_there(before, mate, left)
        }
    }
}

pub State is saved_state.Stored {
  keeps_members = true
  keeps_jobs = true

  fn rules(before: State, after: State, edit tx: Tx) {
    // A new table won't compile until it's listed here.
    State {
      practices,
      rosters,
      past_seats,
      breaks,
      invitations,
      clients,
      former_clients,
      friends,
      posts,
      replies,
      plans,
      plan_dates,
    } = after

    user = tx.user_id
    home = before.practice_of(user) else after.practice_of(user)

    stays_home = practices.all_changes(before.practices, (id, _, _) => id == user)
      and rosters.all_changes(before.rosters, (id, _, _) => id == home)
      and breaks.all_changes(before.breaks, (id, _, _) => before.practice_of(id) == home)
      and invitations.all_old_rows(before.invitations, row => row.practice == home)
      and invitations.all_new_values(before.invitations, row => row.practice, id => id == user)
      and clients.all_old_rows(before.clients, row => row.practice == home)
      and clients.all_new_values(before.clients, row => row.practice, id => id == home)
      and former_clients.all_changes(before.former_clients, ((id, _), _, _) => id == home)
      and friends.all_changes(before.friends, ((one, other), _, _) => {
        before.practice_of(one) == home and before.practice_of(other) == home
      })
      and posts.all_changes(before.posts, ((practice, _), _, _) => practice == home)
      and replies.all_changes(before.replies, ((practice, _, _), _, _) => practice == home)
    tx.guard_rule("nobody changes another practice's data", stays_home)

    // The monthly job has no user. It may set a date and propose a plan, and nothing else.
    is_job = user == ""
    trainer_decides = plan_dates.all_changes(
      before.plan_dates,
      (id, _, now) => id == user or (is_job and now is not none),
    )
      and plans.all_changes(
        before.plans,
        (id, _, now) => id == user or (is_job and now?.decision == :pending),
      )
    kept_trainer_decides = tx.keeps_rule("only the trainer decides on a plan", trainer_decides)
    proved require kept_trainer_decides

    trainer_seats = rosters.all_changes(before.rosters, (id, was, now) => {
      id == user or (was is some(earlier) and now is some(later) and seats_nobody(earlier, later))
    })

    kept_trainer_seats = tx.keeps_rule("only the trainer puts someone into a circle", trainer_seats)
    proved require kept_trainer_seats

    // A request about a former client may pass to someone who joins.
    is_joining = clients.has(user) and not before.clients.has(user)
    requests_stand = rosters.all_changes(before.rosters, (practice, was, now) => {
      earlier = was else return true
      earlier.apart.by_asker.all((asker, others) => {
        later = now else return others.is_empty()
        asker == user or later.apart.by_asker.get(asker) == others or others.all(other => {
          later.avoids(asker, other)
            or (is_joining
              and before.former_clients.has((practice, other))
              and later.avoids(asker, user))
        })
      })
    })

    // This is proved too, below, where it can rest on `has_sound_rosters`.
    tx.guard_rule("only its asker withdraws a request to be kept apart", requests_stand)

    // The name that's kept is a deleted client's own, and whoever joins under it takes it over.
    names_are_followed = former_clients.all_changes(before.former_clients, ((_, id), _, now) => {
      former = now else return true
      before.clients.get(id)?.name == former.name and tx.members.get(id) is none
    }) and (not is_joining or after.namesakes_of(tx, after.client(user).practice, user).is_empty())

    tx.guard_rule("a request to be kept apart follows its name", names_are_followed)

    // A roster's own methods keep this. The rule stops one from being replaced by another.
    seats_are_dated = rosters.all_changes(before.rosters, (_, was, now) => {
      if was is some(earlier) and now is some(later) { later.follows(earlier) } else { true }
    })

    kept_seats_are_dated = tx.keeps_rule("a move exposes no earlier post", seats_are_dated)
    proved require kept_seats_are_dated

    // A past seat is one that has just ended. It goes only once its client's account has.
    past_seats_are_true = past_seats.all_changes(
      before.past_seats,
      ((client, version), was, now) => {
        seat = now else return client == user and tx.members.get(user) is none
        was is none
          and home is some(practice)
          and before.rosters.get(practice) is some(earlier)
          and rosters.get(practice) is some(later)
          and earlier.seats.get(client) == seat
          and earlier.version == version
          and version < later.version
      },
    )

    tx.guard_rule("a past seat is one that its client had", past_seats_are_true)

    ended_seats_are_kept = rosters.all_changes(before.rosters, (_, was, now) => {
      earlier = was else return true
      later = now else return true
      earlier.seats.all((client, seat) => {
        later.seats.get(client) == seat or past_seats.get((client, earlier.version)) == seat
      })
    })

    tx.guard_rule("a seat that ends is kept", ended_seats_are_kept)

    breaks_are_true = breaks.all_changes(before.breaks, (id, _, now) => {
      left = now else return true
      practice = before.clients.get(id)?.practice else return false
      before.rosters.get(practice)?.audience_of(id) == left
        and rosters.get(practice)?.active.has(id) == false
    })

    kept_breaks_are_true =
      tx.keeps_rule("a break names the circle that its client has just left", breaks_are_true)
    proved require kept_breaks_are_true

    posts_are_addressed = posts.all_changes(before.posts, ((practice, _), was, now) => {
      post = now else return true
      was is none
        and post.author == user
        and post.practice == practice
        and rosters.get(practice)?.audience_of(user) == post.audience
    })

    kept_posts_are_addressed = tx.keeps_rule(
      "a post is for its author's present circle, and is never edited",
      posts_are_addressed,
    )
    proved require kept_posts_are_addressed

    replies_are_addressed = replies.all_changes(before.replies, ((practice, id, _), was, now) => {
      reply = now else return true
      post = posts.get((practice, id)) else return false
      was is none
        and reply.to == post.author
        and reply.message.author == user
        and reply.message.practice == practice
        and rosters.get(practice) is some(roster)
        and roster.audience_of(user) == reply.message.audience
        and roster.are_together(user, post.author)
    })

    kept_replies_are_addressed = tx.keeps_rule(
      "a reply is for its author's present circle, which has the post's author, and is never edited",
      replies_are_addressed,
    )
    proved require kept_replies_are_addressed

    // These are proved for every route and job, and never run.
    if not tx.skips_proof {
      proved require if before.has_sound_rosters() { after.has_sound_rosters() }
      proved require if before.has_sound_rosters() { requests_stand }
      proved require history.adds_only_ended_seats(before, after)
      proved require history.tracks_seats(before, after)
      proved require history.keeps_clients_at_home(before, after)

      proved require if before.has_sound_rosters() {
        every practice, later in rosters.contents() {
          every id in later.active {
            if before.clients.row(id) is not none
                and before.rosters.row(practice)?.active.has(id) != true {
              is_harmless_return(before, after, practice, id)
            }
          }
        }
      }

      proved require every practice, saved in plans.contents() {
        if saved.decision is :approved and before.plans.row(practice) != saved {
          is_fair_approval(before, after, practice, tx.now)
        }
      }
    }
  }
}

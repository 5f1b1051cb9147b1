// The ways to find rows, other than by their keys.
part of state

pub data ClientIndexes { practice: store.Index<Text> }

pub ClientIndexes is store.Indexes<Text, Client> {
  fn add_keys(edit self, _id: Text, client: Client) { @practice.add(client.practice) }
}

pub data InvitationIndexes { practice: store.Index<Text> }

pub InvitationIndexes is store.Indexes<Text, Invitation> {
  fn add_keys(edit self, _hash: Text, invitation: Invitation) { @practice.add(invitation.practice) }
}

pub data FriendIndexes { friend: store.Index<Text> }

pub FriendIndexes is store.Indexes<(Text, Text), Friendship> {
  fn add_keys(edit self, key: (Text, Text), _row: Friendship) { @friend.add(key.1) }
}

// A practice or an author, and then a post's circle, version and id. The id lets a page start in
// the middle of a version.
pub type AudienceKey = (Text, Int, Int, Text)

pub data PostIndexes {
  audience: store.Index<AudienceKey>,
  author_and_circle: store.Index<AudienceKey>,
  author: store.Index<(Text, Moment)>,

  // By author, and then by id. That's the order of writing, even if the clock has been set back.
  written_by: store.Index<Text>,
}

pub PostIndexes is store.Indexes<(Text, Text), Message> {
  fn add_keys(edit self, key: (Text, Text), post: Message) {
    @audience.add((post.practice, post.audience.circle, post.audience.version, key.1))
    @author_and_circle.add((post.author, post.audience.circle, post.audience.version, key.1))
    @author.add((post.author, post.at))
    @written_by.add(post.author)
  }
}

pub data ReplyIndexes {
  author: store.Index<(Text, Moment)>,
  recipient: store.Index<(Text, Moment)>,  // only for answers
}

pub ReplyIndexes is store.Indexes<(Text, Text, Text), PostReply> {
  fn add_keys(edit self, _key: (Text, Text, Text), reply: PostReply) {
    @author.add((reply.message.author, reply.message.at))
    if reply.is_answer() { @recipient.add((reply.to, reply.message.at)) }
  }
}

pub data PlanDateIndexes { due: store.Due }

pub PlanDateIndexes is store.Indexes<Text, PlanDate> {
  fn add_keys(edit self, _practice: Text, date: PlanDate) { @due.add(date.due_at) }
}

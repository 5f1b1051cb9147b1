// Measures who answers whom and whose posts go unanswered, and judges circles by that.
part proofs/activity

import ./message { Message }
import ./roster { CircleNumber, Roster, Seat }
import ./state { State }

pub const window = 720h      // Only the posts of the past 30 days count.
const time_to_answer = 48h   // A younger post isn't unanswered yet.
const time_to_settle = 336h  // For 14 days a newcomer isn't judged, or moved again.

// What became of the posts that a client wrote to their present circle.
pub data Tally { posts: Int = 0, answered: Int = 0, unanswered: Int = 0 }

pub data Activity {
  tallies: Map<Text, Tally> = Map(),

  // By who replied and to whom: how many posts they answered, in any circle. Posts are counted and
  // not replies, so one long thread isn't taken for a habit.
  answers: Map<(Text, Text), Int> = Map(),
}

// Whether one of the stored replies to this post is the answerer's, and is to someone else.
spec fn has_answered(state: State, answerer: Text, post: (Text, Text)) -> Bool {
  any key, reply in state.replies.contents() {
    (key.0, key.1) == post and reply.message.author == answerer and reply.to != answerer
  }
}

// How many of the author's stored posts of the past 30 days the answerer has answered.
pub spec fn posts_answered(state: State, answerer: Text, author: Text, now: Moment) -> Int {
  state.posts.entries().count(((key, post)) => {
    post.author == author and post.at > now - 720h and has_answered(state, answerer, key)
  })
}

// Whether two circle mates really answer each other, going by the stored posts and replies.
pub spec fn are_close(state: State, roster: Roster, one: Text, other: Text, now: Moment) -> Bool {
  roster.seats.get(one) is some(seat)
    and roster.seats.get(other)?.circle == seat.circle
    and posts_answered(state, one, other, now) >= 2
    and posts_answered(state, other, one, now) >= 2
}

// Measures the posts of these authors, and the answers that active clients gave to them.
pub fn measure(state: State, roster: Roster, authors: Set<Text>, now: Moment) -> Activity {
  // No answer is missed or counted twice, and none is from an inactive client.
  claim every answerer: Text {
    every author: Text {
      (result.answers.get((answerer, author)) else 0)
        == if roster.active.has(answerer) and authors.has(author) {
          posts_answered(state, answerer, author, now)
        } else {
          0
        }
    }
  }

  var activity = Activity {}
  for author in authors {
    invariant every answerer: Text {
      every other: Text {
        (activity.answers.get((answerer, other)) else 0)
          == if roster.active.has(answerer) and authors.has(other) and not _rest.has(other) {
            posts_answered(state, answerer, other, now)
          } else {
            0
          }
      }
    }

    activity.add_author(state, roster, author, now)
  }

  activity
}

fn Activity.add_author(edit self, state: State, roster: Roster, author: Text, now: Moment) {
  claim every pair: (Text, Text) {
    (@answers.get(pair) else 0) - ((old @answers).get(pair) else 0)
      == if roster.active.has(pair.0) and pair.1 == author {
        posts_answered(state, pair.0, author, now)
      } else {
        0
      }
  }

  var tally = Tally {}
  posts = posts_since(state, author, now - window)
  for key, post in posts {
    invariant every pair: (Text, Text) {
      (@answers.get(pair) else 0) - ((old @answers).get(pair) else 0)
        == if roster.active.has(pair.0) and pair.1 == author {
          posts.keys().count(it => not _rest.has(it) and has_answered(state, pair.0, it))
        } else {
          0
        }
    }

    answerers = answerers_of(state, key)
    count_answers(edit @answers, answerers, roster, author)
    if post.author_has_stayed(roster) { tally.add_post(not answerers.is_empty(), now - post.at) }
  }

  prove every answerer: Text {
    posts.keys().count(it => has_answered(state, answerer, it))
      == posts_answered(state, answerer, author, now)
  } by {
    counts_agree(state, posts, answerer, author, now)
  }

  @tallies[author] = tally
}

pub fn posts_since(state: State, author: Text, since: Moment) -> Map<(Text, Text), Message> {
  claim every key, post in state.posts.contents() {
    if post.author == author and post.at > since { result.has(key) }
  }

  claim every key, post in result {
    state.posts.row(key) == post and post.author == author and post.at > since
  }

  state.posts.all_by(it => it.author).under(author).after((author, since)).to_map()
}

// Adds one post's answers.
fn count_answers(
  edit answers: Map<(Text, Text), Int>,
  answerers: Set<Text>,
  roster: Roster,
  author: Text,
) {
  claim every pair: (Text, Text) {
    (answers.get(pair) else 0) - ((old answers).get(pair) else 0)
      == Int(answerers.has(pair.0) and roster.active.has(pair.0) and pair.1 == author)
  }

  for answerer in answerers {
    invariant every pair: (Text, Text) {
      (answers.get(pair) else 0) - ((old answers).get(pair) else 0) == Int(
        answerers.has(pair.0)
          and not _rest.has(pair.0)
          and roster.active.has(pair.0)
          and pair.1 == author
      )
    }

    if roster.active.has(answerer) { answers.get_or_insert((answerer, author), 0) += 1 }
  }
}

fn answerers_of(state: State, post: (Text, Text)) -> Set<Text> {
  claim every client: Text { result.has(client) == has_answered(state, client, post) }

  var answerers = Set<Text>()
  for row in state.replies.all().under(post) {
    invariant every client in answerers { has_answered(state, client, post) }
    invariant every key, reply in state.replies.contents() {
      if (key.0, key.1) == post and reply.is_answer() {
        _rest.rows_left().has(key) or answerers.has(reply.message.author)
      }
    }

    reply = row.value()
    if reply.is_answer() { answerers.add(reply.message.author) }
  }

  answerers
}

fn Tally.add_post(edit self, is_answered: Bool, age: Duration) {
  @posts += 1
  if is_answered { @answered += 1 } else if age >= time_to_answer { @unanswered += 1 }
}

// A client with no tally has posted nothing.
pub fn Activity.tally(self, client: Str) -> Tally { @tallies.get(client) else Tally {} }

pub fn Activity.answered_by(self, answerer: Str, author: Str) -> Int {
  @answers.get((answerer, author)) else 0
}

// Whether two people really answer each other: more than once, and in both directions.
pub fn Activity.are_bonded(self, one: Str, other: Str) -> Bool {
  @answered_by(one, other) >= 2 and @answered_by(other, one) >= 2
}

// Whether most of a client's posts went unanswered, and more than one did.
pub fn Activity.is_overlooked(self, client: Str) -> Bool {
  claim result == (@tallies.get(client) is some(its) and its.unanswered > max(its.answered, 1))

  tally = @tally(client)
  tally.unanswered >= 2 and tally.unanswered > tally.answered
}

pub fn is_settled(seat: Seat, now: Moment) -> Bool { now - seat.joined_at >= time_to_settle }

pub type Mood = new | quiet | lively

// A circle is new until half of it has settled in. Then it's quiet if it has had fewer answered
// posts than it has members, or more unanswered posts than answered ones.
pub fn Activity.mood(self, roster: Roster, circle: CircleNumber, now: Moment) -> Mood {
  // It's new for just as long as fewer than half of its members have had 14 days in it.
  spec veterans = roster.seats.count((_, it) => it.circle == circle and now - it.joined_at >= 336h)
  claim (result is :new) == (2 * veterans < roster.members(circle).size)

  members = roster.members(circle)
  settled = roster.seats.count((_, seat) => seat.circle == circle and is_settled(seat, now))
  if settled * 2 < members.size { return :new }
  answered = members.sum(member => @tally(member).answered)
  unanswered = members.sum(member => @tally(member).unanswered)
  if answered < members.size or unanswered > answered { :quiet } else { :lively }
}

// Measures who answers whom and whose posts go unanswered, and judges circles by that.
import ./roster { CircleNumber, Roster, Seat }
import ./state { State }

pub const window = 720h      // Only the posts of the past 30 days count.
const time_to_answer = 48h   // A younger post isn't unanswered yet.
const time_to_settle = 336h  // For 14 days a newcomer isn't judged, or moved again.

// What became of the posts that a client wrote to their present circle.
pub data Tally { posts: Int = 0, answered: Int = 0, unanswered: Int = 0 }

pub data Activity {
  tallies: Map<Text, Tally> = Map(),

  // By who replied and to whom: how many posts they answered, in any circle. Posts are counted and
  // not replies, so one long thread isn't taken for a habit.
  answers: Map<(Text, Text), Int> = Map(),
}

// Measures the posts of these authors, and the answers that active clients gave to them.
pub fn measure(state: State, roster: Roster, authors: [Text], now: Moment) -> Activity {
  var activity = Activity {}
  for author in authors {
    var tally = Tally {}
    for row in state.posts.all_by(it => it.author).under(author).after((author, now - window)) {
      post = row.value()
      answerers = answerers_of(state, row.key())
      for answerer in answerers {
        if roster.active.has(answerer) { activity.answers.increment((answerer, author)) }
      }

      if post.reaches_author(roster) { tally.add_post(not answerers.is_empty(), now - post.at) }
    }

    activity.tallies[author] = tally
  }

  activity
}

fn answerers_of(state: State, post: (Text, Text)) -> Set<Text> {
  var answerers = Set<Text>()
  for row in state.replies.all().under(post) {
    reply = row.value()
    if reply.is_answer() { answerers.add(reply.message.author) }
  }

  answerers
}

fn Tally.add_post(edit self, is_answered: Bool, age: Duration) {
  @posts += 1
  if is_answered { @answered += 1 } else if age >= time_to_answer { @unanswered += 1 }
}

// A client with no tally has posted nothing.
pub fn Activity.tally(self, client: Str) -> Tally { @tallies.get(client) else Tally {} }

pub fn Activity.answered_by(self, answerer: Str, author: Str) -> Int {
  @answers.get((answerer, author)) else 0
}

// Whether two people really answer each other: more than once, and in both directions.
pub fn Activity.are_bonded(self, one: Str, other: Str) -> Bool {
  @answered_by(one, other) >= 2 and @answered_by(other, one) >= 2
}

// Whether most of a client's posts went unanswered, and more than one did.
pub fn Activity.is_overlooked(self, client: Str) -> Bool {
  claim result == (@tallies.get(client) is some(its) and its.unanswered > max(its.answered, 1))

  tally = @tally(client)
  tally.unanswered >= 2 and tally.unanswered > tally.answered
}

pub fn is_settled(seat: Seat, now: Moment) -> Bool { now - seat.joined_at >= time_to_settle }

pub type Mood = new | quiet | lively

// A circle is new until half of it has settled in. Then it's quiet if it has had fewer answered
// posts than it has members, or more unanswered posts than answered ones.
pub fn Activity.mood(self, roster: Roster, circle: CircleNumber, now: Moment) -> Mood {
  // It's new for just as long as fewer than half of its members have had 14 days in it.
  spec veterans = roster.seats.count((_, it) => it.circle == circle and now - it.joined_at >= 336h)
  claim (result is :new) == (2 * veterans < roster.members(circle).size)

  members = roster.members(circle)
  settled = roster.seats.count((_, seat) => seat.circle == circle and is_settled(seat, now))
  if settled * 2 < members.size { return :new }
  answered = members.sum(member => @tally(member).answered)
  unanswered = members.sum(member => @tally(member).unanswered)
  if answered < members.size or unanswered > answered { :quiet } else { :lively }
}

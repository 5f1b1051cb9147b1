// A client's daily feed, which brings forward the circle mates who are waiting for a reply.
import json { Json }
import time
import server/http { Request, SignedIn }
import server/verbs { Verbs }
import ./access { AsClient }
import ./people { Named }
import ./posts { PostView }
import ./roster { Roster }
import ./state { database, PostReply, State }

pub fn add_routes(edit router: http.Router<Text>) { router.read("GET /feed", show) }

// An entry doesn't say how long its member has waited, since that may tell of another circle.
pub data Entry { member: Named, posts: List<PostView> }
pub data FeedView is Json { date: time.Date, entries: List<Entry> }

fn show(caller: SignedIn<Text>, request: Request) -> FeedView {
  now = Clock.now()
  database.read(request, state => view(state, caller.id, now))
}

pub fn view(state: State, user: Str, now: Moment) -> FeedView {
  // It has the reader's circle mates and nobody else, and the longest wait comes first.
  claim if succeeds {
    state.clients.row(user) is some(client)
      and state.rosters.row(client.practice) is some(roster)
      and every other: Text {
        result.entries.any(entry => entry.member.id == other)
          == (other != user
            and roster.circle_of(user) is some(circle)
            and roster.circle_of(other) == circle)
      }
  }

  claim if succeeds {
    every i in 1..result.entries.size {
      waiting_since(state, result.entries[i - 1].member.id)
        <= waiting_since(state, result.entries[i].member.id)
    }
  }

  me = access.active_client(state, user)
  waits = mates_of(me.roster, me.id).map(id => Wait { id, since: waiting_since(state, id) })
  entries = longest_first(waits).map(wait => Entry {
    member: people.named(state, wait.id),
    posts: latest_posts(state, me, wait.id, now),
  })

  FeedView { date: time.date(now), entries }
}

fn mates_of(roster: Roster, client: Str) -> List<Text> {
  claim every other: Text {
    result.has(other)
      == (other != client
        and roster.circle_of(client) is some(circle)
        and roster.circle_of(other) == circle)
  }

  circle = roster.circle_of(client) else return []
  roster.members(circle).filter(other => other != client)
}

data Wait { id: Text, since: Moment }

fn longest_first(waits: [Wait]) -> List<Wait> {
  claim is_permutation(result, waits)
  claim every i in 1..result.size { result[i - 1].since <= result[i].since }

  waits.sorted_by(wait => wait.since)
}

spec fn answers(reply: PostReply, client: Str) -> Bool {
  reply.to == client and reply.message.author != client
}

// When someone else last replied to this client, in any circle, or else when they signed up.
fn waiting_since(state: State, client: Str) -> Moment {
  claim every _, reply in state.replies.contents() {
    if answers(reply, client) { reply.message.at <= result }
  }

  spec is_answered = any _, reply in state.replies.contents() { answers(reply, client) }
  claim if is_answered {
    any _, reply in state.replies.contents() {
      answers(reply, client) and reply.message.at == result
    }
  } else {
    state.clients.row(client)?.joined_at == result
  }

  last = state.replies.all_by(it => it.recipient).under(client).reversed().limit(1).values()
  last.first()?.message.at else state.client(client).joined_at
}

// An author's posts of the past day, newest first. If there are none, it's their last one, so that
// there's still something to answer. A post that predates either one's seat ends the walk, since
// all that were written before it do too.
fn latest_posts(state: State, reader: AsClient, author: Str, now: Moment) -> List<PostView> {
  var shown = List<PostView>()
  for row in state.posts.all_with_key(it => it.written_by, author).reversed() {
    post = row.value()
    if post.at <= now - 24h and not shown.is_empty() { break }
    if not post.reaches_author(reader.roster) { break }
    shown.push(posts.view(state, reader, row.key().1, post) else break)
  }

  shown
}

// A client's daily feed, which brings forward the circle mates who are waiting for a reply.
import json { Json }
import time
import server/http { Request, SignedIn }
import server/verbs { Verbs }
import ./access { AsClient }
import ./activity
import ./history
import ./message { PostReply }
import ./people { Named }
import ./posts { PostView }
import ./roster { Audience }
import ./state { database, State }
import ./timeline

const time_to_wait = 168h  // An older post is no longer waiting.

pub fn add_routes(edit router: http.Router<Text>) { router.read("GET /feed", show) }

// An entry doesn't say how long its member has waited, since that may tell of another circle.
pub data Entry { member: Named, waiting: Bool, posts: List<PostView> }
pub data FeedView is Json { date: time.Date, entries: List<Entry> }

fn show(caller: SignedIn<Text>, request: Request) -> FeedView {
  now = Clock.now()
  database.read(request, state => view(state, caller.id, now))
}

pub fn view(state: State, user: Str, now: Moment) -> FeedView {
  // It has the reader's circle mates and nobody else.
  claim if succeeds {
    state.clients.row(user) is some(client)
      and state.rosters.row(client.practice) is some(roster)
      and every other: Text {
        result.entries.any(entry => entry.member.id == other)
          == (other != user
            and roster.circle_of(user) is some(circle)
            and roster.circle_of(other) == circle)
      }
  }

  // Those with a waiting post come first, and in each group the longest wait does.
  claim if succeeds {
    every i in 1..result.entries.size {
      if result.entries[i - 1].waiting == result.entries[i].waiting {
        waiting_since(state, result.entries[i - 1].member.id)
          <= waiting_since(state, result.entries[i].member.id)
      } else {
        result.entries[i - 1].waiting
      }
    }
  }

  claim if succeeds {
    every entry in result.entries { is_truthful(state, user, entry, now) }
  }

  me = access.active_client(state, user)
  entries = in_order(waits_for(state, me, now)).map(wait => wait.entry)
  FeedView { date: time.date(now), entries }
}

fn waits_for(state: State, reader: AsClient, now: Moment) -> List<Wait> {
  proved require is_current(state, reader)

  reader.roster.mates_of(reader.id).map(id => {
    Wait { entry: entry_for(state, reader, id, now), since: waiting_since(state, id) }
  })
}

// Whether a client may read what's stored under this key.
spec fn is_readable(state: State, reader: Text, key: (Text, Text)) -> Bool {
  state.posts.row(key) is some(post)
    and state.clients.row(reader)?.practice == post.practice
    and state.rosters.row(post.practice) is some(roster)
    and (post.author == reader
      or (history.was_there(state, reader, post.audience)
        and (roster.has_stayed_since(reader, post.audience)
          or roster.are_together(reader, post.author))
        and not roster.avoids(reader, post.author)))
}

// Whether it's the author's post, is under seven days old, the reader may reply to it, and nobody
// else has.
spec fn is_waiting(
  state: State,
  reader: Text,
  author: Text,
  key: (Text, Text),
  now: Moment,
) -> Bool {
  is_readable(state, reader, key)
    and state.posts.row(key) is some(post)
    and post.author == author
    and post.at > now - 168h
    and state.rosters.row(post.practice)?.are_together(reader, author) == true
    and not has_answer(state, key)
}

spec fn has_answer(state: State, post: (Text, Text)) -> Bool {
  any key, reply in state.replies.contents() {
    (key.0, key.1) == post and reply.message.author != reply.to
  }
}

// Whether an entry is marked just if its member has a waiting post, then shows one, and shows only
// posts that the reader may read.
spec fn is_truthful(state: State, reader: Text, entry: Entry, now: Moment) -> Bool {
  (entry.waiting == any key, _ in state.posts.contents() {
    is_waiting(state, reader, entry.member.id, key, now)
  })
    and (not entry.waiting or any key, _ in state.posts.contents() {
      is_waiting(state, reader, entry.member.id, key, now) and entry.posts.any(it => it.id == key.1)
    })
    and are_readable(state, reader, entry.posts)
}

spec fn are_readable(state: State, reader: Text, shown: [PostView]) -> Bool {
  every it in shown {
    any key, _ in state.posts.contents() { key.1 == it.id and is_readable(state, reader, key) }
  }
}

spec fn is_current(state: State, reader: AsClient) -> Bool {
  state.clients.row(reader.id)?.practice == reader.practice
    and identical(state.rosters.row(reader.practice), some(reader.roster))
    and reader.avoided == reader.roster.avoided_by(reader.id)
    and every audience: Audience {
      reader.was_there(audience) == history.was_there(state, reader.id, audience)
    }
}

fn entry_for(state: State, reader: AsClient, author: Str, now: Moment) -> Entry {
  proved require is_current(state, reader) and reader.roster.are_together(reader.id, author)
  claim result.member.id == author and is_truthful(state, reader.id, result, now)

  var shown = latest_posts(state, reader, author, now)
  waiting = waiting_posts(state, reader, author, now)

  // Ids are in the order of writing, even if the clock has been set back.
  if not shown.any(post => waiting.any(key => key.1 == post.id)) and waiting.max() is some(key) {
    post = state.posts.get(key) else panic("a waiting post is stored")
    shown.push(posts.view(state, reader, key.1, post) else panic("a waiting post can be read"))
  }

  Entry { member: people.named(state, author), waiting: not waiting.is_empty(), posts: shown }
}

fn waiting_posts(state: State, reader: AsClient, author: Str, now: Moment) -> List<(Text, Text)> {
  proved require is_current(state, reader) and reader.roster.are_together(reader.id, author)
  claim every key: (Text, Text) {
    result.has(key) == is_waiting(state, reader.id, author, key, now)
  }

  var waiting = List<(Text, Text)>()
  recent = activity.posts_since(state, author, now - time_to_wait)
  for key, post in recent {
    invariant every it in waiting { is_waiting(state, reader.id, author, it, now) }
    invariant every it, _ in recent {
      if is_waiting(state, reader.id, author, it, now) { _rest.has(it) or waiting.has(it) }
    }

    if post.is_post_for(reader) and not is_answered(state, key) { waiting.push(key) }
  }

  waiting
}

fn is_answered(state: State, post: (Text, Text)) -> Bool {
  claim result == has_answer(state, post)

  for row in state.replies.all().under(post) {
    invariant every key, reply in state.replies.contents() {
      if (key.0, key.1) == post and reply.is_answer() { _rest.rows_left().has(key) }
    }

    if row.value().is_answer() { return true }
  }

  false
}

data Wait { entry: Entry, since: Moment }

fn in_order(waits: [Wait]) -> List<Wait> {
  claim is_permutation(result, waits)
  claim every i in 1..result.size {
    if result[i - 1].entry.waiting == result[i].entry.waiting {
      result[i - 1].since <= result[i].since
    } else {
      result[i - 1].entry.waiting
    }
  }

  waits.sorted_by(wait => (not wait.entry.waiting, wait.since))
}

spec fn answers(reply: PostReply, client: Str) -> Bool {
  reply.to == client and reply.message.author != client
}

// When someone else last replied to this client, in any circle, or else when they signed up.
fn waiting_since(state: State, client: Str) -> Moment {
  claim every _, reply in state.replies.contents() {
    if answers(reply, client) { reply.message.at <= result }
  }

  spec has_reply = any _, reply in state.replies.contents() { answers(reply, client) }
  claim if has_reply {
    any _, reply in state.replies.contents() {
      answers(reply, client) and reply.message.at == result
    }
  } else {
    state.clients.row(client)?.joined_at == result
  }

  last = state.replies.all_by(it => it.recipient).under(client).reversed().limit(1).values()
  last.first()?.message.at else state.client(client).joined_at
}

// Of a mate's posts that the reader was there for, those of the past day, newest first. If there
// are none, it's the last one, so that there's still something to answer.
fn latest_posts(state: State, reader: AsClient, author: Str, now: Moment) -> List<PostView> {
  proved require is_current(state, reader)
  claim are_readable(state, reader.id, result)

  var shown = List<PostView>()
  seat = reader.roster.seats.get(reader.id) else panic("someone with a mate has a seat")
  for stay in [seat.held_through(reader.roster.version)] + reader.past_stays {
    for row in timeline.written_during(state, author, stay) {
      post = row.value()
      if post.at <= now - 24h and not shown.is_empty() { return shown }
      shown.push(posts.view(state, reader, row.key().1, post) else panic("they were there for it"))
      prove is_readable(state, reader.id, row.key())
    }
  }

  shown
}

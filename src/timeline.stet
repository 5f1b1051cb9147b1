// Finds the posts that a client reads, newest first, without walking past those that they don't.
// Ids and the roster's versions are both in the order of writing, whatever the clock does.
import server/store
import ./access { AsClient }
import ./message { Message }
import ./roster { Seat, Stay }
import ./state { AudienceKey, State }

// A post's place in that order.
data Place { version: Size, id: Text }

// The ids of up to `limit` of them. With `before`, they're all older than the post with that id,
// which may have been erased.
pub fn newest(state: State, reader: AsClient, before: Text?, limit: Int) -> List<Text> {
  start = newest_in_practice(state, reader.practice, before) else return []
  var ids = since_joining(state, reader, start, limit)
  if ids.size < limit {
    // An author's posts aren't found by their stays, since earlier releases didn't keep those.
    wanted = limit - ids.size
    earlier = by_reader(state, reader, ids.last() else before, wanted)
      + by_mates_in_past_stays(state, reader, start, wanted)
    ids.extend(earlier.sorted().reversed().first_items(wanted))
  }

  ids
}

// What an author wrote to the stay's circle while it lasted, newest first.
pub inline fn written_during(
  state: State,
  author: Str,
  stay: Stay,
) -> store.Iter<(Text, Text), Message, store.InMemory, store.ByIndex<AudienceKey>> {
  from state

  state.posts
    .all_by(it => it.author_and_circle)
    .from((author, stay.circle, stay.first))
    .through((author, stay.circle, stay.last))
    .reversed()
}

fn newest_in_practice(state: State, practice: Str, before: Text?) -> Place? {
  rows = state.posts.all().under(practice).before(before.map(id => (practice, id)))
  ((_, id), post) = try rows.reversed().limit(1).to_list().first()
  Place { version: post.audience.version, id }
}

fn since_joining(state: State, reader: AsClient, start: Place, limit: Int) -> List<Text> {
  Seat { circle, since_version, .. } = reader.roster.seats.get(reader.id) else return []
  rows = state.posts
    .all_by(it => it.audience)
    .from((reader.practice, circle, since_version))
    .through((reader.practice, circle, start.version, start.id))
    .reversed()

  var ids = List<Text>()
  for row in rows {
    if ids.size == limit { break }
    if row.read(post => post.is_post_for(reader)) { ids.push(row.key().1) }
  }

  ids
}

fn by_reader(state: State, reader: AsClient, before: Text?, limit: Int) -> List<Text> {
  rows = state.posts.all_with_key(it => it.written_by, reader.id)
  rows.before(before.map(id => (reader.practice, id))).reversed().limit(limit).map(it => it.key().1)
}

// It has the newest `limit` of them, and perhaps more, in no order.
fn by_mates_in_past_stays(state: State, reader: AsClient, start: Place, limit: Int) -> List<Text> {
  var ids = List<Text>()
  mates = reader.roster.mates_of(reader.id)
  for stay in reader.past_stays {
    if ids.size >= limit { break }
    for mate in mates {
      rows = written_during(state, mate, stay).through((mate, stay.circle, start.version, start.id))
      ids.extend(rows.limit(limit).map(row => row.key().1))
    }
  }

  ids
}

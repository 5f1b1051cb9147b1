part of activity

// Counting among an author's recent posts is the same as counting in the whole table.
proof fn counts_agree(
  state: State,
  posts: Map<(Text, Text), Message>,
  answerer: Text,
  author: Text,
  now: Moment,
) {
  require every key, post in state.posts.contents() {
    if post.author == author and post.at > now - 720h { posts.has(key) }
  }

  require every key, _ in posts {
    state.posts.row(key) is some(post) and post.author == author and post.at > now - 720h
  }

  claim posts.keys().count(it => has_answered(state, answerer, it))
    == posts_answered(state, answerer, author, now)

  keys = posts.keys().filter(it => has_answered(state, answerer, it))
  rows = state.posts.entries().filter(((key, post)) => {
    post.author == author and post.at > now - 720h and has_answered(state, answerer, key)
  })

  prove state.posts.entries().all_distinct(it => it.0)
  prove rows.all_distinct(it => it.0)
  prove every row in rows { posts.has(row.0) }
  prove every row in rows { keys.has(row.0) }
  pigeonhole(rows, it => it.0, keys)
  prove every key in keys { rows.any(it => it.0 == key) }
  pigeonhole(keys, it => it, rows.map(it => it.0))
}

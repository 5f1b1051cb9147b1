// The updates that clients post to their circles.
import codec
import error
import json { Json }
import server/http { Created, Reply, Request, Response, SignedIn }
import server/verbs { Verbs }
import ./access { AsClient }
import ./history
import ./memory
import ./message { Message, MessageText }
import ./people { Named }
import ./state { database, State }
import ./timeline

const max_daily_posts = 20
const max_page_bytes = 1_000_000  // of text, which is about where the store ends its own pages

pub fn add_routes(edit router: http.Router<Text>) {
  router.write("POST /posts", create)
  router.read("GET /posts", list)
  router.read("GET /posts/:id", show)
  router.read("GET /me/posts", list_own)
}

pub data NewMessage is Json { text: MessageText }
pub data PostView is Json { id: Text, author: Named, at: Moment, text: Text, reply_count: Int }

// Returns none if the reader may not see this post.
pub fn view(state: State, reader: AsClient, id: Str, post: Message) -> PostView? {
  text = try post.text_for(reader)
  reply_count = replies_shown(state, reader, id, post)
  PostView { id, author: people.named(state, post.author), at: post.at, text, reply_count }
}

fn replies_shown(state: State, reader: AsClient, id: Str, post: Message) -> Int {
  // Usually none is hidden, and then they needn't be read. Each was written to the circle that the
  // post's author was in.
  was_with_author = post.author == reader.id
    or (post.author_has_stayed(reader.roster)
      and reader.roster.has_stayed_since(reader.id, post.audience))
  replies = state.replies.all().under((reader.practice, id))
  if was_with_author and reader.avoided.is_empty() { return replies.count() }

  var count = 0
  for row in replies {
    if row.read(reply => reply.is_for(reader)) { count += 1 }
  }

  count
}

fn create(caller: SignedIn<Text>, request: Request, new: NewMessage) -> Response {
  memory.write_unless_full(request, caller, (state, tx) => {
    me = access.active_client(state, tx.user_id)
    audience = me.audience()
    today = state.posts.all_by(it => it.author).under(me.id).after((me.id, tx.now - 24h)).count()
    if today >= max_daily_posts {
      fail error.new(429, "you have posted too many updates today", code: "too_many_posts")
    }

    id = tx.new_id()
    post = Message(me, audience, new.text, tx.now)
    shown = view(state, me, id, post) else panic("an author can read their new post")
    state.posts.insert((me.practice, id), post)
    Created(shown).respond()
  })
}

type PageSize = Int where 1 <= it <= 200
pub data Paging is http.Query { from: Text = "", limit: PageSize = 50 }

pub data PostsView { posts: List<PostView>, next: Text? }
pub PostsView is Json { writes_null = true }

fn list(caller: SignedIn<Text>, request: Request, paging: Paging) -> PostsView {
  database.read(request, state => page_view(state, caller.id, paging))
}

// The newest come first.
pub fn page_view(state: State, user: Str, paging: Paging) -> PostsView {
  me = access.active_client(state, user)
  ids = timeline.newest(state, me, cursor_in(paging), paging.limit + 1)
  found = ids.first_items(paging.limit).map(id => {
    post = state.posts.get((me.practice, id)) else panic("a listed post is stored")
    view(state, me, id, post) else panic("a listed post can be read")
  })

  page_of(found, has_more: ids.size > paging.limit)
}

// A page of long posts ends early.
fn page_of(take posts: List<PostView>, has_more: Bool) -> PostsView {
  var bytes = 0
  for at, post in posts {
    bytes += post.text.size
    if bytes > max_page_bytes {
      return PostsView { posts: posts[..at], next: posts[at - 1].id }
    }
  }

  PostsView { next: if has_more { posts.last()?.id } else { none }, posts }
}

// A cursor is the id of the last page's last post. Anything else gets the first page, as it does in
// the lists that the store pages.
fn cursor_in(paging: Paging) -> Text? {
  if codec.from_hex(paging.from)?.size == 16 { paging.from } else { none }
}

fn list_own(caller: SignedIn<Text>, request: Request, paging: Paging) -> PostsView {
  database.read(request, state => journal_view(state, caller.id, paging))
}

// All of a client's own posts, from every circle. The newest come first.
pub fn journal_view(state: State, user: Str, paging: Paging) -> PostsView {
  me = access.client(state, user)
  page = state.posts
    .all_with_key(it => it.written_by, me.id)
    .reversed()
    .page(paging.from, paging.limit, ((_, id), post) => view(state, me, id, post))

  PostsView { posts: page.items, next: page.next }
}

fn show(caller: SignedIn<Text>, request: Request, id: Str) -> PostView {
  database.read(request, state => one_view(state, caller.id, id))
}

pub fn one_view(state: State, user: Str, id: Str) -> PostView {
  // Nobody reads another's post unless they were there for it.
  claim if succeeds {
    state.clients.row(user) is some(client)
      and state.posts.row((client.practice, id)) is some(post)
      and (post.author == user or history.was_there(state, user, post.audience))
  }

  // An author always reads it, and so does a circle mate who was there.
  claim if state.clients.row(user) is some(client)
      and state.rosters.row(client.practice) is some(roster)
      and state.posts.row((client.practice, id)) is some(post)
      and post.practice == client.practice
      and (post.author == user
        or (roster.are_together(user, post.author)
          and history.was_there(state, user, post.audience))) {
    succeeds
  }

  me = access.client(state, user)
  error.found(view(state, me, id, me.post(state, id)))
}

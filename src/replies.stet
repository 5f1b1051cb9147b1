// Replies to updates. A reply is written to its writer's present circle, wherever the post was.
import error
import json { Json }
import server/http { Created, Reply, Request, Response, SignedIn }
import server/verbs { Verbs }
import ./access { AsClient }
import ./memory
import ./message { Message, PostReply }
import ./people { Named }
import ./posts { NewMessage, Paging }
import ./state { database, State }

const max_daily_replies = 100

pub fn add_routes(edit router: http.Router<Text>) {
  router.write("POST /posts/:id/replies", create)
  router.read("GET /posts/:id/replies", list)
}

pub data ReplyView is Json { id: Text, author: Named, at: Moment, text: Text }

fn view(state: State, reader: AsClient, id: Str, reply: PostReply) -> ReplyView? {
  text = try reply.text_for(reader)
  ReplyView { id, author: people.named(state, reply.message.author), at: reply.message.at, text }
}

fn create(caller: SignedIn<Text>, request: Request, id: Str, new: NewMessage) -> Response {
  memory.write_unless_full(request, caller, (state, tx) => {
    me = access.active_client(state, tx.user_id)
    post = me.post(state, id)
    audience = me.audience()

    // Otherwise the post would count as answered, though its author could never see the reply.
    if not me.roster.are_together(me.id, post.author) {
      fail error.conflict("its author has left the circle since", code: "author_left")
    }

    today = state.replies.all_by(it => it.author).under(me.id).after((me.id, tx.now - 24h)).count()
    if today >= max_daily_replies {
      fail error.new(429, "you have written too many replies today", code: "too_many_replies")
    }

    reply_id = tx.new_id()
    reply = PostReply { message: Message(me, audience, new.text, tx.now), to: post.author }
    shown = view(state, me, reply_id, reply) else panic("an author can read their new reply")
    state.replies.insert((me.practice, id, reply_id), reply)
    Created(shown).respond()
  })
}

pub data RepliesView { replies: List<ReplyView>, next: Text? }
pub RepliesView is Json { writes_null = true }

fn list(caller: SignedIn<Text>, request: Request, id: Str, paging: Paging) -> RepliesView {
  database.read(request, state => page_view(state, caller.id, id, paging))
}

// The oldest come first.
pub fn page_view(state: State, user: Str, id: Str, paging: Paging) -> RepliesView {
  me = access.client(state, user)
  _ = me.post(state, id)
  rows = state.replies.all().under((me.practice, id))
  page = rows.page(paging.from, paging.limit, ((_, _, reply_id), reply) => {
    view(state, me, reply_id, reply)
  })

  RepliesView { replies: page.items, next: page.next }
}

// Replies to updates. A reply has its post's audience, so a newcomer sees no part of an old thread.
import error
import json { Json }
import server/http { Created, Reply, Request, Response, SignedIn }
import server/verbs { Verbs }
import ./access { AsClient }
import ./message { Message }
import ./people { Named }
import ./posts { NewMessage, Paging }
import ./state { database, PostReply, State }

const max_daily_replies = 100

pub fn add_routes(edit router: http.Router<Text>) {
  router.write("POST /posts/:id/replies", create)
  router.read("GET /posts/:id/replies", list)
}

pub data ReplyView is Json { id: Text, author: Named, at: Moment, text: Text }

fn view(state: State, reader: AsClient, id: Str, reply: Message) -> ReplyView? {
  text = try reply.text_for(reader)
  ReplyView { id, author: people.named(state, reply.author), at: reply.at, text }
}

fn create(caller: SignedIn<Text>, request: Request, id: Str, new: NewMessage) -> Response {
  database.write(request, caller, (state, tx) => {
    me = access.active_client(state, tx.user_id)
    post = me.post(state, id)

    // Otherwise the post would count as answered, though its author could never see the reply.
    if not post.reaches_author(me.roster) {
      fail error.conflict("its author has left the circle since", code: "author_left")
    }

    today = state.replies.all_by(it => it.author).under(me.id).after((me.id, tx.now - 24h)).count()
    if today >= max_daily_replies {
      fail error.new(429, "you have written too many replies today", code: "too_many_replies")
    }

    reply_id = tx.new_id()
    reply = Message(me, post.audience, new.text, tx.now)
    shown = view(state, me, reply_id, reply) else panic("a reply has its post's readers")
    state.replies.insert((me.practice, id, reply_id), PostReply { message: reply, to: post.author })
    Created(shown).respond()
  })
}

pub data RepliesView { replies: List<ReplyView>, next: Text? }
pub RepliesView is Json { writes_null = true }

fn list(caller: SignedIn<Text>, request: Request, id: Str, paging: Paging) -> RepliesView {
  database.read(request, state => page_view(state, caller.id, id, paging))
}

// The oldest come first.
pub fn page_view(state: State, user: Str, id: Str, paging: Paging) -> RepliesView {
  me = access.active_client(state, user)
  _ = me.post(state, id)
  rows = state.replies.all().under((me.practice, id))
  page = rows.page(paging.from, paging.limit, ((_, _, reply_id), reply) => {
    view(state, me, reply_id, reply.message)
  })

  RepliesView { replies: page.items, next: page.next }
}

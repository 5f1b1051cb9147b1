// Rows as the release before the journal left them. It saved the same types, but kept no seat that
// had ended, and gave a reply its post's audience.
import error
import ./access
import ./message { Message, MessageText, PostReply }
import ./posts { Paging }
import ./replies
import ./roster { CircleNumber, Move, Roster }
import ./state { Client, State }

const now = Moment.epoch()

fn move(edit state: State, clients: Str, to: CircleNumber?) {
  state.edit_roster(
    "tess",
    it => it.regroup(clients.words().map(client => Move { client, to }), now),
  )
}

fn old_post(edit state: State, author: Str, id: Str) {
  me = access.client(state, author)
  state.posts.insert(("tess", id), Message(me, me.audience(), MessageText(id), now))
}

// A posted P1, B replied R1 and posted P2, and then A was unplaced.
fn old_data() -> State {
  var state = State {}
  state.rosters.insert("tess", Frozen.of(Roster()))
  for name in ["a", "b", "c", "d"] {
    state.add_client(name, Client { practice: "tess", name, joined_at: now }, [])
  }

  move(edit state, "a b c d", 1)
  old_post(edit state, "a", "P1")
  b = access.client(state, "b")
  reply = PostReply { message: Message(b, b.audience(), "R1", now), to: "a" }
  state.replies.insert(("tess", "P1", "R1"), reply)
  old_post(edit state, "b", "P2")
  move(edit state, "a", none)
  state.past_seats.clear()
  state
}

fn texts(page: posts.PostsView) -> Text {
  page.posts.map(post => "{post.text}:{post.reply_count}").join(" ")
}

fn list(state: State, user: Str) -> Text { texts(posts.page_view(state, user, Paging {})) }

fn thread(state: State, user: Str, id: Str) -> Text {
  replies.page_view(state, user, id, Paging {}).replies.map(reply => reply.text).join(" ")
}

test "an author gets back the posts that an earlier release took from her, with the replies" {
  state = old_data()
  expect texts(posts.journal_view(state, "a", Paging {})) == "P1:1"
  expect list(state, "a") == "P1:1" and thread(state, "a", "P1") == "R1"
}

test "others keep what they could read at the upgrade, and what they had lost stays lost" {
  var state = old_data()
  expect list(state, "c") == "P2:0 P1:1"
  move(edit state, "a b c d", 5)
  expect list(state, "c") == "P2:0 P1:1" and thread(state, "c", "P1") == "R1"
  expect list(state, "a") == "P1:1" and thread(state, "a", "P1") == "R1"
  expect posts.one_view(state, "a", "P2") fails error.Error { status: 404, .. }
}

test "someone whose break began before breaks were kept comes back unplaced" {
  var state = old_data()
  move(edit state, "a", 1)
  state.edit_roster("tess", it => it.deactivate("d"))  // That's all that those releases did.
  if each(true, false) { state.begin_break("d") }
  state.end_break("d", now)
  expect state.roster("tess").unplaced() == ["d"] and state.roster("tess").members(1).size == 3
}

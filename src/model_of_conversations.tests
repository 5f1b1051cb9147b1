// Runs long drawn histories of moves and talk on the real server, and compares what everyone reads
// with a plain model of the rules. It takes the circles from the server: model_of_circles.tests
// checks those.
import random
import server/scenarios
import ./scenes { listed, new_trainer, refusal, saying, User, with_server }

const everyone = [0, 1, 2, 3, 4, 5]

data Said { text: Text, author: Int, were_there: List<Int> }
data Post { id: Text, said: Said, have_left: Set<Int> = Set(), replies: List<Said> = [] }

data Model {
  circles: List<Text> = ["null"; 6].map(it => copy it),
  inactive: Set<Int> = Set(),
  apart: Set<(Int, Int)> = Set(),
  posts: List<Post> = [],  // newest first
}

fn Model.circle_with(self, who: Int) -> List<Int> {
  everyone.filter(other => @circles[who] != "null" and @circles[other] == @circles[who])
}

fn Model.note_circles(edit self, trainer: User) {
  clients = trainer.api.get("/clients")
  for who in everyone {
    circle = clients.json_at("clients.{who}.circle")
    if circle == @circles[who] { continue }
    @circles[who] = circle
    for edit post in @posts { post.have_left.add(who) }
  }
}

fn Model.sees(self, who: Int, said: Said) -> Bool {
  said.were_there.has(who) and not @apart.has((who, said.author))
}

fn Model.reads(self, who: Int, post: Post) -> Bool {
  author = post.said.author
  @sees(who, post.said)
    and (author == who or not post.have_left.has(who) or @circle_with(who).has(author))
}

fn Model.thread(self, who: Int, post: Post) -> Text {
  if @inactive.has(who) and post.said.author != who { return "403 inactive" }
  if not @reads(who, post) { return "404 not_found" }
  post.replies.filter(it => @sees(who, it)).map(it => it.text).join(" ")
}

fn Model.reply_refusal(self, who: Int, post: Post) -> Text? {
  if @inactive.has(who) { return "403 inactive" }
  if not @reads(who, post) { return "404 not_found" }
  if @circle_with(who).has(post.said.author) { return none }
  if post.said.author == who { "409 unplaced" } else { "409 author_left" }
}

fn in_pages(posts: [Post], limit: Int) -> Text {
  posts.chunks(limit).map(page => page.map(it => it.said.text).join(" ")).join(" | ")
}

// No post gets to be a day old here, so the feed has all of a mate's that can be read.
fn Model.expect_reading(self, who: Int, user: User, limit: Int) {
  own = @posts.filter(it => it.said.author == who)
  expect user.pages("/me/posts", limit) == in_pages(own, limit)
  for post in @posts { expect user.thread(post.id) == @thread(who, post) }
  if @inactive.has(who) { return }

  readable = @posts.filter(it => @reads(who, it))
  expect user.pages("/posts", limit) == in_pages(readable, limit)
  feed = user.api.get("/feed")
  for i in 0..feed.int_at("entries.size") {
    theirs =
      readable.filter(it => "{it.said.author}" == feed.text_at("entries.{i}.member.name")[1..])
    is_waiting = theirs.any(post => post.replies.all(it => it.author == post.said.author))
    expect listed(feed, "entries.{i}.posts", "text") == theirs.map(it => it.said.text).join(" ")
    expect feed.json_at("entries.{i}.waiting") == "{is_waiting}"
  }
}

fn Model.talk(edit self, edit rng: random.Rng, who: Int, user: User, text: Str) {
  said = Said { text, author: who, were_there: @circle_with(who) }
  if @posts.is_empty() or rng.below(4) == 0 {
    if not said.were_there.is_empty() { @posts.insert(0, Post { id: user.post(text), said }) }
    return
  }

  at = rng.below(@posts.size)
  reply = user.try_replying(@posts[at].id, text)
  expect (if reply.status() == 201 { none } else { some(refusal(reply)) })
    == @reply_refusal(who, @posts[at])
  if reply.status() == 201 { @posts[at].replies.push(said) }
}

fn Model.regroup(edit self, edit rng: random.Rng, trainer: User, users: [User]) {
  who = rng.below(users.size)
  other = (who + 1 + rng.below(users.size - 1)) % users.size
  match rng.below(10) {
    0 => {
      users[who].avoid(users[other])
      @apart.add((who, other))
    }
    1 => if @apart.keys().first() is some((asker, avoided)) {
      users[asker].make_up(users[avoided])
      @apart.swap_remove((asker, avoided))
    }
    2 => {
      returning = @inactive.keys().first()
      trainer.set_active(users[returning else who], returning is not none)
      @inactive = Set.of(if returning is none { [who] } else { List<Int>() })
    }
    3 => _ = trainer.try_approving(trainer.ask_for_plan())
    4 => _ = trainer.try_moving([users[who]], none)
    5..=6 => _ = trainer.try_moving([users[who]], 1 + rng.below(3))
    else => _ = trainer.try_moving([users[who], users[other]], 1 + rng.below(3))
  }

  @note_circles(trainer)
}

test "however the circles change, everyone reads just what the rules give them" with scenarios {
  set_time_limit(2m)
  var rng = random.new(each(0..12))
  with_server(() => {
    tess = new_trainer("tess")
    tess.set_limits(2, 5)
    users = tess.new_circle(1, "c0 c1 c2 c3") + tess.new_circle(2, "c4 c5")
    var model = Model {}
    model.note_circles(tess)
    for step in 1..=200 {
      who = rng.below(users.size)
      if rng.below(3) == 0 {
        model.regroup(edit rng, tess, users)
      } else {
        model.talk(edit rng, who, users[who], "{step}")
      }

      if step % 10 == 0 { model.expect_reading(who, users[who], 1 + rng.below(5)) }
    }
  })
}

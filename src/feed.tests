import server/scenarios { day, move_clock }
import ./scenes { listed, new_trainer, refusal, User, with_server }

fn order_for(client: User) -> Text { listed(client.api.get("/feed"), "entries", "member.name") }

fn first_entry(client: User) -> Text { listed(client.api.get("/feed"), "entries.0.posts", "text") }

// Each member, with a star if they're waiting, and their posts, as in "cy*(new old) bo()".
fn feed_for(client: User) -> Text {
  feed = client.api.get("/feed")
  entries = List.filled_by(feed.int_at("entries.size"), i => {
    mark = if feed.json_at("entries.{i}.waiting") == "true" { "*" } else { "" }
    if mark == "" { expect feed.json_at("entries.{i}.waiting") == "false" }
    "{feed.text_at("entries.{i}.member.name")}{mark}({listed(feed, "entries.{i}.posts", "text")})"
  })

  entries.join(" ")
}

test "a mate with a waiting post comes first, until someone else replies" with scenarios {
  with_server(() => {
    [a, _, c, d] = new_trainer("tess").new_circle(1, "a b c d") else panic("four")
    post = c.post("ran")
    c.reply(post)
    expect feed_for(a) == "c*(ran) b() d()"
    d.reply(post)
    expect feed_for(a) == "b() d() c(ran)"
  })
}

test "an earlier post waits for seven days, and only for those who may read it" with scenarios {
  with_server(() => {
    tess = new_trainer("tess")
    [a, _, c, d] = tess.new_circle(1, "a b c d") else panic("four")
    e = tess.new_client("e")
    _ = c.post("mon")
    move_clock(day)
    tess.move([e], 1)
    move_clock(day)
    d.reply(c.post("wed"))
    move_clock(day * 2)
    expect feed_for(a) == "c*(wed mon) b() d() e()"
    expect feed_for(e) == "a() b() d() c(wed)"
    move_clock(day * 3 - 1s)
    expect feed_for(a) == "c*(wed mon) b() d() e()"
    move_clock(1s)
    expect feed_for(a) == "b() d() e() c(wed)"
  })
}

test "a post waits even for a reader who has used up the day's replies" with scenarios {
  with_server(() => {
    [a, _, c] = new_trainer("tess").new_circle(1, "a b c") else panic("three")
    own = a.post("ran")
    for _ in 0..100 { a.reply(own) }
    post = c.post("swam")
    expect feed_for(a) == "c*(swam) b()"
    expect refusal(a.try_replying(post)) == "429 too_many_replies"
  })
}

test "a reply that the reader isn't shown is still an answer" with scenarios {
  with_server(() => {
    tess = new_trainer("tess")
    [a, b, c, _] = tess.new_circle(1, "a b c d") else panic("four")
    b.reply(a.post("ran"))
    tess.move([b], none)
    c.avoid(b)
    expect feed_for(c) == "d() a(ran)"
    expect c.api.get("/feed").int_at("entries.1.posts.0.reply_count") == 0
  })
}

test "friends who are merged into another circle go on with their conversation" with scenarios {
  with_server(() => {
    tess = new_trainer("tess")
    friends = tess.new_circle(1, "a b c")
    [a, b, c] = friends else panic("three")
    [d, e, _] = tess.new_circle(2, "d e f") else panic("three")
    p1 = a.post("P1")
    _ = d.post("P2")
    tess.move(friends, 2)
    expect b.reads() == "P1" and e.reads() == "P2" and feed_for(b) == "a*(P1) c() d() e() f()"

    b.reply(p1, "R1")
    expect a.thread(p1) == "R1" and c.thread(p1) == "R1" and e.thread(p1) == "404 not_found"
    expect feed_for(b) == "c() d() e() f() a(P1)"
    report = tess.api.get("/activity")
    expect report.int_at("clients.0.posts") == 0 and listed(report, "answers", "from") == b.id
    expect report.text_at("answers.0.to") == a.id and report.int_at("answers.0.posts_answered") == 1
  })
}

test "a reply in another circle is never shown to those who weren't there, but is an answer"
    with scenarios {
  with_server(() => {
    tess = new_trainer("tess")
    [a, b, c, ..] = tess.new_circle(1, "a b c d e") else panic("five")
    f = tess.new_circle(2, "f g h")[0]
    p1 = a.post("P1")
    tess.move([a, b], 2)
    b.reply(p1, "R1")
    expect a.thread(p1) == "R1" and b.thread(p1) == "R1"
    expect c.thread(p1) == "" and f.thread(p1) == "404 not_found"

    swap = "[\{\"client\":\"{c.id}\",\"to\":2},\{\"client\":\"{f.id}\",\"to\":1}]"
    expect tess.api.post("/moves", "\{\"moves\":{swap}}").status() == 200
    expect c.thread(p1) == "" and f.thread(p1) == "404 not_found"
    expect feed_for(c) == "b() g() h() a(P1)"
  })
}

test "the feed starts with whoever has gone longest without a reply" with scenarios {
  with_server(() => {
    [ann, bo, cy, di] = new_trainer("tess").new_circle(1, "ann bo cy di") else panic("four")
    (by_bo, by_cy, by_di) = (bo.post("b"), cy.post("c"), di.post("d"))
    for post in [by_cy, by_bo] {
      move_clock(1h)
      ann.reply(post)
    }

    expect order_for(ann) == "di cy bo" and order_for(bo) == "di ann cy"

    move_clock(1h)
    di.reply(by_di, "anyone?")
    expect order_for(ann) == "di cy bo"
    cy.reply(by_di)
    expect order_for(ann) == "cy bo di"
  })
}

test "an entry has the past day's posts, or else the last one" with scenarios {
  with_server(() => {
    [ann, bo, _] = new_trainer("tess").new_circle(1, "ann bo cy") else panic("three")
    expect first_entry(bo) == ""
    _ = ann.post("one")
    move_clock(2h)
    _ = (ann.post("two"), ann.post("three"))
    expect first_entry(bo) == "three two one"
    move_clock(23h)
    expect first_entry(bo) == "three two"
    move_clock(day * 9)
    expect first_entry(bo) == "three"
    expect bo.api.get("/feed").text_at("date") == "2027-03-11"
  })
}

test "a move keeps someone's place in the feed, and brings none of their posts" with scenarios {
  with_server(() => {
    tess = new_trainer("tess")
    ann = tess.new_circle(1, "ann bo cy di")[0]
    move_clock(1h)
    ed = tess.new_circle(2, "ed flo gus")[0]
    _ = (ann.post("ignored"), ed.post("ours"))
    move_clock(1h)
    tess.move([ann], 2)
    expect order_for(ed) == "ann flo gus" and first_entry(ed) == ""
    expect order_for(ann) == "ed flo gus" and first_entry(ann) == ""
    expect order_for(tess.new_client("hal")) == ""
  })
}

test "a wait runs from the latest reply, or else from signing up" with scenarios {
  with_server(() => {
    tess = new_trainer("tess")
    [ann, bo, cy] = tess.new_circle(1, "ann bo cy") else panic("three")
    for author in [bo, cy, bo] {
      move_clock(1h)
      ann.reply(author.post("ran"))
    }

    expect order_for(ann) == "cy bo"
    move_clock(1h)
    _ = tess.new_circle(1, "di")
    expect order_for(ann) == "cy bo di"
  })
}

test "a post to a new circle is in its feed, even if the clock has gone back" with scenarios {
  with_server(() => {
    tess = new_trainer("tess")
    (ann, ed) = (tess.new_circle(1, "ann bo cy di")[0], tess.new_circle(2, "ed flo gus")[0])
    _ = ann.post("before")
    move_clock(-1h)
    tess.move([ann], 2)
    _ = ann.post("after")
    expect ed.reads() == "after" and first_entry(ed) == "after"
  })
}

// Before each of Ann's posts, the clock moves by some hours, and she or Bo may leave and come back,
// which loses them nothing.
type Rejoiner = nobody | author | reader
type Hours = Int where -30 <= it <= 30
type Turns = List<(Hours, Rejoiner)> where it.size <= 6

// The model has no versions, and goes by the order of events and not by their times.
test "whatever the clock does, an entry has the latest posts that can be answered" (turns: Turns)
    with scenarios {
  with_server(() => {
    tess = new_trainer("tess")
    [ann, bo, ..] = tess.new_circle(1, "ann bo cy di") else panic("four")
    var hour = 0, answerable = List<(Text, Int)>()  // newest first
    for at, (hours, rejoiner) in turns {
      move_clock(1h * hours + 1m)
      hour += hours
      if rejoiner is not :nobody {
        who = if rejoiner is :author { ann } else { bo }
        for to in [none, some(1)] { tess.move([who], to) }
      }

      _ = ann.post("{at}")
      answerable.insert(0, ("{at}", hour))
      recent = answerable.find_where(((_, posted)) => hour - posted >= 24) else answerable.size
      expect first_entry(bo) == answerable[..recent].map(it => it.0).join(" ")
    }
  })
}

type Who = Int where 0 <= it < 4
type Back = Int where 0 <= it < 3
type Jump = Int where -4 <= it <= 8
type Event = posts(Who) | replies(Who, Back) | rejoins(Who) | misses_post(Who) | passes(Jump)
type Events = List<Event> where it.size <= 12

data Post { id: Text, text: Text, author: Int, hour: Int, readers: Set<Int>, is_answered: Bool }

// The clock may go either way. A wait is from an hour, and from a step within that hour.
data Model {
  hour: Int = 0,
  posts: List<Post> = [],  // newest first
  waits: List<(Int, Int)> = [(0, -4), (0, -3), (0, -2), (0, -1)],
}

fn Model.add_post(edit self, users: [User], author: Int, text: Str, readers: Set<Int>) {
  id = users[author].post(text)
  @posts.insert(0, Post { id, text, author, hour: @hour, readers, is_answered: false })
}

fn Model.feed_for(self, reader: Int) -> Text {
  entries = [0, 1, 2, 3].filter(mate => mate != reader).map(mate => {
    open = @posts.filter(it => it.author == mate and it.readers.has(reader))
    waiting = open.filter(it => @hour - it.hour < 7 * 24 and not it.is_answered)
    latest = open.find_where(it => it != open[0] and @hour - it.hour >= 24) else open.size
    var shown = copy open[..latest]
    if not shown.any(it => waiting.has(it)) { shown.extend(waiting.first_items(1)) }
    mark = if waiting.is_empty() { "" } else { "*" }
    (waiting.is_empty(), @waits[mate], "c{mate}{mark}({shown.map(it => it.text).join(" ")})")
  })

  entries.sorted().map(entry => entry.2).join(" ")
}

test "every feed agrees with a plain model of waiting posts" (events: Events) with scenarios {
  set_time_limit(2m)
  with_server(() => {
    tess = new_trainer("tess")
    users = tess.new_circle(1, "c0 c1 c2 c3")
    var model = Model {}
    for step, event in [Event.posts(0), :posts(0), :passes(2), :posts(0), :posts(1)] + events {
      move_clock(1s)
      match event {
        :posts(author) => model.add_post(users, author, "{step}", Set.of([0, 1, 2, 3]))
        :replies(who, back) => {
          edit post = model.posts[back]
          if users[who].try_replying(post.id).status() == 201 and who != post.author {
            post.is_answered = true
            model.waits[post.author] = (model.hour, step)
          }
        }
        :rejoins(who) => {
          for to in [none, some(1)] { tess.move([users[who]], to) }
        }
        :misses_post(who) => {
          tess.move([users[who]], none)
          model.add_post(
            users,
            (who + 1) % 4,
            "{step}",
            Set.of([0, 1, 2, 3].filter(it => it != who)),
          )
          tess.move([users[who]], 1)
        }
        :passes(jump) => {
          move_clock(12h * jump)
          model.hour += 12 * jump
        }
      }

      for who, user in users { expect feed_for(user) == model.feed_for(who) }
    }
  })
}

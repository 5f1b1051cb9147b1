import tasks
import server/scenarios { becomes_true, day, move_clock, stored_rows }
import ./scenes { kill_and_restart, listed, new_trainer, refusal, saying, with_server }

test "a post is read by its circle, and by nobody else" with scenarios {
  with_server(() => {
    tess = new_trainer("tess")
    circle = tess.new_circle(1, "ann bo cy")
    unplaced = tess.new_client("di")
    others = [
      unplaced,
      tess.new_circle(2, "ed flo gus")[0],
      new_trainer("tom").new_circle(1, "x y z")[0],
    ]
    id = circle[0].post("ran")
    expect circle.all(mate => mate.reads() == "ran")
    expect circle[1].api.get("/posts/{id}").text_at("author.name") == "ann"
    expect others.all(other => other.reads() == "" and other.api.get("/posts/{id}").status() == 404)
    expect tess.api.get("/posts/{id}").status() == 403
    expect refusal(unplaced.api.post("/posts", saying("hello"))) == "409 unplaced"
  })
}

test "a newcomer reads only what's written after they join, even if the clock goes back"
    with scenarios {
  with_server(() => {
    tess = new_trainer("tess")
    ann = tess.new_circle(1, "ann bo cy")[0]
    di = tess.new_client("di")
    early = ann.post("before")
    move_clock(-2h)
    tess.move([di, ann], 1)
    move_clock(-2h)
    _ = ann.post("after")
    expect di.reads() == "after" and ann.reads() == "after before"
    expect di.api.get("/posts/{early}").status() == 404
  })
}

test "someone who comes back doesn't read what was said while they were away" with scenarios {
  with_server(() => {
    tess = new_trainer("tess")
    [ann, bo, ..] = tess.new_circle(1, "ann bo cy di") else panic("there are four")
    _ = bo.post("with")
    tess.move([ann], none)
    _ = bo.post("without")
    tess.move([ann], 1)
    _ = bo.post("again")
    expect ann.reads() == "again with"
  })
}

test "a circle that reuses a number doesn't inherit the old one's posts" with scenarios {
  with_server(() => {
    tess = new_trainer("tess")
    first = tess.new_circle(1, "ann bo cy")
    _ = first[0].post("ours")
    tess.move(first, none)
    expect tess.new_circle(1, "di ed flo")[0].reads() == ""
  })
}

test "posts come in pages, and a client may write twenty in a day" with scenarios {
  with_server(() => {
    ann = new_trainer("tess").new_circle(1, "ann bo cy")[0]
    for i in 1..=20 { _ = ann.post("{i}") }
    expect refusal(ann.api.post("/posts", saying("21"))) == "429 too_many_posts"
    move_clock(day)
    _ = ann.post("21")

    first = ann.api.get("/posts?limit=2")
    expect listed(first, "posts", "text") == "21 20"
    expect listed(ann.api.get("/posts?limit=2&from={first.text_at("next")}"), "posts", "text")
      == "19 18"
    expect ann.api.post("/posts", saying(each(" ", "a".repeat(2_001)))).status() == 400
  })
}

test "each list takes a limit from 1 to 200" with scenarios {
  with_server(() => {
    a = new_trainer("tess").new_circle(1, "a b c")[0]
    post = a.post("ran")
    for (limit, status) in [(0, 400), (1, 200), (200, 200), (201, 400)] {
      expect a.api.get("/posts?limit={limit}").status() == status
      expect a.api.get("/me/posts?limit={limit}").status() == status
      expect a.api.get("/posts/{post}/replies?limit={limit}").status() == status
    }
  })
}

test "whatever fails, an acknowledged post is kept and a retry doesn't save it twice"
    with scenarios {
  with_server(() => {
    ann = new_trainer("tess").new_circle(1, "ann bo cy")[0]
    keyed = List.filled_by(2, i => ann.api.with_header("idempotency-key", "key-{i}"))
    replies = simulate(() => tasks.map_index(2, i => keyed[i].post("/posts", saying("ran"))))
    saved = ann.api.get("/posts")
    for reply in replies {
      if reply.end is :status(201) { expect saved.contains(reply.text_at("id")) }
    }

    expect keyed.all(api => api.post("/posts", saying("ran")).status() == 201)
    expect ann.reads() == "ran ran"
  })
}

test "the journal has a client's own posts from every circle, placed or not" with scenarios {
  with_server(() => {
    tess = new_trainer("tess")
    [a, b, ..] = tess.new_circle(1, "a b c d") else panic("there are four")
    _ = tess.new_circle(2, "e f g")
    p1 = a.post("P1")
    b.reply(p1, "R1")
    _ = b.post("P2")
    tess.move([a], 2)
    _ = a.post("P3")
    match each("placed", "unplaced", "inactive") {
      "unplaced" => tess.move([a], none)
      "inactive" => tess.set_active(a, false)
      else => {}
    }

    expect a.journal() == "P3 P1" and a.pages("/me/posts", 1) == "P3 | P1"
    expect a.thread(p1) == "R1" and a.api.get("/me/posts").int_at("posts.1.reply_count") == 1
    expect refusal(tess.api.get("/me/posts")) == "403 not_client"
  })
}

test "an inactive client reads only their own posts, and replies to none" with scenarios {
  with_server(() => {
    tess = new_trainer("tess")
    [a, _, c] = tess.new_circle(1, "a b c") else panic("there are three")
    (p1, p2) = (a.post("P1"), c.post("P2"))
    tess.set_active(c, false)
    expect c.thread(p2) == "" and [p1, "missing"].all(id => c.thread(id) == "403 inactive")
    expect ["/posts", "/feed"].all(path => refusal(c.api.get(path)) == "403 inactive")
    expect refusal(c.try_replying(p2)) == "403 inactive"
  })
}

test "someone who is moved keeps her own posts, and takes none to her new circle" with scenarios {
  with_server(() => {
    tess = new_trainer("tess")
    [a, b, c, _] = tess.new_circle(1, "a b c d") else panic("there are four")
    e = tess.new_circle(2, "e f g")[0]
    p1 = a.post("P1")
    b.reply(p1, "R1")
    p2 = b.post("P2")
    tess.move([a], 2)
    _ = (a.post("P3"), e.post("P4"))
    for _ in 0..2 {
      expect a.pages("/me/posts", 1) == "P3 | P1" and a.thread(p1) == "R1"
      expect a.reads() == "P4 P3 P1" and a.pages("/posts", 1) == "P4 | P3 | P1"
      expect a.thread(p2) == "404 not_found" and e.thread(p1) == "404 not_found"
      expect c.thread(p1) == "R1" and refusal(c.try_replying(p1)) == "409 author_left"
      kill_and_restart()
    }
  })
}

test "a circle that closed has its conversation back when it's put together again" with scenarios {
  with_server(() => {
    tess = new_trainer("tess")
    [a, b, c] = tess.new_circle(1, "a b c") else panic("there are three")
    d = tess.new_client("d")
    p1 = a.post("P1")
    c.reply(p1, "R1")
    _ = c.post("P2")
    tess.set_active(c, false)
    expect a.reads() == "P1" and a.thread(p1) == "R1" and b.reads() == "" and c.journal() == "P2"
    expect refusal(a.try_replying(p1)) == "409 unplaced"

    tess.set_active(c, true)
    tess.move([a, b, c, d], 7)
    expect [a, b, c].all(mate => mate.reads() == "P2 P1" and mate.thread(p1) == "R1")
    expect d.reads() == ""
  })
}

test "coming back to a circle's number brings back no post of someone who isn't there"
    with scenarios {
  with_server(() => {
    tess = new_trainer("tess")
    [a, b, c] = tess.new_circle(1, "a b c") else panic("there are three")
    d = tess.new_client("d")
    p1 = a.post("P1")
    b.reply(p1, "R1")
    tess.move([a, b, c], none)
    tess.move([b, c, d], 1)
    expect [b, c, d].all(it => it.thread(p1) == "404 not_found") and a.thread(p1) == "R1"
    tess.dismiss(b)
    expect becomes_true(1m, () => a.api.get("/me/posts").int_at("posts.0.reply_count") == 0)
    expect a.journal() == "P1"
  })
}

test "a list goes on from an erased post, and starts again from a cursor that isn't one"
    with scenarios {
  with_server(() => {
    tess = new_trainer("tess")
    circle = tess.new_circle(1, "a b c d")
    [a, b, c, _] = circle else panic("there are four")
    _ = (a.post("P1"), b.post("P2"), c.post("P3"), b.post("P4"))
    tess.move(circle, 2)
    next = a.api.get("/posts?limit=2").text_at("next")
    tess.dismiss(c)
    expect becomes_true(1m, () => stored_rows("posts").size == 3)
    expect listed(a.api.get("/posts?from={next}"), "posts", "text") == "P2 P1"
    expect listed(a.api.get("/posts?from={each("0", "00", "nonsense")}"), "posts", "text")
      == "P4 P2 P1"
  })
}

test "a page of long posts ends at about a megabyte, and the next has the rest" with scenarios {
  with_server(() => {
    circle = new_trainer("tess").new_circle(1, "a b c d e f")
    for i in 0..130 {
      if i == 120 { move_clock(day) }
      _ = circle[i % 6].post("🏃".repeat(2_000))
    }

    first = circle[0].api.get("/posts?limit=200")
    rest = circle[0].api.get("/posts?limit=200&from={first.text_at("next")}")
    expect first.int_at("posts.size") == 125
    expect rest.int_at("posts.size") == 5 and rest.json_at("next") == "null"
  })
}

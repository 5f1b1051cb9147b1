import tasks
import server/scenarios { day, move_clock }
import ./scenes { listed, new_trainer, refusal, with_server }

test "circle mates reply to a post, and read the replies in order" with scenarios {
  with_server(() => {
    circle = new_trainer("tess").new_circle(1, "ann bo cy")
    id = circle[0].post("ran")
    circle[1].reply(id, "great")
    circle[0].reply(id, "thanks")
    thread = circle[2].api.get("/posts/{id}/replies")
    expect listed(thread, "replies", "text") == "great thanks"
    expect listed(thread, "replies", "author.name") == "bo ann"
    expect circle[2].api.get("/posts/{id}").int_at("reply_count") == 2
  })
}

test "a newcomer can't read or add to an old thread, even one that's still going" with scenarios {
  with_server(() => {
    tess = new_trainer("tess")
    circle = tess.new_circle(1, "ann bo cy")
    id = circle[0].post("ran")
    di = tess.new_circle(1, "di")[0]
    circle[1].reply(id)
    expect di.api.get("/posts/{id}/replies").status() == 404
    expect di.try_replying(id).status() == 404
  })
}

test "a post stays readable once its author has left, but takes no more replies" with scenarios {
  with_server(() => {
    [ann, bo, ..] = new_trainer("tess").new_circle(1, "ann bo cy di") else panic("there are four")
    id = ann.post("ran")
    ann.avoid(bo)
    expect bo.reads() == "ran"
    expect refusal(bo.try_replying(id)) == "409 author_left"
  })
}

test "someone who comes back sees no reply from while they were away" with scenarios {
  with_server(() => {
    tess = new_trainer("tess")
    [a, b, c, d] = tess.new_circle(1, "a b c d") else panic("there are four")
    p1 = a.post("P1")
    b.reply(p1, "R1")
    tess.move([d], none)
    c.reply(p1, "R2")
    _ = a.post("P2")
    tess.move([d], 1)
    b.reply(p1, "R3")
    expect d.reads() == "P1" and d.thread(p1) == "R1 R3" and a.thread(p1) == "R1 R2 R3"
    expect d.pages("/posts/{p1}/replies", 1) == "R1 | R3"
  })
}

test "a reply that races a move is written to one circle or the other" with scenarios {
  with_server(() => {
    tess = new_trainer("tess")
    [a, b, c, ..] = tess.new_circle(1, "a b c d e") else panic("there are five")
    _ = tess.new_circle(2, "f g h")
    p1 = a.post("P1")
    _ = simulate(only: [], () => {
      tasks.all(() => b.reply(p1, "R1"), () => tess.move([a, b], 2), () => c.try_replying(p1, "R2"))
    })

    // C may have missed B's reply, and his own may have come too late. Nobody else misses any.
    (whole, seen_by_c) = (a.thread(p1), c.thread(p1))
    expect b.thread(p1) == whole
    expect [("R1 R2", "R1 R2"), ("R2 R1", "R2 R1"), ("R2 R1", "R2"), ("R1", "R1"), ("R1", "")].any(
      it => it.0 == whole and it.1 == seen_by_c
    )
  })
}

test "an author's reply to an earlier post is for her present circle, if she has one"
    with scenarios {
  with_server(() => {
    tess = new_trainer("tess")
    [a, b, ..] = tess.new_circle(1, "a b c d") else panic("there are four")
    e = tess.new_circle(2, "e f g")[0]
    p1 = a.post("P1")
    tess.move([a], none)
    expect refusal(a.try_replying(p1)) == "409 unplaced"
    tess.move([a], 2)
    a.reply(p1, "R1")
    expect a.thread(p1) == "R1" and b.thread(p1) == "" and e.thread(p1) == "404 not_found"
  })
}

test "the journal hides the replies of someone whom its author asked to be kept apart from"
    with scenarios {
  with_server(() => {
    [a, b, c, ..] = new_trainer("tess").new_circle(1, "a b c d e") else panic("there are five")
    p1 = a.post("P1")
    b.reply(p1, "R1")
    c.reply(p1, "R2")
    _ = b.post("P2")
    a.avoid(b)
    expect a.api.get("/me/posts").int_at("posts.0.reply_count") == 1 and a.thread(p1) == "R2"
    expect b.reads() == "P2 P1" and b.thread(p1) == "R1 R2"
    a.make_up(b)
    expect a.thread(p1) == "R1 R2"
  })
}

test "a request to be kept apart hides the other's words from its asker, while it stands"
    with scenarios {
  with_server(() => {
    tess = new_trainer("tess")
    [a, b, c, d] = tess.new_circle(1, "a b c d") else panic("there are four")
    p1 = a.post("P1")
    b.reply(p1, "R1")
    c.reply(p1, "R2")
    p2 = b.post("P2")
    tess.move([b], none)
    c.avoid(b)
    expect c.reads() == "P1" and c.thread(p1) == "R2" and c.thread(p2) == "404 not_found"
    expect c.try_replying(p2).status() == 404
    expect d.reads() == "P2 P1" and d.thread(p1) == "R1 R2"
    c.make_up(b)
    expect c.reads() == "P2 P1" and c.thread(p1) == "R1 R2"
  })
}

test "a client may write a hundred replies in a day" with scenarios {
  with_server(() => {
    circle = new_trainer("tess").new_circle(1, "ann bo cy")
    id = circle[0].post("ran")
    for _ in 0..100 { circle[1].reply(id) }
    expect refusal(circle[1].try_replying(id)) == "429 too_many_replies"
    circle[2].reply(id)
    move_clock(day)
    circle[1].reply(id)
  })
}

import server/scenarios { day, move_clock }
import ./scenes { listed, new_trainer, User, with_server }

fn order_for(client: User) -> Text { listed(client.api.get("/feed"), "entries", "member.name") }

fn first_entry(client: User) -> Text { listed(client.api.get("/feed"), "entries.0.posts", "text") }

test "the feed starts with whoever has gone longest without a reply" with scenarios {
  with_server(() => {
    [ann, bo, cy, di] = new_trainer("tess").new_circle(1, "ann bo cy di") else panic("four")
    (by_bo, by_cy, by_di) = (bo.post("b"), cy.post("c"), di.post("d"))
    for post in [by_cy, by_bo] {
      move_clock(1h)
      ann.reply(post)
    }

    expect order_for(ann) == "di cy bo" and order_for(bo) == "ann di cy"

    move_clock(1h)
    di.reply(by_di, "anyone?")
    expect order_for(ann) == "di cy bo"
    cy.reply(by_di)
    expect order_for(ann) == "cy bo di"
  })
}

test "an entry has the past day's posts, or else the last one" with scenarios {
  with_server(() => {
    [ann, bo, _] = new_trainer("tess").new_circle(1, "ann bo cy") else panic("three")
    expect first_entry(bo) == ""
    _ = ann.post("one")
    move_clock(2h)
    _ = (ann.post("two"), ann.post("three"))
    expect first_entry(bo) == "three two one"
    move_clock(23h)
    expect first_entry(bo) == "three two"
    move_clock(day * 9)
    expect first_entry(bo) == "three"
    expect bo.api.get("/feed").text_at("date") == "2027-03-11"
  })
}

test "a move keeps someone's place in the feed, and brings none of their posts" with scenarios {
  with_server(() => {
    tess = new_trainer("tess")
    ann = tess.new_circle(1, "ann bo cy di")[0]
    move_clock(1h)
    ed = tess.new_circle(2, "ed flo gus")[0]
    _ = (ann.post("ignored"), ed.post("ours"))
    move_clock(1h)
    tess.move([ann], 2)
    expect order_for(ed) == "ann flo gus" and first_entry(ed) == ""
    expect order_for(ann) == "ed flo gus" and first_entry(ann) == ""
    expect order_for(tess.new_client("hal")) == ""
  })
}

test "a wait runs from the latest reply, or else from signing up" with scenarios {
  with_server(() => {
    tess = new_trainer("tess")
    [ann, bo, cy] = tess.new_circle(1, "ann bo cy") else panic("three")
    for author in [bo, cy, bo] {
      move_clock(1h)
      ann.reply(author.post("ran"))
    }

    expect order_for(ann) == "cy bo"
    move_clock(1h)
    _ = tess.new_circle(1, "di")
    expect order_for(ann) == "cy bo di"
  })
}

test "a post to a new circle is in its feed, even if the clock has gone back" with scenarios {
  with_server(() => {
    tess = new_trainer("tess")
    (ann, ed) = (tess.new_circle(1, "ann bo cy di")[0], tess.new_circle(2, "ed flo gus")[0])
    _ = ann.post("before")
    move_clock(-1h)
    tess.move([ann], 2)
    _ = ann.post("after")
    expect ed.reads() == "after" and first_entry(ed) == "after"
  })
}

// Before each of Ann's posts, the clock moves by some hours, and she or Bo may leave and come back.
type Rejoiner = nobody | author | reader
type Hours = Int where -30 <= it <= 30
type Turns = List<(Hours, Rejoiner)> where it.size <= 6

// The model has no versions, and goes by the order of events and not by their times.
test "whatever the clock does, an entry has the latest posts that can be answered" (turns: Turns)
    with scenarios {
  with_server(() => {
    tess = new_trainer("tess")
    [ann, bo, ..] = tess.new_circle(1, "ann bo cy di") else panic("four")
    var hour = 0, answerable = List<(Text, Int)>()  // newest first
    for at, (hours, rejoiner) in turns {
      move_clock(1h * hours + 1m)
      hour += hours
      if rejoiner is not :nobody {
        who = if rejoiner is :author { ann } else { bo }
        for to in [none, some(1)] { tess.move([who], to) }
        answerable.clear()
        expect first_entry(bo) == ""
      }

      _ = ann.post("{at}")
      answerable.insert(0, ("{at}", hour))
      recent = answerable.find_where(((_, posted)) => hour - posted >= 24) else answerable.size
      expect first_entry(bo) == answerable[..recent].map(it => it.0).join(" ")
    }
  })
}

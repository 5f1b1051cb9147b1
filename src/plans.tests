import tasks
import server/scenarios { becomes_true, day, move_clock, stored_rows }
import ./scenes { listed, new_trainer, refusal, User, with_server }

fn new_clients(trainer: User, names: Str) -> List<User> {
  names.words().map(name => trainer.new_client(name))
}

// Each member has two posts, which the next one answers.
fn enliven(circle: [User]) {
  for at, author in circle {
    for _ in 0..2 { circle[(at + 1) % circle.size].reply(author.post("ran")) }
  }
}

// A plan's changes in order, as in "place x to 1, swap a to 2 and e to 1".
fn changes_in(plan: scenarios.Reply) -> Text {
  changes = List.filled_by(plan.int_at("changes.size"), i => {
    moves = List.filled_by(plan.int_at("changes.{i}.moves.size"), j => {
      move = "changes.{i}.moves.{j}"
      "{plan.text_at("{move}.name")} to {plan.int_at("{move}.to")}"
    })

    "{plan.text_at("changes.{i}.kind")} {moves.join(" and ")}"
  })

  changes.join(", ")
}

test "a plan follows the clients' profiles, and moves nobody until it's approved" with scenarios {
  with_server(() => {
    tess = new_trainer("tess")
    expect tess.api.get("/plans/latest").status() == 404
    for i, client in new_clients(tess, "ann bo cy di ed flo") {
      time = if i % 2 == 0 { "morning" } else { "evening" }
      _ = client.api.put("/me/profile", "\{\"schedule\":[\{\"day\":\"mon\",\"time\":\"{time}\"}]}")
    }

    made = tess.api.post("/plans", "")
    expect made.status() == 201 and listed(made, "changes", "kind") == "form form"
    expect made.json_at("changes.0.moves.0.reasons") == `["unplaced","shared_schedule"]`
    expect tess.outline() == "/ ann bo cy di ed flo"

    expect tess.try_approving(made.text_at("id")).text_at("status") == "approved"
    expect tess.outline() == "ann cy ed, bo di flo /"
    expect refusal(tess.api.post("/plans/{made.text_at("id")}/reject", "")) == "409 decided"
  })
}

test "only the trainer's own latest plan can be decided, and only once" with scenarios {
  with_server(() => {
    (tess, tom) = (new_trainer("tess"), new_trainer("tom"))
    ann = new_clients(tess, "ann bo cy")[0]
    (replaced, id, _) = (tess.ask_for_plan(), tess.ask_for_plan(), tom.ask_for_plan())
    expect tess.try_approving(replaced).status() == 404
    expect tess.api.post("/plans/{replaced}/reject", "").status() == 404
    expect tom.try_approving(id).status() == 404 and ann.try_approving(id).status() == 403
    expect tess.api.post("/plans/{id}/reject", "").text_at("status") == "rejected"
    expect refusal(tess.try_approving(id)) == "409 decided"
    expect tess.outline() == "/ ann bo cy"
  })
}

type Event = apart | inactive | dismissed | limits | moved

test "a plan that has been overtaken is stale" with scenarios {
  with_server(() => {
    tess = new_trainer("tess")
    clients = new_clients(tess, "ann bo cy")
    id = tess.ask_for_plan()
    _ = tess.new_client("di")
    expect tess.plan_status() == "pending"

    match each(Event.all) {
      :apart => clients[0].avoid(clients[1])
      :inactive => tess.set_active(clients[0], false)
      :dismissed => _ = tess.api.delete("/clients/{clients[0].id}")
      :limits => tess.set_limits(4, 6)
      :moved => tess.move(clients, 9)
    }

    before = tess.outline()
    expect tess.plan_status() == "stale" and refusal(tess.try_approving(id)) == "409 stale"
    expect tess.outline() == before
  })
}

test "a stale plan still lists a deleted client's move, and can be rejected" with scenarios {
  with_server(() => {
    tess = new_trainer("tess")
    [a, b, c] = new_clients(tess, "a b c") else panic("there are three")
    id = tess.ask_for_plan()
    tess.dismiss(c)
    expect becomes_true(1m, () => stored_rows("clients").size == 2)

    latest = tess.api.get("/plans/latest")
    expect latest.text_at("status") == "stale" and latest.int_at("changes.size") == 1
    expect listed(latest, "changes.0.moves", "client") == "{a.id} {b.id} {c.id}"
    expect latest.json_at("changes.0.moves.2.name") == "null"
    rejected = tess.api.post("/plans/{id}/reject", "")
    expect rejected.status() == 200 and rejected.text_at("status") == "rejected"
  })
}

test "moves that change no seat leave a plan pending" with scenarios {
  with_server(() => {
    tess = new_trainer("tess")
    (circle, di) = (tess.new_circle(1, "ann bo cy"), tess.new_client("di"))
    id = tess.ask_for_plan()
    tess.move(circle, 1)
    tess.move([di], none)
    tess.move([], none)
    expect tess.plan_status() == "pending"
    expect tess.try_approving(id).status() == 200 and tess.outline() == "ann bo cy di /"
  })
}

test "a request to be kept apart holds, however it races with an approval" with scenarios {
  with_server(() => {
    tess = new_trainer("tess")
    clients = new_clients(tess, "ann bo cy")
    id = tess.ask_for_plan()
    _ = simulate(only: [], () => {
      tasks.all(() => clients[0].avoid(clients[1]), () => tess.try_approving(id))
    })

    expect tess.outline() == "/ ann bo cy"
  })
}

test "whatever fails, an approval is carried out whole or not at all" with scenarios {
  with_server(() => {
    tess = new_trainer("tess")
    _ = new_clients(tess, "ann bo cy")
    id = tess.ask_for_plan()
    reply = simulate(() => tess.try_approving(id))
    is_approved = tess.plan_status() == "approved"
    if reply.end is :status(200) { expect is_approved }
    expect tess.outline() == if is_approved { "ann bo cy /" } else { "/ ann bo cy" }
  })
}

test "a plan moves someone whom nobody answers, unless a bond forms first" with scenarios {
  with_server(() => {
    tess = new_trainer("tess")
    [ann, bo, _, di] = tess.new_circle(1, "ann bo cy di") else panic("there are four")
    [ed, flo, _] = tess.new_circle(2, "ed flo gus") else panic("there are three")
    for _ in 0..4 {
      bo.reply(ann.post("ran"))
      flo.reply(ed.post("swam"))
    }

    ignored = [di.post("hello?"), di.post("anyone?")]
    move_clock(day * 14)
    id = tess.ask_for_plan()
    if each(true, false) {
      expect tess.try_approving(id).status() == 200
      expect tess.outline() == "ann bo cy, di ed flo gus /" and di.reads() == "anyone? hello?"
    } else {
      for post in ignored {
        ann.reply(post)
        di.reply(ann.post("ran"))
      }

      expect refusal(tess.try_approving(id)) == "409 stale"
    }
  })
}

// Both circles are lively but for one member, so the plan takes someone out of each.
test "a new bond makes a plan stale, whichever of its circles it forms in" with scenarios {
  with_server(() => {
    tess = new_trainer("tess")
    tess.set_limits(3, 4)
    circles = [tess.new_circle(1, "ann bo cy di"), tess.new_circle(2, "ed flo gus hal")]
    ignored = circles.map(circle => {
      for _ in 0..4 { circle[1].reply(circle[0].post("ran")) }
      [circle[3].post("hello?"), circle[3].post("anyone?")]
    })

    move_clock(day * 14)
    made = tess.api.post("/plans", "")
    expect listed(made, "changes.0.moves") == "di hal"

    at = each(0, 1)
    [mate, _, _, leaver] = circles[at] else panic("there are four")
    for post in ignored[at] {
      expect tess.plan_status() == "pending"
      mate.reply(post)
      leaver.reply(mate.post("ran"))
    }

    expect refusal(tess.try_approving(made.text_at("id"))) == "409 stale"
    expect tess.outline() == "ann bo cy di, ed flo gus hal /"
  })
}

type Tie = nothing | names_them | is_named | mutual | withdrawn

// With nothing else to go by, a newcomer is put into the smaller circle.
test "a friendship steers a plan only while both have named it" with scenarios {
  with_server(() => {
    tess = new_trainer("tess")
    (_, di) = (tess.new_circle(1, "ann bo cy"), tess.new_circle(2, "di ed flo gus")[0])
    hal = tess.new_client("hal")
    tie = each(Tie.all)
    if tie is :names_them | :mutual | :withdrawn { hal.befriend(di) }
    if tie is :is_named | :mutual | :withdrawn { di.befriend(hal) }
    if tie is :withdrawn { _ = di.api.delete("/me/friends/{hal.id}") }

    made = tess.api.post("/plans", "")
    expect made.contains("mutual_friend") == (tie is :mutual)
    expect tess.try_approving(made.text_at("id")).status() == 200
    expect tess.outline()
      == if tie is :mutual {
        "ann bo cy, di ed flo gus hal /"
      } else {
        "ann bo cy hal, di ed flo gus /"
      }
  })
}

test "a plan takes someone who is unplaced back to a person they really answer" with scenarios {
  with_server(() => {
    tess = new_trainer("tess")
    _ = tess.new_circle(1, "ann bo cy")
    [di, .., hal] = tess.new_circle(2, "di ed flo gus hal") else panic("there are five")
    for _ in 0..2 {
      di.reply(hal.post("ran"))
      hal.reply(di.post("swam"))
    }

    tess.move([hal], none)
    made = tess.api.post("/plans", "")
    expect made.int_at("changes.0.moves.0.to") == 2
    expect made.json_at("changes.0.moves.0.reasons") == `["unplaced","answer_each_other"]`
  })
}

test "someone who is back from a break unplaced returns to their bond, though others have joined"
    with scenarios {
  with_server(() => {
    tess = new_trainer("tess")
    [ann, .., flo] = tess.new_circle(1, "ann bo cy di ed flo") else panic("there are six")
    _ = (tess.new_circle(2, "g h i j k"), tess.new_circle(3, "l m n o p"))
    for _ in 0..2 {
      ann.reply(flo.post("ran"))
      flo.reply(ann.post("swam"))
    }

    tess.move([flo], none)
    for is_active in [false, true] { tess.set_active(flo, is_active) }
    _ = new_clients(tess, "y z")
    expect tess.try_approving(tess.ask_for_plan()).status() == 200
    expect tess.outline() == "ann bo cy di ed flo, g h i j k y, l m n o p z /"
  })
}

type Standing = strangers | friends | friends_but_avoids_e

test "a plan doesn't seat a newcomer with her friend, and then move the friend away"
    with scenarios {
  with_server(() => {
    tess = new_trainer("tess")
    [a, b, c, d] = tess.new_circle(1, "a b c d") else panic("there are four")
    [e, f, g] = tess.new_circle(2, "e f g") else panic("there are three")
    x = tess.new_client("x")
    enliven([e, f, g])
    for client in [a, e, f, g] {
      _ = client.api.put("/me/profile", `{"schedule":[{"day":"mon","time":"morning"}]}`)
    }

    standing = each(Standing.all)
    for (one, other) in [(a, x), (b, c), (c, d)] {
      if standing is :strangers and other.id == x.id { continue }
      one.befriend(other)
      other.befriend(one)
    }

    if standing is :friends_but_avoids_e { x.avoid(e) }
    move_clock(day * 15)
    expect tess.try_approving(tess.ask_for_plan()).status() == 200
    expect tess.outline()
      == if standing is :strangers { "b c d, a e f g x /" } else { "a b c d x, e f g /" }
  })
}

test "a friendship that's made during a break steers the first plan after it" with scenarios {
  with_server(() => {
    tess = new_trainer("tess")
    (_, d) = (tess.new_circle(1, "a b c"), tess.new_circle(2, "d e f g")[0])
    x = tess.new_client("x")
    tess.set_active(x, false)
    expect x.api.put("/me/profile", `{"goals":["strength"]}`).status() == 200
    x.befriend(d)
    d.befriend(x)
    expect changes_in(tess.api.post("/plans", "")) == ""

    tess.set_active(x, true)
    made = tess.api.post("/plans", "")
    expect changes_in(made) == "place x to 2"
    expect made.json_at("changes.0.moves.0.reasons") == `["unplaced","mutual_friend"]`
  })
}

test "a seat that one plan frees is filled by the next" with scenarios {
  with_server(() => {
    tess = new_trainer("tess")
    tess.set_limits(3, 4)
    (_, lively) = (tess.new_circle(1, "a b c d"), tess.new_circle(2, "e f g"))
    enliven(lively)
    tess.new_client("x").avoid(lively[0])
    move_clock(day * 15)

    made = tess.api.post("/plans", "")
    expect changes_in(made) == "move a to 2"
    expect tess.try_approving(made.text_at("id")).status() == 200
    expect tess.outline() == "b c d, a e f g / x"
    expect changes_in(tess.api.post("/plans", "")) == "place x to 1"
  })
}

test "an overlooked client leaves a circle of the smallest size once a newcomer takes her place"
    with scenarios {
  with_server(() => {
    tess = new_trainer("tess")
    [a, b, c] = tess.new_circle(1, "a b c") else panic("there are three")
    for _ in 0..4 { b.reply(a.post("ran")) }
    _ = (c.post("hello?"), c.post("anyone?"))
    enliven(tess.new_circle(2, "d e f g"))
    move_clock(day * 15)
    expect changes_in(tess.api.post("/plans", "")) == ""

    _ = tess.new_client("x")
    expect changes_in(tess.api.post("/plans", "")) == "place x to 1, move c to 2"
  })
}

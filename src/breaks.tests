// A client who comes back from a break goes back to their old circle.
import tasks
import time
import server/scenarios { move_clock, stored_rows }
import ./scenes { kill_and_restart, listed, new_trainer, refusal, User, with_server }

fn User.pause(self, client: User) { @set_active(client, false) }

// Returns the answer's status and circle, as in "placed 1".
fn User.resume(self, client: User) -> Text {
  reply = @api.put("/clients/{client.id}/active", `{"active":true}`)
  expect reply.status() == 200
  "{reply.text_at("status")} {reply.json_at("circle")}"
}

fn User.joined_at(self) -> Moment {
  time.parse(@api.get("/me").text_at("circle.joined_at")) else panic("it's a time")
}

test "a break is kept until the client is back, or their account is deleted" with scenarios {
  with_server(() => {
    tess = new_trainer("tess")
    [.., d] = tess.new_circle(1, "a b c d") else panic("there are four")
    tess.set_active(tess.new_client("e"), false)
    expect stored_rows("breaks").is_empty()

    tess.set_active(d, false)
    kept = stored_rows("breaks").map(row => row.value)
    tess.set_active(d, false)
    expect kept.size == 1 and stored_rows("breaks").map(row => row.value) == kept

    match each("back", "dismissed", "leaves") {
      "back" => tess.set_active(d, true)
      "dismissed" => tess.dismiss(d)
      else => d.leave("d")
    }

    expect stored_rows("breaks").is_empty()
  })
}

test "a client who is back from a break joins her old circle again" with scenarios {
  with_server(() => {
    tess = new_trainer("tess")
    [a, .., d] = tess.new_circle(1, "a b c d") else panic("there are four")
    formed_at = a.joined_at()
    tess.pause(d)
    move_clock(1h)
    expect tess.resume(d) == "placed 1" and tess.outline() == "a b c d /"
    expect a.joined_at() == formed_at and 1h <= d.joined_at() - formed_at < 61m
    _ = d.post("P1")
    expect a.reads() == "P1"
  })
}

test "she picks up the conversation after a restart, and her counts start afresh" with scenarios {
  with_server(() => {
    tess = new_trainer("tess")
    [a, .., d] = tess.new_circle(1, "a b c d") else panic("there are four")
    p1 = a.post("P1")
    d.reply(p1, "R1")
    p2 = d.post("P2")
    for _ in 0..2 { tess.pause(d) }
    kill_and_restart()
    expect tess.resume(d) == "placed 1" and d.reads() == "P2 P1" and d.thread(p1) == "R1"
    expect listed(d.api.get("/feed"), "entries", "member.name") == "b c a"
    report = tess.api.get("/activity")
    expect report.text_at("clients.3.name") == "d" and report.int_at("clients.3.posts") == 0
    a.reply(p2)
  })
}

test "she doesn't read what was written while she was away" with scenarios {
  with_server(() => {
    tess = new_trainer("tess")
    [a, b, _, d] = tess.new_circle(1, "a b c d") else panic("there are four")
    p1 = a.post("P1")
    tess.pause(d)
    b.reply(p1, "R1")
    p2 = a.post("P2")
    expect [p1, p2, "missing"].all(id => d.thread(id) == "403 inactive")
    expect tess.resume(d) == "placed 1"
    expect d.reads() == "P1" and d.thread(p1) == "" and d.thread(p2) == "404 not_found"
  })
}

test "two whose breaks overlap both go back" with scenarios {
  with_server(() => {
    tess = new_trainer("tess")
    [.., d, e] = tess.new_circle(1, "a b c d e") else panic("there are five")
    for client in [d, e] { tess.pause(client) }
    for client in each([d, e], [e, d]) { expect tess.resume(client) == "placed 1" }
    expect tess.outline() == "a b c d e /"
  })
}

test "a new circle with the old number is hers only if it has an old mate" with scenarios {
  with_server(() => {
    tess = new_trainer("tess")
    [a, _, c] = tess.new_circle(1, "a b c") else panic("there are three")
    (d, e, f) = (tess.new_client("d"), tess.new_client("e"), tess.new_client("f"))
    tess.pause(c)
    (circle, members, answer, outline) = each(
      (1, [d, e, f], "unplaced null", "d e f / a b c"),
      (1, [a, d, e], "placed 1", "a c d e / b f"),
      (2, [a, d, e], "unplaced null", "a d e / b c f"),
    )
    tess.move(members, circle)
    expect tess.resume(c) == answer and tess.outline() == outline
  })
}

test "only her latest break counts, and she may have begun it unplaced" with scenarios {
  with_server(() => {
    tess = new_trainer("tess")
    [.., d] = tess.new_circle(1, "a b c d") else panic("there are four")
    tess.pause(d)
    expect tess.resume(d) == "placed 1"
    tess.move([d], none)
    expect tess.resume(d) == "unplaced null"
    tess.pause(d)
    expect tess.resume(d) == "unplaced null" and tess.outline() == "a b c / d"
  })
}

test "after a move, a break takes her back to her new circle" with scenarios {
  with_server(() => {
    tess = new_trainer("tess")
    [.., d] = tess.new_circle(1, "a b c d") else panic("there are four")
    _ = tess.new_circle(2, "e f g")
    tess.pause(d)
    expect tess.resume(d) == "placed 1"
    tess.move([d], 2)
    tess.pause(d)
    expect tess.resume(d) == "placed 2" and tess.outline() == "a b c, d e f g /"
  })
}

test "going back makes a pending plan stale" with scenarios {
  with_server(() => {
    tess = new_trainer("tess")
    [a, .., d] = tess.new_circle(1, "a b c d") else panic("there are four")
    e = tess.new_client("e")
    tess.pause(d)
    plan = tess.api.post("/plans", "")
    expect plan.text_at("changes.0.moves.0.client") == e.id
    expect tess.resume(a) == "placed 1" and tess.plan_status() == "pending"
    expect tess.resume(d) == "placed 1" and tess.plan_status() == "stale"
    expect refusal(tess.try_approving(plan.text_at("id"))) == "409 stale"
    expect tess.outline() == "a b c d / e"
  })
}

test "if her old circle is full she's unplaced, and isn't put back later" with scenarios {
  with_server(() => {
    tess = new_trainer("tess")
    [.., d] = tess.new_circle(1, "a b c d") else panic("there are four")
    tess.pause(d)
    _ = tess.new_circle(1, "e")
    tess.set_limits(3, 4)
    expect tess.resume(d) == "unplaced null" and tess.outline() == "a b c e / d"
    tess.set_limits(3, 6)
    expect tess.resume(d) == "unplaced null"
  })
}

test "a request to be kept apart leaves her unplaced, whoever made it" with scenarios {
  with_server(() => {
    tess = new_trainer("tess")
    [a, .., d] = tess.new_circle(1, "a b c d") else panic("there are four")
    tess.pause(d)
    newcomer = tess.new_circle(1, "e")[0]
    other = each(a, newcomer)
    (asker, avoided) = each((d, other), (other, d))
    asker.avoid(avoided)
    if each(true, false) {
      expect tess.resume(d) == "unplaced null" and tess.outline() == "a b c e / d"
    } else {
      asker.make_up(avoided)
      expect tess.resume(d) == "placed 1"
    }
  })
}

test "a new account under an old mate's name is a stranger" with scenarios {
  with_server(() => {
    tess = new_trainer("tess")
    [a, _, c] = tess.new_circle(1, "a b c") else panic("there are three")
    tess.pause(c)
    tess.dismiss(a)
    _ = tess.new_circle(1, "a d e")
    expect tess.resume(c) == "unplaced null"
  })
}

test "of two who come back at once to the last seat, one gets it" with scenarios {
  with_server(() => {
    tess = new_trainer("tess")
    [.., e, f] = tess.new_circle(1, "a b c d e f") else panic("there are six")
    for client in [e, f] { tess.pause(client) }
    _ = tess.new_circle(1, "g")
    (of_e, of_f) = simulate(only: [], () => tasks.all(() => tess.resume(e), () => tess.resume(f)))
    expect (of_e, of_f, tess.outline()) is ("placed 1", "unplaced null", "a b c d e g / f")
      | ("unplaced null", "placed 1", "a b c d f g / e")
  })
}

test "a request to be kept apart wins a race with her return" with scenarios {
  with_server(() => {
    tess = new_trainer("tess")
    [a, .., e] = tess.new_circle(1, "a b c d e") else panic("there are five")
    tess.pause(e)
    (_, answer) = simulate(only: [], () => tasks.all(() => a.avoid(e), () => tess.resume(e)))
    expect (answer, tess.outline()) is ("unplaced null", "a b c d / e")
      | ("placed 1", "b c d e / a")
  })
}

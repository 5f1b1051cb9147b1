// Tests of the whole server, which find each route by themselves.
import server/access_test { Customer }
import server/request_search
import server/scenarios { anonymous }
import server/two_worlds
import ./scenes { new_trainer, saying, User, with_server }

// A customer is a practice. It uses each route whose input can't be made up.
fn set_up_customer(name: Str) -> Customer {
  trainer = new_trainer(name)
  trainer.set_limits(2, 4)
  [one, two, spare] = trainer.new_circle(1, "{name}1 {name}2 {name}3") else panic("there are three")
  late = trainer.new_client("{name}4")
  trainer.new_client("{name}5").leave("{name}5")
  slots = `[{"day":"mon","time":"morning"},{"day":"sat","time":"midday"}]`
  _ = one.api.put("/me/profile", "\{\"goals\":[\"sport\",\"strength\"],\"schedule\":{slots}}")
  one.befriend(two)
  one.avoid(late)
  two.reply(one.post("{name} went for a run"), "well done, {name}")
  _ = trainer.try_approving(trainer.ask_for_plan())
  _ = trainer.ask_for_plan()
  Customer {
    people: [trainer.api, one.api, two.api],
    refused: [
      (one.api, "/* except /me/* /people /posts/* /feed /logout /login /join /trainers /healthz"),
      (trainer.api, "/posts/*"),
      (trainer.api, "/me/posts"),
    ],
    leavers: [(spare.api, trainer.api.new_request("DELETE", "/clients/{spare.id}", ""))],
  }
}

test "each route keeps practices apart" with scenarios {
  set_time_limit(5m)
  access_test.run(with_server, set_up_customer, [:shared_input("POST /join", "code")])
}

test "no sequence of requests breaks a rule" (seed: request_search.Seed) with scenarios {
  set_time_limit(5m)
  request_search.run(with_server, seed, set_up_customer)
}

test "nothing that a newcomer or the trainer is sent depends on what an earlier post said"
    with scenarios {
  set_time_limit(2m)
  two_worlds.run(with_server, worlds => {
    tess = new_trainer("tess")
    (ann, di) = (tess.new_circle(1, "ann bo cy")[0], tess.new_client("di"))
    _ = worlds.secretly_either(
      owner: ann.api,
      outsiders: [di.api, tess.api, anonymous()],
      () => ann.api.post("/posts", saying("my knee hurts")),
      () => ann.api.post("/posts", saying("my back aches")),
    )
    tess.move([di], 1)
  })
}

// Naming someone back is the likeliest way to find out that they've named you.
fn name_and_unname(clients: [User], other: User, list: Str) {
  for client in clients {
    _ = client.api.put("/me/{list}/{other.id}", "")
    _ = client.api.get("/me")
    _ = client.api.delete("/me/{list}/{other.id}")
  }
}

// Bo has named Cy in both lists, so that his own lists aren't empty.
test "no client can tell whom another has named, as a friend or to be kept apart from"
    with scenarios {
  set_time_limit(5m)
  (list, is_placed) = (each("apart", "friends"), each(true, false))
  two_worlds.run(with_server, worlds => {
    tess = new_trainer("tess")
    tess.set_limits(2, 4)
    [ann, cy] = tess.new_circle(1, "ann cy") else panic("there are two")
    [bo, di] = tess.new_circle(2, "bo di") else panic("there are two")
    bo.avoid(cy)
    bo.befriend(cy)
    cy.reply(ann.post("ran"))
    di.reply(bo.post("swam"))
    if not is_placed { tess.move([bo, di], none) }
    _ = worlds.secretly(
      owner: ann.api,
      outsiders: [bo.api, cy.api],
      () => ann.api.put("/me/{list}/{bo.id}", ""),
    )
    name_and_unname([bo, cy], ann, list)
  })
}

test "someone who comes back can't tell that a request was kept under their name" with scenarios {
  set_time_limit(5m)
  two_worlds.run(with_server, worlds => {
    tess = new_trainer("tess")
    (ann, bo) = (tess.new_client("ann"), tess.new_client("bo"))
    cy = tess.new_circle(1, "cy di ed")[0]
    cy.reply(cy.post("ran"))
    _ = worlds.secretly(
      owner: ann.api,
      outsiders: [bo.api, cy.api],
      () => ann.api.put("/me/apart/{bo.id}", ""),
    )
    tess.dismiss(bo)
    name_and_unname([cy], bo, "apart")

    // This second secret only makes an outsider of his new account.
    new_bo = tess.new_client("Bo")
    _ = worlds.secretly(owner: ann.api, outsiders: [new_bo.api, cy.api], () => ann.api.get("/me"))
    name_and_unname([new_bo, cy], ann, "apart")
  })
}

// That she has gone can't be hidden, but why can. With three, her leaving closes the circle.
test "circle mates can't tell someone who asked to be kept apart from someone who was unplaced"
    with scenarios {
  set_time_limit(5m)
  names = each("ann bo cy di", "ann bo cy")
  two_worlds.run(with_server, worlds => {
    tess = new_trainer("tess")
    circle = tess.new_circle(1, names)
    [ann, bo, cy, ..] = circle else panic("there are three or more")
    bo.reply(ann.post("ran"))
    leavers = if circle.size > 3 { circle[..1] } else { circle[..] }
    _ = worlds.secretly_either(
      owner: ann.api,
      outsiders: [bo.api, cy.api],
      () => ann.api.put("/me/apart/{bo.id}", ""),
      () => tess.try_moving(leavers, none),
    )
    name_and_unname([bo, cy], ann, "apart")
  })
}

// That he isn't back can't be hidden, but why can.
test "no client can tell whether it's a request that left someone unplaced after a break"
    with scenarios {
  set_time_limit(5m)
  two_worlds.run(with_server, worlds => {
    tess = new_trainer("tess")
    [ann, bo, cy, _] = tess.new_circle(1, "ann bo cy di") else panic("there are four")
    bo.reply(ann.post("ran"))
    tess.set_active(bo, false)
    _ = worlds.secretly(
      owner: ann.api,
      outsiders: [bo.api, cy.api],
      () => ann.api.put("/me/apart/{bo.id}", ""),
    )
    tess.set_active(bo, true)
    tess.move([bo], none)
    name_and_unname([bo, cy], ann, "apart")
  })
}

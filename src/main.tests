// Tests of the whole server, which find each route by themselves.
import server/access_test { Customer }
import server/request_search
import server/scenarios { anonymous }
import server/two_worlds
import ./scenes { new_trainer, saying, with_server }

// A customer is a practice. It uses each route whose input can't be made up.
fn set_up_customer(name: Str) -> Customer {
  trainer = new_trainer(name)
  _ = trainer.api.put("/limits", `{"min":2,"max":4}`)
  [one, two, spare] = trainer.new_circle(1, "{name}1 {name}2 {name}3") else panic("there are three")
  late = trainer.new_client("{name}4")
  _ = trainer.new_client("{name}5").api
    .call("DELETE", "/me", "\{\"password\":\"{name}5 password\"}")
  slots = `[{"day":"mon","time":"morning"},{"day":"sat","time":"midday"}]`
  _ = one.api.put("/me/profile", "\{\"goals\":[\"sport\",\"strength\"],\"schedule\":{slots}}")
  one.befriend(two)
  one.avoid(late)
  two.reply(one.post("{name} went for a run"), "well done, {name}")
  _ = trainer.try_approving(trainer.ask_for_plan())
  _ = trainer.ask_for_plan()
  Customer {
    people: [trainer.api, one.api, two.api],
    refused: [
      (one.api, "/* except /me/* /people /posts/* /feed /logout /login /join /trainers /healthz"),
      (trainer.api, "/posts/*"),
    ],
    leavers: [(spare.api, trainer.api.new_request("DELETE", "/clients/{spare.id}", ""))],
  }
}

test "each route keeps practices apart" with scenarios {
  set_time_limit(5m)
  access_test.run(with_server, set_up_customer, [:shared_input("POST /join", "code")])
}

test "no sequence of requests breaks a rule" (seed: request_search.Seed) with scenarios {
  set_time_limit(5m)
  request_search.run(with_server, seed, set_up_customer)
}

test "nothing that a newcomer or the trainer is sent depends on what an earlier post said"
    with scenarios {
  set_time_limit(2m)
  two_worlds.run(with_server, worlds => {
    tess = new_trainer("tess")
    (ann, di) = (tess.new_circle(1, "ann bo cy")[0], tess.new_client("di"))
    _ = worlds.secretly_either(
      owner: ann.api,
      outsiders: [di.api, tess.api, anonymous()],
      () => ann.api.post("/posts", saying("my knee hurts")),
      () => ann.api.post("/posts", saying("my back aches")),
    )
    tess.move([di], 1)
  })
}

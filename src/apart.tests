// A request to be kept apart outlasts the account that it's about.
import json
import server/scenarios { anonymous, wait }
import ./scenes { kill_and_restart, listed, new_trainer, password_of, refusal, User, with_server }

// The names in a client's two lists, as in "bo / cy" if it's Cy's account that is gone.
fn requests_of(client: User) -> Text {
  me = client.api.get("/me")
  lists = ["apart", "apart_former"].map(list => {
    listed(me, list).words().list().sorted_by(name => name.lower_ascii()).join(" ")
  })

  lists.join(" / ").trim()
}

test "a request holds when the other person is deleted, and comes back" with scenarios {
  with_server(() => {
    tess = new_trainer("tess")
    (ann, bo, cy) = (tess.new_client("Ann"), tess.new_client("Bo"), tess.new_client("Cy"))
    ann.avoid(bo)
    if each(true, false) { tess.dismiss(bo) } else { bo.leave("Bo") }
    if each(true, false) { wait(1m) }

    new_bo = tess.new_client("BO")
    expect tess.try_approving(tess.ask_for_plan()).status() == 200
    expect tess.outline() == "/ Ann BO Cy"
    expect refusal(tess.try_moving([ann, new_bo, cy], 1)) == "409 kept_apart"
    expect requests_of(ann) == "BO /" and ann.api.get("/me").text_at("apart.0.id") == new_bo.id
  })
}

test "the asker and the trainer see a request about someone who is gone" with scenarios {
  with_server(() => {
    tess = new_trainer("tess")
    (ann, bo, cy) = (tess.new_client("Ann"), tess.new_client("Bo"), tess.new_client("Cy"))
    ann.avoid(bo)
    if each(true, false) { tess.dismiss(bo) } else { bo.leave("Bo") }

    kept = "[\{\"id\":\"{bo.id}\",\"name\":\"Bo\"}]"
    for _ in 0..2 {
      (me, all) = (ann.api.get("/me"), tess.api.get("/clients"))
      expect me.json_at("apart") == "[]" and me.json_at("apart_former") == kept
      expect all.json_at("clients.0.apart") == "[]"
        and all.json_at("clients.0.apart_former") == kept
      expect requests_of(cy) == "/"
      kill_and_restart()
    }
  })
}

test "only the asker withdraws it, and another trainer's Bo changes nothing" with scenarios {
  with_server(() => {
    (tess, tom) = (new_trainer("tess"), new_trainer("tom"))
    (ann, bo, cy) = (tess.new_client("Ann"), tess.new_client("Bo"), tess.new_client("Cy"))
    ann.avoid(bo)
    tess.dismiss(bo)
    namesake = tom.new_client("Bo")
    expect requests_of(ann) == "/ Bo"
    tom.dismiss(namesake)

    expect cy.api.delete("/me/apart/{bo.id}").status() == 404 and requests_of(ann) == "/ Bo"
    expect ann.api.delete("/me/apart/{bo.id}").status() == 204 and requests_of(ann) == "/"
    _ = tess.new_client("Bo")
    expect tess.try_approving(tess.ask_for_plan()).status() == 200
    expect tess.outline() == "Ann Bo Cy /"
  })
}

const names = ["ann", "bo", "cy"]

type Who = Int where 0 <= it < 3
type Return = not_yet | same_case | other_case

type Action =
  | avoid(Who, Who)
  | withdraw(Who, Who)
  | go(who: Who, is_dismissed: Bool, comes_back: Return)
  | come_back(Who)
  | rest  // until the deleted accounts' rows have been erased
  | crash

type Actions = List<Action> where it.size <= 10

// The model has no ids: a request is about a person, whichever account they have.
data Model { requests: Set<(Int, Int)> = Set(), logins: List<Text?> = ["ann", "bo", "cy"] }

fn Model.is_here(self, who: Int) -> Bool { @logins[who] is not none }

fn Model.requests_of(self, asker: Int) -> Text {
  others = [0, 1, 2].filter(other => @requests.has((asker, other)))
  here = others.filter(it => @is_here(it)).map(it => copy names[it])
  gone = others.filter(it => not @is_here(it)).map(it => copy names[it])
  "{here.join(" ")} / {gone.join(" ")}".trim()
}

fn expect_agreement(model: Model, trainer: User, users: [User]) {
  for who, user in users {
    if not model.is_here(who) {
      expect trainer.api.put("/clients/{user.id}/active", `{"active":true}`).status() == 404
      continue
    }

    for other in 0..who {
      if not model.is_here(other) { continue }
      is_seated = trainer.try_moving([user, users[other]], 1).status() == 200
      expect is_seated == not (model.requests.has((who, other)) or model.requests.has((other, who)))
      trainer.move([user, users[other]], none)
    }

    expect requests_of(user).lower_ascii() == model.requests_of(who)
  }
}

test "whoever comes and goes, a request stands until its asker withdraws it or leaves" (
  actions: Actions,
) with scenarios {
  set_time_limit(2m)
  with_server(() => {
    tess = new_trainer("tess")
    tess.set_limits(2, 3)
    var users = names.map(name => tess.new_client(name)), model = Model {}
    for action in [Action.avoid(0, 1), Action.avoid(2, 1)] + actions {
      match action {
        :avoid(who, other) => if who != other and model.is_here(who) {
          status = users[who].api.put("/me/apart/{users[other].id}", "").status()
          expect status == if model.is_here(other) { 204 } else { 404 }
          if status == 204 { model.requests.add((who, other)) }
        }
        :withdraw(who, other) => if who != other and model.is_here(who) {
          status = users[who].api.delete("/me/apart/{users[other].id}").status()
          had_asked = model.requests.has((who, other))
          expect status == if had_asked or model.is_here(other) { 204 } else { 404 }
          model.requests.swap_remove((who, other))
        }
        :go(who, is_dismissed, comes_back) => if model.logins[who].take() is some(login) {
          if is_dismissed { tess.dismiss(users[who]) } else { users[who].leave(login) }
          model.requests.retain(request => request.0 != who)
          if comes_back is not :not_yet {
            name = if comes_back is :same_case { copy names[who] } else { names[who].upper_ascii() }
            users[who] = tess.new_client(name)
            model.logins[who] = name
          }
        }
        :come_back(who) => if not model.is_here(who) {
          users[who] = tess.new_client(names[who])
          model.logins[who] = names[who]
        }
        :rest => wait(1m)
        :crash => kill_and_restart()
      }

      expect_agreement(model, tess, users)
    }
  })
}

// Logging in has rules of its own, which are neither `unicode.name_key`'s nor `fold_simple`'s.
test "someone is recognized under just the names that would have logged them in" with scenarios {
  (was, now) = each(
    ("Zoë", "ZOË"),
    ("Zoë", "Zoe\u{308}"),
    ("Zoë", "Zoe"),
    ("Νίκος", "ΝΊΚΟΣ"),
    ("Groß", "Gross"),
    ("İpek", "ipek"),
    ("Roſe", "Rose"),
    ("Bo", "Bob"),
  )

  with_server(() => {
    tess = new_trainer("tess")
    (ann, other) = (tess.new_client("ann"), tess.new_client(was))
    login = json.object().put("name", now).put("password", password_of(was)).finish()
    is_same = anonymous().post("/login", login).status() == 200
    ann.avoid(other)
    tess.dismiss(other)
    _ = tess.new_client(now)
    expect requests_of(ann) == if is_same { "{now} /" } else { "/ {was}" }
  })
}

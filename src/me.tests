import tasks
import server/scenarios
import ./scenes { kill_and_restart, listed, new_trainer, refusal, User, with_server }

test "a client sees their own circle and profile" with scenarios {
  with_server(() => {
    tess = new_trainer("tess")
    ann = tess.new_circle(4, "ann bo cy")[0]
    di = tess.new_client("di")
    profile = `{"goals":["strength"],"schedule":[{"day":"mon","time":"morning"}]}`
    expect ann.api.put("/me/profile", profile).status() == 200
    expect ann.api.put("/me/profile", `{"goals":["fame"]}`).status() == 400

    me = ann.api.get("/me")
    expect me.json_at("profile") == profile and me.text_at("trainer") == "tess"
    expect me.int_at("circle.number") == 4 and listed(me, "circle.members") == "ann bo cy"
    expect di.api.get("/me").text_at("status") == "unplaced"
    expect listed(di.api.get("/people"), "people") == "ann bo cy"
    expect refusal(tess.api.get("/me")) == "403 not_client"
  })
}

test "a client names other clients of their trainer, who aren't told" with scenarios {
  with_server(() => {
    list = each("friends", "apart")
    tess = new_trainer("tess")
    (ann, bo) = (tess.new_client("ann"), tess.new_client("bo"))
    stranger = new_trainer("tom").new_client("sam")
    expect ann.api.put("/me/{list}/{ann.id}", "").status() == 400
    expect ann.api.put("/me/{list}/{stranger.id}", "").status() == 404

    before = bo.api.get("/me").body
    expect ann.api.put("/me/{list}/{bo.id}", "").status() == 204
    expect bo.api.get("/me").body == before
    expect bo.api.delete("/me/{list}/{ann.id}").status() == 204
    expect listed(ann.api.get("/me"), list) == "bo"
    expect ann.api.delete("/me/{list}/{bo.id}").status() == 204
    expect listed(ann.api.get("/me"), list) == ""
  })
}

test "a client can name fifty people in each list" with scenarios {
  with_server(() => {
    tess = new_trainer("tess")
    ann = tess.new_client("ann")
    for i in 1..=51 {
      other = tess.new_client("client{i}")
      for list in ["friends", "apart"] {
        expect ann.api.put("/me/{list}/{other.id}", "").status() == if i <= 50 { 204 } else { 409 }
      }
    }
  })
}

test "a request about a deleted account counts toward the fifty" with scenarios {
  with_server(() => {
    tess = new_trainer("tess")
    (ann, bo) = (tess.new_client("ann"), tess.new_client("bo"))
    others = List.filled_by(50, i => tess.new_client("client{i}"))
    for other in others { ann.avoid(other) }
    tess.dismiss(others[0])
    expect refusal(ann.api.put("/me/apart/{bo.id}", "")) == "409 too_many_apart"
    expect ann.api.delete("/me/apart/{others[0].id}").status() == 204
    ann.avoid(bo)
  })
}

test "asking to be kept apart takes effect at once, and binds the trainer" with scenarios {
  with_server(() => {
    tess = new_trainer("tess")
    [ann, bo, ..] = tess.new_circle(1, "ann bo cy di") else panic("there are four")
    ann.avoid(bo)
    expect tess.outline() == "bo cy di / ann"
    expect refusal(tess.try_moving([ann], 1)) == "409 kept_apart"
  })
}

test "a request made by or about an inactive client holds when they come back" with scenarios {
  with_server(() => {
    tess = new_trainer("tess")
    [ann, bo, ..] = tess.new_circle(1, "ann bo cy di") else panic("there are four")
    tess.set_active(ann, false)
    if each(true, false) { ann.avoid(bo) } else { bo.avoid(ann) }
    tess.set_active(ann, true)
    expect refusal(tess.try_moving([ann], 1)) == "409 kept_apart"
  })
}

test "a request to be kept apart wins a race with the trainer's move" with scenarios {
  with_server(() => {
    tess = new_trainer("tess")
    bo = tess.new_circle(1, "bo cy di")[0]
    ann = tess.new_client("ann")
    _ = simulate(only: [], () => tasks.all(() => ann.avoid(bo), () => tess.try_moving([ann], 1)))
    expect tess.outline() == "bo cy di / ann"
  })
}

// `GET /people` is where a client finds the id of someone to be kept apart from.
fn User.sees(self) -> Text { listed(@api.get("/people"), "people") }

test "a newcomer can ask to be kept apart from someone who is on a break" with scenarios {
  with_server(() => {
    tess = new_trainer("tess")
    [.., ed] = tess.new_circle(1, "a b c ed") else panic("there are four")
    nan = tess.new_client("nan")
    before = nan.api.get("/people").body
    tess.set_active(ed, false)
    tess.move([nan], 1)

    list = nan.api.get("/people")
    expect listed(list, "people") == "a b c ed" and list.body == before
    expect list.json_at("people.3") == "\{\"id\":\"{ed.id}\",\"name\":\"ed\"}"
    nan.avoid(ed)
    tess.set_active(ed, true)
    expect tess.outline() == "a b c nan / ed"
  })
}

test "someone who is on a break can ask to be kept apart from a newcomer" with scenarios {
  with_server(() => {
    tess = new_trainer("tess")
    _ = new_trainer("tom").new_client("sam")
    [.., di] = tess.new_circle(1, "a b c di") else panic("there are four")
    tess.set_active(di, false)
    ed = tess.new_client("ed")
    tess.move([ed], 1)

    expect di.sees() == "a b c ed"
    expect ["/feed", "/posts"].all(path => refusal(di.api.get(path)) == "403 inactive")
    di.avoid(ed)
    tess.set_active(di, true)
    expect tess.outline() == "a b c ed / di"
    tess.dismiss(ed)
    expect di.sees() == "a b c"
  })
}

type Who = Int where 0 <= it < 4
type Event = pauses(Who) | resumes(Who) | is_unplaced(Who) | is_replaced(Who) | crash
type Events = List<Event> where it.size <= 8

// The clients use only the ids that they're shown, as real ones have to.
test "whatever has happened, each client finds every other, and nobody else, and can ask about them" (
  events: Events,
) with scenarios {
  set_time_limit(2m)
  with_server(() => {
    tess = new_trainer("tess")
    _ = new_trainer("tom").new_client("sam")
    var names: List<Text> = ["a", "b", "c", "d"], clients = tess.new_circle(1, "a b c d")
    for step, event in events {
      match event {
        :pauses(who) => tess.set_active(clients[who], false)
        :resumes(who) => tess.set_active(clients[who], true)
        :is_unplaced(who) => _ = tess.try_moving([clients[who]], none)
        :is_replaced(who) => {
          names[who] = "new{step}"
          leaver = replace(edit clients[who], tess.new_client(names[who]))
          tess.dismiss(leaver)
        }
        :crash => kill_and_restart()
      }

      for who, client in clients {
        expect client.sees() == names.filter(it => it != names[who]).sorted().join(" ")
      }
    }

    for client in clients {
      for id in listed(client.api.get("/people"), "people", "id").words() {
        expect client.api.put("/me/apart/{id}", "").status() == 204
      }
    }
  })
}

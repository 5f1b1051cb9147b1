// `GET /people` is where a client finds the id of someone to be kept apart from.
import server/scenarios
import ./scenes { kill_and_restart, listed, new_trainer, refusal, User, with_server }

fn User.sees(self) -> Text { listed(@api.get("/people"), "people") }

test "a newcomer can ask to be kept apart from someone who is on a break" with scenarios {
  with_server(() => {
    tess = new_trainer("tess")
    [.., ed] = tess.new_circle(1, "a b c ed") else panic("there are four")
    nan = tess.new_client("nan")
    before = nan.api.get("/people").body
    tess.set_active(ed, false)
    tess.move([nan], 1)

    list = nan.api.get("/people")
    expect listed(list, "people") == "a b c ed" and list.body == before
    expect list.json_at("people.3") == "\{\"id\":\"{ed.id}\",\"name\":\"ed\"}"
    nan.avoid(ed)
    tess.set_active(ed, true)
    expect tess.outline() == "a b c nan / ed"
  })
}

test "someone who is on a break can ask to be kept apart from a newcomer" with scenarios {
  with_server(() => {
    tess = new_trainer("tess")
    _ = new_trainer("tom").new_client("sam")
    [.., di] = tess.new_circle(1, "a b c di") else panic("there are four")
    tess.set_active(di, false)
    ed = tess.new_client("ed")
    tess.move([ed], 1)

    expect di.sees() == "a b c ed"
    expect ["/feed", "/posts"].all(path => refusal(di.api.get(path)) == "403 inactive")
    di.avoid(ed)
    tess.set_active(di, true)
    expect tess.outline() == "a b c ed / di"
    tess.dismiss(ed)
    expect di.sees() == "a b c"
  })
}

type Who = Int where 0 <= it < 4
type Event = pauses(Who) | resumes(Who) | is_unplaced(Who) | is_replaced(Who) | crash
type Events = List<Event> where it.size <= 8

// The clients use only the ids that they're shown, as real ones have to.
test "whatever has happened, each client finds every other, and nobody else, and can ask about them" (
  events: Events,
) with scenarios {
  set_time_limit(2m)
  with_server(() => {
    tess = new_trainer("tess")
    _ = new_trainer("tom").new_client("sam")
    var names: List<Text> = ["a", "b", "c", "d"], clients = tess.new_circle(1, "a b c d")
    for step, event in events {
      match event {
        :pauses(who) => tess.set_active(clients[who], false)
        :resumes(who) => tess.set_active(clients[who], true)
        :is_unplaced(who) => _ = tess.try_moving([clients[who]], none)
        :is_replaced(who) => {
          names[who] = "new{step}"
          leaver = replace(edit clients[who], tess.new_client(names[who]))
          tess.dismiss(leaver)
        }
        :crash => kill_and_restart()
      }

      for who, client in clients {
        expect client.sees() == names.filter(it => it != names[who]).sorted().join(" ")
      }
    }

    for client in clients {
      for id in listed(client.api.get("/people"), "people", "id").words() {
        expect client.api.put("/me/apart/{id}", "").status() == 204
      }
    }
  })
}

// `GET /people` is where a client finds the id of someone to be kept apart from.
import server/scenarios
import ./scenes { listed, new_trainer, refusal, User, with_server }

fn User.sees(self) -> Text { listed(@api.get("/people"), "people") }

test "a newcomer can ask to be kept apart from someone who is on a break" with scenarios {
  with_server(() => {
    tess = new_trainer("tess")
    [.., ed] = tess.new_circle(1, "a b c ed") else panic("there are four")
    nan = tess.new_client("nan")
    before = nan.api.get("/people").body
    tess.set_active(ed, false)
    tess.move([nan], 1)

    list = nan.api.get("/people")
    expect listed(list, "people") == "a b c ed" and list.body == before
    expect list.json_at("people.3") == "\{\"id\":\"{ed.id}\",\"name\":\"ed\"}"
    nan.avoid(ed)
    tess.set_active(ed, true)
    expect tess.outline() == "a b c nan / ed"
  })
}

test "someone who is on a break can ask to be kept apart from a newcomer" with scenarios {
  with_server(() => {
    tess = new_trainer("tess")
    _ = new_trainer("tom").new_client("sam")
    [.., di] = tess.new_circle(1, "a b c di") else panic("there are four")
    tess.set_active(di, false)
    ed = tess.new_client("ed")
    tess.move([ed], 1)

    expect di.sees() == "a b c ed"
    expect ["/feed", "/posts"].all(path => refusal(di.api.get(path)) == "403 inactive")
    di.avoid(ed)
    tess.set_active(di, true)
    expect tess.outline() == "a b c ed / di"
    tess.dismiss(ed)
    expect di.sees() == "a b c"
  })
}

// A request to be kept apart outlasts the account that it's about.
import server/scenarios { kill, start, wait }
import ./scenes { listed, new_trainer, refusal, User, with_server }

// The names in a client's two lists, as in "bo / cy" if it's Cy's account that is gone.
fn requests_of(client: User) -> Text {
  me = client.api.get("/me")
  "{listed(me, "apart")} / {listed(me, "apart_former")}".trim()
}

test "a request holds when the other person is deleted, and comes back" with scenarios {
  with_server(() => {
    tess = new_trainer("tess")
    (ann, bo, cy) = (tess.new_client("Ann"), tess.new_client("Bo"), tess.new_client("Cy"))
    ann.avoid(bo)
    if each(true, false) { tess.dismiss(bo) } else { bo.leave("Bo") }
    if each(true, false) { wait(1m) }

    new_bo = tess.new_client("BO")
    expect tess.try_approving(tess.ask_for_plan()).status() == 200
    expect tess.outline() == "/ Ann BO Cy"
    expect refusal(tess.try_moving([ann, new_bo, cy], 1)) == "409 kept_apart"
    expect requests_of(ann) == "BO /" and ann.api.get("/me").text_at("apart.0.id") == new_bo.id
  })
}

test "the asker and the trainer see a request about someone who is gone" with scenarios {
  with_server(() => {
    tess = new_trainer("tess")
    (ann, bo, cy) = (tess.new_client("Ann"), tess.new_client("Bo"), tess.new_client("Cy"))
    ann.avoid(bo)
    if each(true, false) { tess.dismiss(bo) } else { bo.leave("Bo") }

    kept = "[\{\"id\":\"{bo.id}\",\"name\":\"Bo\"}]"
    for _ in 0..2 {
      (me, all) = (ann.api.get("/me"), tess.api.get("/clients"))
      expect me.json_at("apart") == "[]" and me.json_at("apart_former") == kept
      expect all.json_at("clients.0.apart") == "[]"
        and all.json_at("clients.0.apart_former") == kept
      expect requests_of(cy) == "/"
      kill()
      start([])
    }
  })
}

test "only the asker withdraws it, and another trainer's Bo changes nothing" with scenarios {
  with_server(() => {
    (tess, tom) = (new_trainer("tess"), new_trainer("tom"))
    (ann, bo, cy) = (tess.new_client("Ann"), tess.new_client("Bo"), tess.new_client("Cy"))
    ann.avoid(bo)
    tess.dismiss(bo)
    namesake = tom.new_client("Bo")
    expect requests_of(ann) == "/ Bo"
    tom.dismiss(namesake)

    expect cy.api.delete("/me/apart/{bo.id}").status() == 404 and requests_of(ann) == "/ Bo"
    expect ann.api.delete("/me/apart/{bo.id}").status() == 204 and requests_of(ann) == "/"
    _ = tess.new_client("Bo")
    expect tess.try_approving(tess.ask_for_plan()).status() == 200
    expect tess.outline() == "Ann Bo Cy /"
  })
}

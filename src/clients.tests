import server/scenarios
import ./scenes { listed, new_trainer, refusal, with_server }

test "the trainer sees mutual friendships and requests to be kept apart" with scenarios {
  with_server(() => {
    tess = new_trainer("tess")
    (ann, bo, cy) = (tess.new_client("ann"), tess.new_client("bo"), tess.new_client("cy"))
    ann.befriend(bo)
    ann.befriend(cy)
    bo.befriend(ann)
    cy.avoid(bo)
    all = tess.api.get("/clients")
    expect listed(all, "clients") == "ann bo cy"
    expect all.json_at("clients.0.mutual_friends") == "[\"{bo.id}\"]"
    expect all.json_at("clients.2.apart") == "[\"{bo.id}\"]"
  })
}

test "an inactive client has no circle, no list of posts and no feed, until they're back"
    with scenarios {
  with_server(() => {
    tess = new_trainer("tess")
    [ann, bo, ..] = tess.new_circle(1, "ann bo cy di") else panic("there are four")
    tess.set_active(ann, true)
    expect tess.outline() == "ann bo cy di /"

    tess.set_active(ann, false)
    expect tess.outline() == "bo cy di /" and listed(bo.api.get("/people"), "people") == "ann cy di"
    expect ann.api.get("/me").text_at("status") == "inactive"
    expect ["/posts", "/feed"].all(path => refusal(ann.api.get(path)) == "403 inactive")
    expect refusal(tess.try_moving([ann], 1)) == "409 not_active"

    tess.set_active(ann, true)
    expect tess.outline() == "ann bo cy di /"
    expect new_trainer("tom").api.put("/clients/{ann.id}/active", `{"active":false}`).status()
      == 404
  })
}

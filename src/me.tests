import tasks
import server/scenarios
import ./scenes { listed, new_trainer, refusal, with_server }

test "a client sees their own circle and profile" with scenarios {
  with_server(() => {
    tess = new_trainer("tess")
    ann = tess.new_circle(4, "ann bo cy")[0]
    di = tess.new_client("di")
    profile = `{"goals":["strength"],"schedule":[{"day":"mon","time":"morning"}]}`
    expect ann.api.put("/me/profile", profile).status() == 200
    expect ann.api.put("/me/profile", `{"goals":["fame"]}`).status() == 400

    me = ann.api.get("/me")
    expect me.json_at("profile") == profile and me.text_at("trainer") == "tess"
    expect me.int_at("circle.number") == 4 and listed(me, "circle.members") == "ann bo cy"
    expect di.api.get("/me").text_at("status") == "unplaced"
    expect listed(di.api.get("/people"), "people") == "ann bo cy"
    expect refusal(tess.api.get("/me")) == "403 not_client"
  })
}

test "a client names other clients of their trainer, who aren't told" with scenarios {
  with_server(() => {
    list = each("friends", "apart")
    tess = new_trainer("tess")
    (ann, bo) = (tess.new_client("ann"), tess.new_client("bo"))
    stranger = new_trainer("tom").new_client("sam")
    expect ann.api.put("/me/{list}/{ann.id}", "").status() == 400
    expect ann.api.put("/me/{list}/{stranger.id}", "").status() == 404

    before = bo.api.get("/me").body
    expect ann.api.put("/me/{list}/{bo.id}", "").status() == 204
    expect bo.api.get("/me").body == before
    expect bo.api.delete("/me/{list}/{ann.id}").status() == 204
    expect listed(ann.api.get("/me"), list) == "bo"
    expect ann.api.delete("/me/{list}/{bo.id}").status() == 204
    expect listed(ann.api.get("/me"), list) == ""
  })
}

test "a client can name fifty people in each list" with scenarios {
  with_server(() => {
    tess = new_trainer("tess")
    ann = tess.new_client("ann")
    for i in 1..=51 {
      other = tess.new_client("client{i}")
      for list in ["friends", "apart"] {
        expect ann.api.put("/me/{list}/{other.id}", "").status() == if i <= 50 { 204 } else { 409 }
      }
    }
  })
}

test "a request about a deleted account counts toward the fifty" with scenarios {
  with_server(() => {
    tess = new_trainer("tess")
    (ann, bo) = (tess.new_client("ann"), tess.new_client("bo"))
    others = List.filled_by(50, i => tess.new_client("client{i}"))
    for other in others { ann.avoid(other) }
    tess.dismiss(others[0])
    expect refusal(ann.api.put("/me/apart/{bo.id}", "")) == "409 too_many_apart"
    expect ann.api.delete("/me/apart/{others[0].id}").status() == 204
    ann.avoid(bo)
  })
}

test "asking to be kept apart takes effect at once, and binds the trainer" with scenarios {
  with_server(() => {
    tess = new_trainer("tess")
    [ann, bo, ..] = tess.new_circle(1, "ann bo cy di") else panic("there are four")
    ann.avoid(bo)
    expect tess.outline() == "bo cy di / ann"
    expect refusal(tess.try_moving([ann], 1)) == "409 kept_apart"
  })
}

test "a request made by or about an inactive client holds when they come back" with scenarios {
  with_server(() => {
    tess = new_trainer("tess")
    [ann, bo, ..] = tess.new_circle(1, "ann bo cy di") else panic("there are four")
    tess.set_active(ann, false)
    if each(true, false) { ann.avoid(bo) } else { bo.avoid(ann) }
    tess.set_active(ann, true)
    expect refusal(tess.try_moving([ann], 1)) == "409 kept_apart"
  })
}

test "a request to be kept apart wins a race with the trainer's move" with scenarios {
  with_server(() => {
    tess = new_trainer("tess")
    bo = tess.new_circle(1, "bo cy di")[0]
    ann = tess.new_client("ann")
    _ = simulate(only: [], () => tasks.all(() => ann.avoid(bo), () => tess.try_moving([ann], 1)))
    expect tess.outline() == "bo cy di / ann"
  })
}

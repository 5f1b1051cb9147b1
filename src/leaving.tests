import server/scenarios { anonymous, becomes_true, stored_rows }
import ./scenes { credentials, listed, new_trainer, password_of, refusal, try_joining, with_server }

test "a client who leaves or is dismissed takes all of their rows along" with scenarios {
  with_server(() => {
    tess = new_trainer("tess")
    [ann, bo, ..] = tess.new_circle(1, "ann bo cy di") else panic("there are four")
    ed = tess.new_client("ed")
    (by_ann, by_bo) = (ann.post("mine"), bo.post("kept"))
    for client in [ann, bo] {
      for post in [by_ann, by_bo] { client.reply(post) }
    }

    ann.befriend(bo)
    bo.befriend(ann)
    ed.avoid(ann)
    ed.avoid(bo)
    ann.avoid(ed)

    expect ann.try_leaving("wrong password").status() == 403
    if each(true, false) { ann.leave("ann") } else { tess.dismiss(ann) }
    expect tess.outline() == "bo cy di / ed"
    expect ann.api.get("/me").status() == 401

    expect becomes_true(1m, () => listed(tess.api.get("/clients"), "clients") == "bo cy di ed")
    expect bo.reads() == "kept" and listed(ed.api.get("/me"), "apart") == "bo"
    expect stored_rows("replies").size == 1 and stored_rows("friends").is_empty()
    expect stored_rows("past_seats").is_empty()

    // All that's kept of her is Ed's request and her name, and both go when he withdraws or leaves.
    expect stored_rows("rosters").sum(row => row.value.count(ann.id)) == 1
    expect stored_rows("former_clients").size == 1
    if each(true, false) {
      expect ed.api.delete("/me/apart/{ann.id}").status() == 204
    } else {
      ed.leave("ed")
    }

    expect becomes_true(1m, () => stored_rows("former_clients").is_empty())
    expect stored_rows("rosters").all(row => not row.value.contains(ann.id))
  })
}

test "a trainer can leave once they have no clients, and their codes stop working" with scenarios {
  with_server(() => {
    tess = new_trainer("tess")
    (ann, code) = (tess.new_client("ann"), tess.invite())
    expect new_trainer("tom").api.delete("/clients/{ann.id}").status() == 404
    expect refusal(tess.try_leaving(password_of("tess"))) == "409 has_clients"
    tess.dismiss(ann)
    expect becomes_true(1m, () => tess.api.get("/clients").int_at("clients.size") == 0)
    expect stored_rows("former_clients").is_empty()
    tess.leave("tess")
    expect try_joining(code, "bo").status() == 403
    expect anonymous().post("/login", credentials("tess")).status() == 401
  })
}

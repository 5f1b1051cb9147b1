// A simulated shortage is past the reserve, as a full memory is while the store rewrites its log.
import server/scenarios
import ./scenes { listed, new_trainer, refusal, saying, with_server }

fn be_short_for(span: Duration) {
  runtime.simulate_memory_shortage(true)
  _ = tasks.sleep(span)
  runtime.simulate_memory_shortage(false)
}

test "requests and a deletion that come together wait out a passing shortage" with scenarios {
  with_server(() => {
    tess = new_trainer("tess")
    [ann, bo, cy, di] = tess.new_circle(1, "ann bo cy di") else panic("there are four")
    ed = tess.new_client("ed")
    _ = tasks.all(
      () => be_short_for(5s),
      () => ann.avoid(ed),
      () => bo.avoid(ed),
      () => tess.dismiss(di),
    )
    expect [ann, bo].all(client => listed(client.api.get("/me"), "apart") == "ed")
    expect cy.api.get("/me").int_at("circle.members.size") == 3
  })
}

test "a request is refused, and not saved, once the reserve is really gone" with scenarios {
  with_server(() => {
    tess = new_trainer("tess")
    (ann, ed) = (tess.new_client("ann"), tess.new_client("ed"))
    runtime.simulate_memory_shortage(true)
    expect ann.api.put("/me/apart/{ed.id}", "").status() == 507
    expect listed(ann.api.get("/me"), "apart") == ""
  })
}

test "a full memory refuses a new post, but not before a repeat or a wrong one has its answer"
    with scenarios {
  with_server(() => {
    tess = new_trainer("tess")
    (ann, unplaced) = (tess.new_circle(1, "ann bo cy")[0], tess.new_client("di"))
    keyed = ann.api.with_header("idempotency-key", "first")
    id = keyed.post("/posts", saying("ran")).text_at("id")
    runtime.simulate_memory_shortage(true)
    expect ann.api.post("/posts", saying("swam")).status() == 507 and ann.reads() == "ran"
    expect keyed.post("/posts", saying("ran")).text_at("id") == id
    expect refusal(unplaced.api.post("/posts", saying("hello"))) == "409 unplaced"
  })
}

import runtime
import server/scenarios { becomes_true, consistently, day, kill, move_clock, start, wait }
import ./scenes { new_session, new_trainer, User, with_server }

fn next_after(now: Str) -> Text {
  "{start_of_next_month(time.parse(now) else panic("it's a time"))}"
}

expect next_after("2027-01-31T23:59:59Z") == "2027-02-01T00:00:00.000Z"
expect next_after("2027-12-01T00:00:00Z") == "2028-01-01T00:00:00.000Z"

// The day of the trainer's latest plan.
fn planned_on(trainer: User) -> Text? {
  reply = trainer.api.get("/plans/latest")
  if reply.status() == 404 { none } else { reply.text_at("made_at").first_bytes(10) }
}

// A scene starts on 1 March 2027, just after 09:00.
test "a plan is proposed once a month, and waits for the trainer" with scenarios {
  with_server(() => {
    first = new_trainer("tess")
    for name in ["ann", "bo", "cy"] { _ = first.new_client(name) }
    move_clock(day * 30 + 14h)
    tess = new_session("tess")
    expect consistently(10s, () => planned_on(tess) is none)

    move_clock(1h)
    expect becomes_true(10s, () => planned_on(tess) == "2027-04-01")
    expect tess.outline() == "/ ann bo cy"
    expect tess.try_approving(tess.api.get("/plans/latest").text_at("id")).status() == 200
    expect tess.outline() == "ann bo cy /"

    move_clock(day * 29)
    expect consistently(10s, () => tess.plan_status() == "approved")
    move_clock(day)
    again = new_session("tess")
    expect becomes_true(10s, () => planned_on(again) == "2027-05-01")
  })
}

test "the month's plan replaces one that was never decided" with scenarios {
  with_server(() => {
    ignored = new_trainer("tess").ask_for_plan()
    move_clock(day * 31)
    tess = new_session("tess")
    expect becomes_true(10s, () => planned_on(tess) == "2027-04-01")
    expect tess.try_approving(ignored).status() == 404
  })
}

test "a server that was down for months makes one plan when it's back" with scenarios {
  with_server(() => {
    _ = new_trainer("tess")
    kill()
    move_clock(day * 100)
    start([])
    tess = new_session("tess")
    expect becomes_true(10s, () => planned_on(tess) == "2027-06-09")
    plan = tess.api.get("/plans/latest").body
    expect consistently(10s, () => tess.api.get("/plans/latest").body == plan)
  })
}

test "whatever fails at the turn of the month, the plan is still made" with scenarios {
  with_server(() => {
    _ = new_trainer("tess")
    move_clock(day * 30)
    tess = new_session("tess")
    simulate(() => {
      move_clock(day)
      wait(5s)
    })

    expect becomes_true(15m, () => planned_on(tess) is not none)
  })
}

test "while memory is full the last plan stands, and the month's comes once there's room"
    with scenarios {
  with_server(() => {
    first = new_trainer("tess")
    _ = first.ask_for_plan()
    for name in ["ann", "bo", "cy"] { _ = first.new_client(name) }
    move_clock(day * 30)
    tess = new_session("tess")
    runtime.simulate_memory_shortage(true)
    wait(day * 6)
    expect planned_on(tess) == "2027-03-01"

    runtime.simulate_memory_shortage(false)
    expect becomes_true(15m, () => planned_on(tess) == "2027-04-06")
  })
}

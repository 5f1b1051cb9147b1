import tasks
import server/scenarios { count_writes_containing, day, move_clock }
import ./scenes { new_trainer, try_joining, with_server }

test "a new client is listed as unplaced, by their own trainer alone" with scenarios {
  with_server(() => {
    (tess, tom) = (new_trainer("tess"), new_trainer("tom"))
    ann = tess.new_client("ann")
    expect tess.outline() == "/ ann" and tom.outline() == "/"
    expect ann.api.post("/invitations", "").status() == 403
    expect ann.api.get("/circles").status() == 403
  })
}

test "of two who use one code at the same time, only one gets in" with scenarios {
  with_server(() => {
    code = new_trainer("tess").invite()
    statuses = simulate(only: [], () => tasks.map_index(2, i => try_joining(code, "c{i}").status()))
    expect statuses.sorted() == [201, 403]
  })
}

test "a code lasts a week, outlives a failed sign-up and is never saved" with scenarios {
  with_server(() => {
    tess = new_trainer("tess")
    (first, second) = (tess.invite(), tess.invite())
    move_clock(day * 7 - 1m)
    expect try_joining(first, "tess").status() == 409
    expect try_joining(first, "ann").status() == 201
    move_clock(1m)
    expect try_joining(second, "bo").status() == 403
    expect count_writes_containing(first) == 0
  })
}

test "expired invitations don't count toward the quota" with scenarios {
  with_server(() => {
    tess = new_trainer("tess")
    for _ in 0..500 { _ = tess.invite() }
    expect tess.api.post("/invitations", "").status() == 409
    move_clock(day * 7)
    expect tess.api.post("/invitations", "").status() == 201
  })
}

import tasks
import server/scenarios
import ./scenes { new_trainer, refusal, with_server }

test "the trainer forms circles and moves clients, within the limits" with scenarios {
  with_server(() => {
    tess = new_trainer("tess")
    first = tess.new_circle(1, "ann bo cy di")
    second = tess.new_circle(2, "ed flo gus")
    tess.move(first[..1], 2)
    expect tess.outline() == "bo cy di, ann ed flo gus /"
    expect refusal(tess.try_moving(first[1..2], 2)) == "409 circle_size"
    tess.move(second[..1], none)
    expect tess.outline() == "bo cy di, ann flo gus / ed"
  })
}

test "a move names one of the trainer's own clients, once, and says where to" with scenarios {
  with_server(() => {
    (tess, tom) = (new_trainer("tess"), new_trainer("tom"))
    clients = tess.new_circle(1, "ann bo cy di")
    ann = clients[0]
    expect refusal(tom.try_moving(clients, 1)) == "409 not_active"
    expect refusal(ann.try_moving(clients, 2)) == "403 not_trainer"
    expect tess.try_moving([ann, ann], 1).status() == 400
    expect tess.try_moving(clients, 0).status() == 400
    expect tess.api.post("/moves", "\{\"moves\":[\{\"client\":\"{ann.id}\"}]}").status() == 400
    expect tess.outline() == "ann bo cy di /"
  })
}

test "the limits can change, as long as the circles fit them" with scenarios {
  with_server(() => {
    tess = new_trainer("tess")
    _ = tess.new_circle(1, "ann bo cy")
    expect refusal(tess.try_setting_limits(4, 6)) == "409 circle_size"
    for (min, max) in [(3, 2), (1, 6), (3, 13)] {
      expect tess.try_setting_limits(min, max).status() == 400
    }

    expect tess.try_setting_limits(2, 3).int_at("limits.max") == 3
    _ = tess.new_circle(2, "di ed")
  })
}

test "of two moves that race for the last seat, only one gets it" with scenarios {
  with_server(() => {
    tess = new_trainer("tess")
    tess.set_limits(2, 3)
    _ = tess.new_circle(1, "ann bo")
    late = [tess.new_client("flo"), tess.new_client("gus")]
    statuses = simulate(only: [], () => {
      tasks.map_index(2, i => tess.try_moving([late[i]], 1).status())
    })

    expect statuses.sorted() == [200, 409]
  })
}

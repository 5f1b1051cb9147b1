import server/scenarios { day, move_clock }
import ./scenes { listed, new_session, new_trainer, User, with_server }

// Each client's posts, answered posts and unanswered posts, as in "2/1/0 0/0/0".
fn tallies(trainer: User) -> Text {
  report = trainer.api.get("/activity")
  List
    .filled_by(report.int_at("clients.size"), i => {
      ["posts", "answered", "unanswered"].map(it => report.json_at("clients.{i}.{it}")).join("/")
    })
    .join(" ")
}

fn moods(trainer: User) -> Text { listed(trainer.api.get("/activity"), "circles", "mood") }

fn answerers(trainer: User) -> Text { listed(trainer.api.get("/activity"), "answers", "from") }

test "a post is unanswered after two days, and counts for thirty" with scenarios {
  with_server(() => {
    tess = new_trainer("tess")
    [ann, bo, _] = tess.new_circle(1, "ann bo cy") else panic("there are three")
    bo.reply(ann.post("ran"))
    ann.reply(ann.post("swam"), "anyone?")
    _ = (bo.post("rowed"), bo.post("rowed again"))
    move_clock(47h)
    expect tallies(tess) == "2/1/0 2/0/0 0/0/0"
    move_clock(1h)
    expect tallies(tess) == "2/1/1 2/0/2 0/0/0"

    report = tess.api.get("/activity")
    expect report.json_at("clients.0.is_overlooked") == "false"
    expect report.json_at("clients.1.is_overlooked") == "true"
    expect not report.contains("rowed")

    move_clock(day * 28 - 1m)
    expect tallies(new_session("tess")) == "2/1/1 2/0/2 0/0/0"
    move_clock(1m)
    expect tallies(new_session("tess")) == "0/0/0 0/0/0 0/0/0"
  })
}

test "a bond takes two answered posts each way, and outlasts a move" with scenarios {
  with_server(() => {
    tess = new_trainer("tess")
    circle = tess.new_circle(1, "ann bo cy")
    [ann, bo, _] = circle else panic("there are three")
    for _ in 0..2 { bo.reply(ann.post("ran")) }
    thread = bo.post("rowed")
    for _ in 0..3 { ann.reply(thread) }
    expect tess.api.get("/activity").json_at("answers.0")
      == json.encode(AnswerRow { from: bo.id, to: ann.id, posts_answered: 2, is_bonded: false })

    ann.reply(bo.post("rowed again"))
    tess.move(circle, 2)
    expect tess.api.get("/activity").json_at("answers.0.is_bonded") == "true"
    expect tallies(tess) == "0/0/0 0/0/0 0/0/0"
  })
}

test "a circle is judged once it has had two weeks" with scenarios {
  with_server(() => {
    tess = new_trainer("tess")

    // How many posts are answered, and how many aren't.
    for i, (answered, ignored) in [(3, 3), (2, 0), (3, 4)] {
      circle = tess.new_circle(i + 1, "a{i} b{i} c{i}")
      for _ in 0..answered { circle[1].reply(circle[0].post("ran")) }
      for _ in 0..ignored { _ = circle[2].post("swam") }
    }

    move_clock(day * 13)
    expect moods(tess) == "new new new"
    move_clock(day)
    expect moods(tess) == "lively quiet quiet"
  })
}

test "the two weeks start again for those who are moved" with scenarios {
  with_server(() => {
    tess = new_trainer("tess")
    (first, second) = (tess.new_circle(1, "ann bo cy"), tess.new_circle(2, "di ed flo"))
    move_clock(day * 14)
    tess.move(first, 1)
    tess.move(second, 3)
    expect moods(tess) == "quiet new"
  })
}

test "answers count among active clients, placed or not, but a post stays answered" with scenarios {
  with_server(() => {
    tess = new_trainer("tess")
    [ann, bo, ..] = tess.new_circle(1, "ann bo cy di") else panic("there are four")
    bo.reply(ann.post("ran"))
    ann.reply(bo.post("rowed"))

    tess.set_active(bo, false)
    expect answerers(tess) == "" and tallies(tess) == "1/1/0 0/0/0 0/0/0"
    tess.set_active(bo, true)
    expect answerers(tess) == "{bo.id} {ann.id}"
    tess.move([bo], none)
    expect answerers(tess) == "{bo.id} {ann.id}"
  })
}

import ./roster { Limits }
import ./worlds { befriend, bond, enliven, keep_apart, overlook, set_goal, set_time, world }

// The circles after the plan and then the unplaced, as in "abc def / g".
fn outcome(facts: Facts) -> Text {
  after = plan.carry_out(propose(facts), facts.roster, facts.activity, facts.now)
    else panic("a plan can be carried out")
  circles = after.circles().map(number => after.members(number).sorted().join(""))
  "{circles.sorted().join(" ")} / {after.unplaced().sorted().join("")}".trim()
}

test "too few for a circle stay unplaced" {
  expect outcome(world("")) == "/"
  expect outcome(world("", "ab")) == "/ ab"
  expect outcome(world("", "abc")) == "abc /"
}

test "new circles follow schedules and goals" {
  var by_time = world("", "abcdefghij"), by_goal = world("", "abcdef")
  set_time(edit by_time, "acegi", :morning)
  set_time(edit by_time, "bdfhj", :evening)
  expect outcome(by_time) == "acegi bdfhj /"
  set_goal(edit by_goal, "abf", :strength)
  set_goal(edit by_goal, "cde", :mobility)
  expect outcome(by_goal) == "abf cde /"
}

test "a newcomer gets the last seat beside a friend, and is told why" {
  var facts = world("abcde fgh", "xy")
  facts.now = Moment.epoch()
  set_time(edit facts, "abcdex", :morning)
  befriend(edit facts, "y", "a")
  expect outcome(facts) == "abcdey fghx /"
  expect propose(facts)[0].moves[0].reasons == [:unplaced, :mutual_friend]
}

test "the unplaced who answer each other stay together where there's room" {
  var facts = world("abcde fghi", "xy")
  facts.now = Moment.epoch()
  bond(edit facts, "x", "y")
  befriend(edit facts, "x", "a")
  expect outcome(facts) == "abcde fghixy /"
}

test "being kept apart outweighs any bond or friendship" {
  var facts = world("", "abcd", Limits { min: 2, max: 4 })
  bond(edit facts, "a", "b")
  befriend(edit facts, "a", "b")
  keep_apart(edit facts, "b", "ad")
  keep_apart(edit facts, "a", "c")
  expect outcome(facts) == "ad bc /"
}

test "someone who can join only one circle gets its last seat" {
  var facts = world("abcde fghij", "xy")
  befriend(edit facts, "x", "a")
  keep_apart(edit facts, "y", "f")
  facts.now = Moment.epoch()
  expect outcome(facts) == "abcdey fghijx /"
}

fn kinds(facts: Facts) -> Text { propose(facts).map(change => change.kind.name).join(" ") }

test "lively circles and new ones are left alone" {
  var lively = world("abcd efg"), young = world("abc def")
  enliven(edit lively, "abef")
  befriend(edit lively, "d", "e")
  young.now = Moment.epoch() + 335h
  expect propose(lively).is_empty() and propose(young).is_empty()
}

test "quiet circles merge with those that train at the same time" {
  var facts = world("abc def ghi jkl")
  set_time(edit facts, "abcghi", :morning)
  set_time(edit facts, "defjkl", :evening)
  expect outcome(facts) == "abcghi defjkl /" and kinds(facts) == "merge merge"
  expect propose(facts)[0].moves[0].reasons == [:quiet_circle, :shared_schedule]
}

test "an overlooked client moves to a lively circle, unless they have a bond at home" {
  var facts = world("abcd efg hij")
  enliven(edit facts, "abcefghij")
  overlook(edit facts, "d")
  set_goal(edit facts, "dhij", :sport)
  expect outcome(facts) == "abc dhij efg /" and kinds(facts) == "move"
  bond(edit facts, "a", "d")
  expect propose(facts).is_empty()
}

test "an overlooked client isn't sent to a quiet circle" {
  var facts = world("abcdef ghijk")
  enliven(edit facts, "abcde")
  overlook(edit facts, "f")
  befriend(edit facts, "f", "g")
  expect propose(facts).is_empty()
}

test "a quiet circle that fits nowhere whole is shared out, and its bonded pair stays together" {
  var facts = world("abc defgh ijkl")
  enliven(edit facts, "defghijkl")
  bond(edit facts, "a", "c")
  expect outcome(facts) == "acijkl bdefgh /" and kinds(facts) == "disband"
}

test "full quiet circles swap their misfits" {
  var facts = world("abcdex ghijky")
  set_time(edit facts, "abcdey", :morning)
  set_time(edit facts, "ghijkx", :evening)
  expect outcome(facts) == "abcdey ghijkx /" and kinds(facts) == "swap"
}

test "a plan has three regroupings at most, but places everyone" {
  facts = world("abc def ghi jkl mno pqr stu vwx", "A")
  expect kinds(facts) == "place merge merge merge"
}

// Examples of plans. The planner_*.tests files try the planner on drawn practices.
import ./roster { Limits, Move }
import ./worlds {
  befriend, bond, enliven, ids, keep_apart, overlook, roster_after, set_goal, set_time, world,
}

// The circles after the plan and then the unplaced, as in "abc def / g".
fn outcome(facts: Facts) -> Text {
  after = roster_after(facts)
  circles = after.circles().map(number => after.members(number).sorted().join(""))
  "{circles.sorted().join(" ")} / {after.unplaced().sorted().join("")}".trim()
}

test "too few for a circle stay unplaced" {
  expect outcome(world("")) == "/"
  expect outcome(world("", "ab")) == "/ ab"
  expect outcome(world("", "abc")) == "abc /"
}

test "new circles follow schedules and goals" {
  var by_time = world("", "abcdefghij"), by_goal = world("", "abcdef")
  set_time(edit by_time, "acegi", :morning)
  set_time(edit by_time, "bdfhj", :evening)
  expect outcome(by_time) == "acegi bdfhj /"
  set_goal(edit by_goal, "abf", :strength)
  set_goal(edit by_goal, "cde", :mobility)
  expect outcome(by_goal) == "abf cde /"
}

test "a newcomer gets the last seat beside a friend, and is told why" {
  var facts = world("abcde fgh", "xy")
  facts.now = Moment.epoch()
  set_time(edit facts, "abcdex", :morning)
  befriend(edit facts, "y", "a")
  expect outcome(facts) == "abcdey fghx /"
  expect propose(facts)[0].moves[0].reasons == [:unplaced, :mutual_friend]
}

test "the unplaced who answer each other stay together where there's room" {
  var facts = world("abcde fghi", "xy")
  facts.now = Moment.epoch()
  bond(edit facts, "x", "y")
  befriend(edit facts, "x", "a")
  expect outcome(facts) == "abcde fghixy /"
}

test "two friends who join together share a circle" {
  var founders = world("", "abcdef"), latecomers = world("abcde fghi", "xy")
  befriend(edit founders, "c", "d")
  formed = roster_after(founders)
  expect formed.seats.size == 6 and formed.circle_of("c") == formed.circle_of("d")

  latecomers.now = Moment.epoch()
  set_time(edit latecomers, "abcdex", :morning)
  befriend(edit latecomers, "x", "y")
  expect outcome(latecomers) == "abcde fghixy /"
}

// Seated in turn, "h" is left with just the seat beside "c".
test "a newcomer whom the others make room for is seated with their friend" {
  var facts = world("AB IJ", "abcdefgh", Limits { min: 2, max: 3 })
  facts.now = Moment.epoch()
  set_time(edit facts, "ABIJa", :afternoon)
  set_time(edit facts, "b", :evening)
  set_time(edit facts, "cd", :morning)
  set_time(edit facts, "ef", :midday)
  befriend(edit facts, "f", "h")
  befriend(edit facts, "a", "g")
  keep_apart(edit facts, "c", "h")
  after = roster_after(facts)
  expect after.unplaced().is_empty()
  expect after.circle_of("f") == after.circle_of("h")
    and after.circle_of("a") == after.circle_of("g")
}

test "being kept apart outweighs any bond or friendship" {
  var facts = world("", "abcd", Limits { min: 2, max: 4 })
  bond(edit facts, "a", "b")
  befriend(edit facts, "a", "b")
  keep_apart(edit facts, "b", "ad")
  keep_apart(edit facts, "a", "c")
  expect outcome(facts) == "ad bc /"
}

test "someone who can join only one circle gets its last seat" {
  var facts = world("abcde fghij", "xy")
  befriend(edit facts, "x", "a")
  keep_apart(edit facts, "y", "f")
  facts.now = Moment.epoch()
  expect outcome(facts) == "abcdey fghijx /"
}

test "a plan seats four rather than three" {
  var facts = world("", "abcde")
  befriend(edit facts, "c", "d")
  keep_apart(edit facts, "b", "de")
  expect outcome(facts) == "acde / b"
}

test "a plan parts two friends to seat everyone, but no bond" {
  var facts = world("", "abcdef", Limits { min: 3, max: 4 })
  bond(edit facts, "a", "b")
  bond(edit facts, "c", "d")
  befriend(edit facts, "a", "c")
  expect ["abe cdf /", "abf cde /"].has(outcome(facts))
}

test "a plan forms two circles of four rather than one of six" {
  var facts = world("", "abcdefgh", Limits { min: 4, max: 6 })
  for (one, other) in [("b", "g"), ("b", "h"), ("f", "g")] { bond(edit facts, one, other) }
  expect outcome(facts) == "acde bfgh /"
}

// Seating four would leave "b" alone, and only one person can be borrowed.
test "the best seating gives way to one that seats more by borrowing" {
  var facts = world("WXYZ", "abcde", Limits { min: 3, max: 4 })
  enliven(edit facts, "WXYZ")
  befriend(edit facts, "c", "d")
  keep_apart(edit facts, "b", "de")
  expect roster_after(facts).unplaced().is_empty()
  facts.now = Moment.epoch()
  expect outcome(facts) == "WXYZ acde / b"
}

fn kinds(facts: Facts) -> Text { propose(facts).map(change => change.kind.name).join(" ") }

test "lively circles and new ones are left alone" {
  var lively = world("abcd efg"), young = world("abc def")
  enliven(edit lively, "abef")
  befriend(edit lively, "d", "e")
  young.now = Moment.epoch() + 335h
  expect propose(lively).is_empty() and propose(young).is_empty()
}

test "quiet circles merge with those that train at the same time" {
  var facts = world("abc def ghi jkl")
  set_time(edit facts, "abcghi", :morning)
  set_time(edit facts, "defjkl", :evening)
  expect outcome(facts) == "abcghi defjkl /" and kinds(facts) == "merge merge"
  expect propose(facts)[0].moves[0].reasons == [:quiet_circle, :shared_schedule]
}

test "an overlooked client moves to a lively circle, unless they have a bond at home" {
  var facts = world("abcd efg hij")
  enliven(edit facts, "abcefghij")
  overlook(edit facts, "d")
  set_goal(edit facts, "dhij", :sport)
  expect outcome(facts) == "abc dhij efg /" and kinds(facts) == "move"
  bond(edit facts, "a", "d")
  expect propose(facts).is_empty()
}

test "a bonded pair leaves a lively circle only if both are overlooked" {
  var facts = world("abcde fgh")
  enliven(edit facts, "abcdfgh")
  bond(edit facts, "d", "e")
  overlook(edit facts, "e")
  expect propose(facts).is_empty()
  overlook(edit facts, "d")
  expect outcome(facts) == "abc defgh /"
}

test "an overlooked client isn't sent to a quiet circle" {
  var facts = world("abcdef ghijk")
  enliven(edit facts, "abcde")
  overlook(edit facts, "f")
  befriend(edit facts, "f", "g")
  expect propose(facts).is_empty()
}

test "an overlooked client in a new circle moves to a lively one, but not to a quiet one" {
  var facts = world("ab ghij", "cde", Limits { min: 2, max: 5 })
  moves = ids("cde").map(client => Move { client, to: 1 })
  facts.roster.edit_value(roster => roster.regroup(moves, facts.now))
  overlook(edit facts, "a")
  befriend(edit facts, "a", "g")
  for id in ids("ghij") { keep_apart(edit facts, id, "c") }  // which rules out a swap
  expect propose(facts).is_empty()
  enliven(edit facts, "ghij")
  expect outcome(facts) == "aghij bcde /"
}

test "nobody is borrowed for a newcomer who could take a free seat" {
  var facts = world("abcde", "x", Limits { min: each(2, 3), max: 6 })
  enliven(edit facts, "abcde")
  expect outcome(facts) == "abcdex /"
}

type Draw = goal | lively | times | replies | friend | bond

fn add_draw(edit facts: Facts, draw: Draw, circle: Str) {
  first = circle.first_bytes(1)
  match draw {
    :goal => set_goal(edit facts, "x{circle}", :sport)
    :lively => {  // Only a circle that has settled can be lively, so it's formed again, earlier.
      enliven(edit facts, circle)
      moves = ids(circle).map(client => Move { client, to: if first == "a" { 3 } else { 4 } })
      facts.roster.edit_value(roster => roster.regroup(moves, Moment.epoch() - 720h))
    }
    :times => set_time(edit facts, "x{circle}", :evening)
    :replies => facts.activity.answers[(first, "x")] = 9
    :friend => befriend(edit facts, "x", first)
    :bond => bond(edit facts, "x", first)
  }
}

// Of two new circles, one has the stronger draw. It's the larger, which would lose a tie.
test "a bond counts for most, then a friend, then times, liveliness and replies, and then goals" {
  middle = each(Draw.times, :lively, :replies)
  for (stronger, weaker) in [(Draw.bond, Draw.friend), (Draw.friend, middle), (middle, Draw.goal)] {
    var facts = world("abcd efg", "x")
    facts.now = Moment.epoch()
    add_draw(edit facts, stronger, "abcd")
    add_draw(edit facts, weaker, "efg")
    expect outcome(facts) == "abcdx efg /"
  }
}

test "a quiet circle that fits nowhere whole is shared out, and its bonded pair stays together" {
  var facts = world("abc defgh ijkl")
  enliven(edit facts, "defghijkl")
  bond(edit facts, "a", "c")
  expect outcome(facts) == "acijkl bdefgh /" and kinds(facts) == "disband"
}

test "full quiet circles swap their misfits" {
  var facts = world("abcdex ghijky")
  set_time(edit facts, "abcdey", :morning)
  set_time(edit facts, "ghijkx", :evening)
  expect outcome(facts) == "abcdey ghijkx /" and kinds(facts) == "swap"
}

test "a plan has three regroupings at most, but places everyone" {
  facts = world("abc def ghi jkl mno pqr stu vwx", "A")
  expect kinds(facts) == "place merge merge merge"
}

test "when every circle is full, a newcomer starts one with people who can be spared" {
  var facts = world("abcdef", "x")
  enliven(edit facts, "abcdef")
  bond(edit facts, "a", "b")
  keep_apart(edit facts, "x", "c")
  set_time(edit facts, "acefx", :evening)
  expect outcome(facts) == "abcd efx /"
  expect propose(facts)[0].moves[1].reasons == [:makes_up_numbers, :shared_schedule]
  facts.now = Moment.epoch()
  expect outcome(facts) == "abcdef / x"
}

// "x" takes the last seat beside "a", and "y" has to start a circle. "a" would suit her best.
test "a newcomer's friend is borrowed only if nobody else can be" {
  var facts = world("abc", "xy", Limits { min: 2, max: 4 })
  enliven(edit facts, "abc")
  befriend(edit facts, "a", "x")
  befriend(edit facts, "a", "y")
  keep_apart(edit facts, "y", "xb")
  expect outcome(facts) == "abx cy /"
  keep_apart(edit facts, "y", "c")
  expect outcome(facts) == "ay bcx /"
}

test "two friends aren't swapped past each other" {
  var facts = world("abcdex ghijky")
  set_time(edit facts, "abcdey", :morning)
  set_time(edit facts, "ghijkx", :evening)
  befriend(edit facts, "x", "y")
  after = roster_after(facts)
  expect after.circle_of("x") != 2 or after.circle_of("y") != 1
}

import ./profile { PartOfDay }
import ./roster { Limits, Move }
import ./worlds { befriend, bond, enliven, keep_apart, overlook, set_goal, set_time, world }

// The circles after the plan and then the unplaced, as in "abc def / g".
fn outcome(facts: Facts) -> Text {
  after = plan.carry_out(propose(facts), facts.roster, facts.activity, facts.now)
    else panic("a plan can be carried out")
  circles = after.circles().map(number => after.members(number).sorted().join(""))
  "{circles.sorted().join(" ")} / {after.unplaced().sorted().join("")}".trim()
}

test "too few for a circle stay unplaced" {
  expect outcome(world("")) == "/"
  expect outcome(world("", "ab")) == "/ ab"
  expect outcome(world("", "abc")) == "abc /"
}

test "new circles follow schedules and goals" {
  var by_time = world("", "abcdefghij"), by_goal = world("", "abcdef")
  set_time(edit by_time, "acegi", :morning)
  set_time(edit by_time, "bdfhj", :evening)
  expect outcome(by_time) == "acegi bdfhj /"
  set_goal(edit by_goal, "abf", :strength)
  set_goal(edit by_goal, "cde", :mobility)
  expect outcome(by_goal) == "abf cde /"
}

test "a newcomer gets the last seat beside a friend, and is told why" {
  var facts = world("abcde fgh", "xy")
  facts.now = Moment.epoch()
  set_time(edit facts, "abcdex", :morning)
  befriend(edit facts, "y", "a")
  expect outcome(facts) == "abcdey fghx /"
  expect propose(facts)[0].moves[0].reasons == [:unplaced, :mutual_friend]
}

test "the unplaced who answer each other stay together where there's room" {
  var facts = world("abcde fghi", "xy")
  facts.now = Moment.epoch()
  bond(edit facts, "x", "y")
  befriend(edit facts, "x", "a")
  expect outcome(facts) == "abcde fghixy /"
}

test "being kept apart outweighs any bond or friendship" {
  var facts = world("", "abcd", Limits { min: 2, max: 4 })
  bond(edit facts, "a", "b")
  befriend(edit facts, "a", "b")
  keep_apart(edit facts, "b", "ad")
  keep_apart(edit facts, "a", "c")
  expect outcome(facts) == "ad bc /"
}

test "someone who can join only one circle gets its last seat" {
  var facts = world("abcde fghij", "xy")
  befriend(edit facts, "x", "a")
  keep_apart(edit facts, "y", "f")
  facts.now = Moment.epoch()
  expect outcome(facts) == "abcdey fghijx /"
}

fn kinds(facts: Facts) -> Text { propose(facts).map(change => change.kind.name).join(" ") }

test "lively circles and new ones are left alone" {
  var lively = world("abcd efg"), young = world("abc def")
  enliven(edit lively, "abef")
  befriend(edit lively, "d", "e")
  young.now = Moment.epoch() + 335h
  expect propose(lively).is_empty() and propose(young).is_empty()
}

test "quiet circles merge with those that train at the same time" {
  var facts = world("abc def ghi jkl")
  set_time(edit facts, "abcghi", :morning)
  set_time(edit facts, "defjkl", :evening)
  expect outcome(facts) == "abcghi defjkl /" and kinds(facts) == "merge merge"
  expect propose(facts)[0].moves[0].reasons == [:quiet_circle, :shared_schedule]
}

test "an overlooked client moves to a lively circle, unless they have a bond at home" {
  var facts = world("abcd efg hij")
  enliven(edit facts, "abcefghij")
  overlook(edit facts, "d")
  set_goal(edit facts, "dhij", :sport)
  expect outcome(facts) == "abc dhij efg /" and kinds(facts) == "move"
  bond(edit facts, "a", "d")
  expect propose(facts).is_empty()
}

test "an overlooked client isn't sent to a quiet circle" {
  var facts = world("abcdef ghijk")
  enliven(edit facts, "abcde")
  overlook(edit facts, "f")
  befriend(edit facts, "f", "g")
  expect propose(facts).is_empty()
}

test "a quiet circle that fits nowhere whole is shared out, and its bonded pair stays together" {
  var facts = world("abc defgh ijkl")
  enliven(edit facts, "defghijkl")
  bond(edit facts, "a", "c")
  expect outcome(facts) == "acijkl bdefgh /" and kinds(facts) == "disband"
}

test "full quiet circles swap their misfits" {
  var facts = world("abcdex ghijky")
  set_time(edit facts, "abcdey", :morning)
  set_time(edit facts, "ghijkx", :evening)
  expect outcome(facts) == "abcdey ghijkx /" and kinds(facts) == "swap"
}

test "a plan has three regroupings at most, but places everyone" {
  facts = world("abc def ghi jkl mno pqr stu vwx", "A")
  expect kinds(facts) == "place merge merge merge"
}

test "when every circle is full, a newcomer starts one with people who can be spared" {
  var facts = world("abcdef", "x")
  enliven(edit facts, "abcdef")
  bond(edit facts, "a", "b")
  keep_apart(edit facts, "x", "c")
  set_time(edit facts, "acefx", :evening)
  expect outcome(facts) == "abcd efx /"
  expect propose(facts)[0].moves[1].reasons == [:makes_up_numbers, :shared_schedule]
  facts.now = Moment.epoch()
  expect outcome(facts) == "abcdef / x"
}

type Who = Int where 0 <= it < 16
type Few = Int where 0 <= it <= 3

type Event =
  // The trainer tries to seat a run of clients, early or late in the month.
  | gathers(Who, Few, Few)
  | avoids(Who, Who)
  | bonds(Who, Who)
  | befriends(Who, Who)
  | trains(Who, PartOfDay)
  | thrives(Who)
  | is_ignored(Who)
  | pauses(Who)

const letters = "abcdefghijklmnop"

fn letter(who: Int) -> Text { "{Char(letters[who % letters.size])}" }

fn world_after(smallest: Few, spread: Few, events: [Event]) -> Facts {
  min = smallest + 2
  var facts = world("", letters, Limits { min, max: min + spread })
  for event in events {
    match event {
      :gathers(first, extra, lateness) => {
        moves = List.filled_by(min + extra, i => Move { client: letter(first + i), to: first + 1 })
        at = Moment.epoch() + 150h * lateness
        facts.roster.edit_value(roster => roster.regroup(moves, at)) catch _ {}
      }
      :avoids(one, other) => if one != other { keep_apart(edit facts, letter(one), letter(other)) }
      :bonds(one, other) => if one != other { bond(edit facts, letter(one), letter(other)) }
      :befriends(one, other) => if one != other { befriend(edit facts, letter(one), letter(other)) }
      :trains(who, time) => set_time(edit facts, letter(who), time)
      :thrives(who) => enliven(edit facts, letter(who))
      :is_ignored(who) => overlook(edit facts, letter(who))
      :pauses(who) => facts.roster.edit_value(roster => roster.deactivate(letter(who)))
    }
  }

  facts
}

// This replays the plan on a plain Map, and uses nothing of the planner's own check.
test "no plan does harm" (smallest: Few, spread: Few, events: List<Event>) {
  facts = world_after(smallest, spread, events)
  before = facts.roster
  changes = propose(facts)
  var circles = Map.of_pairs(before.seats.map((id, seat) => (copy id, seat.circle)))
  var moved = Set<Text>()
  for move in changes.flat_map(change => change.moves) {
    expect moved.add(move.client) and before.active.has(move.client)
    expect circles.get(move.client) == move.from and move.from != move.to
    expect not move.reasons.is_empty()
    if before.seats.get(move.client) is some(seat) { expect facts.now - seat.joined_at >= 24h * 14 }
    circles[move.client] = move.to
  }

  for _, circle in circles {
    expect before.limits.min <= circles.count((_, it) => it == circle) <= before.limits.max
  }

  for (one, other) in before.apart {
    expect not circles.has(one) or circles.get(one) != circles.get(other)
  }

  for (one, other), _ in facts.activity.answers {
    if before.seats.has(one) and before.circle_of(one) == before.circle_of(other) {
      expect circles.get(one) == circles.get(other)
    }
  }

  // With nobody to keep apart, there's no excuse for leaving out enough people for a circle.
  if before.apart.is_empty() { expect before.active.size - circles.size < before.limits.min }
}

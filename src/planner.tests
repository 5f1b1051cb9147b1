import ./profile { PartOfDay }
import ./roster { Limits, Move, Roster }
import ./worlds { befriend, bond, enliven, ids, keep_apart, overlook, set_goal, set_time, world }

fn roster_after(facts: Facts) -> Roster {
  plan.carry_out(propose(facts), facts.roster, facts.activity, facts.now)
    else panic("a plan can be carried out")
}

// The circles after the plan and then the unplaced, as in "abc def / g".
fn outcome(facts: Facts) -> Text {
  after = roster_after(facts)
  circles = after.circles().map(number => after.members(number).sorted().join(""))
  "{circles.sorted().join(" ")} / {after.unplaced().sorted().join("")}".trim()
}

test "too few for a circle stay unplaced" {
  expect outcome(world("")) == "/"
  expect outcome(world("", "ab")) == "/ ab"
  expect outcome(world("", "abc")) == "abc /"
}

test "new circles follow schedules and goals" {
  var by_time = world("", "abcdefghij"), by_goal = world("", "abcdef")
  set_time(edit by_time, "acegi", :morning)
  set_time(edit by_time, "bdfhj", :evening)
  expect outcome(by_time) == "acegi bdfhj /"
  set_goal(edit by_goal, "abf", :strength)
  set_goal(edit by_goal, "cde", :mobility)
  expect outcome(by_goal) == "abf cde /"
}

test "a newcomer gets the last seat beside a friend, and is told why" {
  var facts = world("abcde fgh", "xy")
  facts.now = Moment.epoch()
  set_time(edit facts, "abcdex", :morning)
  befriend(edit facts, "y", "a")
  expect outcome(facts) == "abcdey fghx /"
  expect propose(facts)[0].moves[0].reasons == [:unplaced, :mutual_friend]
}

test "the unplaced who answer each other stay together where there's room" {
  var facts = world("abcde fghi", "xy")
  facts.now = Moment.epoch()
  bond(edit facts, "x", "y")
  befriend(edit facts, "x", "a")
  expect outcome(facts) == "abcde fghixy /"
}

test "two friends who join together share a circle" {
  var founders = world("", "abcdef"), latecomers = world("abcde fghi", "xy")
  befriend(edit founders, "c", "d")
  formed = roster_after(founders)
  expect formed.seats.size == 6 and formed.circle_of("c") == formed.circle_of("d")

  latecomers.now = Moment.epoch()
  set_time(edit latecomers, "abcdex", :morning)
  befriend(edit latecomers, "x", "y")
  expect outcome(latecomers) == "abcde fghixy /"
}

// Seated in turn, "h" is left with just the seat beside "c".
test "a newcomer whom the others make room for is seated with their friend" {
  var facts = world("AB IJ", "abcdefgh", Limits { min: 2, max: 3 })
  facts.now = Moment.epoch()
  set_time(edit facts, "ABIJa", :afternoon)
  set_time(edit facts, "b", :evening)
  set_time(edit facts, "cd", :morning)
  set_time(edit facts, "ef", :midday)
  befriend(edit facts, "f", "h")
  befriend(edit facts, "a", "g")
  keep_apart(edit facts, "c", "h")
  after = roster_after(facts)
  expect after.unplaced().is_empty()
  expect after.circle_of("f") == after.circle_of("h")
    and after.circle_of("a") == after.circle_of("g")
}

test "being kept apart outweighs any bond or friendship" {
  var facts = world("", "abcd", Limits { min: 2, max: 4 })
  bond(edit facts, "a", "b")
  befriend(edit facts, "a", "b")
  keep_apart(edit facts, "b", "ad")
  keep_apart(edit facts, "a", "c")
  expect outcome(facts) == "ad bc /"
}

test "someone who can join only one circle gets its last seat" {
  var facts = world("abcde fghij", "xy")
  befriend(edit facts, "x", "a")
  keep_apart(edit facts, "y", "f")
  facts.now = Moment.epoch()
  expect outcome(facts) == "abcdey fghijx /"
}

test "a plan seats four rather than three" {
  var facts = world("", "abcde")
  befriend(edit facts, "c", "d")
  keep_apart(edit facts, "b", "de")
  expect outcome(facts) == "acde / b"
}

test "a plan parts two friends to seat everyone, but no bond" {
  var facts = world("", "abcdef", Limits { min: 3, max: 4 })
  bond(edit facts, "a", "b")
  bond(edit facts, "c", "d")
  befriend(edit facts, "a", "c")
  expect ["abe cdf /", "abf cde /"].has(outcome(facts))
}

test "a plan forms two circles of four rather than one of six" {
  var facts = world("", "abcdefgh", Limits { min: 4, max: 6 })
  for (one, other) in [("b", "g"), ("b", "h"), ("f", "g")] { bond(edit facts, one, other) }
  expect outcome(facts) == "acde bfgh /"
}

// Seating four would leave "b" alone, and only one person can be borrowed.
test "the best seating gives way to one that seats more by borrowing" {
  var facts = world("WXYZ", "abcde", Limits { min: 3, max: 4 })
  enliven(edit facts, "WXYZ")
  befriend(edit facts, "c", "d")
  keep_apart(edit facts, "b", "de")
  expect roster_after(facts).unplaced().is_empty()
  facts.now = Moment.epoch()
  expect outcome(facts) == "WXYZ acde / b"
}

fn kinds(facts: Facts) -> Text { propose(facts).map(change => change.kind.name).join(" ") }

test "lively circles and new ones are left alone" {
  var lively = world("abcd efg"), young = world("abc def")
  enliven(edit lively, "abef")
  befriend(edit lively, "d", "e")
  young.now = Moment.epoch() + 335h
  expect propose(lively).is_empty() and propose(young).is_empty()
}

test "quiet circles merge with those that train at the same time" {
  var facts = world("abc def ghi jkl")
  set_time(edit facts, "abcghi", :morning)
  set_time(edit facts, "defjkl", :evening)
  expect outcome(facts) == "abcghi defjkl /" and kinds(facts) == "merge merge"
  expect propose(facts)[0].moves[0].reasons == [:quiet_circle, :shared_schedule]
}

test "an overlooked client moves to a lively circle, unless they have a bond at home" {
  var facts = world("abcd efg hij")
  enliven(edit facts, "abcefghij")
  overlook(edit facts, "d")
  set_goal(edit facts, "dhij", :sport)
  expect outcome(facts) == "abc dhij efg /" and kinds(facts) == "move"
  bond(edit facts, "a", "d")
  expect propose(facts).is_empty()
}

test "a bonded pair leaves a lively circle only if both are overlooked" {
  var facts = world("abcde fgh")
  enliven(edit facts, "abcdfgh")
  bond(edit facts, "d", "e")
  overlook(edit facts, "e")
  expect propose(facts).is_empty()
  overlook(edit facts, "d")
  expect outcome(facts) == "abc defgh /"
}

test "an overlooked client isn't sent to a quiet circle" {
  var facts = world("abcdef ghijk")
  enliven(edit facts, "abcde")
  overlook(edit facts, "f")
  befriend(edit facts, "f", "g")
  expect propose(facts).is_empty()
}

test "an overlooked client in a new circle moves to a lively one, but not to a quiet one" {
  var facts = world("ab ghij", "cde", Limits { min: 2, max: 5 })
  moves = ids("cde").map(client => Move { client, to: 1 })
  facts.roster.edit_value(roster => roster.regroup(moves, facts.now))
  overlook(edit facts, "a")
  befriend(edit facts, "a", "g")
  for id in ids("ghij") { keep_apart(edit facts, id, "c") }  // which rules out a swap
  expect propose(facts).is_empty()
  enliven(edit facts, "ghij")
  expect outcome(facts) == "aghij bcde /"
}

test "nobody is borrowed for a newcomer who could take a free seat" {
  var facts = world("abcde", "x", Limits { min: each(2, 3), max: 6 })
  enliven(edit facts, "abcde")
  expect outcome(facts) == "abcdex /"
}

type Draw = goal | lively | times | replies | friend | bond

fn add_draw(edit facts: Facts, draw: Draw, circle: Str) {
  first = circle.first_bytes(1)
  match draw {
    :goal => set_goal(edit facts, "x{circle}", :sport)
    :lively => {  // Only a circle that has settled can be lively, so it's formed again, earlier.
      enliven(edit facts, circle)
      moves = ids(circle).map(client => Move { client, to: if first == "a" { 3 } else { 4 } })
      facts.roster.edit_value(roster => roster.regroup(moves, Moment.epoch() - 720h))
    }
    :times => set_time(edit facts, "x{circle}", :evening)
    :replies => facts.activity.answers[(first, "x")] = 9
    :friend => befriend(edit facts, "x", first)
    :bond => bond(edit facts, "x", first)
  }
}

// Of two new circles, one has the stronger draw. It's the larger, which would lose a tie.
test "a bond counts for most, then a friend, then times, liveliness and replies, and then goals" {
  middle = each(Draw.times, :lively, :replies)
  for (stronger, weaker) in [(Draw.bond, Draw.friend), (Draw.friend, middle), (middle, Draw.goal)] {
    var facts = world("abcd efg", "x")
    facts.now = Moment.epoch()
    add_draw(edit facts, stronger, "abcd")
    add_draw(edit facts, weaker, "efg")
    expect outcome(facts) == "abcdx efg /"
  }
}

test "a quiet circle that fits nowhere whole is shared out, and its bonded pair stays together" {
  var facts = world("abc defgh ijkl")
  enliven(edit facts, "defghijkl")
  bond(edit facts, "a", "c")
  expect outcome(facts) == "acijkl bdefgh /" and kinds(facts) == "disband"
}

test "full quiet circles swap their misfits" {
  var facts = world("abcdex ghijky")
  set_time(edit facts, "abcdey", :morning)
  set_time(edit facts, "ghijkx", :evening)
  expect outcome(facts) == "abcdey ghijkx /" and kinds(facts) == "swap"
}

test "a plan has three regroupings at most, but places everyone" {
  facts = world("abc def ghi jkl mno pqr stu vwx", "A")
  expect kinds(facts) == "place merge merge merge"
}

test "when every circle is full, a newcomer starts one with people who can be spared" {
  var facts = world("abcdef", "x")
  enliven(edit facts, "abcdef")
  bond(edit facts, "a", "b")
  keep_apart(edit facts, "x", "c")
  set_time(edit facts, "acefx", :evening)
  expect outcome(facts) == "abcd efx /"
  expect propose(facts)[0].moves[1].reasons == [:makes_up_numbers, :shared_schedule]
  facts.now = Moment.epoch()
  expect outcome(facts) == "abcdef / x"
}

// "x" takes the last seat beside "a", and "y" has to start a circle. "a" would suit her best.
test "a newcomer's friend is borrowed only if nobody else can be" {
  var facts = world("abc", "xy", Limits { min: 2, max: 4 })
  enliven(edit facts, "abc")
  befriend(edit facts, "a", "x")
  befriend(edit facts, "a", "y")
  keep_apart(edit facts, "y", "xb")
  expect outcome(facts) == "abx cy /"
  keep_apart(edit facts, "y", "c")
  expect outcome(facts) == "ay bcx /"
}

test "two friends aren't swapped past each other" {
  var facts = world("abcdex ghijky")
  set_time(edit facts, "abcdey", :morning)
  set_time(edit facts, "ghijkx", :evening)
  befriend(edit facts, "x", "y")
  after = roster_after(facts)
  expect after.circle_of("x") != 2 or after.circle_of("y") != 1
}

type Who = Int where 0 <= it < 16
type Few = Int where 0 <= it <= 3

type Event =
  // The trainer tries to seat a run of clients, early or late in the month.
  | gathers(Who, Few, Few)
  | avoids(Who, Who)
  | bonds(Who, Who)
  | befriends(Who, Who)
  | trains(Who, PartOfDay)
  | thrives(Who)
  | is_ignored(Who)
  | pauses(Who)

const letters = "abcdefghijklmnop"

fn letter(who: Int) -> Text { "{Char(letters[who % letters.size])}" }

fn world_after(smallest: Few, spread: Few, events: [Event]) -> Facts {
  min = smallest + 2
  var facts = world("", letters, Limits { min, max: min + spread })
  for event in events {
    match event {
      :gathers(first, extra, lateness) => {
        moves = List.filled_by(min + extra, i => Move { client: letter(first + i), to: first + 1 })
        at = Moment.epoch() + 150h * lateness
        facts.roster.edit_value(roster => roster.regroup(moves, at)) catch _ {}
      }
      :avoids(one, other) => if one != other { keep_apart(edit facts, letter(one), letter(other)) }
      :bonds(one, other) => if one != other { bond(edit facts, letter(one), letter(other)) }
      :befriends(one, other) => if one != other { befriend(edit facts, letter(one), letter(other)) }
      :trains(who, time) => set_time(edit facts, letter(who), time)
      :thrives(who) => enliven(edit facts, letter(who))
      :is_ignored(who) => overlook(edit facts, letter(who))
      :pauses(who) => facts.roster.edit_value(roster => roster.deactivate(letter(who)))
    }
  }

  facts
}

fn has_no_requests(roster: Roster) -> Bool {
  roster.apart.by_asker.all((_, others) => others.is_empty())
}

// This replays the plan on a plain Map, and uses nothing of the planner's own check.
test "no plan does harm" (smallest: Few, spread: Few, events: List<Event>) {
  facts = world_after(smallest, spread, events)
  before = facts.roster
  changes = propose(facts)
  var circles = Map.of_pairs(before.seats.map((id, seat) => (copy id, seat.circle)))
  var moved = Set<Text>()
  for move in changes.flat_map(change => change.moves) {
    expect moved.add(move.client) and before.active.has(move.client)
    expect circles.get(move.client) == move.from and move.from != move.to
    expect not move.reasons.is_empty()
    if before.seats.get(move.client) is some(seat) { expect facts.now - seat.joined_at >= 24h * 14 }
    circles[move.client] = move.to
  }

  for _, circle in circles {
    expect before.limits.min <= circles.count((_, it) => it == circle) <= before.limits.max
  }

  for one, others in before.apart.by_asker {
    for other in others {
      expect not circles.has(one) or circles.get(one) != circles.get(other)
    }
  }

  for (one, other), _ in facts.activity.answers {
    if before.seats.has(one) and before.circle_of(one) == before.circle_of(other) {
      expect circles.get(one) == circles.get(other)
    }
  }

  // With nobody to keep apart, there's no excuse for leaving out enough people for a circle.
  if has_no_requests(before) { expect before.active.size - circles.size < before.limits.min }
}

// The notes' rule, in a form that uses nothing of activity.stet.
fn is_quiet(facts: Facts, circle: Int) -> Bool {
  var members = 0, settled = 0, answered = 0, unanswered = 0
  for id, seat in facts.roster.seats {
    if seat.circle != circle { continue }
    members += 1
    if facts.now - seat.joined_at >= 24h * 14 { settled += 1 }
    answered += facts.activity.tallies.get(id)?.answered else 0
    unanswered += facts.activity.tallies.get(id)?.unanswered else 0
  }

  members > 0 and settled * 2 >= members and (answered < members or unanswered > answered)
}

// Whether a client's posts were answered or ignored, and whom they're bonded with.
data Standing { is_ignored: Bool, bonded_with: Who? }

// Three circles of four, and up to three newcomers. Random events seldom make a lively circle with
// both a bond and an overlooked client in it.
fn busy_world(standings: [Standing; 12], spread: Few, newcomers: Few) -> Facts {
  var facts =
    world("abcd efgh ijkl", "mno".first_bytes(newcomers), Limits { min: 2, max: 4 + spread })
  for who, standing in standings {
    if standing.is_ignored {
      overlook(edit facts, letter(who))
    } else {
      enliven(edit facts, letter(who))
    }

    if standing.bonded_with is some(pick) and pick < 4 and pick != who % 4 {
      bond(edit facts, letter(who), letter(who / 4 * 4 + pick))
    }
  }

  facts
}

fn expect_good_cause(facts: Facts) {
  before = facts.roster
  for change in propose(facts) {
    for move in change.moves {
      from = move.from else continue
      if is_quiet(facts, move.to) { expect is_quiet(facts, from) }
      if change.kind is :form {
        expect change.moves.any(it => it.from is none)

        // With nobody to keep apart, it's only for want of a free seat.
        free_seats = before.circles().size * before.limits.max - before.seats.size
        if has_no_requests(before) { expect before.unplaced().size > free_seats }
      } else {
        is_ignored = facts.activity.tallies.get(move.client)?.unanswered == 2
        expect is_ignored or is_quiet(facts, from)
      }
    }
  }
}

test "nobody is taken out of a circle without good cause" (
  smallest: Few,
  spread: Few,
  events: List<Event>,
) {
  expect_good_cause(world_after(smallest, spread, events))
}

test "nobody is taken out of a busy circle without good cause" (
  standings: [Standing; 12],
  spread: Few,
  newcomers: Few,
) {
  expect_good_cause(busy_world(standings, spread, newcomers))
}

type Newcomers = List<PartOfDay> where it.size <= 7
type Circles = List<(Few, PartOfDay)> where it.size <= 3

// New circles, whose members can't be moved yet, and two or more newcomers. Each trains at one
// time.
data Intake { smallest: Few, spread: Few, circles: Circles, newcomers: Newcomers }

fn Intake.facts(self) -> Facts {
  limits = Limits { min: @smallest + 2, max: @smallest + 2 + @spread }
  var circles = List<Text>()
  for i, (extra, _) in @circles {
    circles.push(
      ["ABCDEFGH", "IJKLMNOP", "QRSTUVWX"][i].first_bytes(limits.min + extra % (@spread + 1))
    )
  }

  var facts = world(circles.join(" "), letters.first_bytes(@newcomers.size + 2), limits)
  facts.now = Moment.epoch()
  for i, (_, time) in @circles { set_time(edit facts, circles[i], time) }
  for who, time in @newcomers { set_time(edit facts, letter(who), time) }
  facts
}

// Ties a newcomer to anyone else, and returns the two.
fn add_tie(edit facts: Facts, newcomer: Who, pick: Who, is_bond: Bool) -> (Text, Text) {
  unplaced = facts.roster.unplaced()
  one = unplaced[newcomer % unplaced.size]
  others = facts.roster.active.keys().reversed().filter(id => id != one)
  other = others[pick % others.size]
  if is_bond { bond(edit facts, one, other) } else { befriend(edit facts, one, other) }
  (one, other)
}

// Whether this many newcomers can have seats with the two together. With nobody to keep apart,
// that's only a matter of counting.
fn could_share(before: Roster, other: Str, seated: Int) -> Bool {
  Limits { min, max } = before.limits
  free = before.circles().map(circle => max - before.members(circle).size)
  for formed in 0..=seated / min {
    if seated > formed * max + free.sum() { continue }
    spare = seated - formed * min
    can_share = match before.circle_of(other) {
      some(circle) => spare >= 1 and free[circle - 1] >= 1
      none => formed > 0 or (spare >= 2 and free.any(seats => seats >= 2))
    }

    if can_share { return true }
  }

  false
}

test "two with a tie are seated together whenever the numbers allow it" (
  intake: Intake,
  newcomer: Who,
  pick: Who,
  is_bond: Bool,
) {
  var facts = intake.facts()
  (one, other) = add_tie(edit facts, newcomer, pick, is_bond)
  after = roster_after(facts)
  if after.seats.has(one) and after.seats.has(other) {
    expect (after.circle_of(one) == after.circle_of(other))
      == could_share(facts.roster, other, after.seats.size - facts.roster.seats.size)
  }
}

test "the trainer can't add a tie to a plan's by just moving a newcomer, or swapping two" (
  intake: Intake,
  picks: List<(Who, Who, Bool)>,
  avoidances: List<(Who, Who)>,
) {
  var facts = intake.facts()
  ties = picks.first_items(4).map(((one, pick, is_bond)) => add_tie(edit facts, one, pick, is_bond))
  (newcomers, everyone) = (facts.roster.unplaced(), facts.roster.active.keys())
  for (who, pick) in avoidances.first_items(3) {
    (asker, other) = (newcomers[who % newcomers.size], everyone[pick % everyone.size])
    if asker != other { keep_apart(edit facts, asker, other) }
  }

  planned = roster_after(facts)
  kept = ties_kept(planned, ties)
  seated = newcomers.filter(id => planned.seats.has(id))
  for one in seated {
    joins = planned.circles().map(to => List.filled(1, Move { client: one, to }))
    swaps = seated.map(
      other => List.filled(1, Move { client: one, to: planned.circle_of(other) })
        + [Move { client: other, to: planned.circle_of(one) }]
    )
    for moves in joins + swaps {
      var edited = copy planned
      edited.regroup(moves, facts.now) catch _ { continue }
      kept_then = ties_kept(edited, ties)
      expect kept_then == kept or not kept_then.has_all(kept)
    }
  }
}

fn ties_kept(roster: Roster, ties: [(Text, Text)]) -> Set<(Text, Text)> {
  Set.of(ties.filter(((one, other)) => {
    roster.seats.has(one) and roster.circle_of(one) == roster.circle_of(other)
  }))
}

// A client in a circle that has settled. Their bond and their request are about newcomers.
data Regular { is_answered: Bool, time: PartOfDay, friend: Who?, bonded_with: Who?, avoids: Who? }

// Three circles, and up to four newcomers. Half the time there's just one free seat, so that the
// plan has to borrow.
fn settled_world(regulars: [Regular; 11], smallest: Few, spread: Few, newcomers: Few) -> Facts {
  limits = Limits { min: min(2 + smallest, 3), max: max(3 + spread, 4) }
  var facts = world("abcd efgh ijk", "lmno".first_bytes(newcomers + 1), limits)
  for who, regular in regulars {
    id = letter(who)
    if regular.is_answered { enliven(edit facts, id) } else { overlook(edit facts, id) }
    set_time(edit facts, id, regular.time)
    match regular.friend {
      some(0..=2) => for newcomer in ids("lmno") { befriend(edit facts, id, newcomer) }
      some(pick) if pick % 15 != who => befriend(edit facts, id, letter(pick % 15))
      else => {}
    }

    if regular.bonded_with is some(pick) and pick >= 12 { bond(edit facts, id, letter(pick - 1)) }
    if regular.avoids is some(pick) and pick >= 12 { keep_apart(edit facts, id, letter(pick - 1)) }
  }

  facts
}

fn are_tied(facts: Facts, one: Text, other: Text) -> Bool {
  facts.mutual_friends.has((one, other)) or facts.activity.answers.has((one, other))
}

// Whether the changes send a friend or a bond of this client's to the circle that the client was
// in.
fn is_joined(facts: Facts, changes: [Change], client: Text) -> Bool {
  plan.moves_in(changes).any(move => {
    move.to == facts.roster.circle_of(client) and are_tied(facts, client, move.client)
  })
}

// Whether the same newcomers could be seated by borrowing someone whom nobody joins instead.
fn has_substitute(facts: Facts, changes: [Change], borrowed: Text) -> Bool {
  seating = changes.filter(change => change.kind is :place | :form)
  facts.roster.seats.keys().any(other => {
    var edited = copy seating
    for edit change in edited {
      for edit move in change.moves {
        if move.client == borrowed { move.client = other }
      }
    }

    not plan.moves_in(seating).any(move => move.client == other)
      and not is_joined(facts, seating, other)
      and plan.carry_out(edited, facts.roster, facts.activity, facts.now) is not none
  })
}

test "nobody is moved away from a friend or a bond who joins them, unless a seat depends on it" (
  regulars: [Regular; 11],
  smallest: Few,
  spread: Few,
  newcomers: Few,
) {
  facts = settled_world(regulars, smallest, spread, newcomers)
  changes = propose(facts)
  for change in changes {
    for move in change.moves {
      if move.from is none { continue }
      expect not is_joined(facts, changes, move.client)
        or (change.kind is :form and not has_substitute(facts, changes, move.client))
    }
  }
}

test "a search that's cut short gives up no promised seat" (
  smallest: Few,
  spread: Few,
  events: List<Event>,
  effort: u8,
) {
  facts = world_after(smallest, spread, events)
  seated = propose(facts, Int(effort)).sum(change => change.moves.count(it => it.from is none))

  // Without borrowing, the seats that the notes promise are a matter of counting.
  Limits { min: least, max: most } = facts.roster.limits
  waiting = facts.roster.unplaced().size
  free = facts.roster.circles().size * most - facts.roster.seats.size
  promised = min(waiting, free + waiting / least * most)
  expect seated >= promised or not has_no_requests(facts.roster)
}

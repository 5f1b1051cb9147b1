const now = Moment.epoch()

fn moves_to(circle: CircleNumber?, clients: Str) -> List<Move> {
  clients.words().map(client => Move { client, to: circle })
}

// Circle 1 is "a b c d", circle 2 is "e f g", and "x y z" are unplaced.
fn sample() -> Roster {
  var roster = Roster()
  for client in "a b c d e f g x y z".words() { roster.activate(client) }
  roster.regroup(moves_to(1, "a b c d") + moves_to(2, "e f g"), now)
  roster
}

fn Roster.outline(self) -> Text {
  circles = @circles().map(circle => @members(circle).sorted().join(""))
  "{circles.join(" ")} / {@unplaced().sorted().join("")}"
}

test "moves are judged by their outcome" {
  var roster = sample()
  roster.regroup(moves_to(2, "a") + moves_to(1, "e") + moves_to(7, "x y z"), now)
  expect roster.outline() == "bcde afg xyz / "
  roster.regroup(moves_to(none, "b x y z"), now)
  expect roster.outline() == "cde afg / bxyz"
}

test "moves that would break a rule change nothing" {
  var roster = sample()
  roster.keep_apart("x", "a")
  expect roster.regroup(moves_to(1, "e"), now) fails :circle_size
  expect roster.regroup(moves_to(1, "e f g"), now) fails :circle_size
  expect roster.regroup(moves_to(3, "y z"), now) fails :circle_size
  expect roster.regroup(moves_to(1, "y x"), now) fails :kept_apart
  expect roster.regroup(moves_to(2, "x a"), now) fails :kept_apart
  expect roster.regroup(moves_to(1, "stranger"), now) fails :not_active
  expect roster.outline() == "abcd efg / xyz"
}

test "a circle closes only when it becomes too small" {
  var roster = sample()
  roster.deactivate("a")
  expect roster.outline() == "bcd efg / xyz"
  roster.deactivate("b")
  expect roster.outline() == "efg / cdxyz"
}

test "the one who asks to be kept apart is the one who leaves" {
  var roster = sample()
  roster.keep_apart("a", "e")
  expect roster.outline() == "abcd efg / xyz"
  roster.keep_apart("a", "b")
  expect roster.outline() == "bcd efg / axyz"
}

test "a request to be kept apart lasts until its asker withdraws it" {
  var roster = sample()
  roster.keep_apart("x", "a")
  roster.deactivate("x")
  roster.activate("x")
  roster.allow_together("a", "x")
  expect roster.regroup(moves_to(1, "x"), now) fails :kept_apart
  roster.allow_together("x", "a")
  roster.regroup(moves_to(1, "x"), now)
}

test "new limits have to suit the circles that exist" {
  var roster = sample()
  expect roster.set_limits(
    each(Limits { min: 4, max: 6 }, Limits { min: 2, max: 3 })
  ) fails :circle_size
  roster.set_limits(Limits { min: 3, max: 4 })
  expect roster.regroup(moves_to(1, "x"), now) fails :circle_size
}

test "a roster that an earlier release saved keeps its seats and its requests" {
  roster = sample()
  apart = Set.of([("x", "a"), ("inactive", "y"), ("x", "b")].map(it => (copy it.0, copy it.1)))
  saved = RosterV1 { active: roster.active, seats: roster.seats, apart, version: roster.version }
  upgraded = Roster.upgrade(RosterV2.upgrade(saved))
  expect upgraded.outline() == roster.outline() and upgraded.version == roster.version
  expect upgraded.avoided_by("x") == ["a", "b"] and upgraded.avoided_by("inactive") == ["y"]
  expect upgraded.apart.by_asker.get("a")?.size == 0
}

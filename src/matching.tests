import ./worlds { befriend, bond, keep_apart, set_goal, set_time, world }

test "a friend counts for more than a schedule, and a schedule for more than a goal" {
  var facts = world("", "abcdef")
  befriend(edit facts, "a", "b")
  set_time(edit facts, "ac", :evening)
  set_goal(edit facts, "ad", :wellbeing)
  facts.activity.answers[("e", "a")] = 1
  set_time(edit facts, "f", :morning)
  matches = Matches(facts)
  expect List.filled_by(6, other => matches.fit(0, [other])) == [0, 60, 30, 20, 5, 0]
  expect matches.fit(0, [0, 1, 2]) == 60 + 30 / 2
}

test "a schedule that's partly shared gets part of the points" {
  var facts = world("", "ab")
  set_time(edit facts, "ab", :morning)
  set_time(edit facts, "a", :midday)
  expect Matches(facts).fit(0, [1]) == 30
  set_time(edit facts, "b", :evening)
  expect Matches(facts).fit(0, [1]) == 15
}

test "a request to be kept apart is a clash from either side" {
  var facts = world("", "abc")
  keep_apart(edit facts, "a", "b")
  matches = Matches(facts)
  expect matches.clash([0], [2, 1]) and matches.clash([1], [0]) and not matches.clash([2], [0, 1])
}

test "a chain of bonds makes one party, and answers in one direction don't" {
  var facts = world("", "abcde")
  bond(edit facts, "a", "d")
  bond(edit facts, "d", "b")
  facts.activity.answers[("c", "e")] = 9
  expect Matches(facts).parties([0, 1, 2, 3, 4]) == [[0, 3, 1], [2], [4]]
}

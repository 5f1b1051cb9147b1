// The second stage of placing.stet. It rearranges a draft's newcomers, so that more of them have
// seats, and then so that more are with someone they have a tie to. Nobody else moves.
//
// If no newcomer is to be kept apart from anyone, all who fit end up with seats. Someone is left
// over only when every circle is full. Then all those left over start a new one, and the other
// circles spare whatever newcomers they can, which falls short only if there are too few in all.
import ./budget { Budget, Effort }
import ./draft { Circle, CircleIndex, Draft, mood_points, new_circle }
import ./matching { Person, Ties }
import ./roster { CircleNumber }

// Returns the draft's circles as they should be. Those that it didn't form keep their positions.
pub fn reunite(draft: Draft, effort: Effort) -> List<Circle> {
  var circles = copy draft.circles, budget = Budget(effort, draft.matches.ids.size)

  // This ends, because each change raises the merit.
  loop {
    before = merit(draft, circles)
    for person in draft.newcomers() {
      found = match circle_of(circles, person) {
        none if budget.may_seek_seats() => best_anywhere(draft, circles, [person], edit budget)
        some(home) if budget.may_seek_ties() =>
          with_more_ties(draft, circles, person, home, edit budget)
        else => none
      }

      if found is some(better) { circles = better }
    }

    if merit(draft, circles) == before { return circles }
  }
}

// How many people have a seat, and then how many ties are kept.
pub data Merit is Ordered { seats: Int = 0, ties: Ties = Ties {} }

fn Merit.minus(self, other: Merit) -> Merit {
  bonds = @ties.bonds - other.ties.bonds
  friendships = @ties.friendships - other.ties.friendships
  Merit { seats: @seats - other.seats, ties: Ties { bonds, friendships } }
}

pub fn merit(draft: Draft, circles: [Circle]) -> Merit {
  var ties = Ties {}
  for circle in circles {
    for at, one in circle.members {
      for other in circle.members[..at] { ties.add(draft.matches.pair(one, other)) }
    }
  }

  Merit { seats: circles.sum(circle => circle.members.size), ties }
}

// A better seating, in which this person has joined someone.
fn with_more_ties(
  draft: Draft,
  circles: [Circle],
  person: Person,
  home: Circle,
  edit budget: Budget,
) -> List<Circle>? {
  party = draft.matches.parties(newcomers_in(draft, home)).first_where(it => it.has(person))
    else panic("each newcomer is in a party")
  budget.spend(moves: party.size)
  at_home = draft.matches.ties_to(party, home.members)
  hosts = circles.filter(host => draft.matches.ties_to(party, host.members) > at_home)
  if best_among(draft, circles, party, hosts, edit budget) is some(better) { return better }

  // Two who each have nobody may yet meet in a third circle.
  if not is_alone(draft, circles, person) { return none }
  for other in draft.newcomers() {
    if not budget.may_seek_ties() { break }
    if draft.matches.ties_to([person], [other]) > Ties {}
        and is_alone(draft, circles, other)
        and best_anywhere(draft, circles, [person, other], edit budget) is some(better) {
      return better
    }
  }

  none
}

// This tries a new circle too.
fn best_anywhere(
  draft: Draft,
  circles: [Circle],
  party: [Person],
  edit budget: Budget,
) -> List<Circle>? {
  hosts = circles + [new_circle(circles)]
  best_among(draft, hosts, party, hosts, edit budget)
}

// The best way to seat a party in one of the hosts, or none if it's no better than what there is.
fn best_among(
  draft: Draft,
  circles: [Circle],
  party: [Person],
  hosts: [Circle],
  edit budget: Budget,
) -> List<Circle>? {
  if draft.matches.clash(party, party) { return none }
  left_over = without_seats(draft, circles).filter(person => not party.has(person))
  var best: List<Circle>? = none, best_gain = (Merit {}, 0)
  for host in hosts {
    after = seat_together(draft, circles, party, left_over, host.number, edit budget) else continue
    gain = gain_from(draft, circles, after) else continue
    if gain > best_gain { (best, best_gain) = (after, gain) }
  }

  best
}

fn without_seats(draft: Draft, circles: [Circle]) -> List<Person> {
  var is_seated = List.filled(draft.matches.ids.size, false)
  for circle in circles {
    for person in circle.members { is_seated[person] = true }
  }

  draft.newcomers().filter(person => not is_seated[person])
}

// The merit and the comfort that a seating adds, or none if it adds no merit. It may have dropped
// circles, but the rest are in the same order. Few differ, so only those are measured.
fn gain_from(draft: Draft, before: [Circle], after: [Circle]) -> (Merit, Int)? {
  var ended = List<Circle>(), begun = List<Circle>(), next = 0
  for was in before {
    if after.get(next) is some(now) and now.number == was.number {
      next += 1
      if now.members == was.members { continue }
      begun.push(now)
    }

    ended.push(was)
  }

  gained = merit(draft, begun).minus(merit(draft, ended))
  if gained > Merit {} { (gained, comfort(draft, begun) - comfort(draft, ended)) } else { none }
}

// How well the circles suit the newcomers in them.
fn comfort(draft: Draft, circles: [Circle]) -> Int {
  circles.sum(circle => newcomers_in(draft, circle).sum(person => {
    draft.matches.fit(person, circle.members) + mood_points(circle.mood)
  }))
}

// Puts a party in the host circle, and moves other newcomers until every circle follows the rules
// again. That may cost someone their seat. Returns none if it finds no room for the party.
fn seat_together(
  draft: Draft,
  circles: [Circle],
  party: [Person],
  left_over: [Person],
  number: CircleNumber,
  edit budget: Budget,
) -> List<Circle>? {
  budget.spend(moves: 1)
  var after = copy circles, unseated = List<Person>()
  host = after.find_where(circle => circle.number == number) else panic("the host is a circle")
  unseat(edit after, party)
  after[host].members.extend(party)

  while after[host].members.size > draft.limits.max
      or draft.matches.clash(party, after[host].members) {
    budget.spend(moves: 1)
    leaver = try readiest_to_leave(draft, after, host, party)
    unseat(edit after, [leaver])
    unseated.push(leaver)
  }

  // A circle that's too small is one that the draft has formed, so it can be given up.
  unseated.extend(left_over)
  for at in 0..after.size {
    while not draft.can_stand(after[at].members) {
      budget.spend(moves: 1)
      if readiest_to_join(draft, after, at, party, unseated) is some(joiner) {
        unseat(edit after, [joiner])
        unseated.retain(it => it != joiner)
        after[at].members.push(joiner)
      } else {
        unseated.extend(after[at].members)
        after[at].members.clear()
      }
    }
  }

  after.retain(circle => not circle.members.is_empty())
  for person in unseated.filter(it => not left_over.has(it)) {
    to = draft.best_circle(after, [person]) else continue
    after[to].members.push(person)
  }

  after
}

// Of the newcomers in the party's way who have somewhere else to go, the one with least to lose.
fn readiest_to_leave(
  draft: Draft,
  circles: [Circle],
  host: CircleIndex,
  party: [Person],
) -> Person? {
  members = circles[host].members
  others = circles.filter(it => {
    it.number != circles[host].number and 0 < it.members.size < draft.limits.max
  })

  able = newcomers_in(draft, circles[host]).filter(person => {
    not party.has(person) and others.any(circle => draft.has_place_for(circle, [person]))
  })

  able.min_by(person => {
    could_stay = not draft.matches.clash([person], party)
    (could_stay, draft.matches.ties_to([person], members), draft.matches.fit(person, members))
  })
}

// Who would best make up a circle's numbers: someone who has no seat, or else a newcomer whose own
// circle can spare them.
fn readiest_to_join(
  draft: Draft,
  circles: [Circle],
  short: CircleIndex,
  party: [Person],
  unseated: [Person],
) -> Person? {
  members = circles[short].members
  can_join = unseated.filter(it => not draft.matches.clash([it], members))
  if can_join.max_by(it => draft.matches.fit(it, members)) is some(best) { return best }

  var spare = List<(Ties, Int, Person)>()
  for home in circles {
    if home.members.size <= draft.limits.min { continue }
    for person in newcomers_in(draft, home) {
      if party.has(person) or draft.matches.clash([person], members) { continue }
      loss = draft.matches.fit(person, home.members) - draft.matches.fit(person, members)
      spare.push((draft.matches.ties_to([person], home.members), loss, person))
    }
  }

  spare.min().map(((_, _, person)) => person)
}

fn unseat(edit circles: [Circle], people: [Person]) {
  for edit circle in circles { circle.members.retain(it => not people.has(it)) }
}

fn circle_of(circles: [Circle], person: Person) -> Circle? {
  circles.first_where(circle => circle.members.has(person))
}

fn newcomers_in(draft: Draft, circle: Circle) -> List<Person> {
  circle.members.filter(person => draft.is_newcomer(person))
}

// Whether someone has a seat, but no tie to anyone beside them.
fn is_alone(draft: Draft, circles: [Circle], person: Person) -> Bool {
  circle_of(circles, person) is some(home)
    and draft.matches.ties_to([person], home.members) == Ties {}
}

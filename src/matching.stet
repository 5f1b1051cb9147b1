// How well clients suit one another. The planner asks about millions of pairs, so each client gets
// a number here, and every pair is scored once.
import ./activity { Activity }
import ./profile { PartOfDay, Profile }
import ./roster { Roster }

// All that a plan is made from.
pub data Facts {
  roster: Frozen<Roster>,
  profiles: Map<Text, Profile>,       // of every active client
  mutual_friends: Set<(Text, Text)>,  // in both orders
  activity: Activity,
  now: Moment,
}

// A position in `Matches.ids`.
pub type Person = Size

const schedule_points = 30  // if one person's times are all among the other's
const goal_points = 20      // likewise
const friend_points = 60
const answer_points = 5  // for each post that either answered of the other's
const max_answer_points = 30
const bond_points = 100

// There are up to 250,000 of these, so each kind of points is a byte.
pub data Pair {
  schedule: u8,
  goals: u8,
  answers: u8 = 0,
  are_friends: Bool = false,
  are_bonded: Bool = false,
  are_apart: Bool = false,
}

// The points for how well the two know each other.
fn Pair.closeness(self) -> Int {
  Int(@answers)
    + (if @are_friends { friend_points } else { 0 })
    + (if @are_bonded { bond_points } else { 0 })
}

// A *tie* is a bond or a mutual friendship. One bond counts for more than any number of
// friendships.
pub data Ties is Ordered { bonds: Int = 0, friendships: Int = 0 }

pub fn Ties.add(edit self, pair: Pair) {
  @bonds += Int(pair.are_bonded)
  @friendships += Int(pair.are_friends)
}

pub type Matches { pub readonly ids: List<Text>, pairs: List<List<Pair>> }

pub fn Matches.new(facts: Facts) -> Matches {
  ids = facts.roster.active.keys()
  traits = ids.map(id => Traits(facts.profiles.get(id) else panic("a client has a profile")))
  var pairs = traits.map(one => traits.map(other => Pair {
    schedule: overlap(one.slots, other.slots, schedule_points),
    goals: overlap(one.goals, other.goals, goal_points),
  }))

  for (one, other) in facts.mutual_friends {
    edit_pair(edit pairs, facts.roster, one, other, pair => { pair.are_friends = true })
  }

  facts.roster.apart.each((asker, other) => {
    edit_pair(edit pairs, facts.roster, asker, other, pair => { pair.are_apart = true })
  })

  for (one, other), count in facts.activity.answers {
    edit_pair(edit pairs, facts.roster, one, other, pair => {
      pair.answers = u8(min(Int(pair.answers) + count * answer_points, max_answer_points))
      pair.are_bonded = facts.activity.are_bonded(one, other)
    })
  }

  Matches { ids, pairs }
}

// Edits the pair in both orders, unless one of the two is inactive.
fn edit_pair(
  edit pairs: List<List<Pair>>,
  roster: Roster,
  one: Str,
  other: Str,
  change: fn(edit Pair),
) {
  if roster.active.position(one) is some(i) and roster.active.position(other) is some(j) {
    change(edit pairs[i][j])
    change(edit pairs[j][i])
  }
}

// A profile, with a bit for each slot and goal.
type Traits { slots: u32 = 0, goals: u32 = 0 }

fn Traits.new(profile: Profile) -> Traits {
  var traits = Traits {}
  for slot in profile.schedule {
    traits.slots |= u32(1) << (Int(slot.day) * PartOfDay.all.size + Int(slot.time))
  }

  for goal in profile.goals { traits.goals |= u32(1) << Int(goal) }

  traits
}

// The share of `points` for how much of the smaller set is also in the other.
fn overlap(one: u32, other: u32, points: Int) -> u8 {
  shared = (one & other).count_ones()
  if shared == 0 {
    0
  } else {
    u8(points * shared / min(one.count_ones(), other.count_ones()))
  }
}

pub fn Matches.people(self, is_wanted: fn(Str) -> Bool) -> List<Person> {
  var found = List<Person>()
  for person, id in @ids {
    if is_wanted(id) { found.push(person) }
  }

  found
}

pub fn Matches.pair(self, one: Person, other: Person) -> Pair { @pairs[one][other] }

pub fn Matches.are_tied(self, one: Person, other: Person) -> Bool {
  pair = @pair(one, other)
  pair.are_friends or pair.are_bonded
}

// The ties between a party and the others in a group.
pub fn Matches.ties_to(self, party: [Person], group: [Person]) -> Ties {
  var ties = Ties {}
  for other in group {
    if party.has(other) { continue }
    for one in party { ties.add(@pair(one, other)) }
  }

  ties
}

// How well someone suits the others in a group. Likeness is averaged, so that a large circle isn't
// favored, and closeness is added up, so that a friend counts for as much in any circle.
pub fn Matches.fit(self, person: Person, group: [Person]) -> Int {
  var likeness = 0, closeness = 0, others = 0
  for other in group {
    if other == person { continue }
    pair = @pair(person, other)
    likeness += Int(pair.schedule) + Int(pair.goals)
    closeness += pair.closeness()
    others += 1
  }

  if others == 0 { 0 } else { likeness / others + closeness }
}

pub fn Matches.party_fit(self, party: [Person], group: [Person]) -> Int {
  party.sum(person => @fit(person, group)) / party.size
}

pub fn Matches.clash(self, party: [Person], group: [Person]) -> Bool {
  party.any(one => group.any(other => @pair(one, other).are_apart))
}

// Splits people into parties that should stay together, because a chain of bonds links them.
pub fn Matches.parties(self, people: [Person]) -> List<List<Person>> {
  var parties = List<List<Person>>(), seen = Set<Person>()
  for first in people {
    if not seen.add(first) { continue }
    var party: List<Person> = [first], next = 0
    while next < party.size {
      for other in people {
        if @pair(party[next], other).are_bonded and seen.add(other) { party.push(other) }
      }

      next += 1
    }

    parties.push(party)
  }

  parties
}

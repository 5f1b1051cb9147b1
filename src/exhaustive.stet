// The third stage of placing.stet. It finds the best of all the ways to seat a few newcomers,
// without moving anyone else.
import ./draft { Circle, Draft, new_circle }
import ./matching { Person }

const max_newcomers = 10  // The work triples with each one.

// Some of the newcomers, with a bit for each.
type Group = Int

// These turn the order of `reuniting.Merit` into one number that can be added up. Each outweighs
// what ten newcomers can get from all that's below it. The points from matching.stet, for how well
// a circle suits them, come last.
const seat_weight = 100_000_000_000
const bond_weight = 100_000_000
const friendship_weight = 100_000

// Returns none if there are too many newcomers. The draft's own circles keep their positions.
pub fn best_seating(draft: Draft) -> List<Circle>? {
  newcomers = draft.newcomers()
  if newcomers.size > max_newcomers { return none }
  parties = List.filled_by(1 << newcomers.size, group => members_of(group, newcomers))
  party_points = parties.map(party => points_within(draft, party))
  var hosts = copy draft.circles
  for _ in 0..newcomers.size / draft.limits.min { hosts.push(new_circle(hosts)) }

  // By group: the most points that its members can get in the hosts so far.
  var best = List.filled(parties.size, 0), choices = List<List<Group>>()
  for host in hosts {
    host_points = points_for_joining(draft, host, newcomers)
    points = List.filled_by(parties.size, group => {
      fits = draft.limits.min <= host.members.size + parties[group].size <= draft.limits.max
      if fits { (try party_points[group]) + (try host_points[group]) } else { none }
    })

    choices.push(add_host(edit best, points))
  }

  var left: Group = parties.size - 1
  for at, chosen in reverse choices {
    hosts[at].members.extend(parties[chosen[left]])
    left ^= chosen[left]
  }

  hosts.filter(host => not host.members.is_empty())
}

// Updates `best` for one more host, given the points that each group would get there. Returns, for
// each group, which of its members then join that host.
fn add_host(edit best: List<Int>, points: [Int?]) -> List<Group> {
  earlier = copy best
  var chosen = List.filled(best.size, 0)
  for joiners, gain in points {
    gained = gain else continue

    // This goes through each group of the others, down to the empty one.
    others = (best.size - 1) ^ joiners
    var rest = others
    loop {
      if earlier[rest] + gained > best[rest | joiners] {
        best[rest | joiners] = earlier[rest] + gained
        chosen[rest | joiners] = joiners
      }

      if rest == 0 { break }
      rest = (rest - 1) & others
    }
  }

  chosen
}

fn members_of(group: Group, newcomers: [Person]) -> List<Person> {
  var members = List<Person>()
  for at, person in newcomers {
    if ((group >> at) & 1) == 1 { members.push(person) }
  }

  members
}

// What a party gets from sitting together anywhere, or none if they may not.
fn points_within(draft: Draft, party: [Person]) -> Int? {
  if draft.matches.clash(party, party) { return none }
  var points = 0
  for at, person in party {
    points += seat_weight
      + tie_weight(draft, person, party[..at])
      + draft.matches.fit(person, party)
  }

  points
}

// By group: what it gets from the host's own members, or none if one of it can't join them.
fn points_for_joining(draft: Draft, host: Circle, newcomers: [Person]) -> List<Int?> {
  var points: List<Int?> = [0]
  for person in newcomers {
    own = draft.appeal(host, [person]).map(it => it + tie_weight(draft, person, host.members))
    points.append(points.map(others => (try others) + (try own)))
  }

  points
}

fn tie_weight(draft: Draft, person: Person, mates: [Person]) -> Int {
  ties = draft.matches.ties_to([person], mates)
  ties.bonds * bond_weight + ties.friendships * friendship_weight
}

// Finds the few changes that would do most for quiet circles and overlooked clients.
import ./draft { CircleIndex, Draft, mood_points, Party, Step, steps_to }
import ./matching { Person }
import ./plan { Kind }

// What new company is worth to someone who isn't being answered.
const fresh_start_points = 25

data Option { kind: Kind, steps: List<Step>, gain: Int }

pub fn regroup(edit draft: Draft) {
  while draft.may_regroup() {
    best = options(draft).max_by(option => option.gain) else break
    draft.decide(best.kind, best.steps)
  }
}

// The best option for each circle that needs one. A circle takes part in one regrouping at most.
fn options(draft: Draft) -> List<Option> {
  open = draft.unchanged_circles()
  leavers = List.filled_by(draft.circles.size, circle => would_leave(draft, circle))
  open.filter_map(from => {
    var best: Option? = none
    others = open.filter(circle => circle != from)
    members = draft.circles[from].members
    if draft.circles[from].mood is :quiet and members.all(person => draft.may_move(person)) {
      for to in others { consider(edit best, draft, :merge, steps_to(to, members)) }
      if scatter(draft, members, others) is some(steps) {
        consider(edit best, draft, :disband, steps)
      }
    }

    for party in leavers[from] {
      for to in others {
        consider(edit best, draft, :move, steps_to(to, party))
        if to < from { continue }  // That circle has considered these swaps.
        for other in leavers[to] {
          consider(edit best, draft, :swap, steps_to(to, party) + steps_to(from, other))
        }
      }
    }

    best
  })
}

// The parties that a circle isn't serving. Nobody else is moved for the sake of liveliness.
fn would_leave(draft: Draft, circle: CircleIndex) -> List<Party> {
  draft.movable_parties(circle).filter(party => {
    draft.circles[circle].mood is :quiet or party.all(person => draft.is_overlooked(person))
  })
}

// Sends each party to the best of the other circles, or returns none if one has nowhere to go.
fn scatter(draft: Draft, members: [Person], others: [CircleIndex]) -> List<Step>? {
  var hosts = others.map(circle => draft.circles[circle]), steps = List<Step>()
  for party in draft.matches.parties(members) {
    host = try draft.best_circle(hosts, party)
    hosts[host].members.extend(party)
    steps.append(steps_to(others[host], party))
  }

  steps
}

fn consider(edit best: Option?, draft: Draft, kind: Kind, take steps: List<Step>) {
  gain = total_gain(draft, steps) else return
  if gain > (best?.gain else 0) { best = Option { kind, steps, gain } }
}

// Returns none if the steps would break a rule, or if anyone who moves wouldn't gain by it.
fn total_gain(draft: Draft, steps: [Step]) -> Int? {
  var total = 0
  for step in steps {
    from = draft.circle_of(step.person) else panic("only those in a circle are regrouped")
    (home, host) = (draft.circles[from].mood, draft.circles[step.to].mood)
    if host is :quiet and home is not :quiet { return none }

    (left, joined) = (draft.members_after(from, steps), draft.members_after(step.to, steps))
    if not draft.can_stand(left) or not draft.can_stand(joined) { return none }
    if draft.matches.clash([step.person], joined) { return none }
    if draft.is_joined_by(step.person, left) { return none }

    gain = fresh_start_points
      + mood_points(host)
      + draft.matches.fit(step.person, joined)
      - draft.matches.fit(step.person, draft.circles[from].members)
    if gain <= 0 { return none }
    total += gain
  }

  total
}

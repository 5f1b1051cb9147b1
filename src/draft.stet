// A plan while it's being made: the circles as they would be, and the changes that lead there.
import ./activity { Mood }
import ./matching { Facts, Matches, Person }
import ./plan { Change, Kind, PlannedMove, Reason }
import ./roster { CircleNumber, Limits }

// People who move together.
pub type Party = List<Person>

pub fn split_up(party: Party) -> List<Party> { party.map(person => List.filled(1, person)) }

pub data Circle { number: CircleNumber, members: List<Person>, mood: Mood }

// An empty circle, with the lowest number that the others leave free.
pub fn new_circle(others: [Circle]) -> Circle {
  taken = Set.of(others.map(circle => Int(circle.number)))
  var number = 1
  while taken.has(number) { number += 1 }
  Circle { number: CircleNumber(number), members: [], mood: :new }
}

// A position in `Draft.circles`.
pub type CircleIndex = Int

pub data Step { person: Person, to: CircleIndex }

pub fn steps_to(circle: CircleIndex, party: [Person]) -> List<Step> {
  party.map(person => Step { person, to: circle })
}

data Decision { kind: Kind, steps: List<Step> }

pub type Draft {
  facts: read Facts,  // These two are large, so the copies of a draft share them.
  pub readonly matches: read Matches,
  pub readonly limits: Limits,
  pub readonly circles: List<Circle>,
  decisions: List<Decision> = [],
  moved: Set<Person> = Set(),
  regrouped: Set<CircleIndex> = Set(),  // the circles that a regrouping has changed
  regroupings: Int = 0,
  homes: List<CircleIndex?>,        // each person's circle
  first_homes: List<CircleIndex?>,  // the same, when the draft began
}

pub fn Draft.new(facts: Facts, matches: Matches) -> Draft {
  roster = copy facts.roster
  circles = roster.circles().map(number => Circle {
    number,
    members: matches.people(id => roster.circle_of(id) == number),
    mood: facts.activity.mood(roster, number, facts.now),
  })

  homes =
    List.filled_by(matches.ids.size, person => circles.find_where(it => it.members.has(person)))
  Draft { facts, matches, limits: roster.limits, circles, homes, first_homes: homes }
}

// A newcomer is someone who was unplaced when the draft began.
pub fn Draft.is_newcomer(self, person: Person) -> Bool { @first_homes[person] is none }

pub fn Draft.newcomers(self) -> List<Person> {
  List.filled_by(@homes.size, person => Person(person)).filter(person => @is_newcomer(person))
}

// The newcomers who have no seat yet.
pub fn Draft.left_over(self) -> List<Person> {
  @newcomers().filter(person => @circle_of(person) is none)
}

pub fn Draft.circle_of(self, person: Person) -> CircleIndex? { @homes[person] }

pub fn Draft.is_overlooked(self, person: Person) -> Bool {
  @facts.activity.is_overlooked(@matches.ids[person])
}

pub fn Draft.may_regroup(self) -> Bool { @regroupings < plan.max_regroupings }

pub fn Draft.unchanged_circles(self) -> List<CircleIndex> {
  List.filled_by(@circles.size, circle => circle).filter(circle => not @regrouped.has(circle))
}

// Nobody moves twice in one plan, or before they've settled in.
pub fn Draft.may_move(self, person: Person) -> Bool {
  not @moved.has(person)
    and @facts.roster.seats.get(@matches.ids[person]) is some(seat)
    and activity.is_settled(seat, @facts.now)
}

// Whether any of this company comes from outside the person's circle, and has a tie to them.
pub fn Draft.is_joined_by(self, person: Person, company: [Person]) -> Bool {
  company.any(it => @first_homes[it] != @first_homes[person] and @matches.are_tied(person, it))
}

// Those who could leave a circle without parting a bond.
pub fn Draft.movable_parties(self, circle: CircleIndex) -> List<Party> {
  @matches.parties(@circles[circle].members).filter(party => party.all(it => @may_move(it)))
}

pub fn Draft.members_after(self, circle: CircleIndex, steps: [Step]) -> List<Person> {
  var members = @circles[circle].members.filter(it => not steps.any(step => step.person == it))
  for step in steps {
    if step.to == circle { members.push(step.person) }
  }

  members
}

// A circle is either within the limits or gone.
pub fn Draft.can_stand(self, members: [Person]) -> Bool {
  members.is_empty() or @limits.min <= members.size <= @limits.max
}

pub table mood_points(mood: Mood) -> Int {
  :lively => 30
  :new    => 0
  :quiet  => -10
}

pub fn Draft.has_place_for(self, circle: Circle, party: [Person]) -> Bool {
  circle.members.size + party.size <= @limits.max and not @matches.clash(party, circle.members)
}

// How good a circle would be for a party, or none if they can't join it.
pub fn Draft.appeal(self, circle: Circle, party: [Person]) -> Int? {
  if not @has_place_for(circle, party) { return none }
  @matches.party_fit(party, circle.members) + mood_points(circle.mood)
}

// Of two circles that are as good, this picks the smaller.
pub fn Draft.best_circle(self, circles: [Circle], party: [Person]) -> CircleIndex? {
  var open = List<(Int, Int, CircleIndex)>()
  for at, circle in circles {
    if @appeal(circle, party) is some(points) { open.push((-points, circle.members.size, at)) }
  }

  open.min().map(((_, _, at)) => at)
}

// Starts a circle of these people.
pub fn Draft.form(edit self, founders: [Person]) {
  @circles.push(new_circle(@circles))
  @decide(:form, steps_to(@circles.size - 1, founders))
}

// A party that joins a circle which this draft has formed is listed with its founders.
pub fn Draft.place(edit self, party: [Person], circle: CircleIndex) {
  steps = steps_to(circle, party)
  if @decisions.find_where(it => it.kind is :form and it.steps[0].to == circle) is some(at) {
    @take_steps(steps)
    @decisions[at].steps.extend(steps)
  } else {
    @decide(:place, steps)
  }
}

pub fn Draft.decide(edit self, kind: Kind, steps: [Step]) {
  sources = steps.filter_map(step => @homes[step.person])
  if not sources.is_empty() {
    @regroupings += 1
    @regrouped.extend(sources + steps.map(step => step.to))
  }

  @take_steps(steps)
  @decisions.push(Decision { kind, steps: copy steps })
}

fn Draft.take_steps(edit self, steps: [Step]) {
  for step in steps {
    if @homes[step.person] is some(from) { @circles[from].members.retain(it => it != step.person) }
    @circles[step.to].members.push(step.person)
    @homes[step.person] = step.to
    @moved.add(step.person)
  }
}

pub fn Draft.changes(self) -> List<Change> {
  @decisions.map(decision => Change {
    kind: decision.kind,
    moves: decision.steps.map(step => PlannedMove {
      client: @matches.ids[step.person],
      from: @facts.roster.circle_of(@matches.ids[step.person]),
      to: @circles[step.to].number,
      reasons: Reason.all.filter(reason => @applies(reason, decision.kind, step)),
    }),
  })
}

fn Draft.applies(self, reason: Reason, kind: Kind, step: Step) -> Bool {
  circle = @circles[step.to]
  mates = circle.members.filter(it => it != step.person).map(it => @matches.pair(step.person, it))
  from = @facts.roster.circle_of(@matches.ids[step.person])
  match reason {
    :unplaced => from is none
    :quiet_circle => @circles.any(it => it.number == from and it.mood is :quiet)
    :overlooked => @is_overlooked(step.person)
    :makes_up_numbers => kind is :form and from is not none
    :shared_schedule => mates.any(pair => pair.schedule > 0)
    :shared_goal => mates.any(pair => pair.goals > 0)
    :mutual_friend => mates.any(pair => pair.are_friends)
    :answer_each_other => mates.any(pair => pair.are_bonded)
    :lively_circle => circle.mood is :lively
  }
}

// A plan while it's being made: the circles as they would be, and the changes that lead there.
import ./activity { Mood }
import ./matching { Facts, Matches, Person }
import ./plan { Change, Kind, PlannedMove, Reason }
import ./roster { CircleNumber, Limits }

// People who move together.
pub type Party = List<Person>

pub data Circle { number: CircleNumber, members: List<Person>, mood: Mood }

// `to` is a position in `Draft.circles`.
pub data Step { person: Person, to: Size }

pub fn steps_to(circle: Size, party: [Person]) -> List<Step> {
  party.map(person => Step { person, to: circle })
}

data Decision { kind: Kind, steps: List<Step> }

pub type Draft {
  facts: Facts,
  pub readonly matches: Matches,
  pub readonly limits: Limits,
  pub readonly circles: List<Circle>,
  decisions: List<Decision> = [],
}

pub fn Draft.new(take facts: Facts) -> Draft {
  matches = Matches(facts)
  roster = copy facts.roster
  circles = roster.circles().map(number => Circle {
    number,
    members: matches.people(id => roster.circle_of(id) == number),
    mood: facts.activity.mood(roster, number, facts.now),
  })

  Draft { facts, matches, limits: roster.limits, circles }
}

// Those who were unplaced when the draft began.
pub fn Draft.unplaced(self) -> List<Person> {
  @matches.people(id => not @facts.roster.seats.has(id))
}

table mood_points(mood: Mood) -> Int {
  :lively => 30
  :new    => 0
  :quiet  => -10
}

// How good a circle would be for a party, or none if they can't join it.
pub fn Draft.appeal(self, circle: Circle, party: [Person]) -> Int? {
  if circle.members.size + party.size > @limits.max { return none }
  if @matches.clash(party, circle.members) { return none }
  @matches.party_fit(party, circle.members) + mood_points(circle.mood)
}

// Of two circles that are as good, this picks the smaller.
pub fn Draft.best_circle(self, circles: [Circle], party: [Person]) -> Size? {
  var open = List<(Int, Int, Size)>()
  for at, circle in circles {
    if @appeal(circle, party) is some(points) { open.push((-points, circle.members.size, at)) }
  }

  open.min().map(((_, _, at)) => at)
}

// Starts a circle of these people, under the lowest number that's free.
pub fn Draft.form(edit self, founders: [Person]) {
  taken = Set.of(@circles.map(circle => Int(circle.number)))
  var number = 1
  while taken.has(number) { number += 1 }
  @circles.push(Circle { number: CircleNumber(number), members: [], mood: :new })
  @decide(:form, steps_to(@circles.size - 1, founders))
}

// A party that joins a circle which this draft has formed is listed with its founders.
pub fn Draft.place(edit self, party: [Person], circle: Size) {
  steps = steps_to(circle, party)
  if @decisions.find_where(it => it.kind is :form and it.steps[0].to == circle) is some(at) {
    @take_steps(steps)
    @decisions[at].steps.extend(steps)
  } else {
    @decide(:place, steps)
  }
}

fn Draft.decide(edit self, kind: Kind, steps: [Step]) {
  @take_steps(steps)
  @decisions.push(Decision { kind, steps: copy steps })
}

fn Draft.take_steps(edit self, steps: [Step]) {
  for step in steps { @circles[step.to].members.push(step.person) }
}

pub fn Draft.changes(self) -> List<Change> {
  @decisions.map(decision => Change {
    kind: decision.kind,
    moves: decision.steps.map(step => PlannedMove {
      client: @matches.ids[step.person],
      from: @facts.roster.circle_of(@matches.ids[step.person]),
      to: @circles[step.to].number,
      reasons: Reason.all.filter(reason => @applies(reason, step)),
    }),
  })
}

fn Draft.applies(self, reason: Reason, step: Step) -> Bool {
  circle = @circles[step.to]
  mates = circle.members.filter(it => it != step.person).map(it => @matches.pair(step.person, it))
  match reason {
    :unplaced => not @facts.roster.seats.has(@matches.ids[step.person])
    :shared_schedule => mates.any(pair => pair.schedule > 0)
    :shared_goal => mates.any(pair => pair.goals > 0)
    :mutual_friend => mates.any(pair => pair.are_friends)
    :answer_each_other => mates.any(pair => pair.are_bonded)
    :lively_circle => circle.mood is :lively
  }
}

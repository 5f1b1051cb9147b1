// Builds the facts for a test of the planner. A client's id is one letter.
import ./activity { Activity, Tally }
import ./matching { Facts }
import ./plan
import ./planner
import ./profile { Goal, PartOfDay, Profile, Slot }
import ./roster { CircleNumber, Limits, Move, Roster }

pub fn ids(letters: Str) -> List<Text> { letters.char_list().map(letter => "{letter}") }

// Circles are numbered from 1, and were formed a month ago. Nobody has posted.
pub fn world(
  circles: Str,
  unplaced: Str = "",
  limits: Limits = Limits { min: 3, max: 6 },
) -> Facts {
  everyone = ids(circles.replace(" ", "") + unplaced)
  var roster = Roster()
  roster.set_limits(limits)
  for id in everyone { roster.activate(id) }
  for i, circle in circles.words().list() {
    roster.regroup(
      ids(circle).map(client => Move { client, to: CircleNumber(i + 1) }),
      Moment.epoch(),
    )
  }

  Facts {
    roster: Frozen.of(roster),
    profiles: Map.of(everyone, id => (id, Profile {})),
    mutual_friends: Set(),
    activity: Activity {},
    now: Moment.epoch() + 720h,
  }
}

pub fn set_time(edit facts: Facts, letters: Str, time: PartOfDay) {
  for id in ids(letters) { facts.profiles[id].schedule.add(Slot { day: :sun, time }) }
}

pub fn set_goal(edit facts: Facts, letters: Str, goal: Goal) {
  for id in ids(letters) { facts.profiles[id].goals.add(goal) }
}

pub fn befriend(edit facts: Facts, one: Str, other: Str) {
  facts.mutual_friends.put((one, other))
  facts.mutual_friends.put((other, one))
}

pub fn bond(edit facts: Facts, one: Str, other: Str) {
  facts.activity.answers[(one, other)] = 2
  facts.activity.answers[(other, one)] = 2
}

pub fn keep_apart(edit facts: Facts, asker: Str, others: Str) {
  facts.roster.edit_value(roster => for other in ids(others) { roster.keep_apart(asker, other) })
}

// Each of these has had three posts answered.
pub fn enliven(edit facts: Facts, letters: Str) {
  for id in ids(letters) { facts.activity.tallies[id] = Tally { posts: 3, answered: 3 } }
}

pub fn overlook(edit facts: Facts, letters: Str) {
  for id in ids(letters) {
    facts.activity.tallies[id] = Tally { posts: 2, unanswered: 2 }
  }
}

// The roster once a new plan has been carried out.
pub fn roster_after(facts: Facts) -> Roster {
  plan.carry_out(planner.propose(facts), facts.roster, facts.activity, facts.now)
    else panic("a plan can be carried out")
}

pub fn has_no_requests(roster: Roster) -> Bool {
  roster.apart.by_asker.all((_, others) => others.is_empty())
}

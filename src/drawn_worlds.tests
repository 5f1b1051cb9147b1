// Builds practices for the planner from a test's drawn values. Each of the four builders often
// reaches cases that the others seldom do.
import ./matching { Facts }
import ./profile { PartOfDay }
import ./roster { Limits, Move }
import ./worlds { befriend, bond, enliven, ids, keep_apart, overlook, set_time, world }

pub type Who = Int where 0 <= it < 16
pub type Few = Int where 0 <= it <= 3

const letters = "abcdefghijklmnop"

pub fn letter(who: Int) -> Text { "{Char(letters[who % letters.size])}" }

pub type Event =
  // The trainer tries to seat a run of clients, early or late in the month.
  | gathers(Who, Few, Few)
  | avoids(Who, Who)
  | bonds(Who, Who)
  | befriends(Who, Who)
  | trains(Who, PartOfDay)
  | thrives(Who)
  | is_ignored(Who)
  | pauses(Who)

// Sixteen clients, to whom anything may have happened.
pub fn world_after(smallest: Few, spread: Few, events: [Event]) -> Facts {
  min = smallest + 2
  var facts = world("", letters, Limits { min, max: min + spread })
  for event in events {
    match event {
      :gathers(first, extra, lateness) => {
        moves = List.filled_by(min + extra, i => Move { client: letter(first + i), to: first + 1 })
        at = Moment.epoch() + 150h * lateness
        facts.roster.edit_value(roster => roster.regroup(moves, at)) catch _ {}
      }
      :avoids(one, other) => if one != other { keep_apart(edit facts, letter(one), letter(other)) }
      :bonds(one, other) => if one != other { bond(edit facts, letter(one), letter(other)) }
      :befriends(one, other) => if one != other { befriend(edit facts, letter(one), letter(other)) }
      :trains(who, time) => set_time(edit facts, letter(who), time)
      :thrives(who) => enliven(edit facts, letter(who))
      :is_ignored(who) => overlook(edit facts, letter(who))
      :pauses(who) => facts.roster.edit_value(roster => roster.deactivate(letter(who)))
    }
  }

  facts
}

// Whether a client's posts were answered or ignored, and whom they're bonded with.
pub data Standing { is_ignored: Bool, bonded_with: Who? }

// Three circles of four, and up to three newcomers. Random events seldom make a lively circle with
// both a bond and an overlooked client in it.
pub fn busy_world(standings: [Standing; 12], spread: Few, newcomers: Few) -> Facts {
  var facts =
    world("abcd efgh ijkl", "mno".first_bytes(newcomers), Limits { min: 2, max: 4 + spread })
  for who, standing in standings {
    if standing.is_ignored {
      overlook(edit facts, letter(who))
    } else {
      enliven(edit facts, letter(who))
    }

    if standing.bonded_with is some(pick) and pick < 4 and pick != who % 4 {
      bond(edit facts, letter(who), letter(who / 4 * 4 + pick))
    }
  }

  facts
}

// A client in a circle that has settled. Their bond and their request are about newcomers.
pub data Regular {
  is_answered: Bool,
  time: PartOfDay,
  friend: Who?,
  bonded_with: Who?,
  avoids: Who?,
}

// Three circles, and up to four newcomers. Half the time there's just one free seat, so that the
// plan has to borrow.
pub fn settled_world(regulars: [Regular; 11], smallest: Few, spread: Few, newcomers: Few) -> Facts {
  limits = Limits { min: min(2 + smallest, 3), max: max(3 + spread, 4) }
  var facts = world("abcd efgh ijk", "lmno".first_bytes(newcomers + 1), limits)
  for who, regular in regulars {
    id = letter(who)
    if regular.is_answered { enliven(edit facts, id) } else { overlook(edit facts, id) }
    set_time(edit facts, id, regular.time)
    match regular.friend {
      some(0..=2) => for newcomer in ids("lmno") { befriend(edit facts, id, newcomer) }
      some(pick) if pick % 15 != who => befriend(edit facts, id, letter(pick % 15))
      else => {}
    }

    if regular.bonded_with is some(pick) and pick >= 12 { bond(edit facts, id, letter(pick - 1)) }
    if regular.avoids is some(pick) and pick >= 12 { keep_apart(edit facts, id, letter(pick - 1)) }
  }

  facts
}

// How many more members each circle has than the least that's allowed, if the limits let it.
pub type Extras = List<Few> where it.size <= 3

// New circles, whose members can't be moved yet, so a plan for them is all about seating newcomers.
pub data Venue { smallest: Few, spread: Few, extras: Extras }

pub fn Venue.limits(self) -> Limits { Limits { min: @smallest + 2, max: @smallest + 2 + @spread } }

// Each circle's members, who have capital letters.
pub fn Venue.circles(self) -> List<Text> {
  List.filled_by(@extras.size, at => {
    size = @limits().min + @extras[at] % (@spread + 1)
    copy ["ABCDEFGH", "IJKLMNOP", "QRSTUVWX"][at].first_bytes(size)
  })
}

pub fn Venue.with_unplaced(self, count: Int) -> Facts {
  var facts =
    world(@circles().join(" "), "abcdefghijklmnopqrstuvwxyz".first_bytes(count), @limits())
  facts.now = Moment.epoch()
  facts
}

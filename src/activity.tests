import ./roster { Move }
import ./worlds { enliven, ids, world }

fn is_overlooked_after(answered: Int, unanswered: Int) -> Bool {
  tally = Tally { posts: answered + unanswered, answered, unanswered }
  Activity { tallies: Map.of_pairs([("ann", tally)]) }.is_overlooked("ann")
}

test is_overlooked_after {
  0, 0 => false
  0, 1 => false
  0, 2 => true
  1, 2 => true
  2, 2 => false
  3, 2 => false
  9, 8 => false
  8, 9 => true
}

// The mood of a circle of "abc" and these newcomers, in which only "a" and "b" have been answered.
fn mood_with(newcomers: Str, days_since: Int) -> Mood {
  var facts = world("abc", newcomers, roster.Limits { min: 3, max: 7 })
  enliven(edit facts, "ab")
  moves = ids(newcomers).map(client => Move { client, to: 1 })
  facts.roster.edit_value(it => it.regroup(moves, facts.now - 24h * days_since))
  facts.activity.mood(facts.roster, 1, facts.now)
}

test mood_with {
  "x", 0     => :lively
  "xyz", 0   => :lively  // Exactly half have settled.
  "wxyz", 13 => :new
  "wxyz", 14 => :quiet
}

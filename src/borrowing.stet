// The last stage of placing.stet. It forms circles for the newcomers who are left over, and makes
// up the numbers with people from other circles.
import ./draft { Draft, Party, split_up }
import ./greedy
import ./matching { Person }

// Who is borrowed first.
pub type Order =
  | tied_last     // Those with a tie to a newcomer who has joined them, or may yet, come last.
  | by_fit_alone  // It's whoever loses least by leaving.

pub fn seat_left_over(edit draft: Draft, order: Order) {
  var waiting = split_up(draft.left_over())
  while draft.may_regroup() {
    is_formed = greedy.form_circle(
      edit draft,
      edit waiting,
      (it, founders) => borrow(it, edit founders, order),
    )
    if not is_formed { return }

    // Borrowing frees seats too, which may suit those who are still left.
    greedy.fill_seats(edit draft, edit waiting)
  }
}

// A party that could be borrowed.
data Loan {
  party: Party,
  home: List<Person>,  // all of the members of its circle
  goes_last: Bool,
}

// Adds parties whose own circles can spare them, until there are enough founders or no more can
// come.
fn borrow(draft: Draft, edit founders: List<Person>, order: Order) {
  loans = loans_for(draft, founders, order)
  while founders.size < draft.limits.min {
    able = loans.filter(loan => loan.is_possible(draft, founders))
    best = able.max_by(loan => (not loan.goes_last, loan.gain(draft, founders))) else break
    founders.extend(best.party)
  }
}

fn loans_for(draft: Draft, founders: [Person], order: Order) -> List<Loan> {
  // Those who are still waiting may get the seats that a loan frees.
  waiting = draft.left_over().filter(person => not founders.has(person))
  draft.unchanged_circles().flat_map(circle => {
    home = draft.circles[circle].members
    draft.movable_parties(circle).map(party => {
      goes_last = order is :tied_last
        and party.any(it => draft.is_joined_by(it, home) or draft.is_joined_by(it, waiting))
      Loan { party, home, goes_last }
    })
  })
}

fn Loan.is_possible(self, draft: Draft, founders: [Person]) -> Bool {
  @home.count(person => not founders.has(person)) - @party.size >= draft.limits.min
    and greedy.can_join(draft, @party, founders)
}

// How much better the founders would suit the party than its own circle does.
fn Loan.gain(self, draft: Draft, founders: [Person]) -> Int {
  draft.matches.party_fit(@party, founders) - draft.matches.party_fit(@party, @home)
}

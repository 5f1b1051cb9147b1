// The trainer's routes for seeing the circles.
import json { Json }
import server/http { Request, SignedIn }
import server/verbs { Verbs }
import ./access
import ./people { Named }
import ./roster { CircleNumber, Limits }
import ./state { database, State }

pub fn add_routes(edit router: http.Router<Text>) { router.read("GET /circles", show) }

data CircleView { number: CircleNumber, members: List<Named> }
data RosterView is Json { limits: Limits, circles: List<CircleView>, unplaced: List<Named> }

fn view(state: State, practice: Str) -> RosterView {
  roster = state.roster(practice)
  RosterView {
    limits: roster.limits,
    circles: roster.circles().map(number => {
      CircleView { number, members: people.all_named(state, roster.members(number)) }
    }),
    unplaced: people.all_named(state, roster.unplaced()),
  }
}

fn show(caller: SignedIn<Text>, request: Request) -> RosterView {
  database.read(request, state => view(state, access.trainer(state, caller.id).practice))
}

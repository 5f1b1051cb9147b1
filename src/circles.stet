// The trainer's routes for seeing the circles, and for arranging them by hand.
import error
import json { Json }
import server/http { Request, Response, SignedIn }
import server/verbs { Verbs }
import ./access
import ./memory
import ./people { Named }
import ./roster { CircleNumber, Limits, Move, Refusal }
import ./state { database, State }

pub fn add_routes(edit router: http.Router<Text>) {
  router.read("GET /circles", show)
  router.write("PUT /limits", set_limits)
  router.write("POST /moves", move_clients)
}

data CircleView { number: CircleNumber, members: List<Named> }
data RosterView is Json { limits: Limits, circles: List<CircleView>, unplaced: List<Named> }

fn view(state: State, practice: Str) -> RosterView {
  roster = state.roster(practice)
  RosterView {
    limits: roster.limits,
    circles: roster.circles().map(number => {
      CircleView { number, members: people.all_named(state, roster.members(number)) }
    }),
    unplaced: people.all_named(state, roster.unplaced()),
  }
}

fn show(caller: SignedIn<Text>, request: Request) -> RosterView {
  database.read(request, state => view(state, access.trainer(state, caller.id).practice))
}

fn error_for(refusal: Refusal) -> error.Error {
  match refusal {
    :not_active => error.conflict("only your active clients can be moved", code: "not_active")
    :circle_size => error.conflict("a circle would be outside the limits", code: "circle_size")
    :kept_apart => error.conflict("two people there are to be kept apart", code: "kept_apart")
  }
}

fn set_limits(caller: SignedIn<Text>, request: Request, limits: Limits) -> Response {
  database.write(request, caller, (state, tx) => {
    practice = access.trainer(state, tx.user_id).practice
    state.edit_roster(practice, roster => roster.set_limits(limits)) catch e { fail error_for(e) }
    http.json_of(200, view(state, practice))
  })
}

// `to` has to be sent, even if it's null, so that leaving it out can't unplace someone by accident.
data WantedMove { client: Text, to: CircleNumber?? }
data WantedMoves is Json { moves: List<WantedMove> }

fn move_clients(caller: SignedIn<Text>, request: Request, wanted: WantedMoves) -> Response {
  moves = wanted.moves.map(move => {
    Move { client: move.client, to: error.check_field("to", move.to, "is needed") }
  })

  error.check(Set.of(moves.map(move => move.client)).size == moves.size, "a client is listed twice")
  memory.write_even_if_full(request, caller, (state, tx) => {
    practice = access.trainer(state, tx.user_id).practice
    state.edit_roster(practice, roster => roster.regroup(moves, tx.now)) catch e {
      fail error_for(e)
    }

    http.json_of(200, view(state, practice))
  })
}

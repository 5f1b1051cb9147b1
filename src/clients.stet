// The trainer's routes for their clients.
import json { Json }
import server/http { Request, Response, SignedIn }
import server/verbs { Verbs }
import ./access
import ./memory
import ./people { Named }
import ./profile { Profile }
import ./roster { CircleNumber, Roster }
import ./state { database, State }

pub fn add_routes(edit router: http.Router<Text>) {
  router.read("GET /clients", list)
  router.write("PUT /clients/:id/active", set_active)
}

// The trainer sees `apart`, in order to arrange circles around it.
data ClientView {
  id: Text,
  name: Text,
  status: people.Status,
  circle: CircleNumber?,
  profile: Profile,
  mutual_friends: List<Text>,
  apart: List<Text>,
  apart_former: List<Named>,
}

ClientView is Json { writes_null = true }

fn view(state: State, roster: Roster, id: Str) -> ClientView {
  client = state.client(id)
  avoided = people.avoided_by(state, client.practice, id)
  ClientView {
    id,
    name: client.name,
    status: people.status(roster, id),
    circle: roster.circle_of(id),
    profile: client.profile,
    mutual_friends: state.mutual_friends_of(id),
    apart: avoided.present,
    apart_former: avoided.former,
  }
}

data ClientsView is Json { clients: List<ClientView> }

fn list(caller: SignedIn<Text>, request: Request) -> ClientsView {
  database.read(request, state => {
    practice = access.trainer(state, caller.id).practice
    roster = state.roster(practice)
    ids = state.clients.all_with_key(it => it.practice, practice).keys()
    ClientsView { clients: ids.map(id => view(state, roster, id)).sorted_by(it => it.name[..]) }
  })
}

data Activation is Json { active: Bool }

fn set_active(caller: SignedIn<Text>, request: Request, id: Str, wanted: Activation) -> Response {
  memory.write_even_if_full(request, caller, (state, tx) => {
    me = access.trainer(state, tx.user_id)
    me.check_is_own_client(state, tx, id)
    if wanted.active { state.end_break(id, tx.now) } else { state.begin_break(id) }
    http.json_of(200, view(state, state.roster(me.practice), id))
  })
}

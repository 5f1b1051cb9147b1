// A client's own routes: their circle, their profile, and whom they'd like to be with or without.
import error
import json { Json }
import server/http { Request, Response, SignedIn }
import server/members { Members }
import server/verbs { Verbs }
import ./access
import ./memory
import ./people { Named }
import ./profile { Profile }
import ./roster { CircleNumber }
import ./state { database, Friendship, State }

const max_friends = 50
const max_kept_apart = 50

pub fn add_routes(edit router: http.Router<Text>) {
  router.read("GET /me", show)
  router.write("PUT /me/profile", set_profile)
  router.read("GET /people", list_people)
  router.write("PUT /me/friends/:id", add_friend)
  router.write("DELETE /me/friends/:id", remove_friend)
  router.write("PUT /me/apart/:id", keep_apart)
  router.write("DELETE /me/apart/:id", allow_together)
}

pub data MyCircle { number: CircleNumber, joined_at: Moment, members: List<Named> }

// `friends` and `apart` are the people that this client has named, and never those who named them.
pub data MyView {
  id: Text,
  name: Text,
  trainer: Text,
  status: people.Status,
  circle: MyCircle?,
  profile: Profile,
  friends: List<Named>,
  apart: List<Named>,
  apart_former: List<Named>,
}

pub MyView is Json { writes_null = true }

pub fn view(state: State, user: Str) -> MyView {
  me = access.client(state, user)
  client = state.client(me.id)
  practice = state.practices.get(me.practice) else panic("a practice outlasts its clients")
  avoided = people.avoided_by(state, me.practice, me.id)
  MyView {
    id: me.id,
    name: client.name,
    trainer: practice.trainer_name,
    status: people.status(me.roster, me.id),
    circle: me.roster.seats.get(me.id).map(seat => MyCircle {
      number: seat.circle,
      joined_at: seat.joined_at,
      members: people.all_named(state, me.roster.members(seat.circle)),
    }),
    profile: client.profile,
    friends: people.all_named(state, state.friends_of(me.id)),
    apart: people.all_named(state, avoided.present),
    apart_former: avoided.former,
  }
}

fn show(caller: SignedIn<Text>, request: Request) -> MyView {
  database.read(request, state => view(state, caller.id))
}

fn set_profile(caller: SignedIn<Text>, request: Request, profile: Profile) -> Response {
  database.write(request, caller, (state, tx) => {
    me = access.client(state, tx.user_id)
    _ = state.clients.update(me.id, client => { client.profile = profile })
    http.json_of(200, profile)
  })
}

pub data PeopleView is Json { people: List<Named> }

// All of the other clients, so that one can be named before ever sharing a circle with them. A
// deleted client's row stays for a moment, so it's `accounts` that says who is left.
pub fn people_view(state: State, accounts: Members, user: Str) -> PeopleView {
  // Every client gets the list, and breaks make no difference to who is in it.
  claim succeeds == (state.clients.row(user) is not none)
  claim if succeeds {
    every id: Text {
      result.people.any(person => person.id == id)
        == (id != user
          and state.clients.row(id)?.practice == state.clients.row(user)?.practice
          and accounts.get(id) is not none)
    }
  }

  me = access.client(state, user)
  ids = state.clients.all_with_key(it => it.practice, me.practice).keys()
  others = ids.filter(id => id != me.id and accounts.get(id) is not none)
  PeopleView { people: people.all_named(state, others) }
}

fn list_people(caller: SignedIn<Text>, request: Request) -> PeopleView {
  accounts = database.members()
  database.read(request, state => people_view(state, accounts, caller.id))
}

fn add_friend(caller: SignedIn<Text>, request: Request, id: Str) -> Response {
  database.write(request, caller, (state, tx) => {
    me = access.client(state, tx.user_id)
    me.check_is_other_client(state, tx, id)
    state.friends.put((me.id, id), Friendship {})
    if state.friends.count_under(me.id) > max_friends {
      fail error.conflict("you have named too many friends", code: "too_many_friends")
    }

    http.empty(204)
  })
}

fn remove_friend(caller: SignedIn<Text>, request: Request, id: Str) -> Response {
  database.write(request, caller, (state, tx) => {
    me = access.client(state, tx.user_id)
    me.check_is_other_client(state, tx, id)
    state.friends.remove((me.id, id))
    http.empty(204)
  })
}

fn keep_apart(caller: SignedIn<Text>, request: Request, id: Str) -> Response {
  memory.write_urgently(request, caller, (state, tx) => {
    me = access.client(state, tx.user_id)
    me.check_is_other_client(state, tx, id)
    state.edit_roster(me.practice, roster => roster.keep_apart(me.id, id))
    if state.roster(me.practice).avoided_by(me.id).size > max_kept_apart {
      fail error.conflict("you have named too many people", code: "too_many_apart")
    }

    http.empty(204)
  })
}

fn allow_together(caller: SignedIn<Text>, request: Request, id: Str) -> Response {
  database.write(request, caller, (state, tx) => {
    me = access.client(state, tx.user_id)
    if not me.roster.avoids(me.id, id) { me.check_is_other_client(state, tx, id) }
    state.withdraw_request(me.practice, me.id, id)
    http.empty(204)
  })
}

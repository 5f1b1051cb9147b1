// The rules that every change to the stored data has to follow. `rules` lists them, and says how
// each is kept. What a rule means is in a function of its own: below if it runs, and otherwise in
// proved_rules.stet.
part of state

pub State is saved_state.Stored {
  keeps_members = true
  keeps_jobs = true

  // A `proved require` has to stand here, and not in a helper, for its proof to fall to each route
  // and job. Only the tests that break a rule on purpose have `skips_proof`.
  fn rules(before: State, after: State, edit tx: Tx) {
    user = tx.user_id
    home = before.practice_of(user) else after.practice_of(user)

    // CHECKED AND PROVED. A change that breaks one of these isn't saved, and no route or job makes
    // such a change. Put a new rule here if it can be proved.
    kept_decisions =
      tx.keeps_rule("only the trainer decides on a plan", trainer_decides(before, after, user))
    proved require kept_decisions

    kept_seating = tx.keeps_rule(
      "only the trainer puts someone into a circle",
      trainer_seats(before, after, user),
    )
    proved require kept_seating

    kept_dates = tx.keeps_rule("a move exposes no earlier post", seats_are_dated(before, after))
    proved require kept_dates

    kept_breaks = tx.keeps_rule(
      "a break names the circle that its client has just left",
      breaks_are_true(before, after),
    )
    proved require kept_breaks

    kept_posts = tx.keeps_rule(
      "a post is for its author's present circle, and is never edited",
      posts_are_addressed(before, after, user),
    )
    proved require kept_posts

    kept_replies = tx.keeps_rule(
      "a reply is for its author's present circle, which has the post's author, and is never edited",
      replies_are_addressed(before, after, user),
    )
    proved require kept_replies

    // CHECKED. A change that breaks one of these isn't saved either, but they aren't proved as they
    // stand. A proof starts from any stored rows at all, and most of them rest on more than that.
    // What is proved of one stands beside it.

    // Erasing finds a client's rows by their id, so this rests on where those were written.
    tx.guard_rule("nobody changes another practice's data", stays_home(before, after, user, home))

    // This rests on the library's accounts, and on how it compares their names.
    tx.guard_rule("a request to be kept apart follows its name", follows_names(before, after, tx))

    // Closing a practice removes its roster, so this rests on that roster having no request left.
    requests_hold = requests_stand(before, after, user)
    tx.guard_rule("only its asker withdraws a request to be kept apart", requests_hold)
    if not tx.skips_proof {
      proved require if before.has_sound_rosters() { requests_hold }
    }

    // Erasing a past seat rests on the library's accounts. Adding one is proved.
    tx.guard_rule(
      "a past seat is one that its client had",
      past_seats_are_true(before, after, tx, home),
    )
    if not tx.skips_proof {
      proved require history.adds_only_ended_seats(before, after)
    }

    // The proof of this goes through only in the words of a spec function, which can't run.
    tx.guard_rule("a seat that ends is kept", ended_seats_are_kept(before, after))
    if not tx.skips_proof {
      proved require history.tracks_seats(before, after)
    }

    // ONLY PROVED. These speak of whole tables, which would take too long to read on each change.
    if not tx.skips_proof {
      proved require if before.has_sound_rosters() { after.has_sound_rosters() }
      proved require history.keeps_clients_at_home(before, after)
      proved require if before.has_sound_rosters() { returns_are_harmless(before, after) }
      proved require approvals_are_fair(before, after, tx.now)
    }
  }
}

// The practice that someone runs or is a client of.
fn State.practice_of(self, user: Str) -> Text? {
  if @practices.has(user) { user } else { @clients.get(user)?.practice }
}

// The monthly job has no user. It may set a date and propose a plan, and nothing else.
fn trainer_decides(before: State, after: State, user: Str) -> Bool {
  is_job = user == ""
  dates_hold = after.plan_dates.all_changes(before.plan_dates, (id, _, now) => {
    id == user or (is_job and now is not none)
  })

  dates_hold and after.plans.all_changes(before.plans, (id, _, now) => {
    id == user or (is_job and now?.decision == :pending)
  })
}

fn trainer_seats(before: State, after: State, user: Str) -> Bool {
  after.rosters.all_changes(before.rosters, (id, was, now) => {
    id == user or (was is some(earlier) and now is some(later) and seats_nobody(earlier, later))
  })
}

fn seats_nobody(before: Roster, after: Roster) -> Bool {
  after.seats.all((client, seat) => before.seats.get(client) == seat)
}

// A roster's own methods keep this. The rule stops one from being replaced by another.
fn seats_are_dated(before: State, after: State) -> Bool {
  after.rosters.all_changes(before.rosters, (_, was, now) => {
    if was is some(earlier) and now is some(later) { later.follows(earlier) } else { true }
  })
}

fn breaks_are_true(before: State, after: State) -> Bool {
  after.breaks.all_changes(before.breaks, (id, _, now) => {
    left = now else return true
    practice = before.clients.get(id)?.practice else return false
    before.rosters.get(practice)?.audience_of(id) == left
      and after.rosters.get(practice)?.active.has(id) == false
  })
}

fn posts_are_addressed(before: State, after: State, user: Str) -> Bool {
  after.posts.all_changes(before.posts, ((practice, _), was, now) => {
    post = now else return true
    was is none
      and post.author == user
      and post.practice == practice
      and after.rosters.get(practice)?.audience_of(user) == post.audience
  })
}

fn replies_are_addressed(before: State, after: State, user: Str) -> Bool {
  after.replies.all_changes(before.replies, ((practice, id, _), was, now) => {
    reply = now else return true
    post = after.posts.get((practice, id)) else return false
    was is none
      and reply.to == post.author
      and reply.message.author == user
      and reply.message.practice == practice
      and after.rosters.get(practice) is some(roster)
      and roster.audience_of(user) == reply.message.audience
      and roster.are_together(user, post.author)
  })
}

// `home` is the user's own practice.
fn stays_home(before: State, after: State, user: Str, home: Text?) -> Bool {
  // A new table won't compile until it's listed here.
  State {
    practices,
    rosters,
    breaks,
    invitations,
    clients,
    former_clients,
    friends,
    posts,
    replies,
    past_seats: _,  // `past_seats_are_true` covers this one,
    plans: _,       // and `trainer_decides` these two.
    plan_dates: _,
  } = after

  practices.all_changes(before.practices, (id, _, _) => id == user)
    and rosters.all_changes(before.rosters, (id, _, _) => id == home)
    and breaks.all_changes(before.breaks, (id, _, _) => before.practice_of(id) == home)
    and invitations.all_old_rows(before.invitations, row => row.practice == home)
    and invitations.all_new_values(before.invitations, row => row.practice, id => id == user)
    and clients.all_old_rows(before.clients, row => row.practice == home)
    and clients.all_new_values(before.clients, row => row.practice, id => id == home)
    and former_clients.all_changes(before.former_clients, ((id, _), _, _) => id == home)
    and friends.all_changes(before.friends, ((one, other), _, _) => {
      before.practice_of(one) == home and before.practice_of(other) == home
    })
    and posts.all_changes(before.posts, ((practice, _), _, _) => practice == home)
    and replies.all_changes(before.replies, ((practice, _, _), _, _) => practice == home)
}

// The name that's kept is a deleted client's own, and whoever joins under it takes it over.
fn follows_names(before: State, after: State, tx: Tx) -> Bool {
  user = tx.user_id
  names_are_true = after.former_clients.all_changes(before.former_clients, ((_, id), _, now) => {
    former = now else return true
    before.clients.get(id)?.name == former.name and tx.members.get(id) is none
  })

  names_are_true
    and (not joins(before, after, user)
      or after.namesakes_of(tx, after.client(user).practice, user).is_empty())
}

fn joins(before: State, after: State, user: Str) -> Bool {
  after.clients.has(user) and not before.clients.has(user)
}

// Everyone else's requests stay as they are, except that one about a former client may pass to
// someone who joins.
fn requests_stand(before: State, after: State, user: Str) -> Bool {
  is_joining = joins(before, after, user)
  after.rosters.all_changes(before.rosters, (practice, was, now) => {
    earlier = was else return true
    later = now else return earlier.apart.is_empty()
    earlier.apart.are_kept_in(later.apart, may_end: (asker, other) => {
      asker == user
        or (is_joining
          and before.former_clients.has((practice, other))
          and later.avoids(asker, user))
    })
  })
}

// A past seat is one that has just ended. It goes only once its client's account has.
fn past_seats_are_true(before: State, after: State, tx: Tx, home: Text?) -> Bool {
  after.past_seats.all_changes(before.past_seats, ((client, version), was, now) => {
    seat = now else return client == tx.user_id and tx.members.get(client) is none
    was is none
      and home is some(practice)
      and before.rosters.get(practice) is some(earlier)
      and after.rosters.get(practice) is some(later)
      and earlier.seats.get(client) == seat
      and earlier.version == version
      and version < later.version
  })
}

fn ended_seats_are_kept(before: State, after: State) -> Bool {
  after.rosters.all_changes(before.rosters, (_, was, now) => {
    earlier = was else return true
    later = now else return true
    earlier.seats.all((client, seat) => {
      later.seats.get(client) == seat or after.past_seats.get((client, earlier.version)) == seat
    })
  })
}

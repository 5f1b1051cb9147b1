// The rules that every change to the stored data has to follow.
part of state

// The practice that someone runs or is a client of.
fn State.practice_of(self, user: Str) -> Text? {
  if @practices.has(user) { user } else { @clients.get(user)?.practice }
}

fn seats_nobody(before: Roster, after: Roster) -> Bool {
  after.seats.all((client, seat) => before.seats.get(client) == seat)
}

spec fn State.is_client_of(self, practice: Text, id: Text) -> Bool {
  @clients.row(id)?.practice == practice
}

// Whether each roster names only its own practice's clients. So once they've all been erased, it
// has no request to be kept apart left, and can go too. A request may be about a former client too,
// so long as their name is kept.
pub spec fn State.has_sound_rosters(self) -> Bool {
  every practice, roster in @rosters.contents() {
    (every id in roster.active { @is_client_of(practice, id) })
      and (every asker, others in roster.apart.by_asker {
        @is_client_of(practice, asker) and every other in others {
          @is_client_of(practice, other) or @former_clients.row((practice, other)) is not none
        }
      })
  }
}

pub proof fn new_state_has_sound_rosters() { claim State {}.has_sound_rosters() }

// Whether a plan that was pending has been carried out as it was shown, and has parted no bond.
spec fn is_fair_approval(before: State, after: State, practice: Text, now: Moment) -> Bool {
  before.plans.row(practice) is some(shown)
    and shown.decision is :pending
    and after.plans.row(practice)?.proposal == shown.proposal
    and before.rosters.row(practice) is some(earlier)
    and after.rosters.row(practice) is some(later)
    and plan.are_carried_out(shown.proposal.changes, earlier, later)
    and every one, _ in earlier.seats {
      every other, _ in earlier.seats {
        if activity.are_close(before, earlier, one, other, now) {
          later.circle_of(one) == later.circle_of(other)
        }
      }
    }
}

// Whether a change that has made this client active ends their break, changes nobody else's seat,
// and seats them only in the circle that they left, beside someone who was with them there.
spec fn is_harmless_return(before: State, after: State, practice: Text, id: Text) -> Bool {
  after.breaks.row(id) is none
    and before.rosters.row(practice) is some(earlier)
    and after.rosters.row(practice) is some(later)
    and (every other: Text {
      other == id or later.seats.get(other) == earlier.seats.get(other)
    })
    and if later.seats.has(id) {
      before.breaks.row(id) is some(left)
        and later.circle_of(id) == left.circle
        and any mate, _ in later.seats {
          mate != id and later.are_together(id, mate) and history.was_there(before, mate, left)
        }
    }
}

pub State is saved_state.Stored {
  keeps_members = true
  keeps_jobs = true

  fn rules(before: State, after: State, edit tx: Tx) {
    // A new table won't compile until it's listed here.
    State {
      practices,
      rosters,
      past_seats,
      breaks,
      invitations,
      clients,
      former_clients,
      friends,
      posts,
      replies,
      plans,
      plan_dates,
    } = after

    user = tx.user_id
    home = before.practice_of(user) else after.practice_of(user)

    stays_home = practices.all_changes(before.practices, (id, _, _) => id == user)
      and rosters.all_changes(before.rosters, (id, _, _) => id == home)
      and breaks.all_changes(before.breaks, (id, _, _) => before.practice_of(id) == home)
      and invitations.all_old_rows(before.invitations, row => row.practice == home)
      and invitations.all_new_values(before.invitations, row => row.practice, id => id == user)
      and clients.all_old_rows(before.clients, row => row.practice == home)
      and clients.all_new_values(before.clients, row => row.practice, id => id == home)
      and former_clients.all_changes(before.former_clients, ((id, _), _, _) => id == home)
      and friends.all_changes(before.friends, ((one, other), _, _) => {
        before.practice_of(one) == home and before.practice_of(other) == home
      })
      and posts.all_changes(before.posts, ((practice, _), _, _) => practice == home)
      and replies.all_changes(before.replies, ((practice, _, _), _, _) => practice == home)
    tx.guard_rule("nobody changes another practice's data", stays_home)

    // The monthly job has no user. It may set a date and propose a plan, and nothing else.
    is_job = user == ""
    trainer_decides = plan_dates.all_changes(
      before.plan_dates,
      (id, _, now) => id == user or (is_job and now is not none),
    )
      and plans.all_changes(
        before.plans,
        (id, _, now) => id == user or (is_job and now?.decision == :pending),
      )
    kept_trainer_decides = tx.keeps_rule("only the trainer decides on a plan", trainer_decides)
    proved require kept_trainer_decides

    trainer_seats = rosters.all_changes(before.rosters, (id, was, now) => {
      id == user or (was is some(earlier) and now is some(later) and seats_nobody(earlier, later))
    })

    kept_trainer_seats = tx.keeps_rule("only the trainer puts someone into a circle", trainer_seats)
    proved require kept_trainer_seats

    // A request about a former client may pass to someone who joins.
    is_joining = clients.has(user) and not before.clients.has(user)
    requests_stand = rosters.all_changes(before.rosters, (practice, was, now) => {
      earlier = was else return true
      earlier.apart.by_asker.all((asker, others) => {
        later = now else return others.is_empty()
        asker == user or later.apart.by_asker.get(asker) == others or others.all(other => {
          later.avoids(asker, other)
            or (is_joining
              and before.former_clients.has((practice, other))
              and later.avoids(asker, user))
        })
      })
    })

    // This is proved too, below, where it can rest on `has_sound_rosters`.
    tx.guard_rule("only its asker withdraws a request to be kept apart", requests_stand)

    // The name that's kept is a deleted client's own, and whoever joins under it takes it over.
    names_are_followed = former_clients.all_changes(before.former_clients, ((_, id), _, now) => {
      former = now else return true
      before.clients.get(id)?.name == former.name and tx.members.get(id) is none
    }) and (not is_joining or after.namesakes_of(tx, after.client(user).practice, user).is_empty())

    tx.guard_rule("a request to be kept apart follows its name", names_are_followed)

    // A roster's own methods keep this. The rule stops one from being replaced by another.
    seats_are_dated = rosters.all_changes(before.rosters, (_, was, now) => {
      if was is some(earlier) and now is some(later) { later.follows(earlier) } else { true }
    })

    kept_seats_are_dated = tx.keeps_rule("a move exposes no earlier post", seats_are_dated)
    proved require kept_seats_are_dated

    // A past seat is one that has just ended. It goes only once its client's account has.
    past_seats_are_true = past_seats.all_changes(
      before.past_seats,
      ((client, version), was, now) => {
        seat = now else return client == user and tx.members.get(user) is none
        was is none
          and home is some(practice)
          and before.rosters.get(practice) is some(earlier)
          and rosters.get(practice) is some(later)
          and earlier.seats.get(client) == seat
          and earlier.version == version
          and version < later.version
      },
    )

    tx.guard_rule("a past seat is one that its client had", past_seats_are_true)

    ended_seats_are_kept = rosters.all_changes(before.rosters, (_, was, now) => {
      earlier = was else return true
      later = now else return true
      earlier.seats.all((client, seat) => {
        later.seats.get(client) == seat or past_seats.get((client, earlier.version)) == seat
      })
    })

    tx.guard_rule("a seat that ends is kept", ended_seats_are_kept)

    breaks_are_true = breaks.all_changes(before.breaks, (id, _, now) => {
      left = now else return true
      practice = before.clients.get(id)?.practice else return false
      before.rosters.get(practice)?.audience_of(id) == left
        and rosters.get(practice)?.active.has(id) == false
    })

    kept_breaks_are_true =
      tx.keeps_rule("a break names the circle that its client has just left", breaks_are_true)
    proved require kept_breaks_are_true

    posts_are_addressed = posts.all_changes(before.posts, ((practice, _), was, now) => {
      post = now else return true
      was is none
        and post.author == user
        and post.practice == practice
        and rosters.get(practice)?.audience_of(user) == post.audience
    })

    kept_posts_are_addressed = tx.keeps_rule(
      "a post is for its author's present circle, and is never edited",
      posts_are_addressed,
    )
    proved require kept_posts_are_addressed

    replies_are_addressed = replies.all_changes(before.replies, ((practice, id, _), was, now) => {
      reply = now else return true
      post = posts.get((practice, id)) else return false
      was is none
        and reply.to == post.author
        and reply.message.author == user
        and reply.message.practice == practice
        and rosters.get(practice) is some(roster)
        and roster.audience_of(user) == reply.message.audience
        and roster.are_together(user, post.author)
    })

    kept_replies_are_addressed = tx.keeps_rule(
      "a reply is for its author's present circle, which has the post's author, and is never edited",
      replies_are_addressed,
    )
    proved require kept_replies_are_addressed

    // These are proved for every route and job, and never run.
    if not tx.skips_proof {
      proved require if before.has_sound_rosters() { after.has_sound_rosters() }
      proved require if before.has_sound_rosters() { requests_stand }
      proved require history.adds_only_ended_seats(before, after)
      proved require history.tracks_seats(before, after)
      proved require history.keeps_clients_at_home(before, after)

      proved require if before.has_sound_rosters() {
        every practice, later in rosters.contents() {
          every id in later.active {
            if before.clients.row(id) is not none
                and before.rosters.row(practice)?.active.has(id) != true {
              is_harmless_return(before, after, practice, id)
            }
          }
        }
      }

      proved require every practice, saved in plans.contents() {
        if saved.decision is :approved and before.plans.row(practice) != saved {
          is_fair_approval(before, after, practice, tx.now)
        }
      }
    }
  }
}

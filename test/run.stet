// Runs the largest practice through the built server, on real sockets and files.
import error
import json { Json }
import web
import ./steps/built {
  Account, api_for, Circles, Created, join, join_all, max_clients, move, Named, put, set_active,
  set_limits, sign_up_trainer, start,
}

data Post is Json { text: Text, reply_count: Int }
data Entry is Json { member: Named, posts: List<Post> }
data Feed is Json { entries: List<Entry> }
data Page is Json { posts: List<Post>, next: Text? }
data Tally is Json { posts: Int, answered: Int }
data Report is Json { clients: List<Tally> }

const circle_size = 12
const daily_posts = 20
const longest_message = 2_000
const callers_at_once = 4
const move_count = 100

fn fill_practice(trainer: web.Client) -> List<Account> {
  clients = join_all(trainer, max_clients, callers_at_once: callers_at_once)
  for i, client in clients {
    api = api_for(client)
    put(api, "/me/apart/{clients[(i + 1) % max_clients].id}")
    put(api, "/me/friends/{clients[(i + max_clients / 2) % max_clients].id}")
  }

  clients
}

// Everyone posts as much as they may. The first member's last post is answered.
fn chat(members: [Account]) {
  message = json.object().put("text", "🏃".repeat(longest_message)).finish()
  posts = members.map(member => {
    List.filled_by(daily_posts, _ => api_for(member).post_json<Created>("/posts", message).id)
  })

  _ = api_for(members[1]).post_json<Created>("/posts/{posts[0][daily_posts - 1]}/replies", message)
}

// How many posts a list has, read in the largest pages.
fn size_of(client: Account, path: Url) -> Int {
  var size = 0, from = ""
  loop {
    page = api_for(client).get_json<Page>("{path}?limit=200&from={from}")
    size += page.posts.size
    from = page.next else return size
  }
}

fn main() {
  var server = start()
  trainer = sign_up_trainer()
  set_limits(trainer, circle_size - 2, circle_size)
  clients = fill_practice(trainer)

  // This is refused, or else the count below is wrong.
  _ = join(trainer, "extra") catch error.Error { code: "409", .. } { clients[0] }

  plan = trainer.post_json<Created>("/plans", "\{}")
  _ = trainer.post_json<Created>("/plans/{plan.id}/approve", "\{}")
  roster = trainer.get_json<Circles>("/circles")
  if roster.circles.sum(circle => circle.members.size) != max_clients
      or not roster.unplaced.is_empty() {
    panic("the circles should hold exactly as many as may join")
  }

  largest = roster.circles.max_by(circle => circle.members.size) else panic("there's a circle")
  members = clients.filter(client => largest.members.any(member => member.id == client.id))
  chat(members)

  // All of that is really on the disk.
  server.kill_and_restart()
  if trainer.get_json<Circles>("/circles") != roster { panic("the circles have changed") }
  feed = api_for(members[1]).get_json<Feed>("/feed").entries
  if feed.last()?.member.id != members[0].id { panic("the one who was answered should be last") }
  if feed.any(entry => entry.posts.size != daily_posts) { panic("a post is lost") }
  tallies = trainer.get_json<Report>("/activity").clients
  if tallies.sum(tally => tally.answered) != 1 { panic("one post was answered") }

  // Their conversation survives any number of moves.
  for circle in 1_000..1_000 + move_count { move(trainer, members, to: _ => circle) }

  // It survives a break too, which ends where it began.
  _ = set_active(trainer, members[1], false)
  if set_active(trainer, members[1], true) != 999 + move_count { panic("they should be back") }

  if api_for(members[1]).get_json<Feed>("/feed").entries != feed
      or size_of(members[1], "/posts") != members.size * daily_posts
      or size_of(members[1], "/me/posts") != daily_posts {
    panic("a move has lost a post")
  }

  server.stop()
}

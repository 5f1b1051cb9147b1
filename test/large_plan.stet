// Makes the monthly plan, and plans by hand, for 500 unplaced clients, who each have ten bonds and
// fifty friends.
import error
import json { Json }
import random
import tasks
import web
import server/rules
import server/saved_state
import /src/state { database, PlanDate }
import ./steps/built {
  Account, api_for, Created, join_all, max_clients, move, put, seat, Server, set_limits,
  sign_up_trainer, start,
}

data Change is Json { moves: List<json.RawJson> }
data Plan is Json { status: Text, changes: List<Change> }

const circle_size = 6
const friends_on_each_side = 25
const callers_at_once = 8
const time_allowed = 15s  // It takes under 2 s, but the other scripts run beside this one.

// Each writes two posts, and every mate answers both.
fn talk(circle: [Account]) {
  for author in circle {
    for _ in 0..2 {
      post = api_for(author).post_json<Created>("/posts", `{"text":"Ran 5k"}`)
      for mate in circle.filter(it => it.id != author.id) {
        _ = api_for(mate).post_json<Created>("/posts/{post.id}/replies", `{"text":"Well done"}`)
      }
    }
  }
}

// A script can't move the server's clock. So this stops the server, and makes the plans due now.
fn turn_the_month(server: Server) {
  server.stop()
  with saved_state.Store = database.open() {
    database.upkeep().run(() => database.change(rules.no_caller(), (state, tx) => {
      for practice in state.plan_dates.all().keys() {
        state.plan_dates.put(practice, PlanDate { due_at: tx.now })
      }
    }))
  }
}

fn monthly_plan(trainer: web.Client) -> Plan {
  for _ in 0..60 {
    return trainer.get_json<Plan>("/plans/latest") catch error.Error { code: "404", .. } {
      _ = tasks.sleep(1s)
      continue
    }
  }

  panic("the monthly plan hasn't come")
}

fn check(plan: Plan) {
  if plan.status != "pending" or plan.changes.sum(change => change.moves.size) != max_clients {
    panic("the plan should seat everyone")
  }
}

fn main() {
  var server = start()
  trainer = sign_up_trainer()
  set_limits(trainer, 2, 12)
  clients = join_all(trainer, max_clients)
  var rng = random.new(1)
  for first_circle in [1, 101] {
    var shuffled = copy clients
    rng.shuffle(edit shuffled)
    seat(trainer, shuffled, circle_size, first_circle)
    circles = shuffled.chunks(circle_size).map(circle => copy circle)
    tasks.each_index(circles.size, callers_at_once, i => talk(circles[i]))
  }

  tasks.each_index(max_clients, callers_at_once, i => {
    for step in 1..=friends_on_each_side {
      (one, other) = (clients[i], clients[(i + step) % max_clients])
      put(api_for(one), "/me/friends/{other.id}")
      put(api_for(other), "/me/friends/{one.id}")
    }
  })

  move(trainer, clients, to: _ => none)
  set_limits(trainer, 11, 12)

  turn_the_month(server)
  server = start()
  check(monthly_plan(trainer))

  for (min, max) in [(11, 12), (3, 6)] {
    set_limits(trainer, min, max)
    reply = trainer.request("/plans", web.Request { method: "POST", timeout: time_allowed })
    check(json.decode<Plan>(reply.body))
  }

  server.stop()
}

// Makes the monthly plan, and plans by hand, for 500 unplaced clients, who each have ten bonds and
// fifty friends.
import error
import exec
import json { Json }
import random
import tasks
import web
import server/rules
import server/saved_state
import /src/state { database, PlanDate }
import ./steps/built { Account, api_for, Created, join, Move, put, seat, sign_up_trainer, start }

data Change is Json { moves: List<json.RawJson> }
data Plan is Json { status: Text, changes: List<Change> }

const client_count = 500
const circle_size = 6
const friends_on_each_side = 25
const callers_at_once = 8
const time_allowed = 15s  // It takes under 2 s, but the other scripts run beside this one.

// Each writes two posts, and every mate answers both.
fn talk(circle: [Account]) {
  for author in circle {
    for _ in 0..2 {
      post = api_for(author).post_json<Created>("/posts", `{"text":"Ran 5k"}`)
      for mate in circle.filter(it => it.id != author.id) {
        _ = api_for(mate).post_json<Created>("/posts/{post.id}/replies", `{"text":"Well done"}`)
      }
    }
  }
}

// A script can't move the server's clock. So this stops the server, and makes the plans due now.
fn turn_the_month(server: exec.Child) {
  if exec.stop(server, :term, 10s) is not :exited(0) { panic("the server didn't stop cleanly") }
  with saved_state.Store = database.open() {
    database.upkeep().run(() => database.change(rules.no_caller(), (state, tx) => {
      for practice in state.plan_dates.all().keys() {
        state.plan_dates.put(practice, PlanDate { due_at: tx.now })
      }
    }))
  }
}

fn monthly_plan(trainer: web.Client) -> Plan {
  for _ in 0..60 {
    return trainer.get_json<Plan>("/plans/latest") catch error.Error { code: "404", .. } {
      _ = tasks.sleep(1s)
      continue
    }
  }

  panic("the monthly plan hasn't come")
}

fn check(plan: Plan) {
  if plan.status != "pending" or plan.changes.sum(change => change.moves.size) != client_count {
    panic("the plan should seat everyone")
  }
}

fn main() {
  var server = start()
  trainer = sign_up_trainer()
  put(trainer, "/limits", `{"min":2,"max":12}`)
  clients = List.filled_by(client_count, i => join(trainer, "client{i}"))
  var rng = random.new(1)
  for first_circle in [1, 101] {
    var shuffled = copy clients
    rng.shuffle(edit shuffled)
    seat(trainer, shuffled, circle_size, first_circle)
    circles = shuffled.chunks(circle_size).map(circle => copy circle)
    tasks.each_index(circles.size, callers_at_once, i => talk(circles[i]))
  }

  tasks.each_index(client_count, callers_at_once, i => {
    for step in 1..=friends_on_each_side {
      (one, other) = (clients[i], clients[(i + step) % client_count])
      put(api_for(one), "/me/friends/{other.id}")
      put(api_for(other), "/me/friends/{one.id}")
    }
  })

  moves = clients.map(client => Move { client: client.id, to: none })
  _ = trainer.post_json<json.RawJson>("/moves", json.object().put("moves", moves).finish())
  put(trainer, "/limits", `{"min":11,"max":12}`)

  turn_the_month(server)
  server = start()
  check(monthly_plan(trainer))

  for limits in [`{"min":11,"max":12}`, `{"min":3,"max":6}`] {
    put(trainer, "/limits", limits)
    reply = trainer.request("/plans", web.Request { method: "POST", timeout: time_allowed })
    check(json.decode<Plan>(reply.body))
  }

  if exec.stop(server, :term, 10s) is not :exited(0) { panic("the server didn't stop cleanly") }
}

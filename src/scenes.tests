// Steps that the scenes share. A scene runs the real server on a simulated network, disk and clock.
import json
import server/scenarios { Reply, TestClient, anonymous, as_user, kill, start }
import ./main

// Someone who is signed in.
pub data User { id: Text, api: TestClient }

pub fn with_server(scene: fn()) { scenarios.run(main.main, scene) }

pub fn kill_and_restart() {
  kill()
  start([])
}

pub fn password_of(name: Str) -> Text { "{name} password" }

pub fn credentials(name: Str) -> Text {
  json.object().put("name", name).put("password", password_of(name)).finish()
}

fn signed_in(name: Str, reply: Reply) -> User {
  User { id: reply.text_at("id"), api: as_user(name).with_login(reply) }
}

pub fn new_trainer(name: Str) -> User {
  signed_in(name, anonymous().post("/trainers", credentials(name)))
}

pub fn new_session(name: Str) -> User {
  signed_in(name, anonymous().post("/login", credentials(name)))
}

pub fn User.invite(self) -> Text { @api.post("/invitations", "").text_at("code") }

pub fn try_joining(code: Str, name: Str) -> Reply {
  form = json.object().put("code", code).put("name", name).put("password", password_of(name))
  anonymous().post("/join", form.finish())
}

pub fn User.new_client(self, name: Str) -> User { signed_in(name, try_joining(@invite(), name)) }

// The texts at `field` in each item of a list, with spaces between them.
pub fn listed(reply: Reply, list: Str, field: Str = "name") -> Text {
  List.filled_by(reply.int_at("{list}.size"), i => reply.text_at("{list}.{i}.{field}")).join(" ")
}

// A trainer's circles and then the unplaced, as in "ann bo cy, di ed flo / gus".
pub fn User.outline(self) -> Text {
  reply = @api.get("/circles")
  circles = List.filled_by(reply.int_at("circles.size"), i => listed(reply, "circles.{i}.members"))
  "{circles.join(", ")} / {listed(reply, "unplaced")}".trim()
}

pub fn User.try_setting_limits(self, min: Int, max: Int) -> Reply {
  @api.put("/limits", json.object().put("min", min).put("max", max).finish())
}

pub fn User.set_limits(self, min: Int, max: Int) {
  expect @try_setting_limits(min, max).status() == 200
}

pub fn User.try_moving(self, clients: [User], to: Int?) -> Reply {
  circle = to.map(number => "{number}") else "null"
  moves = clients.map(client => "\{\"client\":\"{client.id}\",\"to\":{circle}}")
  @api.post("/moves", "\{\"moves\":[{moves.join(",")}]}")
}

pub fn User.move(self, clients: [User], to: Int?) {
  expect @try_moving(clients, to).status() == 200
}

// Has each of the names join, and puts them in a circle.
pub fn User.new_circle(self, number: Int, names: Str) -> List<User> {
  clients = names.words().map(name => @new_client(name))
  @move(clients, number)
  clients
}

// A refusal's status and code, as in "409 kept_apart".
pub fn refusal(reply: Reply) -> Text { "{reply.status()} {reply.text_at("error")}" }

pub fn User.avoid(self, other: User) { expect @api.put("/me/apart/{other.id}", "").status() == 204 }

pub fn User.make_up(self, other: User) {
  expect @api.delete("/me/apart/{other.id}").status() == 204
}

pub fn saying(text: Str) -> Text { json.object().put("text", text).finish() }

// Returns the post's id.
pub fn User.post(self, text: Str) -> Text { @api.post("/posts", saying(text)).text_at("id") }

// The texts of the posts that a client can read, newest first.
pub fn User.reads(self) -> Text { listed(@api.get("/posts"), "posts", "text") }

pub fn User.journal(self) -> Text { listed(@api.get("/me/posts"), "posts", "text") }

// The texts in each page of a list of posts or replies, as in "P3 P2 | P1".
pub fn User.pages(self, path: Str, limit: Int) -> Text {
  list = if path.ends_with("/replies") { "replies" } else { "posts" }
  var pages = List<Text>(), from = ""
  loop {
    page = @api.get("{path}?limit={limit}&from={from}")
    pages.push(listed(page, list, "text"))
    if page.json_at("next") == "null" { return pages.join(" | ") }
    from = page.text_at("next")
  }
}

// The texts of the replies that a client sees on a post, or else the refusal. The post's own route
// has to agree, and so does its `reply_count`.
pub fn User.thread(self, post: Str) -> Text {
  (one, replies) = (@api.get("/posts/{post}"), @api.get("/posts/{post}/replies"))
  if one.status() != 200 {
    expect refusal(replies) == refusal(one)
    return refusal(one)
  }

  expect one.int_at("reply_count") == replies.int_at("replies.size")
  listed(replies, "replies", "text")
}

pub fn User.try_replying(self, post: Str, text: Str = "Well done") -> Reply {
  @api.post("/posts/{post}/replies", saying(text))
}

pub fn User.reply(self, post: Str, text: Str = "Well done") {
  expect @try_replying(post, text).status() == 201
}

pub fn User.set_active(self, client: User, is_active: Bool) {
  expect @api.put("/clients/{client.id}/active", "\{\"active\":{is_active}}").status() == 200
}

pub fn User.dismiss(self, client: User) {
  expect @api.delete("/clients/{client.id}").status() == 204
}

pub fn User.try_leaving(self, password: Str) -> Reply {
  @api.call("DELETE", "/me", json.object().put("password", password).finish())
}

// Deletes the account that signed up under this name.
pub fn User.leave(self, name: Str) { expect @try_leaving(password_of(name)).status() == 204 }

pub fn User.befriend(self, other: User) {
  expect @api.put("/me/friends/{other.id}", "").status() == 204
}

// Returns the plan's id.
pub fn User.ask_for_plan(self) -> Text { @api.post("/plans", "").text_at("id") }

pub fn User.try_approving(self, plan: Str) -> Reply { @api.post("/plans/{plan}/approve", "") }

pub fn User.plan_status(self) -> Text { @api.get("/plans/latest").text_at("status") }

// Steps that the scenes share. A scene runs the real server on a simulated network, disk and clock.
import server/scenarios { Reply, TestClient, anonymous, as_user }
import ./main

// Someone who is signed in.
pub data User { id: Text, api: TestClient }

pub fn with_server(scene: fn()) { scenarios.run(main.main, scene) }

pub fn credentials(name: Str) -> Text { "\{\"name\":\"{name}\",\"password\":\"{name} password\"}" }

fn signed_in(name: Str, reply: Reply) -> User {
  User { id: reply.text_at("id"), api: as_user(name).with_login(reply) }
}

pub fn new_trainer(name: Str) -> User {
  signed_in(name, anonymous().post("/trainers", credentials(name)))
}

pub fn new_session(name: Str) -> User {
  signed_in(name, anonymous().post("/login", credentials(name)))
}

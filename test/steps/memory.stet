// Fills the built server's memory, which a scene can't do.
import error
import exec
import json
import ./built { Account, api_for, Created }

const daily_replies = 100
const refusals_when_full = 10  // in a row, since one may only be for memory that's briefly in use

pub fn limit_of(size: Literal) -> exec.EnvVar {
  exec.EnvVar { name: "STET_MEMORY", value: "{size}" }
}

// Returns false if there's no room for it.
pub fn say(client: Account, path: Url) -> Bool {
  message = json.object().put("text", "🏃".repeat(2_000)).finish()
  _ = api_for(client).post_json<Created>(path, message) catch error.Error { code: "507", .. } {
    return false
  }

  true
}

// Clients who reply to their own posts, one after another. Each fills about 800 KB.
pub type Talkers { pub readonly clients: List<Account>, posts: List<Created>, replies: Int = 0 }

pub fn Talkers.new(take clients: List<Account>) -> Talkers {
  posts = clients.map(client => api_for(client).post_json<Created>("/posts", `{"text":"Ran 5k"}`))
  Talkers { clients, posts }
}

// Returns whether there was room for a reply.
fn Talkers.talk(edit self) -> Bool {
  at = @replies / daily_replies
  was_taken = say(@clients[at], "/posts/{@posts[at].id}/replies")
  @replies += Int(was_taken)
  was_taken
}

// Adds about 2 MB, and returns whether there was room for it all.
pub fn Talkers.fill_some(edit self) -> Bool {
  for _ in 0..250 {
    if not @talk() { return false }
  }

  true
}

// The server frees a little now and then, so call this again before each step.
pub fn Talkers.fill_memory(edit self) {
  var refusals = 0
  while refusals < refusals_when_full {
    refusals = if @talk() { 0 } else { refusals + 1 }
  }
}

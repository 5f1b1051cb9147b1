// Runs generated actions on the real server and on a plain model of who is in which circle, and
// compares what everyone is shown after each one. The model has no versions: a post just lists who
// was there.
import server/scenarios { move_clock }
import ./scenes { kill_and_restart, listed, new_trainer, saying, with_server }

type Who = Int where 0 <= it < 5
type Circle = Int where 1 <= it <= 2

type Action =
  | move(Who, Circle?)
  | move_two(Who, Who, Circle?)
  | avoid(Who, Who)
  | make_up(Who, Who)
  | set_active(Who, Bool)
  | post(Who)
  | answer_newest(Who)
  | crash

type Actions = List<Action> where it.size <= 14

data Post {
  id: Text,
  text: Text,
  author: Int,
  were_there: Set<Int>,
  have_left: Set<Int> = Set(),
  is_answered: Bool = false,
}

data Break { circle: Int?, mates: List<Int> }

// Circles have two or three members.
data Model {
  circles: List<Int?> = [1, 1, 1, 2, 2],
  inactive: Map<Int, Break> = Map(),
  apart: Set<(Int, Int)> = Set(),
  posts: List<Post> = [],
  queue: List<Int> = [0, 1, 2, 3, 4],  // Whoever is answered goes to the back.
}

fn Model.mates(self, who: Int) -> List<Int> {
  @queue.filter(other => @circles[who] is not none and @circles[other] == @circles[who])
}

fn Model.is_sound(self) -> Bool {
  @queue.all(who => @mates(who).size is 0 | 2 | 3) and @apart.all(it => not @mates(it.0).has(it.1))
}

fn Model.put(edit self, who: Int, circle: Int?) {
  if @circles[who] == circle { return }
  @circles[who] = circle
  for edit post in @posts { post.have_left.add(who) }
}

fn Model.take_out(edit self, who: Int) {
  mates = @mates(who)
  for mate in mates {
    if mate == who or mates.size == 2 { @put(mate, none) }
  }
}

// Returns whether the move is allowed.
fn Model.move(edit self, people: [Int], to: Int?) -> Bool {
  var after = copy self
  for who in people { after.put(who, to) }
  if people.any(who => @inactive.has(who)) or not after.is_sound() { return false }
  self = after
  true
}

fn Model.pause(edit self, who: Int) {
  if @inactive.has(who) { return }
  @inactive[who] = Break { circle: @circles[who], mates: @mates(who) }
  @take_out(who)
}

fn Model.resume(edit self, who: Int) {
  Break { circle, mates } = @inactive.swap_remove(who) else return
  if mates.any(mate => @circles[mate] == circle) { _ = @move([who], circle) }
}

fn Model.reads(self, who: Int, post: Post) -> Bool {
  post.were_there.has(who)
    and (post.author == who or not post.have_left.has(who) or @mates(who).has(post.author))
    and not @apart.has((who, post.author))
}

fn Model.readable(self, who: Int) -> List<Post> { @posts.filter(it => @reads(who, it)).reversed() }

// No post gets to be seven days old here.
fn Model.feed(self, who: Int) -> List<Int> {
  open = @readable(who).filter(post => not post.is_answered)
  others = @mates(who).filter(mate => mate != who)
  others.sorted_by(mate => not open.any(post => post.author == mate))
}

test "the server agrees with a plain model of the circles" (actions: Actions) with scenarios {
  set_time_limit(2m)
  with_server(() => {
    tess = new_trainer("tess")
    tess.set_limits(2, 3)
    users = tess.new_circle(1, "c0 c1 c2") + tess.new_circle(2, "c3 c4")
    var model = Model {}
    for step, action in actions {
      move_clock(1s)
      match action {
        :move(who, to) => {
          is_moved = tess.try_moving([users[who]], to).status() == 200
          expect is_moved == model.move([who], to)
        }
        :move_two(one, other, to) => if one != other {
          is_moved = tess.try_moving([users[one], users[other]], to).status() == 200
          expect is_moved == model.move([one, other], to)
        }
        :avoid(who, other) => if who != other {
          users[who].avoid(users[other])
          if model.mates(who).has(other) { model.take_out(who) }
          model.apart.add((who, other))
        }
        :make_up(who, other) => {
          _ = users[who].api.delete("/me/apart/{users[other].id}")
          model.apart.swap_remove((who, other))
        }
        :set_active(who, is_active) => {
          tess.set_active(users[who], is_active)
          if is_active { model.resume(who) } else { model.pause(who) }
        }
        :post(who) => {
          reply = users[who].api.post("/posts", saying("{step}"))
          expect (reply.status() == 201) == (model.circles[who] is not none)
          if reply.status() == 201 {
            were_there = Set.of(model.mates(who))
            model.posts.push(Post {
              id: reply.text_at("id"),
              text: "{step}",
              author: who,
              were_there,
            })
          }
        }
        :answer_newest(who) => {
          mates = model.mates(who)
          edit post = model.posts.last() else continue
          is_taken = users[who].try_replying(post.id).status() == 201
          expect is_taken == (post.were_there.has(who) and mates.has(post.author))
          if is_taken and who != post.author {
            post.is_answered = true
            model.queue = model.queue.filter(other => other != post.author) + [post.author]
          }
        }
        :crash => kill_and_restart()
      }

      var unplaced = List<Text>()
      for who, user in users {
        if model.inactive.has(who) { continue }
        if model.circles[who] is none { unplaced.push("c{who}") }
        expect user.reads() == model.readable(who).map(post => post.text).join(" ")
        expect listed(user.api.get("/feed"), "entries", "member.name")
          == model.feed(who).map(mate => "c{mate}").join(" ")
      }

      expect listed(tess.api.get("/circles"), "unplaced") == unplaced.join(" ")
    }
  })
}

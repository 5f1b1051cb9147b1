// Who is asking. A handler gets its practice from one of these checks, and never from the request,
// so it can't be led to another practice's rows.
import error
import ./state { State }

pub check AsTrainer { pub readonly practice: Text }

pub fn trainer(state: State, user: Str) -> AsTrainer {
  claim if succeeds { result.practice == user }

  if not state.practices.has(user) {
    fail error.forbidden("only a trainer may do this", code: "not_trainer")
  }

  AsTrainer { practice: user }
}

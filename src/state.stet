// The stored data, and the rules that every change to it has to follow.
import server/saved_state { Tx }
import server/store

// One trainer's business. Its id is the trainer's own.
pub data Practice { trainer_name: Text }

pub type State { pub practices: store.Table<Text, Practice> = store.Table() }
pub State is store.Tables

pub const database = saved_state.Database<State>.new()

pub State is saved_state.Stored {
  keeps_members = true

  fn rules(before: State, after: State, edit tx: Tx) {
    // A new table won't compile until it's listed here.
    State { practices } = after

    own_practice = practices.all_changes(before.practices, (id, _, _) => id == tx.user_id)
    tx.guard_rule("only its trainer changes a practice", own_practice)
  }
}

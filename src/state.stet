// The stored data, and the rules that every change to it has to pass.
import server/saved_state { Tx }
import server/store

// A crew's account has role 0.
pub const dispatcher_role = 1

pub data Crew { name: Text }

pub type State {
  pub crews: store.Table<Text, Crew> = store.Table(),  // by the id of the crew's account
}

pub State is store.Tables

pub const database = saved_state.Database<State>.new()

pub State is saved_state.Stored {
  keeps_members = true

  // This runs after every change, whichever route or job made it. If a rule is broken, nothing is
  // saved.
  fn rules(before: State, after: State, edit tx: Tx) {
    State { crews } = after  // A new table won't compile until it's listed here.
    is_dispatcher = tx.role >= dispatcher_role

    crews_kept = crews.all_changes(before.crews, (_, _, _) => is_dispatcher)
    tx.guard_rule("only a dispatcher changes the crews", crews_kept)
  }
}

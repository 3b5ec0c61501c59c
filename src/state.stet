// The stored data, and the rules that every change to it has to pass.
import server/saved_state { Tx }
import server/store
import ./zones { Zone }

pub type State {
  // A copy of the operator's file, which is brought up to date at each start.
  pub zones: List<Zone> = [],
}

pub State is store.Tables

pub const database = saved_state.Database<State>.new()

pub State is saved_state.Stored {
  fn rules(before: State, after: State, edit tx: Tx) {
    // A new field won't compile until it's listed here.
    State { zones } = after

    tx.guard_rule("no caller changes the zones", zones == before.zones or tx.user_id == "")
  }
}

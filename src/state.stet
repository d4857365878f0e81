// The stored data, and the rules that every change to it follows.
import server/saved_state { Tx }
import server/store
import ./profile { Profile }

pub data Machine { profile: Profile }

pub type State { pub machines: store.Table<Text, Machine> = store.Table() }
pub State is store.Tables

pub const database = saved_state.Database<State>.new()

const max_machines = 100_000

pub State is saved_state.Stored {
  keeps_members = true

  fn rules(_before: State, after: State, edit tx: Tx) {
    State { machines } = after  // A new table won't compile until it's listed here.

    tx.guard_rule(
      "there are at most 100,000 machines",
      machines.size() <= max_machines,
      message: "There are too many machines.",
    )
  }
}

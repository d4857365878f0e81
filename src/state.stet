// The stored data, and the rules that every change to it follows.
import server/saved_state { Tx }
import server/store
import ./access
import ./profile { Profile }

// `by` is a member's id.
pub data Stamp { by: Text, at: Moment }

pub fn stamp(tx: Tx) -> Stamp { Stamp { by: tx.user_id, at: tx.now } }

// A machine with no approval is a draft.
pub data Machine { profile: Profile, revision: Int = 1, approval: Stamp? = none }

pub type State { pub machines: store.Table<Text, Machine> = store.Table() }
pub State is store.Tables

pub const database = saved_state.Database<State>.new()

const max_machines = 100_000

pub State is saved_state.Stored {
  keeps_members = true

  fn rules(before: State, after: State, edit tx: Tx) {
    State { machines } = after  // A new table won't compile until it's listed here.

    only_drafts = machines.all_changes(before.machines, (_, was, now) => {
      was?.approval is none and now?.approval is none
    })

    kept_approvals = tx.keeps_rule(
      "only a supervisor approves a machine, or changes an approved one",
      only_drafts or access.is_supervisor(tx),
    )
    proved require kept_approvals

    revised_as_drafts = machines.all_changes(before.machines, (_, was, now) => match (was, now) {
      (some(a), some(b)) if a.profile != b.profile => b.revision > a.revision and b.approval is none
      else => true
    })

    kept_revisions = tx.keeps_rule("a changed profile is a new draft", revised_as_drafts)
    proved require kept_revisions

    tx.guard_rule(
      "there are at most 100,000 machines",
      machines.size() <= max_machines,
      message: "There are too many machines.",
    )
  }
}

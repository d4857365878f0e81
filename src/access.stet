// Who may do what. Everyone who's signed in may see every machine and visit.
import error
import server/saved_state { Tx }
import ./state { Machine }

// A role includes the ones above it here. server/members stores its rank.
pub table Role | rank: Int {
  engineer     | 0
  supervisor   | 1
  admin        | 2
}

pub fn is_supervisor(tx: Tx) -> Bool { tx.role >= Role.supervisor.rank }

pub fn check_supervisor(tx: Tx) {
  if not is_supervisor(tx) { fail error.forbidden("Only a supervisor may do that.") }
}

// Anyone may correct a draft.
pub fn check_may_revise(tx: Tx, machine: Machine) {
  if machine.approval is not none { check_supervisor(tx) }
}

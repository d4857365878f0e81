// Who may do what. Everyone who's signed in may see every machine and visit.
import error
import server/saved_state { Tx }
import ./state { Machine, VisitRow }

// A role includes the ones above it here. server/members stores its rank.
pub table Role | rank: Int {
  engineer     | 0
  supervisor   | 1
  admin        | 2
}

pub fn is_supervisor(tx: Tx) -> Bool { tx.role >= Role.supervisor.rank }

pub fn check_supervisor(tx: Tx) {
  if not is_supervisor(tx) { fail error.forbidden("Only a supervisor may do that.") }
}

// Anyone may correct a draft.
pub fn check_may_revise(tx: Tx, machine: Machine) {
  if machine.approval is not none { check_supervisor(tx) }
}

// `work` is anything that carries a visit on.
pub type VisitAction = work | stop

// A supervisor may stop anyone's visit, so that an abandoned one doesn't block its machine.
pub fn check_may(tx: Tx, action: VisitAction, row: VisitRow) {
  if row.started.by == tx.user_id or (action is :stop and is_supervisor(tx)) { return }
  fail error.forbidden("This is another engineer's visit.")
}

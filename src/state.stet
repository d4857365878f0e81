// The stored data, and the rules that every change to it follows.
import error
import server/saved_state { Tx }
import server/store
import ./access
import ./profile { Profile }
import ./trial { Trial }
import ./visit { Run, Visit }
import ./weights { same_weights }

// `by` is a member's id.
pub data Stamp { by: Text, at: Moment }

pub fn stamp(tx: Tx) -> Stamp { Stamp { by: tx.user_id, at: tx.now } }

// The trials of one visit, which later ones use in place of their own.
pub data SavedResponse { visit: Text, approval: Stamp, trials: List<Trial> }

// A machine with no approval is a draft.
pub data Machine {
  profile: Profile,
  revision: Int = 1,
  approval: Stamp? = none,
  response: SavedResponse? = none,
} where response is none or approval is not none

// `step_number` goes up with each thing that the engineer reports, so that none is taken twice.
pub data VisitRow {
  machine: Text,
  revision: Int,
  started: Stamp,
  ended: Stamp? = none,
  step_number: Int = 1,
  visit: Visit,
} where (ended is not none) == visit.has_ended()

// Both are by machine, which can have only one open visit.
pub data VisitIndexes { machine: store.Index<Text>, open: store.Index<Text> }

pub VisitIndexes is store.Indexes<Text, VisitRow> {
  fn add_keys(edit self, _id: Text, row: VisitRow) {
    @machine.add(row.machine)
    if not row.visit.has_ended() { @open.add_unique(row.machine) }
  }
}

pub type State {
  pub machines: store.Table<Text, Machine> = store.Table(),
  pub visits: store.Table<Text, VisitRow, store.InMemory, VisitIndexes> = store.Table(),
}

pub State is store.Tables

pub fn State.open_visit(self, machine: Str) -> Text? {
  claim if result is none {
    every id: Text {
      if @visits.row(id) is some(row) and row.machine == machine { row.visit.has_ended() }
    }
  }

  @visits.find(it => it.open, machine)?.0
}

// `last` is the highest id among this machine's visits, or none if it has had none. A rule below
// makes that the one that started last.
pub spec fn State.is_last_visit(self, machine: Str, last: Text?) -> Bool {
  (last is none or (last is some(id) and @visits.row(id)?.machine == machine))
    and every other: Text {
      if @visits.row(other)?.machine == machine { last is some(id) and other <= id }
    }
}

pub fn State.last_visit_id(self, machine: Str) -> Text? {
  claim @is_last_visit(machine, result)

  @visits.all_with_key(it => it.machine, machine).reversed().limit(1).keys().first()
}

pub fn State.check_no_open_visit(self, machine: Str) {
  if @open_visit(machine) is not none {
    fail error.conflict("The machine has a visit that hasn't ended.", code: "visit_open")
  }
}

// A supervisor may stop someone else's visit, so a stop changes nothing but the weights. While an
// instruction is waiting, its engineer may confirm it or say how far they got.
fn is_fair_change_of_weights(was: Visit, now: Visit) -> Bool {
  if now.step is :stopped {
    return (now.kit, now.lost, now.blocked, now.runs) == (was.kit, was.lost, was.blocked, was.runs)
  }

  same_weights(now.fitted, was.fitted) or was.step is :fit(_, _)
}

fn is_fair_change_of_runs(was: Visit, now: Visit) -> Bool {
  if now.runs.size != was.runs.size + 1 {
    return now.runs == was.runs or is_amended(was.runs, now.runs)
  }

  run = now.runs[was.runs.size]
  now.runs[..was.runs.size] == was.runs
    and was.step == :measure(run.purpose)
    and run.sample.fitted == was.fitted
    and run.first_sent is none
}

// Only the last run's reading and verdict differ, and it shows the reading that was sent at first.
fn is_amended(was: [Run], now: [Run]) -> Bool {
  was.last() is some(a)
    and now.last() is some(b)
    and now[..now.size - 1] == was[..was.size - 1]
    and (b.purpose, b.sample.fitted) == (a.purpose, a.sample.fitted)
    and b.first_sent == (a.first_sent else a.sample.reading)
}

pub const database = saved_state.Database<State>.new()

const max_machines = 100_000
const max_visits_per_machine = 10_000

pub State is saved_state.Stored {
  keeps_members = true

  fn rules(before: State, after: State, edit tx: Tx) {
    State { machines, visits } = after  // A new table won't compile until it's listed here.

    only_drafts = machines.all_changes(before.machines, (_, was, now) => {
      was?.approval is none and now?.approval is none
    })

    kept_approvals = tx.keeps_rule(
      "only a supervisor approves a machine, or changes an approved one",
      only_drafts or access.is_supervisor(tx),
    )
    proved require kept_approvals

    revised_as_drafts = machines.all_changes(before.machines, (_, was, now) => match (was, now) {
      (some(a), some(b)) if a.profile != b.profile => b.revision > a.revision and b.approval is none
      else => true
    })

    kept_revisions = tx.keeps_rule("a changed profile is a new draft", revised_as_drafts)
    proved require kept_revisions

    revisions_rise = machines.all_changes(before.machines, (_, was, now) => match (was, now) {
      (some(a), some(b)) => b.revision >= a.revision
      else => now is not none
    })

    kept_machines = tx.keeps_rule("a machine stays, and never reuses a revision", revisions_rise)
    proved require kept_machines

    responses_measured = machines.all_changes(before.machines, (id, was, now) => match now {
      some(machine) if machine.response is some(response) => (was?.revision == machine.revision
          and was?.response == response)
        or (before.visits.get(response.visit) is some(row)
          and (row.machine, row.revision) == (id, machine.revision)
          and row.visit.step is :passed
          and row.visit.trials() == response.trials)
      else => true
    })

    kept_responses =
      tx.keeps_rule("a response comes from a passed visit to its revision", responses_measured)
    proved require kept_responses

    starts_approved = visits.all_changes(before.visits, (_, was, now) => match (was, now) {
      (none, some(row)) => before.machines.get(row.machine) is some(machine)
        and machine.approval is not none
        and (row.revision, row.visit.profile) == (machine.revision, machine.profile)
        and (row.visit.saved.is_empty() or machine.response?.trials == row.visit.saved)
      else => true
    })

    kept_starts = tx.keeps_rule("a visit starts from what was approved", starts_approved)
    proved require kept_starts

    starts_afresh = visits.all_changes(before.visits, (_, was, now) => match (was, now) {
      (none, some(row)) => row.visit.step is :measure(:baseline)
        and row.visit.runs.is_empty()
        and row.visit.lost.is_empty()
        and row.visit.fitted == row.visit.found
      else => true
    })

    kept_beginnings = tx.keeps_rule("a visit starts by measuring what was found", starts_afresh)
    proved require kept_beginnings

    starts_safely = visits.all_changes(before.visits, (_, was, now) => match (was, now) {
      (none, some(row))
        if before.last_visit_id(row.machine) is some(id) and before.visits.get(id) is some(last) =>
          last.visit.profile.planes != row.visit.profile.planes
            or not (last.visit.was_left_unsafe() and last.visit.is_unsafe_to_leave(row.visit.found))
      else => true
    })

    kept_warnings =
      tx.keeps_rule("after an unsafe stop, a visit starts with safe weights", starts_safely)
    proved require kept_warnings

    only_open = visits.all_old_rows(before.visits, row => not row.visit.has_ended())
    kept_reports = tx.keeps_rule("a visit that has ended never changes", only_open)
    proved require kept_reports

    only_own = visits.all_changes(before.visits, (_, was, now) => {
      now is some(row)
        and (was is none or was?.started == row.started)
        and (row.ended is none or row.ended?.by == tx.user_id)
        and (row.started.by == tx.user_id
          or (access.is_supervisor(tx) and row.visit.step is :stopped))
    })

    kept_own = tx.keeps_rule("only its engineer carries a visit on", only_own)
    proved require kept_own

    one_step = visits.all_changes(before.visits, (_, was, now) => match (was, now) {
      (some(a), some(b)) => b.step_number > a.step_number
        and (b.machine, b.revision, b.visit.profile, b.visit.found, b.visit.saved)
          == (a.machine, a.revision, a.visit.profile, a.visit.found, a.visit.saved)
      else => true
    })

    kept_steps = tx.keeps_rule("a visit moves on, and keeps what it started from", one_step)
    proved require kept_steps

    weights_tracked = visits.all_changes(before.visits, (_, was, now) => match (was, now) {
      (some(a), some(b)) => is_fair_change_of_weights(a.visit, b.visit)
      else => true
    })

    kept_weights =
      tx.keeps_rule("weights change only after an instruction, or at a stop", weights_tracked)
    proved require kept_weights

    runs_tracked = visits.all_changes(before.visits, (_, was, now) => match (was, now) {
      (some(a), some(b)) => is_fair_change_of_runs(a.visit, b.visit)
      else => true
    })

    kept_runs = tx.keeps_rule("a run is made when it's asked for, and is kept", runs_tracked)
    proved require kept_runs

    revised_when_idle = machines.all_changes(before.machines, (id, was, now) => {
      was is none or was?.profile == now?.profile or after.open_visit(id) is none
    })

    kept_profiles = tx.keeps_rule("a profile doesn't change under an open visit", revised_when_idle)
    proved require kept_profiles

    // The unique index also refuses a second open visit, even in one change.
    started_when_idle = visits.all_changes(before.visits, (_, was, now) => match (was, now) {
      (none, some(row)) => before.open_visit(row.machine) is none
      else => true
    })

    kept_apart = tx.keeps_rule("a visit doesn't start while another is open", started_when_idle)
    proved require kept_apart

    // `tx.new_id` promises this, and the weights that a visit starts with depend on it.
    tx.guard_rule(
      "a new visit sorts after its machine's earlier ones",
      visits.all_changes(before.visits, (id, was, now) => match (was, now) {
        (none, some(row)) if before.last_visit_id(row.machine) is some(last) => last < id
        else => true
      }),
    )

    tx.guard_rule(
      "a machine has at most 10,000 visits",
      visits.all_new_values(
        before.visits,
        row => row.machine,
        id => visits.count_by(it => it.machine, id) <= max_visits_per_machine,
      ),
      message: "The machine has too many visits.",
    )

    tx.guard_rule(
      "there are at most 100,000 machines",
      machines.size() <= max_machines,
      message: "There are too many machines.",
    )
  }
}

// These tests break each rule in `State.rules` on purpose. The routes never do, so nothing else
// would notice if a rule were weakened or removed.
import ./samples { fan, holes, kit_of, ring, shown, usual_kit, weight, with_readings }
import ./visit { StoredVisit }

fn by(name: Str) -> Stamp { Stamp { by: name, at: Moment.epoch() } }

fn draft() -> Machine { Machine { profile: fan([ring(8, 60)]) } }

fn approved() -> Machine { Machine { ..draft(), approval: by("sue") } }

fn anns_visit(machine: Str, profile: Profile = fan([ring(8, 60)])) -> VisitRow {
  visit = Visit.start(profile, [], [], []) catch _ { panic("a bare rotor is fine") }
  VisitRow { machine, revision: 1, started: by("ann"), visit }
}

fn moved_on(row: VisitRow) -> VisitRow { VisitRow { ..row, step_number: row.step_number + 1 } }

fn stopped(row: VisitRow, name: Str = "ann") -> VisitRow {
  var visit = copy row.visit
  visit.stop([]) catch _ { panic("the visit is open") }
  VisitRow { ..moved_on(row), ended: by(name), visit }
}

// Returns the rule that this person breaks by making the edit, if any. Sue is the only supervisor.
fn broken_rule(name: Str, open: VisitRow, make_edit: fn(edit State)) -> Text? {
  var before = State {}
  before.machines.put("draft", draft())
  before.machines.put("approved", approved())
  before.machines.put("visited", approved())
  before.visits.put("open", open)
  before.visits.put("ended", stopped(anns_visit("visited")))
  before.machines.put("idle", approved())
  before.visits.put("passed", VisitRow { ..after_readings([8, 4, 1]), machine: "idle" })
  broken_from(before, name, make_edit)
}

fn broken_from(before: State, name: Str, make_edit: fn(edit State)) -> Text? {
  var after = copy before
  var tx = saved_state.fake_tx(name, Moment.epoch(), role: if name == "sue" { 1 } else { 0 })
  make_edit(edit after)
  saved_state.run_rules(before, after, edit tx)
  (tx.broken_rule?.text()).map(line => copy Str(line))
}

fn is_allowed(name: Str, make_edit: fn(edit State)) -> Bool {
  broken_rule(name, anns_visit("visited"), make_edit) is none
}

test "only a supervisor approves a machine, or changes an approved one" {
  name = each("ann", "sue")
  expect is_allowed(name, state => state.machines.put("new", draft()))
  expect is_allowed(name, state => state.machines.put("draft", approved())) == (name == "sue")
  expect is_allowed(name, state => state.machines.put("approved", draft())) == (name == "sue")
}

test "a changed profile is a new draft" {
  revised = Machine { profile: fan([ring(8, 600)]), revision: 2 }
  expect is_allowed("sue", state => state.machines.put("approved", revised))
  for bad in [Machine { ..revised, revision: 1 }, Machine { ..revised, approval: by("sue") }] {
    expect not is_allowed("sue", state => state.machines.put("approved", bad))
  }
}

test "a machine stays, and never reuses a revision" {
  expect not is_allowed("sue", state => state.machines.remove(each("draft", "approved")))
  earlier = Machine { ..approved(), revision: 0 }
  expect not is_allowed("sue", state => state.machines.put("approved", earlier))
}

test "a visit doesn't start while another is open" {
  row = anns_visit("visited")
  expect broken_rule("ann", row, state => state.visits.put("second", row))
    == "a visit doesn't start while another is open"
}

test "a visit starts from what was approved" {
  expect is_allowed("ann", state => state.visits.put("new", anns_visit("approved")))
  for bad in [
    anns_visit("draft"),
    anns_visit("nowhere"),
    VisitRow { ..anns_visit("approved"), revision: 2 },
    anns_visit("approved", fan([ring(8, 600)])),
  ] {
    expect not is_allowed("ann", state => state.visits.put("new", bad))
  }
}

test "a new visit sorts after its machine's earlier ones" {
  id = each("earlier", "subsequent")
  expect is_allowed("ann", state => state.visits.put(id, anns_visit("idle"))) == (id > "passed")
}

test "a profile doesn't change under an open visit" {
  revised = Machine { profile: fan([ring(8, 6)]), revision: 2 }
  expect not is_allowed("sue", state => state.machines.put("visited", revised))
}

test "a machine has at most 10,000 visits" {
  count = each(10_000, 10_001)
  row = anns_visit("approved")
  expect is_allowed("ann", state => for i in 0..count { state.visits.put("{i}", row) })
    == (count == 10_000)
}

// There are four to begin with.
test "there are at most 100,000 machines" {
  (total, machine) = (each(100_000, 100_001), Machine { profile: fan([ring(1, 60)]) })
  expect is_allowed("ann", state => for i in 4..total { state.machines.put("{i}", machine) })
    == (total == 100_000)
}

test "a visit that has ended never changes" {
  row = moved_on(stopped(anns_visit("visited")))
  expect not is_allowed("ann", state => state.visits.put("ended", row))
  expect not is_allowed("sue", state => state.visits.remove("ended"))
}

test "only its engineer carries a visit on" {
  (name, row) = (each("ann", "bob", "sue"), anns_visit("visited"))
  expect is_allowed(name, state => state.visits.put("open", moved_on(row))) == (name == "ann")
  expect is_allowed(name, state => state.visits.put("open", stopped(row, name))) == (name != "bob")
  expect not is_allowed(name, state => state.visits.put("open", stopped(row, "someone else")))
  taken_over = moved_on(VisitRow { ..row, started: by("bob") })
  expect not is_allowed(name, state => state.visits.put("open", taken_over))
}

test "a visit moves on, and keeps what it started from" {
  same_step = VisitRow { ..stopped(anns_visit("visited")), step_number: 1 }
  other_profile = moved_on(anns_visit("visited", fan([ring(8, 600)])))
  other_revision = moved_on(VisitRow { ..anns_visit("visited"), revision: 2 })
  for bad in [same_step, other_profile, other_revision, moved_on(anns_visit("approved"))] {
    expect not is_allowed("ann", state => state.visits.put("open", bad))
  }
}

// Ann's visit after each of these amplitudes, at 0°.
fn after_readings(amplitudes: [F64]) -> VisitRow {
  visit = with_readings(Visit.start(approved().profile, usual_kit(), [], []), amplitudes, 0)
  ended = if visit.has_ended() { some(by("ann")) } else { none }
  VisitRow { ..anns_visit("visited"), ended, visit }
}

fn confirmed(row: VisitRow) -> VisitRow {
  var visit = copy row.visit
  visit.confirm()
  VisitRow { ..row, visit }
}

// Any code can make up a Visit in this way, as long as it's one that could exist.
fn forged(row: VisitRow, change: fn(edit StoredVisit)) -> VisitRow {
  var stored = row.visit.stand_in()
  change(edit stored)
  VisitRow { ..row, visit: Visit.from_stand_in(stored) else panic("no visit is like that") }
}

fn broken_by_step(from: VisitRow, to: VisitRow) -> Text? {
  broken_rule("ann", from, state => state.visits.put("open", moved_on(to)))
}

test "a visit starts by measuring what was found" {
  for bad in [
    after_readings([8]),
    after_readings([1]),
    stopped(after_readings([])),
    forged(after_readings([]), visit => { visit.fitted = [weight(1, 1, 20)] }),
  ] {
    row = VisitRow { ..bad, machine: "approved" }
    expect broken_rule("ann", anns_visit("visited"), state => state.visits.put("new", row))
      == "a visit starts by measuring what was found"
  }
}

test "after an unsafe stop, a visit starts with safe weights" {
  (left, found) = (each(3, 4), each(3, 4))  // Four of these weights are an unsafe change.
  profile = fan([ring(8, 500)])
  var last = Visit.start(profile, [], [], []), before = State {}
  last.stop(List.filled(left, weight(1, 1, 60)))
  before.machines.put("fan", Machine { ..approved(), profile })
  before.visits.put("first", VisitRow { ..anns_visit("fan"), ended: by("ann"), visit: last })

  visit = Visit.start(profile, [], List.filled(found, weight(1, 1, 60)), [])
  row = VisitRow { ..anns_visit("fan"), visit }
  broken = broken_from(before, "ann", state => state.visits.put("second", row))
  expect if (left, found) == (4, 4) {
    broken == "after an unsafe stop, a visit starts with safe weights"
  } else {
    broken is none
  }
}

test "weights change only after an instruction, or at a stop" {
  (new, told) = (after_readings([]), after_readings([8]))
  expect broken_by_step(told, confirmed(told)) is none
  expect broken_by_step(confirmed(told), stopped(confirmed(told))) is none

  other_weight = forged(confirmed(told), visit => { visit.fitted = [weight(1, 1, 2)] })
  expect broken_by_step(told, other_weight) is none
  for (from, to) in [
    (confirmed(told), other_weight),
    (confirmed(told), new),
    (new, stopped(told)),
    (new, forged(stopped(new), visit => visit.kit.clear())),
    (new, forged(stopped(new), visit => { visit.blocked = holes([1]) })),
  ] {
    expect broken_by_step(from, to) == "weights change only after an instruction, or at a stop"
  }

  expect broken_by_step(new, forged(new, visit => { visit.found = [weight(1, 1, 20)] }))
    == "a visit moves on, and keeps what it started from"
}

test "a visit doesn't start with a lost weight, and a stop doesn't lose one" {
  new = forged(after_readings([]), visit => {
    visit.found = [weight(1, 1, 20)]
    visit.fitted = visit.found
  })

  lacking = forged(new, visit => { visit.lost = kit_of(1, [20]) })
  elsewhere = VisitRow { ..lacking, machine: "approved" }
  expect broken_rule("ann", new, state => state.visits.put("new", elsewhere))
    == "a visit starts by measuring what was found"
  expect broken_by_step(new, stopped(lacking))
    == "weights change only after an instruction, or at a stop"
}

test "a run is made when it's asked for, and is kept" {
  (new, told) = (after_readings([]), after_readings([8]))
  expect broken_by_step(new, told) is none
  expect broken_by_step(confirmed(told), after_readings([8, 4])) is none

  for (from, to) in [
    (told, new),
    (told, after_readings([9])),
    (confirmed(told), after_readings([9, 4])),
    (told, forged(told, visit => visit.runs.push(told.visit.runs[0]))),
    (new, forged(told, visit => visit.runs.push(told.visit.runs[0]))),
    (new, forged(told, visit => { visit.runs[0].purpose = :undo })),
    (confirmed(told), forged(after_readings([8, 8]), visit => visit.runs[1].sample.fitted.clear())),
  ] {
    expect broken_by_step(from, to) == "a run is made when it's asked for, and is kept"
  }
}

// The trials of the visit that's stored as "passed".
fn measured_trials() -> List<Trial> { after_readings([8, 4, 1]).visit.trials() }

fn with_response(visit: Str, trials: [Trial] = measured_trials()) -> Machine {
  Machine { ..approved(), response: SavedResponse { visit, approval: by("sue"), trials } }
}

test "only a supervisor saves a response, and a visit can't bring its own" {
  name = each("ann", "sue")
  expect is_allowed(name, state => state.machines.put("idle", with_response("passed")))
    == (name == "sue")

  visit = Visit.start(approved().profile, [], [], measured_trials())
  row = VisitRow { ..anns_visit("approved"), visit }
  expect not is_allowed("ann", state => state.visits.put("new", row))
}

test "a response comes from a passed visit to its revision" {
  unfinished = after_readings([8, 4])
  expect unfinished.visit.trials() == measured_trials() and measured_trials().size == 1
  for (id, bad) in [
    ("idle", with_response("nowhere")),
    ("visited", with_response("open")),
    ("approved", with_response("passed")),
    ("idle", with_response("passed", after_readings([8, 3]).visit.trials())),
    ("idle", Machine { ..with_response("passed"), revision: 2 }),
  ] {
    expect broken_rule("sue", unfinished, state => state.machines.put(id, bad))
      == "a response comes from a passed visit to its revision"
  }
}

fn amended(row: VisitRow, amplitude: F64) -> VisitRow {
  var visit = copy row.visit
  visit.amend([shown(amplitude, 0)], row.visit.fitted)
  VisitRow { ..row, visit }
}

test "an amendment changes only the last run's reading and verdict, and shows the first reading" {
  was = after_readings([8, 8])
  once = amended(was, 7.9)
  twice = amended(once, 4)
  expect broken_by_step(was, once) is none and broken_by_step(once, twice) is none

  for (from, to) in [
    (was, after_readings([8, 7.9])),
    (was, amended(after_readings([8.1, 8]), 7.9)),
    (was, forged(once, visit => visit.runs[1].sample.fitted.clear())),
    (was, forged(once, visit => { visit.runs[1].purpose = :baseline })),
    (once, forged(twice, visit => { visit.runs[1].first_sent = [shown(7.9, 0)] })),
    (once, was),
    (confirmed(after_readings([8])), once),
  ] {
    expect broken_by_step(from, to) == "a run is made when it's asked for, and is kept"
  }
}

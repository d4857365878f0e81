import ./samples {
  ample_kit, fan, holes, hundreds, kit_of, narrow_rotor, ring, roomy_fan, shown, usual_kit, weight,
  wide_rotor, with_readings,
}
import ./weights { Grams }
import ./wording

fn started(found: Layout = []) -> Visit {
  Visit.start(fan(narrow_rotor().planes), usual_kit(), found, [])
}

fn told_to_fit_a_trial() -> Visit {
  var visit = started()
  visit.record(narrow_rotor().read([]))
  visit
}

// Does as it's told on a fan with roomy holes, and sends each of these amplitudes at 180°. Its
// first trial is 20 g in hole 1.
fn after(amplitudes: [F64]) -> Visit {
  with_readings(Visit.start(roomy_fan(), ample_kit(), [], []), amplitudes)
}

// Amends the last reading to this amplitude at 180°, with the weights as they were last reported.
fn Visit.amend_to(edit self, amplitude: F64) {
  seen: Layout? = if @step is :fit(_, _) { @fitted } else { none }
  @amend([shown(amplitude, 180)], seen)
}

fn Visit.without_first_sent(self) -> Visit {
  runs = @runs.map(run => Run { ..run, first_sent: none })
  Visit.from_stand_in(StoredVisit { ..@stand_in(), runs }) else panic("no claim is about it")
}

// ---- Starting, running and stopping ----

test "a visit can't start with a hole that's over its limit" {
  expect started(found: [weight(1, 3, 40), weight(1, 3, 20.01)]) fails :over_limit
}

test "a reading at the tolerance passes, with whatever was found on the rotor" {
  var visit = started(found: [weight(1, 3, 7.5)])
  visit.record([shown(1, 123)])
  expect visit.step is :passed and visit.fitted == [weight(1, 3, 7.5)]
  expect visit.stop(none) fails :wrong_step
}

test "a weight counts as fitted once the engineer confirms it" {
  var visit = told_to_fit_a_trial()
  expect visit.instruction() == Instruction { remove: [], fit: [weight(1, 2, 20)] }
  expect visit.fitted.is_empty()
  expect visit.record([shown(0, 0)]) fails :wrong_step

  visit.confirm()
  expect visit.fitted == [weight(1, 2, 20)]
  expect visit.confirm() fails :wrong_step
  expect visit.record([shown(0, 0), shown(0, 0)]) fails :wrong_sensors
}

test "a trial weight that happens to balance the rotor stays on" {
  var visit = told_to_fit_a_trial()
  visit.confirm()
  visit.record([shown(0.4, 0)])
  expect visit.step is :passed and visit.fitted == [weight(1, 2, 20)]
}

test "heavy weights that a trial takes off may be put back where they were" {
  found: Layout = [weight(1, 1, 1000), weight(1, 35, 1000)]
  var visit = Visit.start(fan([ring(72, 1000)]), [], found, [])
  visit.record([shown(8, 0)])
  expect visit.instruction() == Instruction { remove: found, fit: [] }

  visit.confirm()
  visit.change_kit(kit_of(1, [20]), none)
  visit.record([shown(43, 0)])
  expect visit.step is :fit(:correction, _)
  expect visit.instruction()
    == Instruction { remove: [], fit: [found[0], weight(1, 18, 20), found[1]] }
}

test "a weight that's just a fifth heavier than a trial that was too small comes off" {
  (hole, grams) = (each(2..=72), each<Grams>(59.99, 60))
  var plane = ring(72, 0)
  (plane.holes[0].max_grams, plane.holes[hole - 1].max_grams) = (60, 50)
  var visit = Visit.start(fan([plane]), kit_of(1, [50]), [weight(1, 1, grams)], [])
  visit.record([shown(8, F64(plane.holes[hole - 1].degrees) + 180)])
  visit.confirm(visit.found + [weight(1, hole, 50)])
  visit.record(copy visit.runs[0].sample.reading)
  visit.change_kit([], copy visit.found)
  expect visit.step
    == if grams == 60 { Step.fit(:trial(1), []) } else { Step.stuck(:no_usable_trial) }
}

test "failed corrections needn't be in a row, and one that did no harm stays on" {
  visit = after([16, 8, 15, 7, 5, 5, 2, 5])
  expect visit.runs.filter(run => run.purpose is :correction).map(run => run.verdict.name)
    == ["unexpected", "improved", "unexpected", "unexpected"]
  expect visit.step is :stuck(:corrections_failed) and visit.fitted == visit.runs[7].sample.fitted
}

test "stopping in the middle of an instruction takes a list of what's on" {
  var visit = told_to_fit_a_trial()
  expect visit.stop(none) fails :weights_unknown
  expect visit.stop([weight(1, 9, 20)]) fails :no_such_hole
  visit.stop([weight(1, 4, 20)])
  expect visit.step is :stopped and visit.fitted == [weight(1, 4, 20)]
}

test "only a stopped visit may have strange weights or an overloaded hole" {
  var visit = told_to_fit_a_trial()
  expect visit.change_kit(usual_kit(), [weight(1, 2, 25)]) fails :not_available
  expect visit.change_kit(usual_kit(), [weight(1, 2, 50), weight(1, 2, 20)]) fails :over_limit

  layout: Layout = [weight(1, 2, 25), weight(1, 2, each(20, 50))]
  expect Visit.from_stand_in(StoredVisit { ..visit.stand_in(), fitted: layout }) is none

  visit.stop(layout)
  stored = visit.stand_in()
  expect Visit.from_stand_in(stored) == visit
  expect Visit.from_stand_in(StoredVisit { ..stored, fitted: [weight(1, 9, 5)] }) is none
}

// ---- Confirming other weights ----

test "the weights that were asked for are a plain confirmation, in any order" {
  var plain = Visit.start(fan([ring(8, 60)]), usual_kit(), [weight(1, 3, 5)], [])
  plain.record([shown(8, 180)])
  var listed = copy plain
  plain.confirm()
  listed.confirm(plain.fitted.reversed())
  expect plain.fitted.size == 2 and listed == plain
  expect listed.confirm(plain.fitted) fails :wrong_step
}

test "other weights are refused as a change of kit's would be" {
  var visit = after([8])
  visit.change_holes(holes([5]), [])
  expect visit.confirm([weight(1, 9, 20)]) fails :no_such_hole
  expect visit.confirm(hundreds(6)) fails :over_limit
  expect visit.confirm([weight(1, 1, 20), weight(1, 5, 10)]) fails :hole_blocked
}

test "another trial needs half the weight that was asked for, in any hole" {
  (hole, grams) = (each(1..=72), each<Grams>(9.99, 10))
  var visit = Visit.start(fan([ring(72, 500)]), kit_of(1, [9.99, 10, 20]), [weight(1, 8, 333)], [])
  visit.record([shown(8, 180)])
  expect visit.instruction()?.fit == [weight(1, 1, 20)]
  visit.confirm(visit.found + [weight(1, hole, grams)])
  expect (visit.step is :measure(:trial(1))) == (grams == 10)
}

test "a lighter trial that shows nothing doesn't set the next one back" {
  var visit = after([8, 8, 8])
  expect visit.instruction()?.fit == [weight(1, 1, 100)]
  visit.confirm([weight(1, 1, 100)])
  visit.record([shown(8, 180)])
  asked = copy visit.step

  visit.confirm([weight(1, 1, 50), weight(1, 1, 20), weight(1, 1, 10)])
  visit.record([shown(8, 180)])
  expect visit.runs.size == 5 and visit.step == asked
}

test "another trial has to leave the other plane as it was before the trials" {
  rotor = wide_rotor()
  var visit = Visit.start(fan(rotor.planes), usual_kit(), [], [])
  visit.record(rotor.read([]))
  visit.confirm()
  visit.record(rotor.read(visit.fitted))
  visit.confirm(visit.fitted + [weight(2, 1, 20)])
  expect visit.step is :fit(:trial(2), _) and visit.is_held_back

  visit.confirm([weight(2, 1, 20)])
  expect visit.step is :measure(:trial(2)) and not visit.is_held_back
}

test "another correction has to be safe, and to promise a gain of a tenth" {
  var visit = after([8, 4])
  visit.change_kit(kit_of(2, [3.99, 4, 20, 76, 76.01, 300]), copy visit.fitted)
  (grams, is_run) = each<(Grams, Bool)>((3.99, false), (4, true), (76, true), (76.01, false))
  var with_huge_pair = copy visit
  visit.confirm([weight(1, 1, grams)])
  expect (visit.step is :measure(:correction)) == is_run

  with_huge_pair.confirm([weight(1, 1, grams), weight(1, 3, 300), weight(1, 7, 300)])
  expect with_huge_pair.step is :fit(:correction, _)
}

test "another correction that promises a pass needn't gain a tenth" {
  var visit = after([1.05, 5.05])
  visit.change_kit(kit_of(1, [0.25, 5, 20]), copy visit.fitted)
  visit.confirm([weight(1, 5, 0.25)])
  expect visit.step is :measure(:correction)
}

test "another correction is judged by what its own weights promised" {
  var visit = after([8, 4])
  visit.confirm([weight(1, 1, 10)])
  visit.record([shown(6, 180)])
  expect visit.runs[2].verdict is :improved
}

test "another correction can't change a plane that has no kept trial" {
  rotor = wide_rotor()
  blocked = holes(List.filled_by(12, i => i + 1), plane: 2)
  var visit = Visit.start(fan(rotor.planes), usual_kit(), [], [], blocked)
  visit.record([shown(8, 180), shown(2, 180)])
  visit.confirm()
  visit.record([shown(6, 180), shown(1.5, 180)])
  :fit(:correction, asked) = copy visit.step else panic("one end is corrected alone")

  // The other end is freed behind the guide's back, which would otherwise ask for a trial on it.
  visit =
    Visit.from_stand_in(StoredVisit { ..visit.stand_in(), blocked: [] }) else panic("it's valid")
  visit.confirm(asked + [weight(2, 1, 2)])
  expect visit.step == :fit(:correction, asked)
}

test "an undo has to be exact" {
  var visit = after([8, 4, 12])
  visit.confirm([weight(1, 1, 10), weight(1, 5, 10)])
  expect visit.step == :fit(:undo, []) and visit.is_held_back
  visit.confirm([])
  expect visit.step is :measure(:undo)
}

test "the warning lasts while an instruction waits with those weights on" {
  var visit = after([8])
  heavy: Layout = hundreds(3)
  visit.confirm(heavy)
  visit.change_holes(holes([5]), heavy)
  expect visit.is_held_back
  visit.change_kit(ample_kit(), [])
  expect not visit.is_held_back
}

// ---- Changing the kit ----

test "an engineer who lacks a weight gets another instruction" {
  var visit = told_to_fit_a_trial()
  visit.change_kit(kit_of(1, [25]), [])
  expect visit.instruction() == Instruction { remove: [], fit: [weight(1, 2, 25)] }

  visit.confirm()
  expect visit.change_kit(usual_kit(), none) fails :not_available
  visit.change_kit(kit_of(3, [10, 25]), none)
  expect visit.step is :measure(:trial(1))
}

test "a change of kit takes a list of what's on, just when an instruction is waiting" {
  var visit = told_to_fit_a_trial()
  expect visit.change_kit(usual_kit(), none) fails :weights_unknown
  expect visit.change_kit(usual_kit(), [weight(1, 9, 20)]) fails :no_such_hole
  expect visit.change_kit([], [weight(1, 2, 20)]) fails :not_available

  visit.change_kit(usual_kit(), [weight(1, 2, 20)])
  expect visit.step is :measure(:trial(1)) and visit.fitted == [weight(1, 2, 20)]
  expect visit.change_kit(usual_kit(), []) fails :wrong_step
}

test "a weight that was fitted for a dropped trial is taken off before the guide gives up" {
  var visit = Visit.start(fan([ring(8, 600)]), kit_of(1, [20]), [], [])
  visit.record([shown(8, 0)])
  visit.change_kit(kit_of(1, [500]), [weight(1, 5, 500)])  // It's too heavy for a trial.
  expect visit.instruction() == Instruction { remove: [weight(1, 5, 500)], fit: [] }
}

test "a new kit needn't cover the base while a blocked hole's baseline waits" {
  var visit = after([8, 4, 2])
  visit.change_holes(holes([1]), [])
  expect visit.step is :measure(:baseline)
  visit.change_kit(kit_of(9, [20]), none)
  expect visit.step is :measure(:baseline)
}

test "a waiting run goes ahead without the base's weights, and a baseline takes its undo's place" {
  var visit = after([8, 4, 2])
  visit.confirm()
  visit.change_kit(kit_of(9, [20, 50]), none)
  expect visit.step is :measure(:correction) and Visit.from_stand_in(visit.stand_in()) == visit

  var improved = copy visit
  improved.record([shown(1.001, 180)])
  expect improved.step is not :measure(:baseline)
  visit.record([shown(3, 0)])
  expect visit.step is :measure(:baseline) and visit.fitted == [weight(1, 1, 50)]
}

test "a kit that calls for an unsafe baseline is a dead end, until the weights turn up" {
  var visit = after([80, 76, 70, 60, 40, 5])
  expect visit.runs.last()?.verdict == :improved
  visit.confirm([])
  asked = copy visit.step
  visit.change_kit([], [])
  expect visit.step is :stuck(:unsafe_weights) and Visit.from_stand_in(visit.stand_in()) == visit

  expect visit.change_holes(holes([1]), none) fails :unsafe_weights
  visit.change_holes(holes([3]), none)
  expect visit.step is :stuck(:unsafe_weights)
  visit.change_kit(ample_kit(), none)
  expect visit.step == asked and wording.say(visit).starts_with("Do not run the machine as it is")
}

// ---- Blocked holes ----

test "a change of kit can't alter a blocked hole, but a stop can" {
  found: Layout = [weight(1, 2, 5)]
  var visit = Visit.start(fan(narrow_rotor().planes), usual_kit(), found, [], holes([2]))
  visit.record(narrow_rotor().read(found))
  altered: Layout = each([], [weight(1, 2, 10)], found + found)
  expect visit.change_kit(usual_kit(), altered) fails :hole_blocked

  visit.change_kit(usual_kit(), found + [weight(1, 3, 5)])
  visit.stop(altered)
  expect visit.fitted == altered and visit.blocked == holes([2])
}

test "a change of holes may put right what was said to be in a blocked one" {
  var visit = after([8])
  visit.change_holes(holes([1]), [])
  visit.change_holes(holes([1]), [weight(1, 1, 20)])
  expect visit.step is :measure(:baseline)
}

test "a hole that's blocked while a run waits leaves that run as it is" {
  var visit = after([8])
  visit.confirm()
  expect visit.change_holes(holes([1]), []) fails :wrong_step
  visit.change_holes(holes([1]), none)
  expect visit.step is :measure(:trial(1))

  visit.record([shown(4, 180)])
  expect visit.step is :measure(:baseline) and visit.trials().size == 1
  visit.change_holes([], none)
  expect visit.step is :measure(:baseline)
}

test "a trial that was too small and seized is followed by a baseline, and a heavier one" {
  var visit = after([8, 7.9])
  visit.change_holes(holes([1]), [weight(1, 1, 20)])
  visit.record([shown(7.9, 180)])
  expect visit.step is :fit(:trial(1), _)
  expect visit.instruction() == Instruction { remove: [], fit: [weight(1, 2, 50)] }
}

test "a hole that can't take back its old weight calls for a baseline too" {
  var visit = Visit.start(fan([ring(4, 20)]), [], [weight(1, 2, 20)], [])
  visit.record([shown(8, 90)])
  visit.change_holes(holes([2]), [])
  expect visit.step is :measure(:baseline) and visit.fitted.is_empty()
}

test "a failed correction that seizes is measured and not undone, and still counts" {
  var visit = after([8, 4, 12, 8, 4, 12, 8, 4, 12])
  expect visit.step is :fit(:undo, _)
  seized = copy visit.fitted
  visit.change_holes(holes([1]), seized)
  expect visit.step is :measure(:baseline)

  visit.record([shown(12, 180)])
  expect visit.step is :stuck(:corrections_failed) and visit.fitted == seized
  visit.change_holes([], none)
  expect visit.step is :stuck(:corrections_failed)
}

test "unsafe weights are refused just when they'd have to be run as a baseline" {
  var visit = after([8])
  heavy: Layout = List.filled(3, weight(1, 2, 100))
  expect visit.change_holes(holes([1]), heavy + [weight(1, 1, 10)]) fails :unsafe_weights
  expect visit.change_holes(holes([1]), [weight(1, 1, 25)]) fails :not_available

  visit.change_holes(holes([1]), heavy)
  expect visit.instruction() == Instruction { remove: heavy, fit: [weight(1, 2, 20)] }
}

test "a baseline isn't run with huge weights that cancel" {
  var visit = Visit.start(roomy_fan(), kit_of(2, [20, 300]), [], [])
  visit.record([shown(8, 180)])
  expect visit.change_holes(holes([1]), [
    weight(1, 1, 300),
    weight(1, 5, 300),
  ]) fails :unsafe_weights
}

// ---- Amending a reading ----

// These runs have every purpose and verdict, and end in the third failed correction.
test "an amended visit is the one that typing it right would have given" {
  amplitudes: List<F64> = [16, 16, 8, 12, 12, 6, 8, 7.9, 4, 20]
  (count, wrong, right) = (each(1..=10), each(2.0, 7.9, 80.0), each(0.5, 3.0, 8.0, 30.0))
  var visit = after(amplitudes[..count - 1] + [wrong])
  visit.amend_to(40)
  visit.amend_to(right)
  expect visit.without_first_sent() == after(amplitudes[..count - 1] + [right])
  expect visit.runs.filter_map(run => run.first_sent) == [[shown(wrong, 180)]]
}

test "the reading that an amendment replaces makes no difference" {
  amplitudes: List<F64> = [16, 16, 8, 12, 12, 6, 8, 7.9, 4]
  var visit = after(amplitudes[..each(0..=9)])
  if visit.step is :fit(_, _) { visit.confirm() }
  right: Reading = [shown(each(0.5, 3.0, 8.0, 30.0), 180)]
  (one, other) = amended_from_either(visit, [shown(80, 10)], [shown(7.9, 180)], right)
  expect one.without_first_sent() == other.without_first_sent()
}

test "amending the third failed correction lifts its dead end, and amending it back restores it" {
  var visit = after([8, 4, 12, 8, 4, 12, 8, 4, 7.9])
  expect visit.step is :stuck(:corrections_failed)
  expect visit.amend([shown(2, 180)], copy visit.fitted) fails :wrong_step
  visit.amend_to(2)
  expect visit.step is :fit(:correction, _) and visit.trials().size == 1

  visit.confirm()
  visit.amend_to(7.9)
  expect visit.step is :fit(:undo, _) and visit.trials().is_empty()
  expect visit.runs[8].first_sent == visit.runs[8].sample.reading
  visit.amend([shown(7.9, 180)], visit.runs[8].sample.fitted.reversed())
  expect visit.step is :stuck(:corrections_failed)
}

test "amending brings back a saved response that the slip had dropped" {
  saved = after([8, 4]).trials()
  var visit = with_readings(Visit.start(roomy_fan(), ample_kit(), [], saved), [8, 20])
  expect visit.trials().is_empty()
  visit.amend_to(2)
  expect visit.trials() == saved
}

test "an amendment's weights are checked as a change of kit's are" {
  var visit = after([8])
  visit.change_holes(holes([5]), [])
  reading: Reading = [shown(4, 180)]
  expect visit.amend(reading, [weight(1, 9, 20)]) fails :no_such_hole
  expect visit.amend(reading, [weight(1, 1, 25)]) fails :not_available
  expect visit.amend(reading, hundreds(6)) fails :over_limit
  expect visit.amend(reading, [weight(1, 5, 10)]) fails :hole_blocked

  visit.amend(reading, [weight(1, 1, 20)])
  expect visit.step is :measure(:trial(1)) and visit.runs[0].sample.fitted.is_empty()
}

test "a visit that has ended can't be amended" {
  var visit = after([8, each(4, 0.8)])
  if not visit.has_ended() { visit.stop([]) }
  expect visit.amend([shown(8, 180)], none) fails :wrong_step
}

test "a reading that's amended to a pass only ends the visit with its own weights on" {
  var visit = after([8, 4, 9])
  measured = copy visit.fitted
  visit.confirm()
  visit.amend_to(0.9)
  expect visit.runs[2].verdict is :passed and visit.step == :fit(:undo, measured)
  expect wording.say(visit).starts_with("That reading passes, but the weights have been changed")

  var listed = copy visit
  listed.amend([shown(0.9, 180)], measured.reversed())
  expect listed.step is :passed and listed.runs.size == 3

  visit.confirm()
  amplitude = each(0.9, 2.0)
  visit.record([shown(amplitude, 180)])
  expect if amplitude < 1 { visit.step is :passed } else { visit.step is :fit(:correction, _) }
}

test "the warning not to run the machine outlasts an amendment" {
  var visit = after([80])
  visit.confirm(hundreds(3))
  visit.amend_to(8)
  expect visit.is_held_back
  visit.amend([shown(8, 180)], [])
  expect not visit.is_held_back
}

test "an amendment calls for a baseline if a blocked hole prevents an undo, unless that's unsafe" {
  var visit = after([80, 76, 70, 60])
  expect visit.runs[3].verdict is :trial_accepted
  visit.confirm()
  visit.record([shown(40, 180)])
  var further = copy visit
  visit.change_holes(holes([1]), copy visit.fitted)
  visit.amend_to(400)
  expect visit.step is :measure(:baseline)

  further.confirm()
  further.change_holes(holes([1]), none)
  further.amend_to(400)
  expect further.step is :stuck(:unsafe_weights)
  expect Visit.from_stand_in(further.stand_in()) == further
  further.change_kit(ample_kit(), none)
  expect further.step is :stuck(:unsafe_weights)
}

test "an amendment calls for a baseline if the kit has lost the weights to go back to" {
  var visit = after([8, 4, 9])
  visit.confirm()
  expect visit.runs[2].sample.fitted.has(weight(1, 1, 50))
  visit.change_kit(kit_of(9, [20]), none)
  visit.amend_to(each(0.9, 2.0))
  expect visit.step is :measure(:baseline) and visit.fitted.is_empty()
  expect wording.say(visit).contains("With these holes and this kit, the rotor can't go back")
  expect Visit.from_stand_in(visit.stand_in()) == visit
  expect Visit.from_stand_in(StoredVisit { ..visit.stand_in(), step: :stuck(:planes_alike) })
    is none

  var stopped = copy visit
  stopped.stop(none)
  expect Visit.from_stand_in(stopped.stand_in()) == stopped

  visit.change_kit(kit_of(2, [20]), none)
  visit.record([shown(8, 180)])
  expect visit.step == :fit(:correction, List.filled(2, weight(1, 1, 20)))
}

test "unsafe weights come before three failed corrections" {
  var visit = after([80, 40, 120, 80, 40, 120, 80, 76, 70, 60, 40])
  visit.confirm()
  visit.change_holes(holes([1]), none)
  visit.amend_to(400)
  expect visit.runs.count(run => run.verdict is :unexpected) == 3
  expect visit.step is :stuck(:unsafe_weights)
}

// ---- Stored visits ----

test "a stored visit reads back, unless it breaks a rule" {
  visit = told_to_fit_a_trial()
  stored = visit.stand_in()
  expect Visit.from_stand_in(stored) == visit
  expect Visit.from_stand_in(StoredVisit { ..stored, kit: [] }) is none
  expect Visit.from_stand_in(StoredVisit { ..stored, step: :passed }) is none
}

test "a stored trial has to be two runs of its visit, or part of the saved response" {
  var visit = told_to_fit_a_trial()
  visit.confirm()
  visit.record(narrow_rotor().read(visit.fitted))
  expect visit.step is :fit(:correction, _) and Visit.from_stand_in(visit.stand_in()) == visit

  stored = StoredVisit { ..visit.stand_in(), prior: none }  // That has its own check.
  var misread = copy stored, not_a_trial = copy stored
  misread.runs[each(0, 1)].sample.reading = [shown(50, 0)]
  not_a_trial.runs[1].purpose = :undo
  expect Visit.from_stand_in(misread) is none and Visit.from_stand_in(not_a_trial) is none
  expect Visit.from_stand_in(StoredVisit { ..not_a_trial, saved: visit.trials() }) is not none
}

test "a stored step has to suit what the visit has found" {
  stored = told_to_fit_a_trial().stand_in()
  layout: Layout = [weight(1, 2, 20)]
  expect Visit.from_stand_in(StoredVisit { ..stored, step: :fit(:trial(1), layout) }) is not none
  for purpose in [Purpose.correction, :trial(2), :undo, :baseline] {
    expect Visit.from_stand_in(StoredVisit { ..stored, step: :fit(purpose, layout) }) is none
    running = StoredVisit { ..stored, step: :measure(purpose), fitted: layout }
    expect (Visit.from_stand_in(running) is none) == (purpose is not :baseline)
  }
}

test "a stored visit's blocked holes exist, and its instruction leaves them alone" {
  stored = told_to_fit_a_trial().stand_in()
  expect Visit.from_stand_in(StoredVisit { ..stored, blocked: holes([1, 3]) }) is not none
  expect Visit.from_stand_in(StoredVisit { ..stored, blocked: holes([each(2, 9)]) }) is none

  seized = StoredVisit { ..stored, blocked: holes([3]), fitted: [weight(1, 3, 5)] }
  expect Visit.from_stand_in(StoredVisit { ..seized, step: :stuck(:no_usable_trial) }) is none
}

test "a stored run's weights are in holes that exist" {
  var stored = after([8, 8, 8]).stand_in()
  stored.runs[1].sample.fitted = [weight(1, 9, 20)]
  expect Visit.from_stand_in(stored) is none
}

test "what a stored visit knew before its last run suits that run, and has nothing from it" {
  stored = after([8, 4]).stand_in()
  expect Visit.from_stand_in(StoredVisit { ..stored, prior: stored.findings }) is none

  var not_asked_for = after([8, 8]).stand_in()
  not_asked_for.runs[1].purpose = :correction
  expect Visit.from_stand_in(not_asked_for) is none
}

test "an unsafe instruction that an earlier build saved is undone without being run" {
  var visit = with_readings(Visit.start(roomy_fan(), kit_of(9, [20, 100, 300]), [], []), [8, 4])
  purpose = each(Purpose.correction, :trial(1))
  layout: Layout = each(hundreds(4), [weight(1, 1, 300), weight(1, 5, 300)])
  waiting = StoredVisit { ..visit.stand_in(), step: :fit(purpose, layout) }
  visit = Visit.from_stand_in(waiting) else panic("it still has to be read")
  visit.confirm()
  expect visit.step == :fit(:undo, []) and visit.fitted == layout

  confirmed = StoredVisit { ..waiting, step: :measure(purpose), fitted: layout }
  visit = Visit.from_stand_in(confirmed) else panic("it still has to be read")
  expect wording.say(visit).starts_with("Do not run the machine")
}

test "an unsafe instruction that an earlier build saved isn't given again" {
  unsafe: Layout = hundreds(4)
  waiting = StoredVisit { ..after([8, 4]).stand_in(), step: :fit(:correction, unsafe) }
  var visit = Visit.from_stand_in(waiting) else panic("it still has to be read")
  visit.confirm(unsafe[..3])
  expect visit.step == :fit(:undo, []) and visit.is_held_back
}

test "of the readings that an earlier build took, only a visit's first can be amended" {
  amplitudes: List<F64> = each([80], [8, 40])
  stored = StoredVisit { ..after(amplitudes).stand_in(), prior: none }
  var visit = Visit.from_stand_in(stored) else panic("it still has to be read")
  if amplitudes.size > 1 {
    expect visit.amend_to(4) fails :reading_too_old
    visit.confirm()
    visit.record([shown(5, 180)])
  }

  visit.amend_to(8)
  expect visit.runs.last()?.sample.reading == [shown(8, 180)]
}

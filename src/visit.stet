// One engineer's work on one machine, from the first reading to the last. The engineer and the
// guide take turns, and the visit keeps track of which weights are on the rotor.
import ./guide { DeadEnd, Findings, Purpose, Verdict }
import ./profile { Profile }
import ./reading { Reading, passes }
import ./safety { is_safe_baseline }
import ./trial { Sample, Trial }
import ./weights {
  Bench, Instruction, Kit, Layout, Lost, Place, Places, Weight, agree_in, check_blocked,
  check_holes, check_lost, fits_holes, has_holes_for, has_places, instruction, is_available,
  same_weights, were_found,
}

// What the visit is waiting for. A `fit` step has the layout that its instruction leads to.
pub type Step = fit(Purpose, Layout) | measure(Purpose) | stuck(DeadEnd) | passed | stopped

// `first_sent` is the reading that the run had before it was first amended. It's only for show.
pub data Run { purpose: Purpose, sample: Sample, verdict: Verdict, first_sent: Reading? = none }

pub type Refusal =
  | wrong_step
  | wrong_sensors
  | weights_unknown
  | hole_blocked
  | unsafe_weights
  | reading_too_old

// `findings` is none until the first run. `saved` is the response that the visit began with.
// `is_held_back` is set while an instruction waits with weights on that were confirmed, but can't
// be run, and outlasts the dead end `unsafe_weights`. `prior` is what `findings` was just before
// the last run, unless an earlier build took that.
pub type Visit {
  pub readonly profile: Profile,
  pub readonly kit: Kit,
  pub readonly found: Layout,
  pub readonly lost: Lost = [],
  pub readonly saved: List<Trial>,
  pub readonly fitted: Layout,
  pub readonly blocked: Places = [],
  pub readonly step: Step = :measure(:baseline),
  pub readonly is_held_back: Bool = false,
  pub readonly runs: List<Run> = [],
  findings: Findings? = none,
  prior: Findings? = none,
}
  // The weights that are on, those that are asked for, and those that it may go back to. A stop
  // records what's really on, whether or not it should be. The base's weights may leave the kit,
  // and then a baseline has to replace it before the guide gives more advice.
  claim if @step is :stopped {
    has_holes_for(@profile.planes, @fitted)
  } else {
    @bench().allows(@fitted)
  }
  claim if @step is :fit(_, layout) { @bench().allows(layout) }
  claim if is_advice(@step) and @findings is some(findings) {
    @bench().allows(findings.base.fitted)
  }
  claim every run in @runs { has_holes_for(@profile.planes, run.sample.fitted) }
  claim if @step is :passed {
    @runs.last() is some(run)
      and run.sample.fitted == @fitted
      and run.sample.reading.size == @profile.planes.size
      and every vibration in run.sample.reading { vibration.amplitude <= @profile.tolerance }
  }
  claim if @findings is some(findings) { come_from_runs(findings, @saved, @runs) }
  claim if @prior is some(prior) { led_to_last_run(prior, @saved, @runs) }
  claim is_supported(@step, @fitted, @findings)
  claim has_places(@profile.planes, @blocked)
  claim were_found(@lost, @found)

  // An instruction leaves each blocked hole as it is. The guide gives no advice while one holds
  // something other than it did in the base.
  claim if @step is :fit(_, layout) { agree_in(@blocked, @fitted, layout) }
  claim if is_advice(@step) and @findings is some(findings) {
    agree_in(@blocked, @fitted, findings.base.fitted)
  }

  claim every method except [confirm, amend, change_kit, change_holes, change_bench, stop] {
    @fitted == old @fitted
  }

  claim every method except [record] { @prior == old @prior }

  // This isn't a claim about every Visit, so that a later change to the maximum can't make a stored
  // one unreadable.
  claim every method {
    if @step != old @step and @step is :fit(purpose, layout) {
      @findings is some(findings) and findings.is_safe(@profile, purpose, layout)
    }
  }

  // No method leads to an unsafe baseline, unless an unsafe run was already waiting.
  claim every method {
    if @step is :measure(:baseline) and @is_unsafe_to_run() { (old self).is_unsafe_to_run() }
  }

  // After three corrections have failed, no method comes up with another, or with a trial. All that
  // can follow is an undo, a baseline, or the run for an instruction that was already waiting.
  claim every method {
    if @runs.count(run => run.verdict is :unexpected) >= 3
        and @step != old @step
        and @step is :fit(purpose, _) | :measure(purpose) {
      purpose is :undo | :baseline
        or (@step is :measure(_) and old @step is :fit(asked_for, _) and asked_for == purpose)
    }
  }

pub Visit is Equal

// The base is a run of this visit. Each trial came with the saved response, or is two such runs, of
// which the second was made as that plane's trial.
fn come_from_runs(findings: Findings, saved: [Trial], runs: [Run]) -> Bool {
  runs.any(run => run.sample == findings.base) and findings.trials.all(trial => {
    saved.has(trial)
      or (runs.any(run => run.sample == trial.before)
        and runs.any(run => run.sample == trial.after and run.purpose == :trial(trial.plane)))
  })
}

// The last run was asked for with these findings, and they have nothing from it.
fn led_to_last_run(findings: Findings, saved: [Trial], runs: [Run]) -> Bool {
  runs.last() is some(last)
    and come_from_runs(findings, saved, runs[..runs.size - 1])
    and is_supported(:measure(last.purpose), last.sample.fitted, findings)
}

// Whether this step is advice from the guide, which takes it that the rotor can go back to the
// base.
fn is_advice(step: Step) -> Bool {
  step is :fit(_, _) | :stuck(_) and step is not :stuck(:unsafe_weights)
}

// Whether the run that's being prepared or waited for could serve its purpose.
fn is_supported(step: Step, fitted: Layout, findings: Findings?) -> Bool {
  match (step, findings) {
    (:measure(:baseline), _) => true
    (:fit(purpose, layout), some(known)) => known.supports(purpose, layout)
    (:measure(purpose), some(known)) => known.supports(purpose, fitted)
    (:fit(_, _) | :measure(_) | :stuck(_), none) => false
    else => true
  }
}

fn Visit.bench(self) -> Bench {
  Bench { planes: @profile.planes, kit: @kit, found: @found, lost: @lost, blocked: @blocked }
}

pub fn Visit.start(
  profile: Profile,
  kit: Kit,
  found: Layout,
  saved: List<Trial>,
  blocked: Places = [],
) -> Visit {
  claim succeeds
    == (fits_holes(profile.planes, found)
      and is_available(kit, found, [], found)
      and has_places(profile.planes, blocked))
  claim if succeeds {
    (result.profile, result.kit, result.found, result.saved) == (profile, kit, found, saved)
      and (result.fitted, result.blocked) == (found, blocked)
      and result.lost.is_empty()
  }

  Bench { planes: profile.planes, kit, found }.check(found)
  check_blocked(profile.planes, blocked)
  Visit { profile, kit, found, saved, fitted: found, blocked }
}

pub fn Visit.has_ended(self) -> Bool { @step is :passed | :stopped }

// Only a stop can leave any.
pub fn Visit.overloaded(self) -> List<Place> { weights.overloaded(@profile.planes, @fitted) }

// The trials that the guide trusts at this point.
pub fn Visit.trials(self) -> List<Trial> { @findings?.trials else @saved }

pub fn Visit.instruction(self) -> Instruction? {
  claim (result is not none) == (@step is :fit(_, _))

  // It takes off only weights that are on, and what it leaves suits the holes and the kit.
  claim if @step is :fit(_, layout) and result is some(told) {
    fits_holes(@profile.planes, layout)
      and is_available(@kit, @found, @lost, layout)
      and every weight: Weight {
        told.remove.count_of(weight) <= @fitted.count_of(weight)
          and @fitted.count_of(weight) - told.remove.count_of(weight) + told.fit.count_of(weight)
            == layout.count_of(weight)
      }
  }

  if @step is :fit(_, layout) { instruction(@fitted, layout) } else { none }
}

// Whether the run that's waited for is unsafe. It can be only if the visit was saved under looser
// limits.
pub fn Visit.is_unsafe_to_run(self) -> Bool {
  claim if @step is :measure(purpose) and @findings is some(findings) {
    result == not findings.is_safe(@profile, purpose, @fitted)
  }

  @step is :measure(purpose)
    and @findings is some(findings)
    and not findings.is_safe(@profile, purpose, @fitted)
}

// The weights of the base, or before any run, the ones that the visit started with.
pub fn Visit.base_weights(self) -> Layout { @findings?.base.fitted else @found }

pub fn Visit.can_go_back(self) -> Bool { @bench().can_reach(@fitted, @base_weights()) }

// Whether these weights would be unsafe at a stop, and so for the next visit's first run.
pub fn Visit.is_unsafe_to_leave(self, layout: Layout) -> Bool {
  claim result
    == (not is_safe_baseline(@profile, @base_weights(), layout)
      and every run in @runs { not is_permutation(run.sample.fitted, layout) })

  if @runs.any(run => same_weights(run.sample.fitted, layout)) { return false }
  not is_safe_baseline(@profile, @base_weights(), layout)
}

pub fn Visit.was_left_unsafe(self) -> Bool { @step is :stopped and @is_unsafe_to_leave(@fitted) }

pub spec fn Visit.can_confirm(self, seen: Layout?) -> Bool {
  @step is :fit(_, _)
    and if seen is some(listed) {
      @bench().allows(listed) and agree_in(@blocked, @fitted, listed)
    }
}

// The engineer has carried out the instruction, or has fitted `seen` instead.
pub fn Visit.confirm(edit self, seen: Layout? = none) {
  claim succeeds == (old self).can_confirm(seen)
  claim if fails { identical(self, old self) }
  claim if succeeds { not @is_unsafe_to_run() }
  claim if seen is none and (old self).instruction() is some(done) {
    every weight: Weight {
      @fitted.count(w => w == weight)
        == (old @fitted).count(w => w == weight)
          - done.remove.count(w => w == weight)
          + done.fit.count(w => w == weight)
    }
  }

  claim if succeeds and seen is some(listed) { is_permutation(@fitted, listed) }

  // Other weights are run just when they're safe and serve the purpose. Otherwise the engineer is
  // warned, and led on to the weights that were asked for.
  claim if succeeds
      and old @step is :fit(purpose, asked)
      and old @findings is some(known)
      and known.is_safe(@profile, purpose, asked) {
    if @fitted == asked
        or (known.is_safe(@profile, purpose, @fitted)
          and known.is_served_by(@profile, purpose, asked, @fitted)) {
      @step == :measure(purpose) and not @is_held_back
    } else {
      @step == old @step and @is_held_back
    }
  }

  :fit(purpose, asked) = copy @step else fail Refusal.wrong_step
  var fitted = copy asked
  if seen is some(listed) {
    @bench().check(listed)
    if not agree_in(@blocked, @fitted, listed) { fail Refusal.hole_blocked }
    fitted = @bench().ordered_like(listed, asked)
  }

  findings = @findings else panic("an instruction follows a run")
  is_as_asked = same_weights(fitted, asked)
  is_worth_running = is_as_asked or findings.is_served_by(@profile, purpose, asked, fitted)
  step: Step = if is_worth_running and findings.is_safe(@profile, purpose, fitted) {
    :measure(purpose)
  } else if findings.is_safe(@profile, purpose, asked) {
    :fit(purpose, asked)
  } else {
    step_toward(:undo, findings.base.fitted, fitted)  // It was asked for under looser limits.
  }

  self = Visit { ..self, fitted, step, is_held_back: not is_as_asked and step is :fit(_, _) }
}

// The engineer has run the machine with the fitted weights.
pub fn Visit.record(edit self, reading: Reading) {
  claim if fails { identical(self, old self) }
  claim succeeds == (old @step is :measure(_) and reading.size == @profile.planes.size)
  claim if succeeds { @runs.last()?.sample == Sample { fitted: @fitted, reading } }
  claim if succeeds { @prior == old @findings }
  claim if succeeds {
    (@step is :passed) == every vibration in reading { vibration.amplitude <= @profile.tolerance }
  }

  :measure(purpose) = copy @step else fail Refusal.wrong_step
  if reading.size != @profile.planes.size { fail Refusal.wrong_sensors }
  sample = Sample { fitted: @fitted, reading }
  var (verdict, findings) = @judge(@findings, purpose, sample)
  runs = @runs + [Run { purpose, sample, verdict }]
  step = @step_after(runs, @fitted, edit findings)
  self = Visit { ..self, step, runs, findings, prior: @findings }
}

// What the reading says is never a reason to refuse it, or the visit would go on from a wrong one.
pub spec fn Visit.can_amend(self, reading: Reading, seen: Layout?) -> Bool {
  not @has_ended()
    and (seen is not none) == (@step is :fit(_, _))
    and reading.size == @profile.planes.size
    and @bench().allows(seen else @fitted)
    and agree_in(@blocked, @fitted, seen else @fitted)
    and @runs.last() is some(last)
    and (@prior is not none or (@runs.size == 1 and last.purpose is :baseline))
}

// The engineer mistyped the last run's reading. `seen` is as for a change of kit.
pub fn Visit.amend(edit self, reading: Reading, seen: Layout?) {
  claim succeeds == (old self).can_amend(reading, seen)
  claim if fails { identical(self, old self) }
  claim if succeeds { is_permutation(@fitted, seen else old @fitted) }
  claim (@kit, @lost, @blocked) == (old @kit, old @lost, old @blocked)
  claim if succeeds {
    (old @runs).last() is some(was)
      and @runs.last() is some(now)
      and @runs[..@runs.size - 1] == (old @runs)[..(old @runs).size - 1]
      and (now.purpose, now.sample.fitted, now.sample.reading)
        == (was.purpose, was.sample.fitted, reading)
      and now.first_sent == (was.first_sent else was.sample.reading)
  }

  claim if succeeds and @runs.last() is some(run) {
    (@step is :passed)
      == (is_permutation(@fitted, run.sample.fitted)
        and every vibration in reading { vibration.amplitude <= @profile.tolerance })
  }

  // It's judged as a new run is, by what the guide knew before it.
  claim if succeeds and @runs.last() is some(run) {
    (verdict, judged) = (old self).judge(old @prior, run.purpose, run.sample)
    run.verdict == verdict
      and @findings is some(findings)
      and findings.base == judged.base
      and (findings.trials == judged.trials or findings.trials.is_empty())
  }

  // What was safe may not be from another base, so this holds even if the step is as it was.
  claim if succeeds and @step is :measure(:baseline) { not @is_unsafe_to_run() }
  claim if succeeds and @step is :fit(purpose, layout) {
    @findings is some(findings) and findings.is_safe(@profile, purpose, layout)
  }

  last = copy (@runs.last() else fail Refusal.wrong_step)
  var fitted = @weights_on(seen)
  if reading.size != @profile.planes.size { fail Refusal.wrong_sensors }
  @bench().check(fitted)
  if not agree_in(@blocked, @fitted, fitted) { fail Refusal.hole_blocked }
  if @prior is none and not (@runs.size == 1 and last.purpose is :baseline) {
    fail Refusal.reading_too_old
  }

  sample = Sample { ..last.sample, reading }
  var (verdict, findings) = @judge(@prior, last.purpose, sample)

  // If the base's weights are on, the visit shows them in its order, as it would have if the
  // reading had been typed right. A visit that has passed always lists them just as its last run
  // does.
  fitted = @bench().ordered_like(fitted, findings.base.fitted)

  first_sent = last.first_sent else last.sample.reading
  runs = @runs[..@runs.size - 1] + [Run { ..last, sample, verdict, first_sent }]
  step = @step_after(runs, fitted, edit findings)
  self = Visit {
    ..self,
    fitted,
    step,
    is_held_back: @stays_held_back(step, fitted),
    runs,
    findings,
  }
}

// What a run showed, and what the guide then knows. `known` is what it knew before that run.
fn Visit.judge(self, known: Findings?, purpose: Purpose, sample: Sample) -> (Verdict, Findings) {
  proved require is_supported(:measure(purpose), sample.fitted, known)
  claim (result.0 is :passed)
    == every vibration in sample.reading { vibration.amplitude <= @profile.tolerance }
  claim if result.0 is :passed { result.1.base == sample }

  var findings = known else Findings { base: sample, trials: @saved }
  if passes(sample.reading, @profile.tolerance) {
    findings.settle_on(sample)
    return (:passed, findings)
  }

  verdict = findings.learn(@profile.planes, purpose, sample)
  (verdict, findings)
}

// What follows the last of `runs`, with `fitted` on the rotor.
fn Visit.step_after(self, runs: [Run], fitted: Layout, edit findings: Findings) -> Step {
  claim findings.base == (old findings).base
  claim (result is :passed)
    == (runs.last() is some(run)
      and run.verdict is :passed
      and is_permutation(run.sample.fitted, fitted))
  claim findings.trials == (old findings).trials or findings.trials.is_empty()
  claim is_supported(result, fitted, findings) and result is not :stopped
  claim if result is :fit(purpose, layout) {
    @bench().allows(layout)
      and agree_in(@blocked, fitted, layout)
      and findings.is_safe(@profile, purpose, layout)
  }

  claim if runs.count(run => run.verdict is :unexpected) >= 3
      and result is :fit(purpose, _) | :measure(purpose) {
    purpose is :undo | :baseline
  }

  claim if result is not :passed {
    (result is :measure(:baseline) | :stuck(:unsafe_weights))
      == not @bench().can_reach(fitted, findings.base.fitted)
  }

  claim if result is :measure(:baseline) | :stuck(:unsafe_weights) {
    (result is :measure(_)) == findings.is_safe(@profile, :baseline, fitted)
  }

  if runs.last() is some(run)
      and run.verdict is :passed
      and same_weights(run.sample.fitted, fitted) {
    return :passed
  }

  next_step(@profile, @bench(), runs, fitted, edit findings)
}

// `seen` is the weights that are on the rotor, which are listed just when an instruction is
// waiting. A new kit need only cover those, since any other weight may have been lost.
pub spec fn Visit.can_change_kit(self, kit: Kit, seen: Layout?, listed_lost: Lost?) -> Bool {
  not @has_ended()
    and (seen is not none) == (@step is :fit(_, _))
    and were_found(listed_lost else @lost, @found)
    and Bench { ..@bench(), kit, lost: listed_lost else @lost }.allows(seen else @fitted)
    and agree_in(@blocked, @fitted, seen else @fitted)
}

// The engineer has fetched more weights, or lacks one that they listed. An instruction that's
// waiting may have been partly carried out, so it's replaced by one that starts from `seen`.
// `listed_lost` replaces the whole list of found weights that they can't use any more.
pub fn Visit.change_kit(edit self, kit: Kit, seen: Layout?, listed_lost: Lost? = none) {
  claim succeeds == (old self).can_change_kit(kit, seen, listed_lost)
  claim if fails { identical(self, old self) }
  claim if succeeds { @kit == kit and @fitted == (seen else old @fitted) }
  claim if succeeds { @lost == (listed_lost else old @lost) }
  claim @blocked == old @blocked

  fitted = @weights_on(seen)
  lost = copy (listed_lost else @lost)
  check_lost(lost, @found)
  Bench { ..@bench(), kit, lost }.check(fitted)
  if not agree_in(@blocked, @fitted, fitted) { fail Refusal.hole_blocked }
  @change_bench(kit, lost, copy @blocked, fitted)
}

pub spec fn Visit.can_change_holes(self, blocked: Places, seen: Layout?) -> Bool {
  not @has_ended()
    and (seen is not none) == (@step is :fit(_, _))
    and has_places(@profile.planes, blocked)
    and @bench().allows(seen else @fitted)
    and not @would_need_unsafe_baseline(blocked, seen else @fitted)
}

// The engineer lists every hole that they can't use. `seen` is as for a change of kit.
pub fn Visit.change_holes(edit self, blocked: Places, seen: Layout?) {
  claim succeeds == (old self).can_change_holes(blocked, seen)
  claim if fails { identical(self, old self) }
  claim if succeeds { @blocked == blocked and @fitted == (seen else old @fitted) }
  claim (@kit, @lost) == (old @kit, old @lost)

  fitted = @weights_on(seen)
  check_blocked(@profile.planes, blocked)
  @bench().check(fitted)
  if @would_need_unsafe_baseline(blocked, fitted) { fail Refusal.unsafe_weights }
  @change_bench(copy @kit, copy @lost, blocked, fitted)
}

fn Visit.would_need_unsafe_baseline(self, blocked: Places, fitted: Layout) -> Bool {
  claim if not result
      and @findings is some(findings)
      and not agree_in(blocked, fitted, findings.base.fitted) {
    findings.is_safe(@profile, :baseline, fitted)
  }

  @findings is some(findings)
    and not agree_in(blocked, fitted, findings.base.fitted)
    and not findings.is_safe(@profile, :baseline, fitted)
}

// Fails unless the visit is open, and `seen` is listed just when an instruction is waiting.
fn Visit.weights_on(self, seen: Layout?) -> Layout {
  if @has_ended() or (seen is not none and @step is not :fit(_, _)) { fail Refusal.wrong_step }
  if seen is none and @step is :fit(_, _) { fail Refusal.weights_unknown }
  seen else @fitted
}

// A waiting run goes ahead, but an instruction or a dead end is worked out again.
fn Visit.change_bench(edit self, kit: Kit, lost: Lost, blocked: Places, fitted: Layout) {
  proved require not @has_ended() and (@step is :fit(_, _) or fitted == @fitted)
  proved require has_places(@profile.planes, blocked)
  proved require were_found(lost, @found) and Bench { ..@bench(), kit, lost }.allows(fitted)
  claim (@kit, @lost, @blocked, @fitted) == (kit, lost, blocked, fitted)

  if @step is :measure(_) {
    self = Visit { ..self, kit, lost, blocked }
    return
  }

  var findings = @findings else panic("an instruction or a dead end follows a run")
  step = next_step(@profile, Bench { ..@bench(), kit, lost, blocked }, @runs, fitted, edit findings)
  is_held_back = @stays_held_back(step, fitted)
  self = Visit { ..self, kit, lost, blocked, fitted, step, is_held_back, findings }
}

fn Visit.stays_held_back(self, step: Step, fitted: Layout) -> Bool {
  @is_held_back and step is :fit(_, _) | :stuck(:unsafe_weights) and same_weights(fitted, @fitted)
}

fn next_step(
  profile: Profile,
  bench: Bench,
  runs: [Run],
  fitted: Layout,
  edit findings: Findings,
) -> Step {
  claim findings.base == (old findings).base
  claim findings.trials == (old findings).trials or findings.trials.is_empty()
  claim is_supported(result, fitted, findings)
  claim result is not (:passed | :stopped)
  claim if result is :fit(_, layout) { bench.allows(layout) }
  claim if result is :fit(_, layout) { agree_in(bench.blocked, fitted, layout) }
  claim if bench.planes == profile.planes and result is :fit(purpose, layout) {
    findings.is_safe(profile, purpose, layout)
  }

  claim if runs.count(run => run.verdict is :unexpected) >= 3
      and result is :fit(purpose, _) | :measure(purpose) {
    purpose is :undo | :baseline
  }

  // A baseline is needed just when the rotor can't go back to the base. It's asked for just when
  // it's safe, and nothing is dropped.
  claim (result is :measure(:baseline) | :stuck(:unsafe_weights))
    == not (bench.allows(findings.base.fitted)
      and agree_in(bench.blocked, fitted, findings.base.fitted))
  claim if result is :measure(:baseline) | :stuck(:unsafe_weights) {
    findings == old findings
      and (result is :measure(_)) == findings.is_safe(profile, :baseline, fitted)
  }

  if not bench.can_reach(fitted, findings.base.fitted) {
    if not findings.is_safe(profile, :baseline, fitted) { return :stuck(:unsafe_weights) }
    return :measure(:baseline)
  }

  failure_count = runs.count(run => run.verdict is :unexpected)
  match findings.advise(profile, bench, fitted, runs.size, failure_count) {
    :stuck(why) => :stuck(why)
    :run(purpose, layout) => step_toward(purpose, layout, fitted)
  }
}

fn step_toward(purpose: Purpose, layout: Layout, fitted: Layout) -> Step {
  if same_weights(layout, fitted) { :measure(purpose) } else { :fit(purpose, layout) }
}

// `seen` is the weights that are on the rotor, if someone has looked, whatever they are. That's
// needed while an instruction is waiting, since it may have been partly carried out.
pub spec fn Visit.can_stop(self, seen: Layout?) -> Bool {
  not @has_ended()
    and if seen is some(layout) {
      has_holes_for(@profile.planes, layout)
    } else {
      @step is not :fit(_, _)
    }
}

// Ends the visit without a pass.
pub fn Visit.stop(edit self, seen: Layout?) {
  claim succeeds == (old self).can_stop(seen)
  claim if fails { identical(self, old self) }
  claim if succeeds { @fitted == (seen else old @fitted) }
  claim if old @step is :fit(_, _) and seen is none { fails }

  if @has_ended() { fail Refusal.wrong_step }
  if seen is some(layout) {
    check_holes(@profile.planes, layout)
    @fitted = layout
  } else if @step is :fit(_, _) {
    fail Refusal.weights_unknown
  }

  @step = :stopped
}

// A visit as it's saved. It's only read back if the claims on Visit still hold.
pub data StoredVisit {
  profile: Profile,
  kit: Kit,
  found: Layout,
  saved: List<Trial>,
  fitted: Layout,
  step: Step,
  runs: List<Run>,
  findings: Findings?,
  blocked: Places = [],
  is_held_back: Bool = false,
  prior: Findings? = none,
  lost: Lost = [],
}

pub Visit is StandIn {
  fn stand_in(self) -> StoredVisit {
    Visit {
      profile,
      kit,
      found,
      saved,
      fitted,
      step,
      runs,
      findings,
      blocked,
      is_held_back,
      prior,
      lost,
    } = self

    StoredVisit {
      profile,
      kit,
      found,
      saved,
      fitted,
      step,
      runs,
      findings,
      blocked,
      is_held_back,
      prior,
      lost,
    }
  }

  fn from_stand_in(take stored: StoredVisit) -> Visit? {
    StoredVisit {
      profile,
      kit,
      found,
      saved,
      fitted,
      step,
      runs,
      findings,
      blocked,
      is_held_back,
      prior,
      lost,
    } = take stored

    bench = Bench { planes: profile.planes, kit, found, lost }
    {
      if step is :stopped { check_holes(profile.planes, fitted) } else { bench.check(fitted) }
      if step is :fit(_, layout) { bench.check(layout) }
      if is_advice(step) and findings is some(known) { bench.check(known.base.fitted) }

      for run in runs { check_holes(profile.planes, run.sample.fitted) }
      check_blocked(profile.planes, blocked)
      check_lost(lost, found)
    } catch _ {
      return none
    }

    if findings is some(known) and not come_from_runs(known, saved, runs) { return none }
    if prior is some(known) and not led_to_last_run(known, saved, runs) { return none }
    if not is_supported(step, fitted, findings) { return none }
    if step is :fit(_, layout) and not agree_in(blocked, fitted, layout) { return none }
    if is_advice(step) and findings is some(known) {
      if not agree_in(blocked, fitted, known.base.fitted) { return none }
    }

    if step is :passed {
      Sample { fitted: measured, reading } = (try runs.last()).sample
      if measured != fitted or reading.size != profile.planes.size { return none }
      if not passes(reading, profile.tolerance) { return none }
    }

    Visit {
      profile,
      kit,
      found,
      saved,
      fitted,
      step,
      runs,
      findings,
      blocked,
      is_held_back,
      prior,
      lost,
    }
  }
}

pub proof fn every_visit_reads_back(visit: Visit) {
  claim Visit.from_stand_in(visit.stand_in()) == visit
}

// Sends `a` in one copy of a visit and `b` in another, and amends both to `right`. The guide ends
// up the same in both, so the reading that was replaced plays no part.
pub fn amended_from_either(visit: Visit, a: Reading, b: Reading, right: Reading) -> (Visit, Visit) {
  claim if succeeds {
    (one, other) = result
    (one.step, one.findings?.base, one.prior) == (other.step, other.findings?.base, other.prior)
      and one.runs.last()?.verdict == other.runs.last()?.verdict
  }

  tested claim if succeeds { result.0.findings == result.1.findings }

  var one = copy visit, other = copy visit
  one.record(a)
  other.record(b)
  prove one.prior == other.prior
  prove one.runs.last()?.purpose == other.runs.last()?.purpose
  prove one.runs.last()?.sample.fitted == other.runs.last()?.sample.fitted
  prove one.runs[..one.runs.size - 1] == other.runs[..other.runs.size - 1]
  one.amend(right, if one.step is :fit(_, _) { some(visit.fitted) } else { none })
  other.amend(right, if other.step is :fit(_, _) { some(visit.fitted) } else { none })
  prove one.runs.last()?.sample == other.runs.last()?.sample
  prove one.runs.last()?.verdict == other.runs.last()?.verdict
  prove one.findings?.base == other.findings?.base
  prove one.fitted == other.fitted
  prove one.runs.size == other.runs.size
  prove one.runs.count(run => run.verdict is :unexpected)
    == other.runs.count(run => run.verdict is :unexpected)
  prove one.step == other.step
  (one, other)
}

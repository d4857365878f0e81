// What the engineer can do to a visit. Each action is refused whole, or leads to the next step.
part of visit

pub spec fn Visit.can_confirm(self, seen: Layout?) -> Bool {
  @step is :fit(_, _)
    and if seen is some(listed) {
      @bench().allows(listed) and agree_in(@blocked, @fitted, listed)
    }
}

// The engineer has carried out the instruction, or has fitted `seen` instead.
pub fn Visit.confirm(edit self, seen: Layout? = none) {
  claim succeeds == (old self).can_confirm(seen)
  claim if fails { identical(self, old self) }
  claim if succeeds { not @is_unsafe_to_run() }
  claim if seen is none and (old self).instruction() is some(done) {
    every weight: Weight {
      @fitted.count(w => w == weight)
        == (old @fitted).count(w => w == weight)
          - done.remove.count(w => w == weight)
          + done.fit.count(w => w == weight)
    }
  }

  claim if succeeds and seen is some(listed) { is_permutation(@fitted, listed) }

  // Other weights are run just when they're safe and serve the purpose. Otherwise the engineer is
  // warned, and led on to the weights that were asked for.
  claim if succeeds
      and old @step is :fit(purpose, asked)
      and old @findings is some(known)
      and known.is_safe(@profile, purpose, asked) {
    if @fitted == asked
        or (known.is_safe(@profile, purpose, @fitted)
          and known.is_served_by(@profile, purpose, asked, @fitted)) {
      @step == :measure(purpose) and not @is_held_back
    } else {
      @step == old @step and @is_held_back
    }
  }

  :fit(purpose, asked) = copy @step else fail Refusal.wrong_step
  var fitted = copy asked
  if seen is some(listed) {
    @check_listed(@bench(), listed)
    fitted = @bench().ordered_like(listed, asked)
  }

  findings = @findings else panic("an instruction follows a run")
  is_as_asked = same_weights(fitted, asked)
  is_worth_running = is_as_asked or findings.is_served_by(@profile, purpose, asked, fitted)
  step: Step = if is_worth_running and findings.is_safe(@profile, purpose, fitted) {
    :measure(purpose)
  } else if findings.is_safe(@profile, purpose, asked) {
    :fit(purpose, asked)
  } else {
    step_toward(:undo, findings.base.fitted, fitted)  // It was asked for under looser limits.
  }

  self = Visit { ..self, fitted, step, is_held_back: not is_as_asked and step is :fit(_, _) }
}

// The engineer has run the machine with the fitted weights.
pub fn Visit.record(edit self, reading: Reading) {
  claim if fails { identical(self, old self) }
  claim succeeds == (old @step is :measure(_) and reading.size == @profile.planes.size)
  claim if succeeds { @runs.last()?.sample == Sample { fitted: @fitted, reading } }
  claim if succeeds { @prior == old @findings }
  claim if succeeds {
    (@step is :passed) == every vibration in reading { vibration.amplitude <= @profile.tolerance }
  }

  :measure(purpose) = copy @step else fail Refusal.wrong_step
  if reading.size != @profile.planes.size { fail Refusal.wrong_sensors }
  sample = Sample { fitted: @fitted, reading }
  var (verdict, findings) = @judge(@findings, purpose, sample)
  runs = @runs + [Run { purpose, sample, verdict }]
  step = @step_after(runs, @fitted, edit findings)
  self = Visit { ..self, step, runs, findings, prior: @findings }
}

// What the reading says is never a reason to refuse it, or the visit would go on from a wrong one.
pub spec fn Visit.can_amend(self, reading: Reading, seen: Layout?) -> Bool {
  not @has_ended()
    and (seen is not none) == (@step is :fit(_, _))
    and reading.size == @profile.planes.size
    and @bench().allows(seen else @fitted)
    and agree_in(@blocked, @fitted, seen else @fitted)
    and @runs.last() is some(last)
    and (@prior is not none or (@runs.size == 1 and last.purpose is :baseline))
}

// The engineer mistyped the last run's reading. `seen` is as for a change of kit.
pub fn Visit.amend(edit self, reading: Reading, seen: Layout?) {
  claim succeeds == (old self).can_amend(reading, seen)
  claim if fails { identical(self, old self) }
  claim if succeeds { is_permutation(@fitted, seen else old @fitted) }
  claim (@kit, @lost, @blocked) == (old @kit, old @lost, old @blocked)
  claim if succeeds {
    (old @runs).last() is some(was)
      and @runs.last() is some(now)
      and @runs[..@runs.size - 1] == (old @runs)[..(old @runs).size - 1]
      and (now.purpose, now.sample.fitted, now.sample.reading)
        == (was.purpose, was.sample.fitted, reading)
      and now.first_sent == (was.first_sent else was.sample.reading)
  }

  claim if succeeds and @runs.last() is some(run) {
    (@step is :passed)
      == (is_permutation(@fitted, run.sample.fitted)
        and every vibration in reading { vibration.amplitude <= @profile.tolerance })
  }

  // It's judged as a new run is, by what the guide knew before it.
  claim if succeeds and @runs.last() is some(run) {
    (verdict, judged) = (old self).judge(old @prior, run.purpose, run.sample)
    run.verdict == verdict
      and @findings is some(findings)
      and findings.base == judged.base
      and (findings.trials == judged.trials or findings.trials.is_empty())
  }

  // What was safe may not be from another base, so this holds even if the step is as it was.
  claim if succeeds and @step is :measure(:baseline) { not @is_unsafe_to_run() }
  claim if succeeds and @step is :fit(purpose, layout) {
    @findings is some(findings) and findings.is_safe(@profile, purpose, layout)
  }

  last = copy (@runs.last() else fail Refusal.wrong_step)
  var fitted = @weights_on(seen)
  if reading.size != @profile.planes.size { fail Refusal.wrong_sensors }
  @check_listed(@bench(), fitted)
  if @prior is none and not (@runs.size == 1 and last.purpose is :baseline) {
    fail Refusal.reading_too_old
  }

  sample = Sample { ..last.sample, reading }
  var (verdict, findings) = @judge(@prior, last.purpose, sample)

  // A visit that has passed lists its weights in the order of its last run. That run is then the
  // base, so whenever the base's weights are on, they're put in its order.
  fitted = @bench().ordered_like(fitted, findings.base.fitted)

  first_sent = last.first_sent else last.sample.reading
  runs = @runs[..@runs.size - 1] + [Run { ..last, sample, verdict, first_sent }]
  step = @step_after(runs, fitted, edit findings)
  self = Visit {
    ..self,
    fitted,
    step,
    is_held_back: @stays_held_back(step, fitted),
    runs,
    findings,
  }
}

// `seen` is the weights that are on the rotor, which are listed just when an instruction is
// waiting. A new kit need only cover those, since any other weight may have been lost.
pub spec fn Visit.can_change_kit(self, kit: Kit, seen: Layout?, listed_lost: Lost?) -> Bool {
  not @has_ended()
    and (seen is not none) == (@step is :fit(_, _))
    and were_found(listed_lost else @lost, @found)
    and Bench { ..@bench(), kit, lost: listed_lost else @lost }.allows(seen else @fitted)
    and agree_in(@blocked, @fitted, seen else @fitted)
}

// The engineer has fetched more weights, or lacks one that they listed. An instruction that's
// waiting may have been partly carried out, so it's replaced by one that starts from `seen`.
// `listed_lost` replaces the whole list of found weights that they can't use any more.
pub fn Visit.change_kit(edit self, kit: Kit, seen: Layout?, listed_lost: Lost? = none) {
  claim succeeds == (old self).can_change_kit(kit, seen, listed_lost)
  claim if fails { identical(self, old self) }
  claim if succeeds { @kit == kit and @fitted == (seen else old @fitted) }
  claim if succeeds { @lost == (listed_lost else old @lost) }
  claim @blocked == old @blocked

  fitted = @weights_on(seen)
  bench = Bench { ..@bench(), kit, lost: listed_lost else @lost }
  check_lost(bench.lost, @found)
  @check_listed(bench, fitted)
  @change_bench(bench, fitted)
}

pub spec fn Visit.can_change_holes(self, blocked: Places, seen: Layout?) -> Bool {
  not @has_ended()
    and (seen is not none) == (@step is :fit(_, _))
    and has_places(@profile.planes, blocked)
    and @bench().allows(seen else @fitted)
    and not @would_need_unsafe_baseline(blocked, seen else @fitted)
}

// The engineer lists every hole that they can't use. `seen` is as for a change of kit, but it may
// put right what was said to be in a blocked hole.
pub fn Visit.change_holes(edit self, blocked: Places, seen: Layout?) {
  claim succeeds == (old self).can_change_holes(blocked, seen)
  claim if fails { identical(self, old self) }
  claim if succeeds { @blocked == blocked and @fitted == (seen else old @fitted) }
  claim (@kit, @lost) == (old @kit, old @lost)

  fitted = @weights_on(seen)
  bench = Bench { ..@bench(), blocked }
  check_blocked(bench.planes, blocked)
  bench.check(fitted)
  if @would_need_unsafe_baseline(blocked, fitted) { fail Refusal.unsafe_weights }
  @change_bench(bench, fitted)
}

fn Visit.would_need_unsafe_baseline(self, blocked: Places, fitted: Layout) -> Bool {
  claim if not result
      and @findings is some(findings)
      and not agree_in(blocked, fitted, findings.base.fitted) {
    findings.is_safe(@profile, :baseline, fitted)
  }

  @findings is some(findings)
    and not agree_in(blocked, fitted, findings.base.fitted)
    and not findings.is_safe(@profile, :baseline, fitted)
}

// Fails unless the visit is open, and `seen` is listed just when an instruction is waiting.
fn Visit.weights_on(self, seen: Layout?) -> Layout {
  if @has_ended() or (seen is not none and @step is not :fit(_, _)) { fail Refusal.wrong_step }
  if seen is none and @step is :fit(_, _) { fail Refusal.weights_unknown }
  seen else @fitted
}

// Fails unless `bench` allows the weights that the engineer has listed, and they leave each blocked
// hole as it is.
fn Visit.check_listed(self, bench: Bench, listed: Layout) {
  bench.check(listed)
  if not agree_in(@blocked, @fitted, listed) { fail Refusal.hole_blocked }
}

// A waiting run goes ahead, but an instruction or a dead end is worked out again.
fn Visit.change_bench(edit self, bench: Bench, fitted: Layout) {
  proved require not @has_ended() and (@step is :fit(_, _) or fitted == @fitted)
  proved require (bench.planes, bench.found) == (@profile.planes, @found)
  proved require has_places(bench.planes, bench.blocked)
  proved require were_found(bench.lost, bench.found) and bench.allows(fitted)
  claim (@kit, @lost, @blocked, @fitted) == (bench.kit, bench.lost, bench.blocked, fitted)

  Bench { kit, lost, blocked, .. } = bench
  if @step is :measure(_) {
    self = Visit { ..self, kit, lost, blocked }
    return
  }

  var findings = @findings else panic("an instruction or a dead end follows a run")
  step = next_step(@profile, bench, @runs, fitted, edit findings)
  is_held_back = @stays_held_back(step, fitted)
  self = Visit { ..self, kit, lost, blocked, fitted, step, is_held_back, findings }
}

fn Visit.stays_held_back(self, step: Step, fitted: Layout) -> Bool {
  @is_held_back and step is :fit(_, _) | :stuck(:unsafe_weights) and same_weights(fitted, @fitted)
}

// `seen` is the weights that are on the rotor, if someone has looked, whatever they are. That's
// needed while an instruction is waiting, since it may have been partly carried out.
pub spec fn Visit.can_stop(self, seen: Layout?) -> Bool {
  not @has_ended()
    and if seen is some(layout) {
      has_holes_for(@profile.planes, layout)
    } else {
      @step is not :fit(_, _)
    }
}

// Ends the visit without a pass.
pub fn Visit.stop(edit self, seen: Layout?) {
  claim succeeds == (old self).can_stop(seen)
  claim if fails { identical(self, old self) }
  claim if succeeds { @fitted == (seen else old @fitted) }
  claim if old @step is :fit(_, _) and seen is none { fails }

  if @has_ended() { fail Refusal.wrong_step }
  if seen is some(layout) {
    check_holes(@profile.planes, layout)
    @fitted = layout
  } else if @step is :fit(_, _) {
    fail Refusal.weights_unknown
  }

  @step = :stopped
}

// Judges a run, and turns the guide's advice into the visit's next step.
part of visit

// What a run showed, and what the guide then knows. `known` is what it knew before that run.
fn Visit.judge(self, known: Findings?, purpose: Purpose, sample: Sample) -> (Verdict, Findings) {
  proved require is_supported(:measure(purpose), sample.fitted, known)
  claim (result.0 is :passed)
    == every vibration in sample.reading { vibration.amplitude <= @profile.tolerance }
  claim if result.0 is :passed { result.1.base == sample }

  var findings = known else Findings { base: sample, trials: @saved }
  if passes(sample.reading, @profile.tolerance) {
    findings.settle_on(sample)
    return (:passed, findings)
  }

  verdict = findings.learn(@profile.planes, purpose, sample)
  (verdict, findings)
}

// What follows the last of `runs`, with `fitted` on the rotor. Unless that's a pass, the claims on
// `next_step` cover it.
fn Visit.step_after(self, runs: [Run], fitted: Layout, edit findings: Findings) -> Step {
  claim (result is :passed)
    == (runs.last() is some(run)
      and run.verdict is :passed
      and is_permutation(run.sample.fitted, fitted))

  if runs.last() is some(run)
      and run.verdict is :passed
      and same_weights(run.sample.fitted, fitted) {
    return :passed
  }

  next_step(@profile, @bench(), runs, fitted, edit findings)
}

// The next step of a visit that goes on. A change of kit or holes comes straight here, since only a
// reading can pass a visit.
fn next_step(
  profile: Profile,
  bench: Bench,
  runs: [Run],
  fitted: Layout,
  edit findings: Findings,
) -> Step {
  claim findings.base == (old findings).base
  claim findings.trials == (old findings).trials or findings.trials.is_empty()
  claim is_supported(result, fitted, findings)
  claim result is not (:passed | :stopped)
  claim if result is :fit(_, layout) { bench.allows(layout) }
  claim if result is :fit(_, layout) { agree_in(bench.blocked, fitted, layout) }
  claim if bench.planes == profile.planes and result is :fit(purpose, layout) {
    findings.is_safe(profile, purpose, layout)
  }

  claim if runs.count(run => run.verdict is :unexpected) >= 3
      and result is :fit(purpose, _) | :measure(purpose) {
    purpose is :undo | :baseline
  }

  // A baseline is needed just when the rotor can't go back to the base. It's asked for just when
  // it's safe, and nothing is dropped.
  claim (result is :measure(:baseline) | :stuck(:unsafe_weights))
    == not (bench.allows(findings.base.fitted)
      and agree_in(bench.blocked, fitted, findings.base.fitted))
  claim if result is :measure(:baseline) | :stuck(:unsafe_weights) {
    findings == old findings
      and (result is :measure(_)) == findings.is_safe(profile, :baseline, fitted)
  }

  if not bench.can_reach(fitted, findings.base.fitted) {
    if not findings.is_safe(profile, :baseline, fitted) { return :stuck(:unsafe_weights) }
    return :measure(:baseline)
  }

  failure_count = runs.count(run => run.verdict is :unexpected)
  match findings.advise(profile, bench, fitted, runs.size, failure_count) {
    :stuck(why) => :stuck(why)
    :run(purpose, layout) => step_toward(purpose, layout, fitted)
  }
}

fn step_toward(purpose: Purpose, layout: Layout, fitted: Layout) -> Step {
  if same_weights(layout, fitted) { :measure(purpose) } else { :fit(purpose, layout) }
}

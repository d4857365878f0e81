// Decides what to run next, from what a visit's runs have shown so far.
import ./correction { correction, most_to_leave }
import ./profile { Hundredths, Planes, Profile, max_planes }
import ./reading { worst }
import ./response { Influence, largest, predict, weight_added }
import ./safety { is_safe_baseline, is_safe_change, is_safe_on_every_plane, safe_maximum }
import ./trial { Sample, Trial, is_clear_change }
import ./trial_weight { trial_layout }
import ./vector { rounding }
import ./weights { Bench, Layout, PlaneNumber, agree_in, agree_on, differ_only_on, same_weights }

pub const max_runs = 100
pub const max_failed_corrections = 3

// Why a run is made. `baseline` is the first, or one that replaces a base that the rotor can't go
// back to. `undo` goes back to earlier weights, and measures them again.
pub type Purpose = baseline | trial(PlaneNumber) | correction | undo

// What a run showed.
pub type Verdict = passed | measured | trial_accepted | trial_too_small | improved | unexpected

// `unsafe_weights` means that a new baseline is needed, but isn't safe to run. The visit finds that
// before it asks for advice. Unlike `Refusal.unsafe_weights`, it follows a request that succeeded.
pub type DeadEnd =
  | no_usable_trial
  | no_better_weights
  | planes_alike
  | too_many_runs
  | corrections_failed
  | unsafe_weights

pub type Advice = run(purpose: Purpose, layout: Layout) | stuck(DeadEnd)

pub data Findings {
  // The run that trials and corrections start from.
  base: Sample,
  // At most one for each plane, from this visit or a saved response.
  trials: List<Trial>,
  // The planes whose trials a correction has borne out.
  confirmed: List<PlaneNumber> = [],
  // Each plane's heaviest trial that showed nothing, in grams.
  too_light: [Hundredths; max_planes] = [0; max_planes],
  // The weights of `base` have to be put back and measured.
  must_undo: Bool = false,
  has_started_over: Bool = false,
}

// Whether a run with this layout could serve its purpose. A trial changes its own plane alone, a
// correction needs a kept trial and changes only planes that have one, and an undo changes nothing.
pub fn Findings.supports(self, purpose: Purpose, layout: Layout) -> Bool {
  match purpose {
    :baseline => false
    :trial(plane) => differ_only_on(plane, @base.fitted, layout)
    :correction => not @trials.is_empty() and every plane in 1..=max_planes {
      @trials.any(trial => trial.plane == plane) or agree_on(plane, @base.fitted, layout)
    }
    :undo => same_weights(@base.fitted, layout)
  }
}

// Whether this layout is safe to run. Going back to earlier weights has no limit. A trial or a
// correction that's safe is also safe as a baseline, so one that seizes can be run again.
pub fn Findings.is_safe(self, profile: Profile, purpose: Purpose, layout: Layout) -> Bool {
  match purpose {
    :trial(plane) => is_safe_change(profile, plane, @base.fitted, layout)
    :correction => is_safe_on_every_plane(profile, @base.fitted, layout)
    :baseline => is_safe_baseline(profile, @base.fitted, layout)
    :undo => true
  }
}

// Whether `fitted`, which the engineer chose in place of `asked`, is worth running for this
// purpose.
pub fn Findings.is_served_by(
  self,
  profile: Profile,
  purpose: Purpose,
  asked: Layout,
  fitted: Layout,
) -> Bool {
  if not @supports(purpose, fitted) { return false }
  planes = profile.planes
  match purpose {
    :trial(plane) => weight_added(planes, plane, @base.fitted, fitted).size() + rounding
      >= weight_added(planes, plane, @base.fitted, asked).size() / 2
    :correction => largest(predict(planes, @influences(planes), @base, fitted))
      <= most_to_leave(@base, profile.tolerance) + rounding
    :baseline | :undo => true
  }
}

fn Findings.forget_trials(edit self) {
  @trials.clear()
  @confirmed.clear()
}

fn Findings.influences(self, planes: Planes) -> List<Influence> {
  @trials.map(trial => Influence.of(planes, trial))
}

// Takes in a run that passed. If the rotor has other weights by now, it has to go back to these.
pub fn Findings.settle_on(edit self, sample: Sample) {
  @base = sample
  @must_undo = true
}

// Takes in a run that didn't pass.
pub fn Findings.learn(edit self, planes: Planes, purpose: Purpose, sample: Sample) -> Verdict {
  proved require purpose is :baseline or @supports(purpose, sample.fitted)
  claim @base == old @base or @base == sample
  claim if purpose is :baseline | :undo { @base == sample and @trials == old @trials }

  // Corrections are calculated from `base` and `trials`, so a trial that's too small is in neither.
  claim if purpose is :trial(_) and not is_clear_change((old @base).reading, sample.reading) {
    @base == old @base and @trials == old @trials and result is :trial_too_small
  }

  // A clear trial is kept, as this run and the one that it started from. Nothing else adds one.
  claim if purpose is :trial(plane) and is_clear_change((old @base).reading, sample.reading) {
    @trials.last() is some(kept)
      and (kept.plane, kept.before, kept.after) == (plane, old @base, sample)
      and @trials == old @trials + [kept]
      and @base == old @base
      and result is :trial_accepted
  } else {
    @trials == old @trials or @trials.is_empty()
  }

  match purpose {
    :baseline | :undo => {
      @base = sample
      @must_undo = false
      :measured
    }
    :trial(plane) => @learn_from_trial(planes, plane, sample)
    :correction => @learn_from_correction(planes, sample)
  }
}

fn Findings.learn_from_trial(
  edit self,
  planes: Planes,
  plane: PlaneNumber,
  sample: Sample,
) -> Verdict {
  proved require differ_only_on(plane, @base.fitted, sample.fitted)

  if Trial.of(plane, @base, sample) is some(trial) {
    @trials.push(trial)
    return :trial_accepted
  }

  grams = weight_added(planes, plane, @base.fitted, sample.fitted).size()
  tried = Hundredths.from_float(grams, :up) else panic("real weights are finite")
  @too_light[plane - 1] = max(@too_light[plane - 1], tried)  // The engineer may have fitted less.
  :trial_too_small
}

// A response is trusted for as long as each correction gains half of what it predicts.
fn Findings.learn_from_correction(edit self, planes: Planes, sample: Sample) -> Verdict {
  (before, after) = (F64(worst(@base.reading)), F64(worst(sample.reading)))
  influences = @influences(planes)
  expected = largest(predict(planes, influences, @base, sample.fitted))
  is_as_expected = before - after >= (before - expected) / 2
  if is_as_expected {
    for influence in influences {
      grams = weight_added(planes, influence.plane, @base.fitted, sample.fitted).size()
      if grams * largest(influence.per_gram) >= before / 4 {
        @confirmed.push_unique(influence.plane)
      }
    }
  } else {
    @forget_trials()
  }

  @too_light = [0; max_planes]  // They were judged against a vibration that may be gone.
  if after > before { @must_undo = true } else { @base = sample }
  if is_as_expected { :improved } else { :unexpected }
}

// `fitted` is what's on the rotor now, after `run_count` runs. `failure_count` of them were
// corrections with the verdict `unexpected`.
pub fn Findings.advise(
  edit self,
  profile: Profile,
  bench: Bench,
  fitted: Layout,
  run_count: Int,
  failure_count: Int,
) -> Advice {
  claim @base == old @base
  claim @trials == old @trials or @trials.is_empty()
  claim if bench.allows(@base.fitted) and result is :run(_, layout) { bench.allows(layout) }
  claim if result is :run(purpose, layout) { @supports(purpose, layout) }
  claim if result is :run(_, layout) { agree_in(bench.blocked, @base.fitted, layout) }
  claim if bench.planes == profile.planes and result is :run(purpose, layout) {
    @is_safe(profile, purpose, layout)
  }

  // While there are runs left, it only gives up on trials that were borne out or have been
  // repeated.
  claim if result is :stuck(_) and run_count < max_runs {
    old @has_started_over or every trial in old @trials { (old @confirmed).has(trial.plane) }
  }

  claim if @has_started_over != old @has_started_over { @trials.is_empty() }
  claim result is not :stuck(:unsafe_weights)

  // If the base's weights are on, in any order, they're only run again for a fresh reading.
  claim if result is :run(:undo, _) and is_permutation(fitted, @base.fitted) { @must_undo }

  claim if failure_count >= max_failed_corrections {
    result is :run(:undo, _) | :stuck(:corrections_failed)
  } else {
    result is not :stuck(:corrections_failed)
  }

  if @must_undo { return :run(:undo, @base.fitted) }
  advice: Advice = if failure_count >= max_failed_corrections {
    :stuck(:corrections_failed)
  } else if run_count < max_runs {
    @next_run(profile, bench)
  } else {
    :stuck(:too_many_runs)
  }

  // These may come from one mistyped reading or a stale saved response, so measure once more.
  is_in_doubt = @trials.any(trial => not @confirmed.has(trial.plane)) and not @has_started_over
  if advice is :stuck(_) and run_count < max_runs and is_in_doubt {
    @forget_trials()
    @has_started_over = true
    @must_undo = true
    return :run(:undo, @base.fitted)
  }

  // The guide doesn't give up with a trial weight still on.
  if advice is :stuck(_) and not same_weights(fitted, @base.fitted) {
    :run(:undo, @base.fitted)
  } else {
    advice
  }
}

fn Findings.next_run(self, profile: Profile, bench: Bench) -> Advice {
  claim if bench.allows(@base.fitted) and result is :run(_, layout) { bench.allows(layout) }
  claim if result is :run(purpose, layout) { @supports(purpose, layout) }
  claim if result is :run(_, layout) { agree_in(bench.blocked, @base.fitted, layout) }
  claim if bench.planes == profile.planes and result is :run(purpose, layout) {
    @is_safe(profile, purpose, layout)
  }

  for plane in 1..=bench.planes.size {
    if @trials.any(trial => trial.plane == plane) { continue }
    too_light = F64(@too_light[plane - 1])
    if trial_layout(bench, @base, plane, too_light, safe_maximum(profile, plane)) is some(layout) {
      return :run(:trial(plane), layout)
    }
  }

  // If one end gave no usable trial, the other may still be enough.
  influences = @influences(bench.planes)
  if correction(bench, influences, @base, profile) is some(layout) {
    return :run(:correction, layout)
  }

  if influences.size < bench.planes.size { return :stuck(:no_usable_trial) }
  if influences is [a, b] and a.is_like(b) {
    :stuck(:planes_alike)
  } else {
    :stuck(:no_better_weights)
  }
}

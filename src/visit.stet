// One engineer's work on one machine, from the first reading to the last. The engineer and the
// guide take turns, and the visit keeps track of which weights are on the rotor. This file has what
// must hold of every visit, and its parts have the code that changes one.
part visit/actions, visit/next_step, visit/stored, visit/proofs

import ./guide { DeadEnd, Findings, Purpose, Verdict }
import ./profile { Profile }
import ./reading { Reading, passes }
import ./safety { is_safe_baseline }
import ./trial { Sample, Trial }
import ./weights {
  Bench, Instruction, Kit, Layout, Lost, Place, Places, Weight, agree_in, check_blocked,
  check_holes, check_lost, fits_holes, has_holes_for, has_places, instruction, is_available,
  same_weights, were_found,
}

// What the visit is waiting for. A `fit` step has the layout that its instruction leads to.
pub type Step = fit(Purpose, Layout) | measure(Purpose) | stuck(DeadEnd) | passed | stopped

// `first_sent` is the reading that the run had before it was first amended. No calculation uses it,
// but the visit shows it, and `say_new_baseline` goes by whether there is one.
pub data Run { purpose: Purpose, sample: Sample, verdict: Verdict, first_sent: Reading? = none }

// Why a request was refused, which leaves the visit as it was. `unsafe_weights` refuses a change of
// holes that would itself call for an unsafe baseline. A reading, an amendment or a smaller kit is
// accepted even if it calls for one, and leads to the dead end of that name instead.
pub type Refusal =
  | wrong_step
  | wrong_sensors
  | weights_unknown
  | hole_blocked
  | unsafe_weights
  | reading_too_old

// - `found` is the weights that were on at the start. They can be used along with the kit, apart
//   from those that the engineer has since listed as `lost`.
// - `saved` is the response that the visit began with.
// - `is_held_back` is set while an instruction waits with weights on that were confirmed, but can't
//   be run, and outlasts the dead end `unsafe_weights`.
// - `findings` is none until the first run. `prior` is what it was just before the last run, unless
//   an earlier build took that.
pub type Visit {
  pub readonly profile: Profile,
  pub readonly kit: Kit,
  pub readonly found: Layout,
  pub readonly lost: Lost = [],
  pub readonly saved: List<Trial>,
  pub readonly fitted: Layout,
  pub readonly blocked: Places = [],
  pub readonly step: Step = :measure(:baseline),
  pub readonly is_held_back: Bool = false,
  pub readonly runs: List<Run> = [],
  findings: Findings? = none,
  prior: Findings? = none,
}
  // The weights that are on, those that are asked for, and those that it may go back to. A stop
  // records what's really on, whether or not it should be. The base's weights may leave the kit,
  // and then a baseline has to replace it before the guide gives more advice.
  claim if @step is :stopped {
    has_holes_for(@profile.planes, @fitted)
  } else {
    @bench().allows(@fitted)
  }
  claim if @step is :fit(_, layout) { @bench().allows(layout) }
  claim if is_advice(@step) and @findings is some(findings) {
    @bench().allows(findings.base.fitted)
  }
  claim every run in @runs { has_holes_for(@profile.planes, run.sample.fitted) }
  claim if @step is :passed {
    @runs.last() is some(run)
      and run.sample.fitted == @fitted
      and run.sample.reading.size == @profile.planes.size
      and every vibration in run.sample.reading { vibration.amplitude <= @profile.tolerance }
  }
  claim if @findings is some(findings) { come_from_runs(findings, @saved, @runs) }
  claim if @prior is some(prior) { led_to_last_run(prior, @saved, @runs) }
  claim is_supported(@step, @fitted, @findings)
  claim has_places(@profile.planes, @blocked)
  claim were_found(@lost, @found)

  // An instruction leaves each blocked hole as it is. The guide gives no advice while one holds
  // something other than it did in the base.
  claim if @step is :fit(_, layout) { agree_in(@blocked, @fitted, layout) }
  claim if is_advice(@step) and @findings is some(findings) {
    agree_in(@blocked, @fitted, findings.base.fitted)
  }

  claim every method except [confirm, amend, change_kit, change_holes, change_bench, stop] {
    @fitted == old @fitted
  }

  claim every method except [record] { @prior == old @prior }

  // This isn't a claim about every Visit, so that a later change to the maximum can't make a stored
  // one unreadable.
  claim every method {
    if @step != old @step and @step is :fit(purpose, layout) {
      @findings is some(findings) and findings.is_safe(@profile, purpose, layout)
    }
  }

  // No method leads to an unsafe baseline, unless an unsafe run was already waiting.
  claim every method {
    if @step is :measure(:baseline) and @is_unsafe_to_run() { (old self).is_unsafe_to_run() }
  }

  // After three corrections have failed, no method comes up with another, or with a trial. All that
  // can follow is an undo, a baseline, or the run for an instruction that was already waiting.
  claim every method {
    if @runs.count(run => run.verdict is :unexpected) >= 3
        and @step != old @step
        and @step is :fit(purpose, _) | :measure(purpose) {
      purpose is :undo | :baseline
        or (@step is :measure(_) and old @step is :fit(asked_for, _) and asked_for == purpose)
    }
  }

pub Visit is Equal

// The base is a run of this visit. Each trial came with the saved response, or is two such runs, of
// which the second was made as that plane's trial.
fn come_from_runs(findings: Findings, saved: [Trial], runs: [Run]) -> Bool {
  runs.any(run => run.sample == findings.base) and findings.trials.all(trial => {
    saved.has(trial)
      or (runs.any(run => run.sample == trial.before)
        and runs.any(run => run.sample == trial.after and run.purpose == :trial(trial.plane)))
  })
}

// The last run was asked for with these findings, and they have nothing from it.
fn led_to_last_run(findings: Findings, saved: [Trial], runs: [Run]) -> Bool {
  runs.last() is some(last)
    and come_from_runs(findings, saved, runs[..runs.size - 1])
    and is_supported(:measure(last.purpose), last.sample.fitted, findings)
}

// Whether this step is advice from the guide, which takes it that the rotor can go back to the
// base.
fn is_advice(step: Step) -> Bool {
  step is :fit(_, _) | :stuck(_) and step is not :stuck(:unsafe_weights)
}

// Whether the run that's being prepared or waited for could serve its purpose.
fn is_supported(step: Step, fitted: Layout, findings: Findings?) -> Bool {
  match (step, findings) {
    (:measure(:baseline), _) => true
    (:fit(purpose, layout), some(known)) => known.supports(purpose, layout)
    (:measure(purpose), some(known)) => known.supports(purpose, fitted)
    (:fit(_, _) | :measure(_) | :stuck(_), none) => false
    else => true
  }
}

fn Visit.bench(self) -> Bench {
  Bench { planes: @profile.planes, kit: @kit, found: @found, lost: @lost, blocked: @blocked }
}

pub fn Visit.start(
  profile: Profile,
  kit: Kit,
  found: Layout,
  saved: List<Trial>,
  blocked: Places = [],
) -> Visit {
  claim succeeds
    == (fits_holes(profile.planes, found)
      and is_available(kit, found, [], found)
      and has_places(profile.planes, blocked))
  claim if succeeds {
    (result.profile, result.kit, result.found, result.saved) == (profile, kit, found, saved)
      and (result.fitted, result.blocked) == (found, blocked)
      and result.lost.is_empty()
  }

  Bench { planes: profile.planes, kit, found }.check(found)
  check_blocked(profile.planes, blocked)
  Visit { profile, kit, found, saved, fitted: found, blocked }
}

pub fn Visit.has_ended(self) -> Bool { @step is :passed | :stopped }

// Only a stop can leave any.
pub fn Visit.overloaded(self) -> List<Place> { weights.overloaded(@profile.planes, @fitted) }

// The trials that the guide trusts at this point.
pub fn Visit.trials(self) -> List<Trial> { @findings?.trials else @saved }

pub fn Visit.instruction(self) -> Instruction? {
  claim (result is not none) == (@step is :fit(_, _))

  // It takes off only weights that are on, and what it leaves suits the holes and the kit.
  claim if @step is :fit(_, layout) and result is some(told) {
    fits_holes(@profile.planes, layout)
      and is_available(@kit, @found, @lost, layout)
      and every weight: Weight {
        told.remove.count_of(weight) <= @fitted.count_of(weight)
          and @fitted.count_of(weight) - told.remove.count_of(weight) + told.fit.count_of(weight)
            == layout.count_of(weight)
      }
  }

  if @step is :fit(_, layout) { instruction(@fitted, layout) } else { none }
}

// Whether the run that's waited for is unsafe. It can be only if the visit was saved under looser
// limits.
pub fn Visit.is_unsafe_to_run(self) -> Bool {
  claim if @step is :measure(purpose) and @findings is some(findings) {
    result == not findings.is_safe(@profile, purpose, @fitted)
  }

  @step is :measure(purpose)
    and @findings is some(findings)
    and not findings.is_safe(@profile, purpose, @fitted)
}

// The weights of the base, or before any run, the ones that the visit started with.
pub fn Visit.base_weights(self) -> Layout { @findings?.base.fitted else @found }

pub fn Visit.can_go_back(self) -> Bool { @bench().can_reach(@fitted, @base_weights()) }

// Whether these weights would be unsafe at a stop, and so for the next visit's first run.
pub fn Visit.is_unsafe_to_leave(self, layout: Layout) -> Bool {
  claim result
    == (not is_safe_baseline(@profile, @base_weights(), layout)
      and every run in @runs { not is_permutation(run.sample.fitted, layout) })

  if @runs.any(run => same_weights(run.sample.fitted, layout)) { return false }
  not is_safe_baseline(@profile, @base_weights(), layout)
}

pub fn Visit.was_left_unsafe(self) -> Bool { @step is :stopped and @is_unsafe_to_leave(@fitted) }

// A visit as it's saved. It's only read back if the claims on Visit still hold.
part of visit

pub data StoredVisit {
  profile: Profile,
  kit: Kit,
  found: Layout,
  saved: List<Trial>,
  fitted: Layout,
  step: Step,
  runs: List<Run>,
  findings: Findings?,
  blocked: Places = [],
  is_held_back: Bool = false,
  prior: Findings? = none,
  lost: Lost = [],
}

pub Visit is StandIn {
  fn stand_in(self) -> StoredVisit {
    Visit {
      profile,
      kit,
      found,
      saved,
      fitted,
      step,
      runs,
      findings,
      blocked,
      is_held_back,
      prior,
      lost,
    } = self

    StoredVisit {
      profile,
      kit,
      found,
      saved,
      fitted,
      step,
      runs,
      findings,
      blocked,
      is_held_back,
      prior,
      lost,
    }
  }

  fn from_stand_in(take stored: StoredVisit) -> Visit? {
    StoredVisit {
      profile,
      kit,
      found,
      saved,
      fitted,
      step,
      runs,
      findings,
      blocked,
      is_held_back,
      prior,
      lost,
    } = take stored

    bench = Bench { planes: profile.planes, kit, found, lost }
    {
      if step is :stopped { check_holes(profile.planes, fitted) } else { bench.check(fitted) }
      if step is :fit(_, layout) { bench.check(layout) }
      if is_advice(step) and findings is some(known) { bench.check(known.base.fitted) }

      for run in runs { check_holes(profile.planes, run.sample.fitted) }
      check_blocked(profile.planes, blocked)
      check_lost(lost, found)
    } catch _ {
      return none
    }

    if findings is some(known) and not come_from_runs(known, saved, runs) { return none }
    if prior is some(known) and not led_to_last_run(known, saved, runs) { return none }
    if not is_supported(step, fitted, findings) { return none }
    if step is :fit(_, layout) and not agree_in(blocked, fitted, layout) { return none }
    if is_advice(step) and findings is some(known) {
      if not agree_in(blocked, fitted, known.base.fitted) { return none }
    }

    if step is :passed {
      Sample { fitted: measured, reading } = (try runs.last()).sample
      if measured != fitted or reading.size != profile.planes.size { return none }
      if not passes(reading, profile.tolerance) { return none }
    }

    Visit {
      profile,
      kit,
      found,
      saved,
      fitted,
      step,
      runs,
      findings,
      blocked,
      is_held_back,
      prior,
      lost,
    }
  }
}

// The final report of a visit.
import json { Json }
import ./profile { Profile }
import ./reading { Reading }
import ./state { Stamp, VisitRow }
import ./weights { Layout, Place, Places, is_overloaded, same_weights }

// `final_reading` is the last one, unless the weights were changed after it.
pub data Report {
  machine: Text,
  revision: Int,
  started: Stamp,
  ended: Stamp,
  passed: Bool,
  fitted: Layout,
  overloaded: List<Place>,
  unsafe: Bool,
  blocked: Places,
  runs: Int,
  first_reading: Reading?,
  final_reading: Reading?,
  profile: Profile,
}

pub Report is Json { writes_null = true }

// Returns none until the visit has ended.
pub fn report(row: VisitRow) -> Report? {
  claim (result is not none) == row.visit.has_ended()
  claim if result is some(made) { is_permutation(made.fitted, row.visit.fitted) }
  claim if result is some(made) and made.passed {
    made.final_reading is some(reading)
      and every vibration in reading { vibration.amplitude <= made.profile.tolerance }
  }

  claim if result is some(made) {
    (made.machine, made.revision, made.profile) == (row.machine, row.revision, row.visit.profile)
      and made.started == row.started
      and made.ended == row.ended
      and made.passed == (row.visit.step is :passed)
      and made.blocked == row.visit.blocked
      and made.unsafe == row.visit.is_unsafe_to_leave(row.visit.fitted)
      and made.runs == row.visit.runs.size
      and made.first_reading == row.visit.runs.first()?.sample.reading
  }

  claim if result is some(made) {
    every place: Place {
      made.overloaded.has(place) == is_overloaded(made.profile.planes, row.visit.fitted, place)
    }
  }

  // A final reading is never one that was taken with other weights on.
  claim if result is some(made) and made.final_reading is some(reading) {
    row.visit.runs.last() is some(run)
      and run.sample.reading == reading
      and is_permutation(run.sample.fitted, made.fitted)
  }

  visit = row.visit
  final_reading: Reading? = if visit.runs.last() is some(run)
      and same_weights(run.sample.fitted, visit.fitted) {
    run.sample.reading
  } else {
    none
  }

  Report {
    machine: row.machine,
    revision: row.revision,
    started: row.started,
    ended: try row.ended,
    passed: visit.step is :passed,
    fitted: visit.fitted.sorted(),
    overloaded: visit.overloaded(),
    unsafe: visit.was_left_unsafe(),
    blocked: visit.blocked,
    runs: visit.runs.size,
    first_reading: visit.runs.first()?.sample.reading,
    final_reading,
    profile: visit.profile,
  }
}

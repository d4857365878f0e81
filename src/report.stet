// The final report of a visit.
import json { Json }
import ./profile { Profile }
import ./reading { Reading }
import ./state { Stamp, VisitRow }
import ./weights { Layout }

// `final_reading` is the last one, unless the weights were changed after it.
pub data Report {
  machine: Text,
  revision: Int,
  started: Stamp,
  ended: Stamp,
  passed: Bool,
  fitted: Layout,
  runs: Int,
  first_reading: Reading?,
  final_reading: Reading?,
  profile: Profile,
}

pub Report is Json { writes_null = true }

// Returns none until the visit has ended.
pub fn report(row: VisitRow) -> Report? {
  claim (result is not none) == row.visit.has_ended()
  claim if result is some(made) { is_permutation(made.fitted, row.visit.fitted) }
  claim if result is some(made) and made.passed {
    made.final_reading is some(reading)
      and every vibration in reading { vibration.amplitude <= made.profile.tolerance }
  }

  visit = row.visit
  fitted = visit.fitted.sorted()
  last = visit.runs.last()?.sample
  Report {
    machine: row.machine,
    revision: row.revision,
    started: row.started,
    ended: try row.ended,
    passed: visit.step is :passed,
    fitted,
    runs: visit.runs.size,
    first_reading: visit.runs.first()?.sample.reading,
    final_reading: if last?.fitted.sorted() == fitted { last?.reading } else { none },
    profile: visit.profile,
  }
}

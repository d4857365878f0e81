// Claims that take more than one call to state. The server runs nothing here.
part of visit

pub proof fn every_visit_reads_back(visit: Visit) {
  claim Visit.from_stand_in(visit.stand_in()) == visit
}

// Sends `a` in one copy of a visit and `b` in another, and amends both to `right`. The guide ends
// up the same in both, so the reading that was replaced plays no part.
pub fn amended_from_either(visit: Visit, a: Reading, b: Reading, right: Reading) -> (Visit, Visit) {
  claim if succeeds {
    (one, other) = result
    (one.step, one.findings?.base, one.prior) == (other.step, other.findings?.base, other.prior)
      and one.runs.last()?.verdict == other.runs.last()?.verdict
  }

  tested claim if succeeds { result.0.findings == result.1.findings }

  var one = copy visit, other = copy visit
  one.record(a)
  other.record(b)
  prove one.prior == other.prior
  prove one.runs.last()?.purpose == other.runs.last()?.purpose
  prove one.runs.last()?.sample.fitted == other.runs.last()?.sample.fitted
  prove one.runs[..one.runs.size - 1] == other.runs[..other.runs.size - 1]
  one.amend(right, if one.step is :fit(_, _) { some(visit.fitted) } else { none })
  other.amend(right, if other.step is :fit(_, _) { some(visit.fitted) } else { none })
  prove one.runs.last()?.sample == other.runs.last()?.sample
  prove one.runs.last()?.verdict == other.runs.last()?.verdict
  prove one.findings?.base == other.findings?.base
  prove one.fitted == other.fitted
  prove one.runs.size == other.runs.size
  prove one.runs.count(run => run.verdict is :unexpected)
    == other.runs.count(run => run.verdict is :unexpected)
  prove one.step == other.step
  (one, other)
}

// A trial is a pair of runs, before and after a known change of weight on one plane. Corrections
// are calculated from Trials alone, and one can't be made from a reading that barely changed.
import bytes { Bytes }
import ./profile { Degrees }
import ./reading { Reading, Vibration, worst }
import ./weights { Layout, PlaneNumber, differ_only_on }

// A reading, and the weights that were on the rotor when it was taken.
pub data Sample { fitted: Layout, reading: Reading }

pub type Trial {
  pub readonly plane: PlaneNumber,
  pub readonly before: Sample,
  pub readonly after: Sample,
}
  claim is_clear_change(@before.reading, @after.reading)
  claim differ_only_on(@plane, @before.fitted, @after.fitted)

pub Trial is Bytes, Equal

// Returns none if the trial barely changed the reading.
pub fn Trial.of(plane: PlaneNumber, before: Sample, after: Sample) -> Trial? {
  proved require differ_only_on(plane, before.fitted, after.fitted)
  claim (result is not none) == is_clear_change(before.reading, after.reading)

  if is_clear_change(before.reading, after.reading) { Trial { plane, before, after } } else { none }
}

// Whether some sensor's vibration moved by a quarter of the worst one before. It's judged against
// the worst, because a nearly still sensor can double or turn right round from noise alone.
pub fn is_clear_change(before: Reading, after: Reading) -> Bool {
  // If no amplitude moved by that much and no phase by 15°, the trial is never used.
  claim if before.size == after.size and every i in 0..before.size {
    4 * (after[i].amplitude.units - before[i].amplitude.units).abs() < worst(before).units
      and not 1500 <= (after[i].degrees.units - before[i].degrees.units).abs() <= 34_500
  } {
    not result
  }

  // If an amplitude did, it always is.
  claim if before.size == after.size and worst(before) > 0 and any i in 0..before.size {
    4 * (after[i].amplitude.units - before[i].amplitude.units).abs() >= worst(before).units
  } {
    result
  }

  // So is a turn of 15° at the sensor that shook most, if it shakes no less than it did.
  claim if before.size == after.size and any i in 0..before.size {
    before[i].amplitude == worst(before)
      and 0 < before[i].amplitude <= after[i].amplitude
      and 1500 <= (after[i].degrees.units - before[i].degrees.units).abs() <= 34_500
  } {
    result
  }

  if before.size != after.size or worst(before) == 0 { return false }
  any i in 0..before.size {
    4 * movement(before[i], after[i]) >= worst(before).units * full_swing
  }
}

// A turn of 60° moves a vector by its own length, and a smaller one by at least its share of that.
const full_swing = 6000

// How far a vibration moved, in thousandths times `full_swing`, so that nothing is rounded and a
// trial on the border can be checked by hand. It's never more than the distance between the
// vectors.
fn movement(from: Vibration, to: Vibration) -> Int {
  (a, b) = (from.amplitude.units, to.amplitude.units)
  swing = min(a, b) * min(turn(from.degrees, to.degrees), full_swing)
  max((a - b).abs() * full_swing, swing)
}

// The short way round, in hundredths of a degree.
fn turn(from: Degrees, to: Degrees) -> Int {
  apart = (to.units - from.units).abs()
  min(apart, 36_000 - apart)
}

// How a rotor responds to weight, by the method of influence coefficients: a gram on a plane adds a
// fixed vector to the vibration at each sensor, and a trial measures those vectors.
import math
import ./profile { Planes }
import ./reading { Reading }
import ./split { net_weight }
import ./trial { Sample, Trial }
import ./vector { Vector }
import ./weights { Layout, PlaneNumber }

// Two planes whose effects differ by less than this, as the sine of the angle between them, can't
// be told apart. Solving for both would turn the meter's noise into large opposing weights.
const min_independence = 0.1

// The vibration at each sensor.
pub type Shaking = List<Vector>

pub fn shaking(reading: Reading) -> Shaking { reading.map(vibration => vibration.vector()) }

pub fn largest(shaking: Shaking) -> F64 {
  shaking.map(vector => vector.size()).max() else panic("a machine has a sensor")
}

// What a gram at 0° on this plane does. Only a Trial can make one.
pub type Influence { pub readonly plane: PlaneNumber, pub readonly per_gram: Shaking }

pub fn Influence.of(planes: Planes, trial: Trial) -> Influence {
  added = weight_added(planes, trial.plane, trial.before.fitted, trial.after.fitted)
  (before, after) = (shaking(trial.before.reading), shaking(trial.after.reading))
  Influence {
    plane: trial.plane,
    per_gram: List.filled_by(before.size, i => after[i].minus(before[i]).over(added)),
  }
}

pub fn weight_added(planes: Planes, plane: PlaneNumber, from: Layout, to: Layout) -> Vector {
  net_weight(planes, to, plane).minus(net_weight(planes, from, plane))
}

// How the rotor should shake if its weights are changed from those of `base` to `layout`.
pub fn predict(planes: Planes, influences: [Influence], base: Sample, layout: Layout) -> Shaking {
  var expected = shaking(base.reading)
  for influence in influences {
    added = weight_added(planes, influence.plane, base.fitted, layout)
    for i, per_gram in influence.per_gram { expected[i] = expected[i].plus(per_gram.times(added)) }
  }

  expected
}

fn Influence.squared_size(self) -> F64 { math.sum_of(@per_gram, each => each.squared_size()) }

// The weight to add on this plane alone that leaves the least vibration, by least squares.
pub fn Influence.best_alone(self, vibration: Shaking) -> Vector {
  var overlap = Vector {}
  for i, per_gram in @per_gram {
    overlap = overlap.plus(per_gram.conjugate().times(vibration[i]))
  }

  overlap.scaled(-1 / @squared_size())
}

// This plane's part of the pair of weights that cancels the vibration at both sensors, by Cramer's
// rule. Returns none if the planes can't be told apart.
pub fn Influence.best_with(self, other: Influence, vibration: Shaking) -> Vector? {
  if @is_like(other) { return none }
  determinant(other.per_gram, vibration).over(determinant(@per_gram, other.per_gram))
}

pub fn Influence.is_like(self, other: Influence) -> Bool {
  determinant(@per_gram, other.per_gram).size()
    < min_independence * (@squared_size() * other.squared_size()).sqrt()
}

fn determinant(a: Shaking, b: Shaking) -> Vector { a[0].times(b[1]).minus(a[1].times(b[0])) }

import ./samples { ring, vibration }
import ./vector { polar }
import ./weights { Grams, Weight }

// The influence that's measured by putting `grams` at 0° on a bare rotor.
fn measured(plane: PlaneNumber, grams: Grams, before: Reading, after: Reading) -> Influence {
  trial = Trial.of(
    plane,
    Sample { fitted: [], reading: before },
    Sample { fitted: [Weight { plane, hole: 1, grams }], reading: after },
  )
  Influence.of([ring(4, 100), ring(4, 100)], trial else panic("the change is clear"))
}

fn is_near(a: Vector, b: Vector) -> Bool { a.minus(b).size() < 0.02 }

// 10 g added 3 at 90°. To add 4 at 180° takes a third more, turned a quarter further.
test "one plane, worked by hand" {
  influence = measured(1, 10, [vibration(4, 0)], [vibration(5, 36.87)])
  expect is_near(influence.best_alone(shaking([vibration(4, 0)])), polar(13.33, 90))

  base = Sample { fitted: [], reading: [vibration(4, 0)] }
  expected = predict([ring(4, 100)], [influence], base, [Weight { plane: 1, hole: 2, grams: 10 }])
  expect is_near(expected[0], polar(1, 0))
}

// The answers are from Gaussian elimination, in another language's complex numbers.
test "two planes that each shake both bearings" {
  before: Reading = [vibration(7.2, 238), vibration(13.5, 296)]
  first = measured(1, 2.5, before, [vibration(4.9, 114), vibration(9.2, 347)])
  second = measured(2, 2.5, before, [vibration(4, 79), vibration(12, 292)])
  expect first.best_with(second, shaking(before)) is some(a) and is_near(a, polar(2.95, 50.19))
  expect second.best_with(first, shaking(before)) is some(b) and is_near(b, polar(2.84, 278.12))
}

test "two planes with nearly the same effect aren't solved together" {
  before: Reading = [vibration(4, 0), vibration(4, 90)]
  first = measured(1, 10, before, [vibration(6, 0), vibration(6, 90)])
  second = measured(2, 10, before, [vibration(8, 0), vibration(8.2, 90)])
  expect first.best_with(second, shaking(before)) is none
}

// Machines, weights and visits that the tests share, and a simulated rotor to balance.
import math { pi }
import ./profile { Degrees, Hole, Hundredths, LoadLimit, Plane, Planes, Profile, Thousandths }
import ./reading { Amplitude, Reading, Vibration }
import ./visit { Visit }
import ./weights { Grams, HoleNumber, Kit, Place, PlaneNumber, Supply, Weight }

// A plane whose holes are evenly spaced, with hole 1 at 0°.
pub fn ring(count: Int, max_grams: LoadLimit) -> Plane {
  Plane {
    name: "wheel",
    radius_mm: 300,
    holes: List.filled_by(count, i => Hole {
      degrees: Hundredths.units(i * 36_000 / count),
      max_grams,
    }),
  }
}

pub fn fan(planes: [Plane]) -> Profile {
  Profile { name: "Kiln fan", rotor_kg: 150, rpm: 1480, unit: "mm/s", tolerance: 1, planes }
}

pub fn kit_of(count: Int, sizes: [Grams]) -> Kit { sizes.map(grams => Supply { grams, count }) }

pub fn weight(plane: PlaneNumber, hole: HoleNumber, grams: Grams) -> Weight {
  Weight { plane, hole, grams }
}

// This many weights of 100 g, in hole 1.
pub fn hundreds(count: Int) -> List<Weight> { List.filled(count, weight(1, 1, 100)) }

pub fn holes(numbers: [HoleNumber], plane: PlaneNumber = 1) -> List<Place> {
  numbers.map(hole => Place { plane, hole })
}

// What a hole holds, in hundredths of a gram.
pub fn load(fitted: [Weight], plane: Int, hole: Int) -> Int {
  fitted
    .filter(weight => (weight.plane, weight.hole) == (plane, hole))
    .sum(each => each.grams.units)
}

// How hard a change on one plane pulls at speed, as a share of the rotor's weight on that end. It
// has its own arithmetic, so that it can't share a mistake with the guide.
pub fn pull(profile: Profile, plane: PlaneNumber, from: [Weight], to: [Weight]) -> F64 {
  var x = 0.0, y = 0.0
  for index, hole in profile.planes[plane - 1].holes {
    added = load(to, plane, index + 1) - load(from, plane, index + 1)
    x += F64(added) / 100_000 * F64(hole.degrees).to_radians().cos()
    y += F64(added) / 100_000 * F64(hole.degrees).to_radians().sin()
  }

  meters = F64(profile.planes[plane - 1].radius_mm) / 1000
  newtons = (x * x + y * y).sqrt() * meters * (F64(profile.rpm) * pi / 30).powi(2)
  newtons * F64(profile.planes.size) / (F64(profile.rotor_kg) * 9.80665)
}

// A size and an angle in degrees.
pub type Polar = (F64, F64)

// `heavy` is each plane's unbalance in grams, and `gains[sensor][plane]` is the vibration that a
// gram causes. It has its own arithmetic, so that it can't share a mistake with the guide.
pub data Rotor { planes: Planes, heavy: List<Polar>, gains: List<List<Polar>> }

pub fn Rotor.read(self, fitted: [Weight]) -> Reading {
  @gains.map(gains => {
    var parts =
      List.filled_by(@heavy.size, i => (@heavy[i].0 * gains[i].0, @heavy[i].1 + gains[i].1))
    for each in fitted {
      (gain, lag) = gains[each.plane - 1]
      parts.push(
        (F64(each.grams) * gain, F64(@planes[each.plane - 1].holes[each.hole - 1].degrees) + lag)
      )
    }

    var x = 0.0, y = 0.0
    for (size, degrees) in parts {
      x += size * degrees.to_radians().cos()
      y += size * degrees.to_radians().sin()
    }

    shown((x * x + y * y).sqrt(), y.atan2(x).to_degrees())
  })
}

pub fn vibration(amplitude: Amplitude, degrees: Degrees) -> Vibration {
  Vibration { amplitude, degrees }
}

// What a meter shows for this vibration.
pub fn shown(amplitude: F64, degrees: F64) -> Vibration {
  Vibration {
    amplitude: Thousandths.units((amplitude * 1000).round().to_int_clamped(0, 100_000_000)),
    degrees: Hundredths.units(
      ((degrees * 100).round().to_int() else panic("it's finite")).floor_mod(36_000)
    ),
  }
}

pub fn narrow_rotor() -> Rotor {
  Rotor { planes: [ring(8, 60)], heavy: [(42, 200)], gains: [[(0.2, 35)]] }
}

pub fn wide_rotor() -> Rotor {
  Rotor {
    planes: [ring(8, 60), ring(12, 40)],
    heavy: [(42, 200), (30, 75)],
    gains: [[(0.3, 35), (0.1, 300)], [(0.12, 80), (0.35, 50)]],
  }
}

pub fn usual_kit() -> Kit { kit_of(6, [2, 5, 10, 20, 50]) }

// Its holes take far more than its safe maximum of 204.13 g. Bare, it reads a fifth of `grams` at
// 180°.
pub fn roomy_rotor(grams: F64) -> Rotor {
  Rotor { planes: [ring(8, 500)], heavy: [(grams, 180)], gains: [[(0.2, 0)]] }
}

pub fn roomy_fan() -> Profile { fan([ring(8, 500)]) }

pub fn ample_kit() -> Kit { kit_of(9, [10, 20, 50, 100]) }

// The visit once it has been sent each of these amplitudes, at this phase. An instruction is only
// confirmed when there's a reading to follow it.
pub fn with_readings(take visit: Visit, amplitudes: [F64], degrees: F64 = 180) -> Visit {
  for amplitude in amplitudes {
    if visit.step is :fit(_, _) { visit.confirm() }
    visit.record([shown(amplitude, degrees)])
  }

  visit
}

// What the engineer's meter shows.
import json { Json }
import ./profile { Degrees, Thousandths, Tolerance, max_planes }
import ./vector { Vector, polar }

pub type Amplitude = Thousandths where 0 <= it <= 100_000

// The shaking at one sensor, at the speed of the shaft. `degrees` is its phase.
pub data Vibration { amplitude: Amplitude, degrees: Degrees }
pub Vibration is Json

pub fn Vibration.vector(self) -> Vector { polar(F64(@amplitude), @degrees) }

// One vibration for each plane's sensor, in the order of the planes.
pub type Reading = List<Vibration> where 1 <= it.size <= max_planes

pub fn worst(reading: Reading) -> Amplitude {
  claim every vibration in reading { vibration.amplitude <= result }
  claim any vibration in reading { vibration.amplitude == result }

  max(reading[0].amplitude, reading[reading.size - 1].amplitude)
}

pub fn passes(reading: Reading, tolerance: Tolerance) -> Bool { worst(reading) <= tolerance }

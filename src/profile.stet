// What the guide has to know about a machine: its rotor, its holes and how much it may shake.
import json { Json }

pub const max_planes = 2
pub const max_holes = 72

pub type Hundredths = Decimal(2)
pub type Thousandths = Decimal(3)

pub type Name = Text where 1 <= it.size <= 200
pub type Degrees = Hundredths where 0 <= it < 360
pub type LoadLimit = Hundredths where 0 <= it <= 100_000
pub type Tolerance = Thousandths where 0 < it <= 100_000
pub type Kilograms = Hundredths where 0 < it <= 1_000_000
pub type Rpm = Int where 1 <= it <= 100_000
pub type Millimeters = Int where 1 <= it <= 100_000

// A hole that can't be used keeps its number, and has a limit of 0.
pub data Hole { degrees: Degrees, max_grams: LoadLimit }
pub type Holes = List<Hole> where 1 <= it.size <= max_holes

// A ring of holes at one end of the shaft. The sensor on that end's bearing goes with it.
pub data Plane { name: Name, radius_mm: Millimeters, holes: Holes }
pub type Planes = List<Plane> where 1 <= it.size <= max_planes

// `tolerance` is the largest amplitude that passes. It and every reading are in `unit`.
pub data Profile {
  name: Name,
  rotor_kg: Kilograms,
  rpm: Rpm,
  unit: Name,
  tolerance: Tolerance,
  planes: Planes,
}

pub Profile is Json

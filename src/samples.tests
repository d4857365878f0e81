// Machines that the tests share.
import ./profile { Degrees, Hole, Hundredths, LoadLimit, Plane, Profile }

// A plane whose holes are evenly spaced, with hole 1 at 0°.
pub fn ring(holes: Int, max_grams: LoadLimit) -> Plane {
  Plane {
    name: "wheel",
    radius_mm: 300,
    holes: List.filled_by(holes, i => Hole {
      degrees: Hundredths.units(i * 36_000 / holes),
      max_grams,
    }),
  }
}

pub fn fan(planes: [Plane]) -> Profile {
  Profile { name: "Kiln fan", rotor_kg: 150, rpm: 1480, unit: "mm/s", tolerance: 1, planes }
}

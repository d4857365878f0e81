// How much a plane's weights may be changed and still be safe to run.
import math { tau }
import ./profile { Profile }
import ./response { weight_added }
import ./weights { Layout, PlaneNumber }

const gravity = 9.80665

// The weight in grams whose pull at speed equals this plane's share of the rotor's own weight. A
// heavier one could lift the rotor in its bearing.
pub fn safe_maximum(profile: Profile, plane: PlaneNumber) -> F64 {
  speed = F64(profile.rpm) * tau / 60
  radius = F64(profile.planes[plane - 1].radius_mm) / 1000
  kilograms = F64(profile.rotor_kg) / F64(profile.planes.size)
  1000 * kilograms * gravity / (radius * speed * speed)
}

pub spec fn is_safe_change(profile: Profile, plane: PlaneNumber, from: Layout, to: Layout) -> Bool {
  weight_added(profile.planes, plane, from, to).size() <= safe_maximum(profile, plane)
}

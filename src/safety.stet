// How much a plane's weights may be changed and still be safe to run.
import math { tau }
import ./profile { Planes, Profile }
import ./response { weight_added }
import ./weights { Layout, PlaneNumber, Weight, agree_on }

const gravity = 9.80665

// The weight in grams whose pull at speed equals this plane's share of the rotor's own weight. A
// heavier one could lift the rotor in its bearing.
pub fn safe_maximum(profile: Profile, plane: PlaneNumber) -> F64 {
  speed = F64(profile.rpm) * tau / 60
  radius = F64(profile.planes[plane - 1].radius_mm) / 1000
  kilograms = F64(profile.rotor_kg) / F64(profile.planes.size)
  1000 * kilograms * gravity / (radius * speed * speed)
}

// How far one plane's weights may be changed: by their net weight, and by any one that's added.
// `from` is the weights of the run that the change is calculated from.
pub data Limit { from: Layout, net_grams: F64, single_grams: F64 }

pub fn Limit.new(from: Layout, grams: F64) -> Limit {
  Limit { from, net_grams: grams, single_grams: grams }
}

// Whether this weight may be in its hole `count` times. One that's too heavy may only be where it
// was.
pub fn Limit.lets_in(self, weight: Weight, count: Int) -> Bool {
  F64(weight.grams) <= @single_grams or count <= @from.count(w => w == weight)
}

pub fn Limit.allows(self, planes: Planes, plane: PlaneNumber, to: Layout) -> Bool {
  weight_added(planes, plane, @from, to).size() <= @net_grams
    and to.all(weight => weight.plane != plane or @lets_in(weight, to.count(w => w == weight)))
}

pub fn is_safe_change(profile: Profile, plane: PlaneNumber, from: Layout, to: Layout) -> Bool {
  claim if result {
    weight_added(profile.planes, plane, from, to).size() <= safe_maximum(profile, plane)
  }

  // No hole gains a weight that would be unsafe by itself, whether from the kit or another hole.
  claim if result {
    every weight: Weight {
      if weight.plane == plane and F64(weight.grams) > safe_maximum(profile, plane) {
        to.count_of(weight) <= from.count_of(weight)
      }
    }
  }

  Limit(from, safe_maximum(profile, plane)).allows(profile.planes, plane, to)
}

pub fn is_safe_on_every_plane(profile: Profile, from: Layout, to: Layout) -> Bool {
  every plane in 1..=profile.planes.size { is_safe_change(profile, plane, from, to) }
}

// A new baseline is judged on each plane whose weights have changed.
pub fn is_safe_baseline(profile: Profile, from: Layout, to: Layout) -> Bool {
  every plane in 1..=profile.planes.size {
    agree_on(plane, from, to) or is_safe_change(profile, plane, from, to)
  }
}

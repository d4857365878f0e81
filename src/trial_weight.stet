// Chooses a trial weight: heavy enough to show on the meter, and light enough to be safe.
import ./profile { Degrees, Hundredths, Plane }
import ./response { weight_added }
import ./safety { Limit }
import ./split { net_weight, split }
import ./trial { Sample }
import ./vector { Vector, polar, rounding }
import ./weights { Bench, HoleNumber, Layout, PlaneNumber, Weight, agree_in, differ_only_on, room }

// A first trial aims at this share of the heaviest, which is the usual rule in the field.
const first_share = 0.1

// A trial that's repeated has to be this much heavier to be worth the run.
const min_growth = 1.2

// Weights that cancel each other leave a net weight below this, and are no trial at all.
const min_grams = 0.005

// Returns `base`'s layout with a trial weight on `plane`, or none if no suitable one was found.
// `too_light` is the heaviest trial there that barely changed the reading, or 0.
pub fn trial_layout(
  bench: Bench,
  base: Sample,
  plane: PlaneNumber,
  too_light: F64,
  heaviest: F64,
) -> Layout? {
  claim if bench.allows(base.fitted) and result is some(layout) { bench.allows(layout) }
  claim if result is some(layout) { differ_only_on(plane, base.fitted, layout) }
  claim if result is some(layout) { agree_in(bench.blocked, base.fitted, layout) }
  claim if result is some(layout) {
    min_grams <= weight_added(bench.planes, plane, base.fitted, layout).size() <= heaviest
  }

  claim if result is some(layout) {
    Limit(base.fitted, heaviest).allows(bench.planes, plane, layout)
  }

  free = bench.free_holes(plane)
  if free.is_empty() { return none }
  limit = Limit(base.fitted, heaviest)

  // A trial that overshoots is tried in another direction below, so the search needn't bend to fit.
  any_net = Limit { ..limit, net_grams: F64.infinity() }
  lightest = max(too_light * min_growth, min_grams)
  already = net_weight(bench.planes, base.fitted, plane)
  var fallback: Layout? = none, fallback_grams = 0.0
  for aim in aims(too_light, heaviest) {
    for direction in directions(bench.planes[plane - 1], free, base.reading[plane - 1].degrees) {
      target = already.plus(direction.scaled(aim.grams))
      layout = split(bench, base.fitted, plane, target, aim.slack, any_net)
      grams = weight_added(bench.planes, plane, base.fitted, layout).size()
      if not (lightest <= grams and limit.allows(bench.planes, plane, layout)) { continue }
      if grams >= aim.grams / 2 { return layout }
      if grams > fallback_grams { (fallback, fallback_grams) = (layout, grams) }
    }

    if fallback is not none { return fallback }
  }

  // The search can miss even a plain stack, if only a narrow range of weights will do, or if every
  // size is tiny beside its aim.
  stack = heaviest_stack(bench, base.fitted, plane, heaviest)
  grams = weight_added(bench.planes, plane, base.fitted, stack).size()
  if lightest <= grams and limit.allows(bench.planes, plane, stack) { return stack }
  heaviest_removal(bench, base.fitted, plane, too_light, heaviest)
}

// Takes off the heaviest weight that it safely can, from the lowest-numbered hole on a tie.
fn heaviest_removal(
  bench: Bench,
  start: Layout,
  plane: PlaneNumber,
  too_light: F64,
  heaviest: F64,
) -> Layout? {
  claim if bench.allows(start) and result is some(layout) { bench.allows(layout) }
  claim if result is some(layout) {
    differ_only_on(plane, start, layout)
      and agree_in(bench.blocked, start, layout)
      and min_grams <= weight_added(bench.planes, plane, start, layout).size()
      and Limit(start, heaviest).allows(bench.planes, plane, layout)
  }

  for weight in start.sorted_by(each => (-each.grams.units, each.hole)) {
    if weight.plane != plane or not bench.is_free(plane, weight.hole) { continue }
    if not is_worth_removing(F64(weight.grams), too_light) { continue }
    layout = bench.without(start, start.find(weight) else panic("it's one of those weights"))
    grams = weight_added(bench.planes, plane, start, layout).size()
    if min_grams <= grams and Limit(start, heaviest).allows(bench.planes, plane, layout) {
      return layout
    }
  }

  none
}

// `too_light` is rounded up to a hundredth, so the error in a sine can put a trial of 50 g on
// record as 50.01 g. That mustn't count against a weight of just 60 g.
fn is_worth_removing(grams: F64, too_light: F64) -> Bool {
  is_just_enough = (grams - (too_light - 0.01) * min_growth).abs() < rounding and grams > too_light
  is_just_enough or grams + rounding >= too_light * min_growth
}

// Adds as much as it safely can of one size, in the free hole that has the most room.
fn heaviest_stack(bench: Bench, start: Layout, plane: PlaneNumber, heaviest: F64) -> Layout {
  claim if bench.allows(start) { bench.allows(result) }
  claim differ_only_on(plane, start, result) and agree_in(bench.blocked, start, result)

  holes = bench.planes[plane - 1].holes
  free = bench.free_holes(plane)
  hole = free.max_by(number => room(start, plane, number, holes[number - 1]))
    else panic("a trial needs a free hole")
  var best = copy start, best_grams = 0.0
  for grams in bench.sizes() {
    var stack = copy start, total = F64(grams)
    while total <= heaviest {
      invariant differ_only_on(plane, start, best) and differ_only_on(plane, start, stack)

      stack = bench.add(stack, Weight { plane, hole, grams }) catch _ { break }
      if total > best_grams { (best, best_grams) = (stack, total) }
      total += F64(grams)
    }
  }

  best
}

// A net weight to look for, and how far off will do.
data Aim { grams: F64, slack: F64 }

// The usual sizes settle for a third less, which may be no heavier than the last trial. So the last
// aim for a repeat is so near the maximum that no other need follow.
fn aims(too_light: F64, heaviest: F64) -> List<Aim> {
  usual = sizes_to_try(too_light, heaviest).map(grams => Aim { grams, slack: grams / 3 })
  low = max(too_light * min_growth, heaviest / min_growth)
  if too_light == 0 or low > heaviest { return usual }
  usual + [Aim { grams: (low + heaviest) / 2, slack: (heaviest - low) / 2 }]
}

// Each is twice the one before, for a kit that has nothing as light. The last leaves room for a
// split to overshoot it by a third.
fn sizes_to_try(too_light: F64, heaviest: F64) -> List<F64> {
  largest = heaviest * 0.75
  var sizes = List<F64>(), size = max(heaviest * first_share, too_light * 2)
  while size < largest {
    sizes.push(size)
    size *= 2
  }

  sizes + [largest]
}

// The free hole that's most nearly opposite the vibration is the best guess at the light side. The
// other three quarters follow, in case the holes there are full.
fn directions(plane: Plane, free: [HoleNumber], phase: Degrees) -> List<Vector> {
  holes = free.map(number => polar(1, plane.holes[number - 1].degrees))
  [180, 90, 270, 0].map(offset => {
    aim = polar(1, Hundredths.units((phase.units + offset * 100) % 36_000))
    holes.min_by(hole => hole.minus(aim).squared_size()) else panic("a trial needs a free hole")
  })
}

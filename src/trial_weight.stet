// Chooses a trial weight: heavy enough to show on the meter, and light enough to be safe.
import ./profile { Degrees, Hundredths, Plane }
import ./response { weight_added }
import ./safety { Limit }
import ./split { net_weight, split }
import ./trial { Sample }
import ./vector { Vector, polar, rounding }
import ./weights { Bench, HoleNumber, Layout, PlaneNumber, Weight, agree_in, differ_only_on, room }

// A first trial aims at this share of the safe maximum, which is the usual rule in the field.
const first_share = 0.1

// A trial that's repeated has to be this much heavier to be worth the run.
const min_growth = 1.2

// Weights that cancel each other leave a net weight below this, and are no trial at all.
const min_grams = 0.005

// Returns `base`'s layout with a trial on `plane`, or none if no suitable one was found. It
// searches for one near the usual sizes. Failing that, it stacks weights of one size, and as a last
// resort it takes one weight off.
// `too_light` is the heaviest trial there that barely changed the reading, or 0.
pub fn trial_layout(
  bench: Bench,
  base: Sample,
  plane: PlaneNumber,
  too_light: F64,
  safe_maximum: F64,
) -> Layout? {
  claim if bench.allows(base.fitted) and result is some(layout) { bench.allows(layout) }
  claim if result is some(layout) { differ_only_on(plane, base.fitted, layout) }
  claim if result is some(layout) { agree_in(bench.blocked, base.fitted, layout) }
  claim if result is some(layout) {
    min_grams <= weight_added(bench.planes, plane, base.fitted, layout).size() <= safe_maximum
  }

  claim if result is some(layout) {
    Limit(base.fitted, safe_maximum).allows(bench.planes, plane, layout)
  }

  if bench.free_holes(plane).is_empty() { return none }
  if search(bench, base, plane, too_light, safe_maximum) is some(layout) { return layout }

  // The search can miss even a plain stack, if only a narrow range of weights will do, or if every
  // size is tiny beside its aim.
  stack = heaviest_stack(bench, base.fitted, plane, safe_maximum)
  grams = weight_added(bench.planes, plane, base.fitted, stack).size()
  if is_worth_a_run(grams, too_light)
      and Limit(base.fitted, safe_maximum).allows(bench.planes, plane, stack) {
    return stack
  }

  heaviest_removal(bench, base.fitted, plane, too_light, safe_maximum)
}

// The least that's worth a run after a trial of `too_light` grams: a fifth more.
fn lightest_after(too_light: F64) -> F64 { too_light * min_growth }

fn is_worth_a_run(grams: F64, too_light: F64) -> Bool {
  max(lightest_after(too_light), min_grams) <= grams
}

// A single weight is often exactly a fifth heavier than the last trial, so this allows for rounding
// where `is_worth_a_run` doesn't.
fn is_worth_removing(grams: F64, too_light: F64) -> Bool {
  if grams + rounding >= lightest_after(too_light) { return true }

  // `too_light` is rounded up to a hundredth, so the error in a sine can put a trial of 50 g on
  // record as 50.01 g. That mustn't count against a weight of just 60 g.
  before_rounding = too_light - 0.01
  grams > too_light and (grams - lightest_after(before_rounding)).abs() < rounding
}

// Tries each aim in each direction, and takes the first trial that reaches half of its aim. If an
// aim only gives lighter ones that are still worth a run, it takes the heaviest of those.
fn search(
  bench: Bench,
  base: Sample,
  plane: PlaneNumber,
  too_light: F64,
  safe_maximum: F64,
) -> Layout? {
  claim if bench.allows(base.fitted) and result is some(layout) { bench.allows(layout) }
  claim if result is some(layout) {
    differ_only_on(plane, base.fitted, layout)
      and agree_in(bench.blocked, base.fitted, layout)
      and min_grams <= weight_added(bench.planes, plane, base.fitted, layout).size()
      and Limit(base.fitted, safe_maximum).allows(bench.planes, plane, layout)
  }

  free = bench.free_holes(plane)
  limit = Limit(base.fitted, safe_maximum)

  // A trial that overshoots is tried in another direction below, so the split needn't bend to fit.
  any_net = Limit { ..limit, net_grams: F64.infinity() }
  already = net_weight(bench.planes, base.fitted, plane)
  var best: Layout? = none, best_grams = 0.0
  for aim in aims(too_light, safe_maximum) {
    for direction in directions(bench.planes[plane - 1], free, base.reading[plane - 1].degrees) {
      target = already.plus(direction.scaled(aim.grams))
      layout = split(bench, base.fitted, plane, target, aim.slack, any_net)
      grams = weight_added(bench.planes, plane, base.fitted, layout).size()
      if not (is_worth_a_run(grams, too_light) and limit.allows(bench.planes, plane, layout)) {
        continue
      }

      if grams >= aim.grams / 2 { return layout }
      if grams > best_grams { (best, best_grams) = (layout, grams) }
    }

    if best is not none { return best }
  }

  none
}

// A net weight to look for, and how far off will do.
data Aim { grams: F64, slack: F64 }

// The usual sizes settle for a third less, which may be no heavier than the last trial. So the last
// aim for a repeat is so near the maximum that no other need follow.
fn aims(too_light: F64, safe_maximum: F64) -> List<Aim> {
  usual = sizes_to_try(too_light, safe_maximum).map(grams => Aim { grams, slack: grams / 3 })
  low = max(lightest_after(too_light), safe_maximum / min_growth)
  if too_light == 0 or low > safe_maximum { return usual }
  usual + [Aim { grams: (low + safe_maximum) / 2, slack: (safe_maximum - low) / 2 }]
}

// Each is twice the one before, for a kit that has nothing as light. The last leaves room for a
// split to overshoot it by a third.
fn sizes_to_try(too_light: F64, safe_maximum: F64) -> List<F64> {
  largest = safe_maximum * 0.75
  var sizes = List<F64>(), size = max(safe_maximum * first_share, too_light * 2)
  while size < largest {
    sizes.push(size)
    size *= 2
  }

  sizes + [largest]
}

// The free hole that's most nearly opposite the vibration is the best guess at the light side. The
// other three quarters follow, in case the holes there are full.
fn directions(plane: Plane, free: [HoleNumber], phase: Degrees) -> List<Vector> {
  holes = free.map(number => polar(1, plane.holes[number - 1].degrees))
  [180, 90, 270, 0].map(offset => {
    aim = polar(1, Hundredths.units((phase.units + offset * 100) % 36_000))
    holes.min_by(hole => hole.minus(aim).squared_size()) else panic("a trial needs a free hole")
  })
}

// Adds as much as it safely can of one size, in the free hole that has the most room.
fn heaviest_stack(bench: Bench, start: Layout, plane: PlaneNumber, safe_maximum: F64) -> Layout {
  claim if bench.allows(start) { bench.allows(result) }
  claim differ_only_on(plane, start, result) and agree_in(bench.blocked, start, result)

  holes = bench.planes[plane - 1].holes
  free = bench.free_holes(plane)
  hole = free.max_by(number => room(start, plane, number, holes[number - 1]))
    else panic("a trial needs a free hole")
  var best = copy start, best_grams = 0.0
  for grams in bench.sizes() {
    var stack = copy start, total = F64(grams)
    while total <= safe_maximum {
      invariant differ_only_on(plane, start, best) and differ_only_on(plane, start, stack)

      stack = bench.add(stack, Weight { plane, hole, grams }) catch _ { break }
      if total > best_grams { (best, best_grams) = (stack, total) }
      total += F64(grams)
    }
  }

  best
}

// Takes off the heaviest weight that it safely can, from the lowest-numbered hole on a tie.
fn heaviest_removal(
  bench: Bench,
  start: Layout,
  plane: PlaneNumber,
  too_light: F64,
  safe_maximum: F64,
) -> Layout? {
  claim if bench.allows(start) and result is some(layout) { bench.allows(layout) }
  claim if result is some(layout) {
    differ_only_on(plane, start, layout)
      and agree_in(bench.blocked, start, layout)
      and min_grams <= weight_added(bench.planes, plane, start, layout).size()
      and Limit(start, safe_maximum).allows(bench.planes, plane, layout)
  }

  for weight in start.sorted_by(each => (-each.grams.units, each.hole)) {
    if weight.plane != plane or not bench.is_free(plane, weight.hole) { continue }
    if not is_worth_removing(F64(weight.grams), too_light) { continue }
    layout = bench.without(start, start.find(weight) else panic("it's one of those weights"))
    grams = weight_added(bench.planes, plane, start, layout).size()
    if min_grams <= grams and Limit(start, safe_maximum).allows(bench.planes, plane, layout) {
      return layout
    }
  }

  none
}

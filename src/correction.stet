// Chooses the real weights that should stop a rotor from shaking.
import ./profile { Profile, Tolerance, max_planes }
import ./reading { worst }
import ./response { Influence, largest, predict, shaking }
import ./safety { Limit, is_safe_on_every_plane, safe_maximum }
import ./split { net_weight, split }
import ./trial { Sample }
import ./vector { Vector }
import ./weights { Bench, Layout, agree_in, agree_on, differ_only_on, instruction }

// A correction that isn't expected to pass is only worth a run if it leaves less than this share.
const worth_a_run = 0.9

// No meter is good enough to plan a correction that leaves less than this share.
const finest_share = 0.02

// `goal` is the vibration below which more weights aren't worth fitting.
data Problem {
  profile: read Profile,
  bench: read Bench,
  influences: [Influence],
  base: read Sample,
  goal: F64,
}

// Returns the layout to run next, or none if no better one was found. `base` is a failing run. If
// more is needed than is safe, the layout goes part of the way.
pub fn correction(
  bench: Bench,
  influences: [Influence],
  base: Sample,
  profile: Profile,
) -> Layout? {
  claim if bench.allows(base.fitted) and result is some(layout) { bench.allows(layout) }
  claim if result is some(layout) {
    not influences.is_empty() and changes_only_known_planes(influences, base.fitted, layout)
  }

  claim if result is some(layout) { is_safe_on_every_plane(profile, base.fitted, layout) }
  claim if result is some(layout) { agree_in(bench.blocked, base.fitted, layout) }

  if influences.is_empty() { return none }
  (now, tolerance) = (F64(worst(base.reading)), F64(profile.tolerance))
  problem = Problem {
    profile,
    bench,
    influences,
    base,
    goal: max(tolerance / 2, now * finest_share),
  }

  var best = copy base.fitted
  for first in influences { best = problem.better(best, problem.plan_from(first)) }

  if not is_safe_on_every_plane(profile, base.fitted, best) { return none }
  if problem.expected(best) <= most_to_leave(base, profile.tolerance) { best } else { none }
}

// The most vibration that a correction may be expected to leave, and still be worth a run.
pub fn most_to_leave(base: Sample, tolerance: Tolerance) -> F64 {
  max(F64(tolerance), F64(worst(base.reading)) * worth_a_run)
}

spec fn changes_only_known_planes(influences: [Influence], from: Layout, to: Layout) -> Bool {
  every plane in 1..=max_planes {
    influences.any(influence => influence.plane == plane) or agree_on(plane, from, to)
  }
}

// The best layout in which `first` gets its weights first. The other plane then makes up for what
// it can of their error, with the weights that are left.
fn Problem.plan_from(self, first: Influence) -> Layout {
  claim if @bench.allows(@base.fitted) { @bench.allows(result) }
  claim agree_in(@bench.blocked, @base.fitted, result)
  claim if @influences.any(influence => influence.plane == first.plane) {
    changes_only_known_planes(@influences, @base.fitted, result)
  }

  vibration = shaking(@base.reading)
  alone = @add_weight(@base.fitted, first, first.best_alone(vibration))
  second = @influences.first_where(other => other.plane != first.plane) else return alone
  in_turn = @better(alone, @make_up(alone, second))
  share = first.best_with(second, vibration) else return in_turn
  whole = @better(in_turn, @make_up(@add_weight(@base.fitted, first, share), second))

  // Each plane's weight may only help if it's matched by the other's. So if either is too heavy,
  // both go the same part of the way, which lowers every sensor by that part.
  other_share = second.best_with(first, vibration) else return whole
  part = min(@safe_part(first, share), @safe_part(second, other_share))
  if part >= 1 { return whole }
  begun = @add_weight(@base.fitted, first, share.scaled(part))
  @better(whole, @add_weight(begun, second, other_share.scaled(part)))
}

// The share of `added` that this plane can take in one correction.
fn Problem.safe_part(self, influence: Influence, added: Vector) -> F64 {
  safe_maximum(@profile, influence.plane) / added.size()
}

fn Problem.make_up(self, layout: Layout, influence: Influence) -> Layout {
  claim if @bench.allows(layout) { @bench.allows(result) }
  claim differ_only_on(influence.plane, layout, result) and agree_in(@bench.blocked, layout, result)

  left = predict(@bench.planes, @influences, @base, layout)
  @add_weight(layout, influence, influence.best_alone(left))
}

// Changes a plane's net weight by about `added`, or by as much of it as is safe. It tries both
// adjusting the weights that are there and starting afresh, since those may be filling the holes
// that are needed.
fn Problem.add_weight(self, layout: Layout, influence: Influence, added: Vector) -> Layout {
  claim if @bench.allows(layout) { @bench.allows(result) }
  claim differ_only_on(influence.plane, layout, result) and agree_in(@bench.blocked, layout, result)

  plane = influence.plane
  target = net_weight(@bench.planes, layout, plane).plus(added)
  close_enough = @goal / 2 / largest(influence.per_gram)
  limit = Limit(@base.fitted, safe_maximum(@profile, plane))
  adjusted = split(@bench, layout, plane, target, close_enough, limit)
  bare = @bench.without_plane(layout, plane)
  if bare.size == layout.size { return adjusted }

  afresh = split(@bench, bare, plane, target, close_enough, limit)
  if not limit.allows(@bench.planes, plane, afresh) { return adjusted }

  adjusted_miss = target.minus(net_weight(@bench.planes, adjusted, plane)).size()
  afresh_miss = target.minus(net_weight(@bench.planes, afresh, plane)).size()
  if @rank(afresh, afresh_miss, close_enough) < @rank(adjusted, adjusted_miss, close_enough) {
    afresh
  } else {
    adjusted
  }
}

fn Problem.expected(self, layout: Layout) -> F64 {
  largest(predict(@bench.planes, @influences, @base, layout))
}

fn Problem.better(self, a: Layout, b: Layout) -> Layout {
  claim result == a or result == b

  if @rank(b, @expected(b), @goal) < @rank(a, @expected(a), @goal) { b } else { a }
}

// Lower is better. Among layouts whose error is small enough, that means less work for the
// engineer.
fn Problem.rank(self, layout: Layout, error: F64, small_enough: F64) -> (F64, Int, F64) {
  work = instruction(@base.fitted, layout)
  (max(error, small_enough), work.remove.size + work.fit.size, error)
}

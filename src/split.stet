// Splits a weight of any size and angle into real weights in real holes.
//
// It's a beam search: each round tries fitting or removing one more weight, and keeps the layouts
// that come closest. So it prefers few changes, but may miss the very best layout.
import ./profile { Plane, Planes }
import ./safety { Limit }
import ./vector { Vector, polar }
import ./weights {
  Bench, Grams, Layout, PlaneNumber, Weight, agree_in, differ_only_on, max_weights,
}

// The beam narrows as the choices grow, so that a round takes about the same time on any rotor.
// Other writers wait while it runs, and with many holes and sizes a near match is easy to find.
fn beam_width(holes: Size, sizes: Size) -> Int {
  (160_000 / ((holes + max_weights) * (sizes + 16))).clamp(4, 48)
}

// A round that gains nothing may still lead somewhere, as when two large weights nearly cancel.
const max_idle_rounds = 3

// Another change is only worth the work if it leaves less than this share of the miss.
const worthwhile = 0.99

// A gram past the limit counts as this many grams of miss. That's more than it could gain, so the
// search keeps near the limit, and comes back to it if it starts outside.
const excess_cost = 2.0

fn pull_of(plane: Plane, weight: Weight) -> Vector {
  polar(F64(weight.grams), plane.holes[weight.hole - 1].degrees)
}

// The one weight that would have the same effect as all of those on this plane.
pub fn net_weight(planes: Planes, layout: Layout, plane: PlaneNumber) -> Vector {
  var net = Vector {}
  for weight in layout {
    if weight.plane == plane { net = net.plus(pull_of(planes[plane - 1], weight)) }
  }

  net
}

// `miss` is the weight that the layout still lacks.
data Candidate { layout: Layout, miss: Vector, cost: F64 }

// `wanted` is the whole change that would reach the target, of which `grams` is allowed.
data Reach { wanted: Vector, grams: F64 }

fn Reach.excess(self, miss: Vector) -> F64 { max(@wanted.minus(miss).size() - @grams, 0) }

// Lower is better. Within the limit, it's the square of the miss.
fn Reach.cost(self, miss: Vector) -> F64 {
  excess = @excess(miss)
  if excess == 0 { miss.squared_size() } else { (miss.size() + excess_cost * excess).powi(2) }
}

// Any layout within the limit is better than one that's past it.
fn Reach.is_gain(self, from: Vector, to: Vector) -> Bool {
  (was_safe, is_safe) = (@excess(from) == 0, @excess(to) == 0)
  if was_safe != is_safe { return is_safe }
  @cost(to).sqrt() < @cost(from).sqrt() * worthwhile
}

// The closest candidates of one round, in order.
type Shortlist { width: Int, candidates: List<Candidate> = [] }

fn Shortlist.wants(self, cost: F64) -> Bool {
  @candidates.size < @width or cost < @candidates[@width - 1].cost
}

fn Shortlist.add(edit self, take candidate: Candidate) {
  claim every kept in @candidates {
    kept.layout == candidate.layout or (old @candidates).any(was => was.layout == kept.layout)
  }

  at = @candidates.partition_point(other => other.cost <= candidate.cost)
  @candidates.insert(at, candidate)
  @candidates.truncate(@width)
}

// The misses that the search has reached, to the milligram. Without them, the beam would fill with
// the same weights fitted in different orders.
type Seen { misses: Set<(u64, u64)> = Set() }

fn Seen.is_new(edit self, miss: Vector) -> Bool {
  key = (rounded_bits(miss.x), rounded_bits(miss.y))
  if @misses.has(key) { return false }
  @misses.add(key)
  true
}

// A target can be too large for an Int, so this stays a float. Adding 0 turns -0 into 0.
fn rounded_bits(grams: F64) -> u64 { ((grams * 1000).round() + 0.0).bits() }

// Changes one plane of `start`, to bring its net weight as near to `target` as `limit` allows. It
// stops once it's within `close_enough` grams. If `start` is past the limit, the result may be too.
pub fn split(
  bench: Bench,
  start: Layout,
  plane: PlaneNumber,
  target: Vector,
  close_enough: F64,
  limit: Limit,
) -> Layout {
  claim if bench.allows(start) { bench.allows(result) }
  claim differ_only_on(plane, start, result) and agree_in(bench.blocked, start, result)

  wanted = target.minus(net_weight(bench.planes, limit.from, plane))
  reach = Reach { wanted, grams: limit.net_grams }
  miss = target.minus(net_weight(bench.planes, start, plane))
  var best = Candidate { layout: start, miss, cost: reach.cost(miss) }
  var beam: List<Candidate> = [best], seen = Seen {}, idle_rounds = 0
  _ = seen.is_new(best.miss)
  while (best.miss.size() > close_enough or reach.excess(best.miss) > 0)
      and idle_rounds < max_idle_rounds {
    invariant if bench.allows(start) {
      bench.allows(best.layout) and every candidate in beam { bench.allows(candidate.layout) }
    }

    invariant every candidate in beam { differ_only_on(plane, start, candidate.layout) }
    invariant every candidate in beam { agree_in(bench.blocked, start, candidate.layout) }

    beam = next_round(bench, plane, limit, reach, beam, edit seen, proof_only(start))
    nearest = beam.first() else break
    closest = beam.first_where(candidate => reach.excess(candidate.miss) == 0) else nearest
    if reach.is_gain(best.miss, closest.miss) {
      best = closest
      idle_rounds = 0
    } else {
      idle_rounds += 1
    }
  }

  best.layout
}

fn next_round(
  bench: Bench,
  plane: PlaneNumber,
  limit: Limit,
  reach: Reach,
  beam: [Candidate],
  edit seen: Seen,
  start: ProofOnly<Layout>,
) -> List<Candidate> {
  claim if every parent in beam { bench.allows(parent.layout) } {
    every candidate in result { bench.allows(candidate.layout) }
  }

  claim if every parent in beam { differ_only_on(plane, start, parent.layout) } {
    every candidate in result { differ_only_on(plane, start, candidate.layout) }
  }

  claim if every parent in beam { agree_in(bench.blocked, start, parent.layout) } {
    every candidate in result { agree_in(bench.blocked, start, candidate.layout) }
  }

  ring = bench.planes[plane - 1]
  is_free = List.filled_by(ring.holes.size, i => bench.is_free(plane, i + 1))
  directions = ring.holes.map(hole => polar(1, hole.degrees))
  sizes = bench.sizes()
  var shortlist = Shortlist { width: beam_width(ring.holes.size, sizes.size) }
  for parent in beam {
    for at, weight in parent.layout {
      if weight.plane != plane or not is_free[weight.hole - 1] { continue }
      miss = parent.miss.plus(pull_of(ring, weight))
      cost = reach.cost(miss)
      if shortlist.wants(cost) and seen.is_new(miss) {
        shortlist.add(Candidate { layout: bench.without(parent.layout, at), miss, cost })
      }
    }

    if parent.layout.size == max_weights { continue }
    spare_sizes = sizes.filter(grams => bench.spare(parent.layout, grams) > 0)
    heaviest = F64(spare_sizes.last() else continue)
    for index, hole in ring.holes {
      if not is_free[index] { continue }

      // Skip a hole that couldn't come close enough with any weight up to the heaviest.
      ideal = parent.miss.times(directions[index].conjugate()).x.clamp(0, heaviest)
      least_miss = parent.miss.minus(directions[index].scaled(ideal))
      if not shortlist.wants(least_miss.squared_size()) { continue }

      room = weights.room(parent.layout, plane, index + 1, hole)
      for grams in spare_sizes {
        if grams.units > room { break }
        miss = parent.miss.minus(directions[index].scaled(F64(grams)))
        cost = reach.cost(miss)
        if not shortlist.wants(cost) { continue }
        weight = Weight { plane, hole: index + 1, grams }
        count = parent.layout.count(w => w == weight) + 1
        if limit.lets_in(weight, count) and seen.is_new(miss) {
          layout = bench.add(parent.layout, weight) catch _ {
            panic("the weight is spare, and the hole has room")
          }

          shortlist.add(Candidate { layout, miss, cost })
        }
      }
    }
  }

  shortlist.candidates
}

import random
import ./profile { Hundredths }
import ./samples { holes, kit_of, ring, weight }

fn miss(bench: Bench, layout: Layout, target: Vector) -> F64 {
  target.minus(net_weight(bench.planes, layout, 1)).size()
}

fn unlimited(bench: Bench, start: Layout, target: Vector, close_enough: F64) -> Layout {
  split(bench, start, 1, target, close_enough, Limit(start, F64.infinity()))
}

test "a weight that falls between two holes is shared by them" {
  bench = Bench { planes: [ring(4, 100)], kit: kit_of(5, [10, 30, 40, 50]), found: [] }
  expect unlimited(bench, [], Vector { x: 40, y: 30 }, 1).sorted()
    == [weight(1, 1, 40), weight(1, 2, 30)]
}

test "what a full hole can't take goes to its neighbors" {
  bench = Bench { planes: [ring(6, 20)], kit: kit_of(5, [20]), found: [] }
  expect unlimited(bench, [], polar(40, 0), 1).sorted()
    == [weight(1, 1, 20), weight(1, 2, 20), weight(1, 6, 20)]
}

test "two weights that nearly cancel stand in for one that's too small to be in the kit" {
  bench = Bench { planes: [ring(4, 50)], kit: kit_of(1, [20, 25]), found: [] }
  expect unlimited(bench, [], polar(5, 90), 1).sorted() == [weight(1, 2, 25), weight(1, 4, 20)]
}

test "a weight that's on the rotor may be moved, but not from the other plane" {
  found: Layout = [weight(1, 1, 20), weight(2, 1, 5)]
  bench = Bench { planes: [ring(4, 50), ring(4, 50)], kit: [], found }
  expect unlimited(bench, found, polar(25, 180), 1).sorted() == [weight(1, 3, 20), found[1]]
}

test "a search that starts past the limit comes back within it" {
  found: Layout = List.filled(4, weight(1, 1, 50))
  bench = Bench { planes: [ring(4, 200)], kit: [], found }
  expect split(bench, [], 1, Vector {}, 1, Limit(found, 60)) == found[..3]
}

test "a blocked hole gets no weight, and keeps the one that it has" {
  found: Layout = [weight(1, 4, 20)]
  bench = Bench { planes: [ring(6, 50)], kit: kit_of(5, [20]), found, blocked: holes([1, 4]) }
  expect unlimited(bench, found, Vector {}, 1).sorted()
    == [weight(1, 2, 20), weight(1, 4, 20), weight(1, 6, 20)]
}

test "a hole that's blocked on one plane is free on the other" {
  planes: Planes = [ring(4, 50), ring(4, 50)]
  bench = Bench { planes, kit: kit_of(5, [20]), found: [], blocked: holes([1], plane: 2) }
  expect unlimited(bench, [], polar(20, 0), 1) == [weight(1, 1, 20)]
}

// The smallest miss of any layout, by trying each loose weight in each hole and in none.
fn best_miss(bench: Bench, layout: Layout, loose: [Grams], target: Vector) -> F64 {
  grams = loose.first() else return miss(bench, layout, target)
  var best = best_miss(bench, layout, loose[1..], target)
  for index, hole in bench.planes[0].holes {
    load = layout.sum(each => if each.hole == index + 1 { each.grams.units } else { 0 })
    if load + grams.units <= hole.max_grams.units {
      best = min(best, best_miss(bench, layout + [weight(1, index + 1, grams)], loose[1..], target))
    }
  }

  best
}

test "on small rotors, it comes about as close as trying every layout" {
  var rng = random.new(1), matches = 0
  for _ in 0..200 {
    loose: List<Grams> = List.filled_by(5, _ => Hundredths(5 * rng.between(1, 8)))
    planes: Planes = [ring(rng.between(3, 6), Hundredths(rng.between(20, 60)))]
    bench = Bench { planes, kit: kit_of(1, loose), found: [] }
    target = polar(rng.float() * 80, Hundredths(rng.below(360)))
    excess =
      miss(bench, unlimited(bench, [], target, 0), target) - best_miss(bench, [], loose, target)
    expect -0.001 < excess < 5
    if excess < 0.5 { matches += 1 }
  }

  expect matches >= 190
}

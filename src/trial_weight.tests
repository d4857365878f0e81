import ./samples { fan, holes, kit_of, ring, shown, usual_kit, weight }
import ./weights { Kit }

// A trial of at most 200 g, on a rotor that shakes toward 90°.
fn proposed(plane: Plane, kit: Kit, too_light: F64 = 0, found: Layout = []) -> Layout? {
  base = Sample { fitted: found, reading: [shown(8, 90)] }
  trial_layout(Bench { planes: [plane], kit, found }, base, 1, too_light, 200)
}

test "the first trial is a tenth of that, opposite the vibration" {
  expect proposed(ring(4, 60), usual_kit()) == [weight(1, 4, 20)]
}

test "a trial that was too light is about doubled, until that would be unsafe" {
  kit = kit_of(1, [20, 40, 80, 160, 320])
  expect proposed(ring(4, 500), kit, too_light: 20) == [weight(1, 4, 40)]
  expect proposed(ring(4, 500), kit, too_light: 80) == [weight(1, 4, 160)]
  expect proposed(ring(4, 500), kit, too_light: 160) == [weight(1, 4, 160), weight(1, 4, 40)]
  expect proposed(ring(4, 500), kit, too_light: 167) is none
}

test "a stack of one size is found when little else is both heavier and safe" {
  bench = Bench { planes: [ring(20, 338)], kit: kit_of(11, [43, 24, 18]), found: [] }
  base = Sample { fitted: [], reading: [shown(8, 40)] }
  expect trial_layout(bench, base, 1, 43, 54.1) == List.filled(3, weight(1, 1, 18))
}

test "a kit with nothing near the right size gives what it safely can" {
  expect proposed(ring(4, 500), kit_of(1, [3])) == [weight(1, 4, 3)]
  expect proposed(ring(4, 500), kit_of(1, [200])) == [weight(1, 4, 200)]
  expect proposed(ring(4, 500), kit_of(1, [201])) is none
  expect proposed(ring(4, 500), []) is none
}

test "a trial goes elsewhere if its hole is unusable" {
  var plane = ring(4, 60)
  plane.holes[3].max_grams = 0
  expect proposed(plane, usual_kit()) == [weight(1, 3, 20)]
}

test "a trial goes in the nearest free hole, and there's none without one" {
  bench = Bench { planes: [ring(8, 60)], kit: usual_kit(), found: [], blocked: holes([6, 7]) }
  base = Sample { fitted: [], reading: [shown(8, 90)] }
  expect trial_layout(bench, base, 1, 0, 200) == [weight(1, 8, 20)]

  all_blocked = Bench { ..bench, blocked: holes([1, 2, 3, 4, 5, 6, 7, 8]) }
  expect trial_layout(all_blocked, base, 1, 0, 200) is none
}

test "a stack doesn't go in a blocked hole, however much room it has" {
  var plane = ring(4, 40)
  plane.holes[0].max_grams = 500
  bench = Bench { planes: [plane], kit: kit_of(9, [20]), found: [], blocked: holes([1]) }
  expect heaviest_stack(bench, [], 1, 200) == List.filled(2, weight(1, 2, 20))
}

test "taking off a weight is a trial too" {
  expect proposed(ring(4, 20), [], found: [weight(1, 2, 20)]) == some([])
}

test "the last resort takes off the heaviest safe weight in a free hole, from the lowest on a tie" {
  found: Layout = [
    weight(1, 1, 200.01),
    weight(1, 2, 190),
    weight(2, 3, 180),
    weight(1, 3, 50),
    weight(1, 7, 150),
    weight(1, 5, 150),
  ]

  bench = Bench { planes: [ring(8, 500), ring(8, 500)], kit: [], found, blocked: holes([2]) }
  expect heaviest_removal(bench, found, 1, each(0.0, 125.0), 200) == found[..5]
  expect heaviest_removal(bench, found, 1, 125.02, 200) is none
}

test "no weight is worth taking off twice, however light it is" {
  grams = F64(each(1..=20)) / 100
  expect is_worth_removing(grams, 0) and not is_worth_removing(grams, grams)
}

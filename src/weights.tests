import ./samples { ring, weight }

fn bench() -> Bench {
  Bench {
    planes: [ring(4, 30)],
    kit: [Supply { grams: 10, count: 3 }],
    found: [weight(1, 2, 20.5)],
  }
}

test "a hole may be filled to its limit, and no further" {
  bench().check([weight(1, 1, 10), weight(1, 1, 10), weight(1, 1, 10), weight(1, 2, 20.5)])
  expect bench().check([weight(1, 2, 20.5), weight(1, 2, 10)]) fails :over_limit
}

test "a weight needs a hole that exists" {
  expect bench().check([weight(1, 5, 10)]) fails :no_such_hole
  expect bench().check([weight(2, 1, 10)]) fails :no_such_hole
}

test "a weight comes from the kit or the rotor, and is used once" {
  bench().check([weight(1, 4, 20.5)])
  expect bench().check([weight(1, 2, 20.5), weight(1, 4, 20.5)]) fails :not_available
  expect bench().check([
    weight(1, 1, 10),
    weight(1, 2, 10),
    weight(1, 3, 10),
    weight(1, 4, 10),
  ]) fails :not_available
  expect bench().check([weight(1, 1, 5)]) fails :not_available
}

test "layouts have the same weights in any order, counting repeats" {
  layout: Layout = [weight(1, 1, 10), weight(1, 2, 5), weight(1, 1, 10)]
  expect same_weights(layout, [weight(1, 2, 5), weight(1, 1, 10), weight(1, 1, 10)])
  expect not same_weights(layout, [weight(1, 2, 5), weight(1, 2, 5), weight(1, 1, 10)])
  expect not same_weights(layout, layout[..2])
}

test "layouts agree on a plane if it has the same weights, counting repeats" {
  layout: Layout = [weight(1, 1, 10), weight(1, 2, 5)]
  expect agree_on(1, layout, [weight(1, 2, 5), weight(2, 1, 10), weight(1, 1, 10)])
  expect not agree_on(1, layout, layout + [weight(1, 2, 5)])
  expect differ_only_on(1, layout, []) and not differ_only_on(2, layout, [])
}

test "a rotor carries at most 64 weights" {
  ample = Bench { planes: [ring(4, 100)], kit: [Supply { grams: 1, count: 100 }], found: [] }
  expect ample.add(List.filled(63, weight(1, 1, 1)), weight(1, 2, 1)).size == 64
  expect ample.add(List.filled(64, weight(1, 1, 1)), weight(1, 2, 1)) fails :too_many_weights
}

test "an instruction leaves alone the weights that stay" {
  expect instruction(
    [weight(1, 1, 10), weight(1, 1, 10), weight(1, 2, 5)],
    [weight(1, 3, 5), weight(1, 1, 10)],
  ) == Instruction { remove: [weight(1, 1, 10), weight(1, 2, 5)], fit: [weight(1, 3, 5)] }
}

test "each overloaded hole is listed once, by plane and then by hole" {
  far = weight(2, 1, 31)
  layout: Layout = [far, weight(1, 4, 20), weight(1, 3, 30), weight(1, 2, 30.01), weight(1, 4, 20)]
  expect overloaded([ring(4, 30), ring(4, 30)], layout)
    == [Place { plane: 1, hole: 2 }, Place { plane: 1, hole: 4 }, far.place()]
}

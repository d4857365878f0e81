import ./samples { ring }

fn at(hole: HoleNumber, grams: Grams) -> Weight { Weight { plane: 1, hole, grams } }

fn bench() -> Bench {
  Bench { planes: [ring(4, 30)], kit: [Supply { grams: 10, count: 3 }], found: [at(2, 20.5)] }
}

test "a hole may be filled to its limit, and no further" {
  bench().check([at(1, 10), at(1, 10), at(1, 10), at(2, 20.5)])
  expect bench().check([at(2, 20.5), at(2, 10)]) fails :over_limit
}

test "a weight needs a hole that exists" {
  expect bench().check([at(5, 10)]) fails :no_such_hole
  expect bench().check([Weight { plane: 2, hole: 1, grams: 10 }]) fails :no_such_hole
}

test "a weight comes from the kit or the rotor, and is used once" {
  bench().check([at(4, 20.5)])
  expect bench().check([at(2, 20.5), at(4, 20.5)]) fails :not_available
  expect bench().check([at(1, 10), at(2, 10), at(3, 10), at(4, 10)]) fails :not_available
  expect bench().check([at(1, 5)]) fails :not_available
}

test "layouts have the same weights in any order, counting repeats" {
  layout: Layout = [at(1, 10), at(2, 5), at(1, 10)]
  expect same_weights(layout, [at(2, 5), at(1, 10), at(1, 10)])
  expect not same_weights(layout, [at(2, 5), at(2, 5), at(1, 10)])
  expect not same_weights(layout, layout[..2])
}

test "layouts agree on a plane if it has the same weights, counting repeats" {
  layout: Layout = [at(1, 10), at(2, 5)]
  expect agree_on(1, layout, [at(2, 5), Weight { plane: 2, hole: 1, grams: 10 }, at(1, 10)])
  expect not agree_on(1, layout, layout + [at(2, 5)])
  expect differ_only_on(1, layout, []) and not differ_only_on(2, layout, [])
}

test "a rotor carries at most 64 weights" {
  ample = Bench { planes: [ring(4, 100)], kit: [Supply { grams: 1, count: 100 }], found: [] }
  expect ample.add(List.filled(63, at(1, 1)), at(2, 1)).size == 64
  expect ample.add(List.filled(64, at(1, 1)), at(2, 1)) fails :too_many_weights
}

test "an instruction leaves alone the weights that stay" {
  expect instruction([at(1, 10), at(1, 10), at(2, 5)], [at(3, 5), at(1, 10)])
    == Instruction { remove: [at(1, 10), at(2, 5)], fit: [at(3, 5)] }
}

test "each overloaded hole is listed once, by plane and then by hole" {
  far = Weight { plane: 2, hole: 1, grams: 31 }
  layout: Layout = [far, at(4, 20), at(3, 30), at(2, 30.01), at(4, 20)]
  expect overloaded([ring(4, 30), ring(4, 30)], layout)
    == [Place { plane: 1, hole: 2 }, Place { plane: 1, hole: 4 }, far.place()]
}

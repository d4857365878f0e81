import ./reading { Amplitude }

fn at(amplitude: Amplitude, degrees: Degrees) -> Vibration { Vibration { amplitude, degrees } }

test "a quarter of the amplitude or 15° of phase is just enough" {
  for after in [at(10, 40), at(6, 40), at(8, 55), at(8, 25), at(0, 0)] {
    expect is_clear_change([at(8, 40)], [after])
  }

  for after in [at(8, 40), at(9.999, 40), at(6.001, 40), at(8, 54.99), at(8, 25.01)] {
    expect not is_clear_change([at(8, 40)], [after])
  }
}

test "15° is enough at any amplitude, however small" {
  amplitude: Amplitude = each(0.001, 0.05, 8.001)
  expect is_clear_change([at(amplitude, 0)], [at(amplitude, 15)])
  expect is_clear_change([at(amplitude, 0)], [at(amplitude, 29.55)])
  expect not is_clear_change([at(amplitude, 0)], [at(amplitude, 14.99)])
}

test "a phase that crosses 0° has only moved a little" {
  expect not is_clear_change([at(8, 358)], [at(8, 3)])
  expect is_clear_change([at(8, 350)], [at(8, 5)])
}

test "noise at a nearly still sensor isn't a change, but real movement at either one is" {
  before: Reading = [at(8, 40), at(0.1, 0)]
  expect not is_clear_change(before, [at(8, 40), at(0.4, 180)])
  expect is_clear_change(before, [at(8, 40), at(2.1, 0)])
  expect is_clear_change(before, [at(8, 90), at(0.1, 0)])
}

test "a clear change moved some vector by a quarter of the worst, and half is always clear" (
  before: Reading,
  after: Reading,
) {
  if before.size != after.size or worst(before) == 0 { return }
  var moved = 0.0
  for i, vibration in before {
    moved = max(moved, vibration.vector().minus(after[i].vector()).size())
  }

  share = moved / F64(worst(before))
  expect if is_clear_change(before, after) { share > 0.249_999 } else { share < 0.51 }
}

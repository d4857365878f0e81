import ./reading { Amplitude }
import ./samples { vibration }

test "a quarter of the amplitude or 15° of phase is just enough" {
  for after in [
    vibration(10, 40),
    vibration(6, 40),
    vibration(8, 55),
    vibration(8, 25),
    vibration(0, 0),
  ] {
    expect is_clear_change([vibration(8, 40)], [after])
  }

  for after in [
    vibration(8, 40),
    vibration(9.999, 40),
    vibration(6.001, 40),
    vibration(8, 54.99),
    vibration(8, 25.01),
  ] {
    expect not is_clear_change([vibration(8, 40)], [after])
  }
}

test "15° is enough at any amplitude, however small" {
  amplitude: Amplitude = each(0.001, 0.05, 8.001)
  expect is_clear_change([vibration(amplitude, 0)], [vibration(amplitude, 15)])
  expect is_clear_change([vibration(amplitude, 0)], [vibration(amplitude, 29.55)])
  expect not is_clear_change([vibration(amplitude, 0)], [vibration(amplitude, 14.99)])
}

test "a phase that crosses 0° has only moved a little" {
  expect not is_clear_change([vibration(8, 358)], [vibration(8, 3)])
  expect is_clear_change([vibration(8, 350)], [vibration(8, 5)])
}

test "noise at a nearly still sensor isn't a change, but real movement at either one is" {
  before: Reading = [vibration(8, 40), vibration(0.1, 0)]
  expect not is_clear_change(before, [vibration(8, 40), vibration(0.4, 180)])
  expect is_clear_change(before, [vibration(8, 40), vibration(2.1, 0)])
  expect is_clear_change(before, [vibration(8, 90), vibration(0.1, 0)])
}

test "a clear change moved some vector by a quarter of the worst, and half is always clear" (
  before: Reading,
  after: Reading,
) {
  if before.size != after.size or worst(before) == 0 { return }
  var moved = 0.0
  for i, was in before {
    moved = max(moved, was.vector().minus(after[i].vector()).size())
  }

  share = moved / F64(worst(before))
  expect if is_clear_change(before, after) { share > 0.249_999 } else { share < 0.51 }
}

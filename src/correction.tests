import ./samples {
  Rotor, ample_kit, fan, holes, kit_of, narrow_rotor, ring, roomy_rotor, usual_kit, weight,
  wide_rotor,
}
import ./trial { Trial }
import ./weights { Kit, Places }

fn sample(rotor: Rotor, fitted: Layout) -> Sample { Sample { fitted, reading: rotor.read(fitted) } }

// The correction for a tolerance of 1, after a large trial on each plane.
fn corrected(rotor: Rotor, kit: Kit, found: Layout = [], blocked: Places = []) -> Layout? {
  influences = List.filled_by(rotor.planes.size, i => {
    trial = Trial.of(i + 1, sample(rotor, found), sample(rotor, found + [weight(i + 1, 1, 5000)]))
    Influence.of(rotor.planes, trial else panic("5 kg is plenty"))
  })

  correction(
    Bench { planes: rotor.planes, kit, found, blocked },
    influences,
    sample(rotor, found),
    fan(rotor.planes),
  )
}

fn left_after(rotor: Rotor, layout: Layout?) -> F64 {
  F64(worst(rotor.read(layout else panic("there's no correction"))))
}

test "one correction balances a rotor at one end or both" {
  rotor = each(narrow_rotor(), wide_rotor())
  expect left_after(rotor, corrected(rotor, usual_kit())) <= 0.5
}

test "an end that's already balanced is left alone" {
  rotor = Rotor { ..wide_rotor(), heavy: [(0, 0), (20, 180)] }
  expect corrected(rotor, usual_kit()) == [weight(2, 1, 20)]
}

test "an old weight that causes the shaking is taken off" {
  rotor = Rotor { ..narrow_rotor(), heavy: [(0, 0)] }
  expect corrected(rotor, usual_kit(), found: [weight(1, 3, 50)]) == some([])
}

test "an old weight in a blocked hole is balanced where it is" {
  rotor = Rotor { ..narrow_rotor(), heavy: [(0, 0)] }
  found: Layout = [weight(1, 3, 50), weight(1, 5, 20)]
  expect corrected(rotor, usual_kit(), found, holes([3])) == [found[0], weight(1, 7, 50)]
}

test "the two ends share a kit that has just enough" {
  rotor = Rotor { ..wide_rotor(), heavy: [(20, 180), (30, 270)] }
  expect corrected(rotor, kit_of(1, [20, 30]))?.sorted() == [weight(1, 1, 20), weight(2, 4, 30)]
}

test "when the holes can't take enough, it does what it can" {
  rotor = Rotor { ..narrow_rotor(), planes: [ring(4, 10)], heavy: [(40, 180)] }
  expect corrected(rotor, usual_kit()) == [weight(1, 1, 10)]
}

test "there's no correction if the weights would make little difference, or make it worse" {
  expect corrected(narrow_rotor(), each(kit_of(1, [2]), kit_of(9, [500]), kit_of(1, []))) is none
}

test "ends with the same effect get no large opposing weights" {
  rotor = Rotor { ..wide_rotor(), gains: [[(0.3, 35), (0.3, 36)], [(0.2, 80), (0.2, 80)]] }
  layout = corrected(rotor, usual_kit()) else panic("there's no correction")
  expect left_after(rotor, layout) <= 1 and layout.sum(each => each.grams.units) <= 5000
}

test "a correction goes as far as is safe, if that gains a tenth" {
  rotor = roomy_rotor(each(400, 1900))
  layout = corrected(rotor, ample_kit()) else panic("there's no correction")
  expect 40 <= left_after(rotor, some([])) - left_after(rotor, layout) <= 204.13 * 0.2
  expect corrected(roomy_rotor(2100), ample_kit()) is none
}

test "old weights come off no faster than is safe" {
  found = List.filled(5, weight(1, 3, 100))
  expect corrected(roomy_rotor(0), [], found) == found[..3]
}

// Any weight on one end alone makes one of the bearings worse.
test "ends whose weights only help as a pair go part of the way together" {
  rotor = Rotor {
    planes: [ring(8, 1000), ring(8, 1000)],
    heavy: [(600, 180), (300, 0)],
    gains: [[(0.2, 0), (0.3, 0)], [(0.2, 0), (0.5, 0)]],
  }

  expect left_after(rotor, corrected(rotor, ample_kit())) < 0.86 * left_after(rotor, some([]))
}

test "a correction isn't made of huge weights that nearly cancel" {
  rotor = Rotor { ..roomy_rotor(87), planes: [ring(72, 1000)] }
  expect corrected(rotor, kit_of(4, [1000])) is none
}

test "a weight above the safe maximum may stay or come off, but isn't moved" {
  heavy = weight(1, 3, 300)
  balanced_by_it = Rotor { ..roomy_rotor(0), heavy: [(320, 270)] }
  expect corrected(balanced_by_it, kit_of(1, [20]), [heavy]) == [heavy, weight(1, 3, 20)]
  expect corrected(roomy_rotor(0), kit_of(1, [100]), [heavy]) == [weight(1, 3, 100)]

  // One hole along would balance this, and change the net weight by only 78 g.
  fine = Rotor { ..roomy_rotor(300), planes: [ring(24, 500)] }
  expect corrected(fine, [], [weight(1, 2, 300)]) is none
}

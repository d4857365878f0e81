// Whole visits to simulated rotors, by the engineer in engineer.tests.
import random { Rng }
import ./engineer { base_of, goes_on, mistyped, random_hole, random_kit, start, work }
import ./profile { Hundredths, Plane, Planes, Profile }
import ./reading { Reading, worst }
import ./samples { Rotor, fan, holes, kit_of, load, pull, ring, shown, weight }
import ./trial { Sample, Trial }
import ./visit { Step, Visit }
import ./weights { Grams, Kit, Layout, Weight, in_order }
import ./wording { say }

// Each end shakes its own bearing most, and is 10 to 60 g out.
fn random_rotor(edit rng: Rng) -> Rotor {
  ends = rng.between(1, 2)
  Rotor {
    planes: List.filled_by(ends, _ => ring(rng.between(4, 24), 80)),
    heavy: List.filled_by(ends, _ => (10 + 50 * rng.float(), 360 * rng.float())),
    gains: List.filled_by(ends, sensor => List.filled_by(ends, plane => {
      gain = if sensor == plane { 0.2 + 0.2 * rng.float() } else { 0.12 * rng.float() }
      (gain, 360 * rng.float())
    })),
  }
}

// Its safe maximums range from about 10 g to more than its holes can take.
fn rotor_of_any_radius(edit rng: Rng) -> Rotor {
  var rotor = random_rotor(edit rng)
  for edit plane in rotor.planes { plane.radius_mm = rng.between(100, 3000) }

  rotor
}

// Up to four weights, each in a hole of its own.
fn random_found(planes: Planes, edit rng: Rng) -> Layout {
  List.filled_by(rng.below(5), i => {
    weight(rng.between(1, planes.size), i + 1, Hundredths(10 * rng.between(1, 8)))
  })
}

fn fine_kit() -> Kit { kit_of(6, [1, 2, 5, 10, 20, 50]) }

// It always has a light size, and one that may be too heavy to be safe.
fn uneven_kit(edit rng: Rng) -> Kit { random_kit(edit rng) + kit_of(2, [5, 70]) }

fn with_noise(reading: Reading, edit rng: Rng, share: F64) -> Reading {
  reading.map(vibration => {
    amplitude = F64(vibration.amplitude) * (1 + share * rng.normal())
    shown(amplitude, F64(vibration.degrees) + (share * rng.normal()).to_degrees())
  })
}

type Steps = List<Reading> where 1 <= it.size <= 6

// The step that each request that lists these weights would lead to. No other weight or hole is
// left to use, which makes dead ends likely.
fn steps_after_listing(visit: Visit, on_rotor: Layout) -> List<Step> {
  var visits = List.filled(5, visit)
  planes = visit.profile.planes
  every_hole = List.filled_by(planes.size, i => {
    holes(List.filled_by(planes[i].holes.size, at => at + 1), i + 1)
  })

  visits[0].confirm(on_rotor)
  visits[1].amend(planes.map(_ => shown(0.9, 0)), on_rotor)
  visits[2].amend(planes.map(_ => shown(8, 0)), on_rotor)
  (kit, lost) = (on_rotor.map(each => each.grams), visit.found.map(each => each.grams))
  visits[3].change_kit(kit_of(1, kit), on_rotor, kit_of(1, lost))
  visits[4].change_holes(every_hole.flat_map(each => each), on_rotor)
  visits.map(each => each.step)
}

// ---- Rotors get balanced ----

test "ordinary rotors take one correction, or on average under two with a noisy meter" {
  (noise, most_corrections) = each((0.0, 100), (0.03, 200))
  var rng = random.new(7), corrections = 0
  for _ in 0..100 {
    rotor = random_rotor(edit rng)
    visit = work(fan(rotor.planes), fine_kit(), fitted => {
      with_noise(rotor.read(fitted), edit rng, noise)
    })

    expect visit.step is :passed
    corrections += visit.runs.count(run => run.purpose is :correction)
  }

  expect corrections <= most_corrections
}

// The ends may shake each other's bearings so much that a step on one alone makes things worse.
test "a rotor that's up to seven times its safe maximum out is balanced in safe steps" (seed: u32) {
  var rng = random.new(seed), rotor = random_rotor(edit rng)
  for edit plane in rotor.planes {
    plane = Plane { ..ring(plane.holes.size, 2000), radius_mm: rng.between(200, 400) }
  }

  for sensor, edit gains in rotor.gains {
    for plane, edit gain in gains {
      if plane != sensor { gain.0 = 0.16 * rng.float() }
    }
  }

  (profile, kit) = (fan(rotor.planes), kit_of(40, [1, 2, 5, 10, 20, 50]))
  saved = List.filled_by(rotor.planes.size, i => {
    sample = Sample {
      fitted: [weight(i + 1, 1, 500)],
      reading: rotor.read([weight(i + 1, 1, 500)]),
    }

    Trial.of(i + 1, Sample { fitted: [], reading: rotor.read([]) }, sample) else panic("it's clear")
  })

  for i, edit heavy in rotor.heavy {
    heavy.0 = 7 * rng.float() / pull(profile, i + 1, [], [weight(i + 1, 1, 1)])
  }

  visit = work(profile, kit, fitted => rotor.read(fitted), saved: saved)
  expect visit.step is :passed and visit.runs[1..].all(run => run.purpose is :correction)
}

// The safe maximum is 17 g, and 10 g barely shows.
test "a rotor that only responds near the safe maximum is balanced" {
  rotor = Rotor { planes: [ring(8, 100)], heavy: [(45, 200)], gains: [[(0.3, 0)]] }
  profile = Profile { ..fan(rotor.planes), rotor_kg: 50, rpm: 2950 }
  expect work(profile, kit_of(20, [5]), fitted => rotor.read(fitted)).step is :passed
}

// The safe maximum is 166 kg, and the whole kit is a tiny share of that.
test "a slow, heavy rotor gets a trial from a kit of small weights" {
  rotor = Rotor { planes: [ring(8, 200)], heavy: [(150, 200)], gains: [[(0.05, 0)]] }
  profile = Profile { ..fan(rotor.planes), rotor_kg: 5000, rpm: 300 }
  expect work(profile, kit_of(20, [20]), fitted => rotor.read(fitted)).step is :passed
}

test "ordinary rotors still pass when their first trial weight seizes" {
  var rng = random.new(11)
  for _ in 0..50 {
    var rotor = random_rotor(edit rng)
    for edit plane in rotor.planes { plane = ring(rng.between(8, 24), 80) }

    var (visit, engineer) = start(fan(rotor.planes), fine_kit())
    while goes_on(visit) {
      if visit.runs.size == 2 {
        engineer.blocked = [visit.fitted[0].place()]
        visit.change_holes(in_order(engineer.blocked), copy visit.fitted)
      }

      engineer.make_run(edit visit, fitted => rotor.read(fitted))
    }

    expect visit.step is :passed
  }
}

test "one mistyped reading costs some runs, but not the pass" {
  mistyped_run = each(1..=4)
  var rng = random.new(8)
  for _ in 0..25 {
    rotor = random_rotor(edit rng)
    var run = 0
    visit = work(fan(rotor.planes), fine_kit(), fitted => {
      run += 1
      reading = rotor.read(fitted)
      if run != mistyped_run { return reading }
      reading.map(vibration => shown(F64(vibration.amplitude) * 10 + 2, F64(vibration.degrees)))
    })

    expect visit.step is :passed
  }
}

test "a mistyped trial is repeated, even if the other end gives no trial" {
  rotor = Rotor {
    planes: [ring(8, 60), ring(8, 0)],
    heavy: [(40, 200), (0, 0)],
    gains: [[(0.2, 35), (0.05, 0)], [(0.08, 80), (0.2, 0)]],
  }

  var run = 0
  visit = work(fan(rotor.planes), kit_of(6, [10, 20]), fitted => {
    run += 1
    var reading = rotor.read(fitted)
    if run == 2 { reading[0].amplitude *= 10 }
    reading
  })

  expect visit.step is :passed
}

test "slips that are amended cost no run, even if the next instruction has been confirmed" {
  var rng = random.new(12)
  for _ in 0..50 {
    (rotor, kit) = (random_rotor(edit rng), fine_kit())
    var (visit, engineer) = start(fan(rotor.planes), kit)
    while goes_on(visit) {
      engineer.make_run(edit visit, fitted => mistyped(rotor.read(fitted), edit rng))
      real = rotor.read(engineer.on_rotor)
      if visit.step is :fit(_, _) and worst(real) > 1 and rng.below(2) == 0 {
        _ = engineer.follow(say(visit))
        visit.confirm()
      }

      visit.amend(real, visit.instruction().map(_ => engineer.on_rotor))
    }

    typed_right = work(fan(rotor.planes), kit, fitted => rotor.read(fitted))
    expect visit.step is :passed
    expect visit.runs.map(run => (run.purpose, run.sample.fitted.sorted(), run.verdict))
      == typed_right.runs.map(run => (run.purpose, run.sample.fitted.sorted(), run.verdict))
  }
}

// ---- Instructions are possible, and runs are safe ----

test "any instruction can be carried out, whatever the holes and the kit" (seed: u32) {
  var rng = random.new(seed), rotor = random_rotor(edit rng)
  for edit plane in rotor.planes {
    plane.radius_mm = rng.between(100, 3000)
    for edit hole in plane.holes {
      hole.degrees = Hundredths.units(rng.below(36_000))
      hole.max_grams = Hundredths(rng.below(4) * rng.below(15))
    }
  }

  kit = kit_of(rng.between(1, 3), List.filled_by(rng.below(4), _ => Hundredths(rng.between(1, 30))))
  _ = work(fan(rotor.planes), kit, fitted => rotor.read(fitted))
}

test "weights above the safe maximum, in the kit or on the rotor, are never added or moved" (
  seed: u32,
) {
  var rng = random.new(seed), rotor = random_rotor(edit rng), found = List<Weight>()
  for index, edit plane in rotor.planes {
    plane = Plane { ..ring(rng.between(4, 36), 1000), radius_mm: rng.between(300, 1500) }
    for _ in 0..rng.below(4) {
      grams = Hundredths(rng.between(20, 250))
      found.push(weight(index + 1, rng.between(1, plane.holes.size), grams))
    }
  }

  kit = random_kit(edit rng) + kit_of(rng.between(1, 4), [Hundredths(rng.between(20, 250))])
  _ = work(fan(rotor.planes), kit, fitted => rotor.read(fitted), found)
}

test "instructions hold up over several visits, with old weights, old trials and changes of kit" (
  seed: u32,
) {
  var rng = random.new(seed), rotor = rotor_of_any_radius(edit rng)
  var found = List<Weight>(), saved = List<Trial>()
  for _ in 0..3 {
    for edit heavy in rotor.heavy { heavy.1 += 90 * rng.float() }

    kit = random_kit(edit rng)
    var (visit, engineer) = start(fan(rotor.planes), kit, found, saved)
    for _ in 0..12 {
      if visit.step is :stuck(_) or rng.below(4) == 0 {
        engineer.change_kit(edit visit, edit rng)
      } else {
        engineer.make_run(edit visit, fitted => with_noise(rotor.read(fitted), edit rng, 0.1))
      }

      if visit.has_ended() { break }
    }

    found = engineer.on_rotor
    if visit.step is :passed { saved = visit.trials() }
  }
}

test "instructions stay possible and runs stay safe, as holes seize and other weights are fitted" (
  seed: u32,
) {
  var rng = random.new(seed)
  rotor = rotor_of_any_radius(edit rng)
  var (visit, engineer) = start(fan(rotor.planes), uneven_kit(edit rng))
  for _ in 0..30 {
    if visit.step is :stuck(_) or rng.below(4) == 0 {
      engineer.change_holes(edit visit, edit rng)
    } else if visit.step is :fit(_, _) and rng.below(2) == 0 {
      engineer.improvise(edit visit, edit rng)
    } else {
      engineer.make_run(edit visit, fitted => with_noise(rotor.read(fitted), edit rng, 0.2))
    }

    if visit.has_ended() { break }
  }
}

test "instructions stay possible and runs stay safe, as readings are amended among other changes" (
  seed: u32,
) {
  var rng = random.new(seed)
  rotor = rotor_of_any_radius(edit rng)
  var (visit, engineer) = start(fan(rotor.planes), uneven_kit(edit rng))
  for _ in 0..40 {
    engineer.take_any_turn(edit visit, rotor, edit rng)
    expect Visit.from_stand_in(visit.stand_in()) == visit
    if visit.has_ended() { break }
  }
}

// Each step is near the safe maximum, so counting from the run before makes many of them unsafe.
test "no amendment leads to an unsafe run, on a rotor that's far out and has a seized weight" (
  seed: u32,
) {
  var rng = random.new(seed), rotor = random_rotor(edit rng)
  for edit plane in rotor.planes { plane.radius_mm = 4000 / rotor.planes.size }

  var (visit, engineer) = start(fan(rotor.planes), kit_of(9, [1, 2, 5, 10]))
  loop {
    engineer.make_run(edit visit, fitted => rotor.read(fitted))
    if visit.step is not :fit(_, _) { break }
    _ = engineer.follow(say(visit))
    visit.confirm()

    var amended = copy visit, other = copy engineer
    other.change_holes(edit amended, edit rng)
    other.amend(edit amended, mistyped(rotor.read([]), edit rng), edit rng)
  }
}

test "a stop at any step warns of just the weights that are unsafe, and haven't been run" (
  seed: u32,
) {
  var rng = random.new(seed)
  rotor = rotor_of_any_radius(edit rng)
  (kit, found) = (uneven_kit(edit rng), random_found(rotor.planes, edit rng))
  var (visit, engineer) = start(fan(rotor.planes), kit, found)
  for _ in 0..20 {
    engineer.try_stopping(visit, edit rng)
    engineer.take_any_turn(edit visit, rotor, edit rng)
    if visit.has_ended() { break }
  }
}

test "the order in which the weights are listed never decides the next step" (seed: u32) {
  var rng = random.new(seed)
  rotor = random_rotor(edit rng)
  (kit, found) = (random_kit(edit rng), random_found(rotor.planes, edit rng))
  var (visit, engineer) = start(fan(rotor.planes), kit, found)
  while goes_on(visit) and visit.runs.size < 6 {
    engineer.make_run(edit visit, fitted => with_noise(rotor.read(fitted), edit rng, 0.2))
    :fit(_, asked) = copy visit.step else continue
    for on_rotor in [base_of(visit), visit.fitted, asked] {
      var shuffled: List<Weight> = copy on_rotor
      rng.shuffle(edit shuffled)
      expect steps_after_listing(visit, shuffled) == steps_after_listing(visit, on_rotor)
    }
  }
}

// ---- Visits end, but not too soon ----

test "trials that show nothing grow toward each plane's own safe maximum, and stop there" {
  var profile = fan([ring(8, 1000), ring(8, 1000)])
  profile.planes[each(0, 1)].radius_mm = each(60, 1500)
  visit = work(profile, kit_of(6, [1, 5, 20, 100, 500]), _ => [shown(8, 40), shown(6, 200)])
  expect visit.step is :stuck(:no_usable_trial)
  for plane in 1..=2 {
    expect visit.runs.any(run => pull(profile, plane, [], run.sample.fitted) > 0.5)
  }
}

test "the guide doesn't run out of trials while a clearly heavier stack of weights is safe" (
  seed: u32,
) {
  var rng = random.new(seed), plane = ring(rng.between(3, 24), Hundredths(rng.between(20, 400)))
  plane.radius_mm = rng.between(150, 1500)
  sizes: List<Grams> = List.filled_by(rng.between(1, 3), _ => Hundredths(rng.between(2, 60)))
  profile = Profile { ..fan([plane]), rpm: rng.between(50, 2000) }
  kit = kit_of(rng.between(1, 20), sizes)
  visit = work(profile, kit, _ => [shown(8, 40)])
  expect visit.step is :stuck(:no_usable_trial)

  hardest = visit.runs.map(run => pull(profile, 1, [], run.sample.fitted)).max()
    else panic("there's no baseline")
  for supply in kit {
    for count in 1..=supply.count {
      stack = List.filled(count, Weight { plane: 1, hole: 1, grams: supply.grams })
      if load(stack, 1, 1) > plane.holes[0].max_grams.units { break }
      expect not hardest * 1.25 < pull(profile, 1, [], stack) < 0.999
    }
  }
}

test "the guide doesn't run out of trials while a clearly heavier weight can safely come off" (
  seed: u32,
) {
  var rng = random.new(seed)
  planes: Planes = List.filled_by(rng.between(1, 2), _ => {
    Plane { ..ring(rng.between(4, 8), 80), radius_mm: rng.between(300, 1500) }
  })

  (profile, found) = (fan(planes), random_found(planes, edit rng))
  kit = kit_of(1, [Hundredths(rng.between(5, 150))])
  blocked = List.filled_by(rng.below(12), _ => random_hole(planes, edit rng))
  visit = work(profile, kit, _ => planes.map(_ => shown(8, 40)), found, blocked: blocked)
  expect visit.step is :stuck(:no_usable_trial)
  for on in found {
    if blocked.has(on.place()) { continue }
    hardest = visit.runs.map(run => pull(profile, on.plane, found, run.sample.fitted)).max()
      else panic("there's no baseline")
    expect not hardest * 1.21 < pull(profile, on.plane, [on], []) < 0.999
  }
}

// Generated values lean toward the ends of their ranges.
test "any profile, kit and readings lead to an end" (profile: Profile, kit: Kit, readings: Steps) {
  var run = 0
  _ = work(profile, kit, _ => {
    run += 1
    if run > readings.size { return List.filled(profile.planes.size, shown(0, 0)) }
    reading = readings[run - 1]
    List.filled_by(profile.planes.size, i => reading[i % reading.size])
  })
}

test "holes that are counted the wrong way round don't take many runs" {
  var rng = random.new(10), runs = 0
  for _ in 0..40 {
    var rotor = random_rotor(edit rng)
    profile = fan(rotor.planes)
    for edit plane in rotor.planes {
      for edit hole in plane.holes {
        hole.degrees = Hundredths.units((36_000 - hole.degrees.units) % 36_000)
      }
    }

    runs += work(profile, fine_kit(), fitted => rotor.read(fitted)).runs.size
  }

  expect runs <= 40 * 20
}

test "a machine that shakes at random isn't run forever" {
  var rng = random.new(9)
  visit = work(fan([ring(8, 500)]), kit_of(20, [5, 20]), _ => [shown(8, 360 * rng.float())])
  expect visit.step is :stuck(:corrections_failed)
}

// Its two holes can only take an eighth off a vibration at these angles, and each correction gains
// just over half of that.
test "a machine that barely improves with each correction isn't run forever" {
  rotor = Rotor { planes: [ring(2, 500)], heavy: [(50, 61)], gains: [[(1000, 0)]] }
  var run = 0
  visit = work(fan(rotor.planes), kit_of(20, [0.01, 0.05, 0.2, 1, 5, 20]), fitted => {
    run += 1
    if run <= 2 { return rotor.read(fitted) }
    [shown(50_000 * 0.93.powi(run - 2), if run % 2 == 1 { 61 } else { 119 })]
  })

  expect visit.step is :stuck(:too_many_runs) and visit.runs.size == 100
}

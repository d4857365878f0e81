// A simulated engineer, who goes by the words in `say`, keeps their own count of what's on the
// rotor and in the box, and objects to any instruction that can't be carried out or isn't safe.
// They have their own arithmetic, so that they can't share a mistake with the guide.
import random { Rng }
import ./profile { Hundredths, Planes, Profile }
import ./reading { Reading, worst }
import ./samples { Rotor, kit_of, load, pull, shown, weight }
import ./trial { Trial }
import ./visit { Refusal, Visit }
import ./weights { Grams, Instruction, Kit, Layout, Lost, Place, PlaneNumber, Weight, in_order }
import ./wording { say }

pub data Engineer {
  planes: Planes,
  on_rotor: List<Weight> = [],
  in_box: List<Grams>,
  blocked: List<Place> = [],
  lost: List<Grams> = [],
}

fn box_of(kit: Kit) -> List<Grams> {
  kit.flat_map(supply => List.filled(supply.count, supply.grams))
}

// A new visit, and an engineer who has its kit in their box.
pub fn start(
  profile: Profile,
  kit: Kit,
  found: Layout = [],
  saved: List<Trial> = [],
  blocked: List<Place> = [],
) -> (Visit, Engineer) {
  engineer = Engineer { planes: profile.planes, on_rotor: found, in_box: box_of(kit), blocked }
  (Visit.start(profile, kit, found, saved, in_order(blocked)), engineer)
}

pub fn goes_on(visit: Visit) -> Bool { visit.step is not (:passed | :stuck(_)) }

// ---- Following instructions ----

fn Engineer.take_off(edit self, weight: Weight) {
  expect not @blocked.has(weight.place())
  _ = @on_rotor.remove(@on_rotor.find(weight) else panic("that weight isn't on the rotor"))
  @in_box.push(weight.grams)
}

fn Engineer.fit(edit self, weight: Weight) {
  expect not @blocked.has(weight.place())
  _ = @in_box.remove(@in_box.find(weight.grams) else panic("that weight isn't in the box"))
  @on_rotor.push(weight)
  limit = @planes[weight.plane - 1].holes[weight.hole - 1].max_grams
  expect load(@on_rotor, weight.plane, weight.hole) <= limit.units
}

// What's left to read of an instruction in words.
type Words { rest: Text }

fn Words.skip(edit self, start: Str) -> Bool {
  @rest = copy (@rest.strip_prefix(start) else return false)
  true
}

fn Words.up_to(edit self, end: Str) -> Text {
  (before, after) = @rest.cut_text(end)
  passed = copy before
  @rest = copy (after else panic("the words end too soon"))
  passed
}

// Reads the likes of "20 g in wheel hole 2 (45°). ", and checks the angle against the profile.
fn Words.weight(edit self, planes: Planes, preposition: Str) -> Weight {
  grams = Hundredths.read(@up_to(" g {preposition} ")) else panic("that isn't a size")
  for index, plane in planes {
    label = if planes.size == 1 { "" } else { " (plane {index + 1})" }
    if not @skip("{plane.name}{label} hole ") { continue }
    hole = @up_to(" (").to_int() else panic("that isn't a hole")
    expect Hundredths.read(@up_to("°). ")) == plane.holes[hole - 1].degrees
    return Weight { plane: index + 1, hole, grams }
  }

  panic("the machine has no such plane")
}

// Does just what the words say, in their order, and returns what that was.
pub fn Engineer.follow(edit self, said: Str) -> Instruction {
  var words = Words { rest: said }, done = Instruction { remove: [], fit: [] }
  _ = words.up_to("Stop and isolate the machine ")
  _ = words.up_to(". ")
  while words.skip("Take ") {
    weight = words.weight(@planes, "out of")
    @take_off(weight)
    done.remove.push(weight)
  }

  while words.skip("Fit ") {
    weight = words.weight(@planes, "in")
    @fit(weight)
    done.fit.push(weight)
  }

  expect not (done.remove + done.fit).is_empty()
  count = @on_rotor.size.with_noun("weight", "weights")
  expect words.rest == "Check that the rotor has {count} in all, and confirm."
  done
}

// The weights of the run that changes are counted from. It's never a correction that made things
// worse, or a trial that didn't pass.
pub fn base_of(visit: Visit) -> Layout {
  var base = copy (visit.runs.first() else return visit.found).sample
  for run in visit.runs {
    is_worse = run.purpose is :correction and worst(run.sample.reading) > worst(base.reading)
    if run.verdict is :passed or (run.purpose is not :trial(_) and not is_worse) {
      base = run.sample
    }
  }

  base.fitted
}

// A trial changes its own plane, and leaves the other as it was.
fn check_trial(visit: Visit, plane: PlaneNumber, on_rotor: [Weight]) {
  before = base_of(visit)
  expect pull(visit.profile, plane, before, on_rotor) > 0
  expect on_rotor.filter(weight => weight.plane != plane).sorted()
    == before.filter(weight => weight.plane != plane).sorted()
}

// The change is safe on each plane, and so is each weight that wasn't in its hole before.
fn is_safe(visit: Visit, on_rotor: [Weight]) -> Bool {
  before = base_of(visit)
  for plane in 1..=visit.profile.planes.size {
    if pull(visit.profile, plane, before, on_rotor) > 1.000_000_001 { return false }
  }

  on_rotor.all(added => {
    on_rotor.count(other => other == added) <= before.count(other => other == added)
      or pull(visit.profile, added.plane, [], [added]) <= 1.000_000_001
  })
}

// Follows any instruction, and makes the next run. `meter` reads the rotor as it's fitted.
pub fn Engineer.make_run(edit self, edit visit: Visit, meter: fn([Weight]) -> Reading) {
  if visit.instruction() is some(instruction) {
    expect @follow(say(visit)) == instruction
    visit.confirm()
  }

  if visit.step is :measure(:trial(plane)) { check_trial(visit, plane, @on_rotor) }
  if visit.step is :measure(:trial(_) | :correction) {
    expect is_safe(visit, @on_rotor)
    expect visit.runs.count(run => run.verdict is :unexpected) < 3
  }

  if visit.step is :measure(:baseline) and not visit.runs.is_empty() {
    expect is_safe(visit, @on_rotor)
  }

  if visit.step is :measure(:undo) { expect @on_rotor.sorted() == base_of(visit).sorted() }

  visit.record(meter(@on_rotor))
  expect visit.runs.last()?.sample.fitted.sorted() == @on_rotor.sorted()
  expect visit.fitted.sorted() == @on_rotor.sorted()
  expect visit.runs.size <= 101
}

// Works until the visit passes or the guide is stuck.
pub fn work(
  profile: Profile,
  kit: Kit,
  meter: fn([Weight]) -> Reading,
  found: Layout = [],
  saved: List<Trial> = [],
  blocked: List<Place> = [],
) -> Visit {
  var (visit, engineer) = start(profile, kit, found, saved, blocked)
  while goes_on(visit) { engineer.make_run(edit visit, meter) }

  visit
}

// ---- Doing something else, at random ----

pub fn random_kit(edit rng: Rng) -> Kit {
  kit_of(rng.between(1, 4), List.filled_by(rng.below(5), _ => Hundredths(5 * rng.between(1, 6))))
}

pub fn random_hole(planes: Planes, edit rng: Rng) -> Place {
  plane = rng.between(1, planes.size)
  Place { plane, hole: rng.between(1, planes[plane - 1].holes.size) }
}

// A reading that fails, in which each amplitude and phase may be far out.
pub fn mistyped(reading: Reading, edit rng: Rng) -> Reading {
  reading.map(vibration => {
    amplitude = F64(vibration.amplitude) * 10.0.powi(rng.between(-1, 1)) + 1.1
    shown(amplitude, F64(vibration.degrees) + 100 * F64(rng.below(3)))
  })
}

// Carries out some of an instruction, which may be none of it or all.
fn Engineer.begin(edit self, instruction: Instruction, edit rng: Rng) {
  for weight in instruction.remove {
    if rng.below(3) == 0 { return }
    @take_off(weight)
  }

  for weight in instruction.fit {
    if rng.below(3) == 0 { return }
    @fit(weight)
  }
}

// Takes off a weight or fits one, at random, where the holes let them.
fn Engineer.slip(edit self, edit rng: Rng) {
  if rng.below(3) == 0 and rng.choice(@on_rotor) is some(chosen) {
    if not @blocked.has(chosen.place()) { @take_off(copy chosen) }
    return
  }

  (at, grams) = (random_hole(@planes, edit rng), copy (rng.choice(@in_box) else return))
  limit = @planes[at.plane - 1].holes[at.hole - 1].max_grams
  has_room = load(@on_rotor, at.plane, at.hole) + grams.units <= limit.units
  if has_room and not @blocked.has(at) { @fit(weight(at.plane, at.hole, grams)) }
}

// Follows the instruction with a slip or two, and owns up to them.
pub fn Engineer.improvise(edit self, edit visit: Visit, edit rng: Rng) {
  asked = copy visit.step
  _ = @follow(say(visit))
  for _ in 0..rng.between(1, 2) { @slip(edit rng) }

  visit.confirm(@on_rotor)
  expect visit.fitted.sorted() == @on_rotor.sorted()
  if visit.step is not :measure(_) {
    expect visit.step == asked and say(visit).starts_with("Do not run the machine")
  }
}

// The engineer swaps their box for another kit, which has to account for what's on the rotor. They
// may have lost found weights, or be partway through an instruction, and put things back if the kit
// doesn't.
pub fn Engineer.change_kit(edit self, edit visit: Visit, edit rng: Rng) {
  var partway = copy self
  var seen: Layout? = none
  if visit.instruction() is some(instruction) {
    partway.begin(instruction, edit rng)
    seen = partway.on_rotor
  }

  var kit = random_kit(edit rng)
  if rng.below(2) == 0 {
    for grams, on in partway.on_rotor.group_by(weight => weight.grams) {
      kit += kit_of(on.size, [grams])
    }
  }

  partway.in_box = box_of(kit) + visit.found.map(weight => weight.grams)
  var lost: Lost? = none
  if rng.below(2) == 0 {
    partway.lost = visit.found.filter(_ => rng.below(3) == 0).map(weight => weight.grams)
    lost = kit_of(1, partway.lost)
  }

  for grams in partway.lost + partway.on_rotor.map(weight => weight.grams) {
    at = partway.in_box.find(grams) else {
      expect visit.change_kit(kit, seen, lost) fails :not_available
      return
    }

    _ = partway.in_box.remove(at)
  }

  was = copy visit.step
  visit.change_kit(kit, seen, lost)
  self = partway
  expect visit.fitted.sorted() == @on_rotor.sorted()
  if was is :measure(_) { expect visit.step == was }
}

// Some holes come free and others seize, mostly ones with a weight in them. The engineer may be
// partway through an instruction, and puts things back if the weights are refused.
pub fn Engineer.change_holes(edit self, edit visit: Visit, edit rng: Rng) {
  var partway = copy self
  var seen: Layout? = none
  if visit.instruction() is some(instruction) {
    partway.begin(instruction, edit rng)
    if rng.below(3) == 0 { partway.slip(edit rng) }
    seen = partway.on_rotor
  }

  partway.blocked = @blocked.filter(_ => rng.below(4) > 0) + [random_hole(@planes, edit rng)]
  if rng.choice(partway.on_rotor) is some(seized) { partway.blocked.push(seized.place()) }
  visit.change_holes(in_order(partway.blocked), seen) catch Refusal.unsafe_weights { return }
  self = partway
  expect visit.fitted.sorted() == @on_rotor.sorted()
}

// The engineer may be partway through an instruction.
pub fn Engineer.amend(edit self, edit visit: Visit, reading: Reading, edit rng: Rng) {
  var seen: Layout? = none
  if visit.instruction() is some(instruction) {
    @begin(instruction, edit rng)
    seen = @on_rotor
  }

  was = copy visit
  visit.amend(reading, seen)
  if say(visit).contains("Run the machine") { expect is_safe(visit, @on_rotor) }
  expect visit.fitted.sorted() == @on_rotor.sorted()
  expect (visit.kit, visit.blocked) == (was.kit, was.blocked)
  expect visit.runs.map(run => (run.purpose, run.sample.fitted))
    == was.runs.map(run => (run.purpose, run.sample.fitted))
  expect (visit.step is :passed)
    == (worst(reading) <= 1 and was.runs.last()?.sample.fitted.sorted() == @on_rotor.sorted())
}

pub fn Engineer.take_any_turn(edit self, edit visit: Visit, rotor: Rotor, edit rng: Rng) {
  match rng.below(10) {
    0 | 1 | 2 if visit.runs.last() is some(run) => {
      real = rotor.read(run.sample.fitted)
      reading = match rng.below(5) {
        0 => real.map(_ => shown(0.9, 0))
        1 | 2 => mistyped(real, edit rng)
        else => real
      }

      @amend(edit visit, reading, edit rng)
    }
    3 => @change_holes(edit visit, edit rng)
    4 | 5 => @change_kit(edit visit, edit rng)
    6 | 7 if visit.step is :fit(_, _) => @improvise(edit visit, edit rng)
    _ if visit.step is :stuck(_) => @change_kit(edit visit, edit rng)
    else => @make_run(edit visit, fitted => mistyped(rotor.read(fitted), edit rng))
  }
}

// Stops a copy of the visit, after changing a few weights.
pub fn Engineer.try_stopping(take self, take visit: Visit, edit rng: Rng) {
  for _ in 0..rng.below(4) { @slip(edit rng) }

  visit.stop(@on_rotor)
  expect visit.fitted == @on_rotor
  has_run = visit.runs.any(run => run.sample.fitted.sorted() == @on_rotor.sorted())
  expect say(visit).contains("Do not run the machine") == not (has_run or is_safe(visit, @on_rotor))
}

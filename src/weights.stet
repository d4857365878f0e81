// Weights, and where they may go. The guide builds each layout that it proposes from an earlier
// one, by `Bench.add` and `Bench.without`.
import json { Json }
import ./profile { Hole, Hundredths, Planes, max_holes, max_planes }

pub const max_weights = 64

pub type Grams = Hundredths where 0 < it <= 100_000

// Planes and holes are numbered from 1, in the order that the profile lists them.
pub type PlaneNumber = Int where 1 <= it <= max_planes
pub type HoleNumber = Int where 1 <= it <= max_holes

pub data Weight { plane: PlaneNumber, hole: HoleNumber, grams: Grams }
pub Weight is Json, Ordered

pub data Place { plane: PlaneNumber, hole: HoleNumber }
pub Place is Json, Ordered

pub fn Weight.place(self) -> Place { Place { plane: @plane, hole: @hole } }

// Holes by plane and then by number, without repeats.
pub type Places = List<Place> where every i in 1..it.size { it[i - 1] < it[i] }

// The weights on a rotor. A hole may hold several. Their order makes no difference to the rotor, so
// compare layouts with `same_weights`. It's kept because a visit shows it, and it can break a tie
// in the search.
pub type Layout = List<Weight> where it.size <= max_weights

// Whether both have the same weights, in any order.
pub fn same_weights(a: Layout, b: Layout) -> Bool {
  claim result == is_permutation(a, b)

  a.sorted() == b.sorted()
}

pub type Count = Int where 1 <= it <= 10_000
pub data Supply { grams: Grams, count: Count }
pub Supply is Json

pub type Kit = List<Supply> where it.size <= 24

// The found weights that can't be used any more. They may have more sizes than a kit has lines.
pub type Lost = List<Supply>

// What an engineer has to work with: the rotor's holes, the kit that they brought, and the weights
// that they found on the rotor, which may be moved unless they're lost. Nothing goes into a blocked
// hole or comes out.
pub data Bench { planes: Planes, kit: Kit, found: Layout, lost: Lost = [], blocked: Places = [] }

pub fn Bench.is_free(self, plane: PlaneNumber, hole: HoleNumber) -> Bool {
  not @blocked.has(Place { plane, hole })
}

// The numbers of this plane's holes that aren't blocked.
pub fn Bench.free_holes(self, plane: PlaneNumber) -> List<HoleNumber> {
  claim every hole in result { @is_free(plane, hole) }

  var free = List<HoleNumber>()
  for hole in 1..=@planes[plane - 1].holes.size {
    if @is_free(plane, hole) { free.push(hole) }
  }

  free
}

pub spec fn has_holes_for(planes: Planes, layout: [Weight]) -> Bool {
  every weight in layout {
    weight.plane <= planes.size and weight.hole <= planes[weight.plane - 1].holes.size
  }
}

pub spec fn has_places(planes: Planes, places: [Place]) -> Bool {
  every place in places {
    place.plane <= planes.size and place.hole <= planes[place.plane - 1].holes.size
  }
}

// Every weight is in a hole that exists, and no hole holds more than its limit.
pub spec fn fits_holes(planes: Planes, layout: [Weight]) -> Bool {
  every weight in layout {
    weight.plane <= planes.size
      and weight.hole <= planes[weight.plane - 1].holes.size
      and layout.sum(w => if w.plane == weight.plane and w.hole == weight.hole {
        w.grams.units
      } else {
        0
      }) <= planes[weight.plane - 1].holes[weight.hole - 1].max_grams.units
  }
}

// No size is used more often than the kit and the remaining found weights supply it.
pub spec fn is_available(kit: [Supply], found: [Weight], lost: [Supply], layout: [Weight]) -> Bool {
  every weight in layout {
    layout.count(w => w.grams == weight.grams)
      <= kit.sum(supply => if supply.grams == weight.grams { supply.count } else { 0 })
        + found.count(w => w.grams == weight.grams)
        - lost.sum(supply => if supply.grams == weight.grams { supply.count } else { 0 })
  }
}

// No more of a size is lost than was found.
pub spec fn were_found(lost: [Supply], found: [Weight]) -> Bool {
  every line in lost {
    lost.sum(supply => if supply.grams == line.grams { supply.count } else { 0 })
      <= found.count(w => w.grams == line.grams)
  }
}

pub spec fn Bench.allows(self, layout: [Weight]) -> Bool {
  fits_holes(@planes, layout) and is_available(@kit, @found, @lost, layout)
}

pub type Misfit =
  | no_such_hole
  | no_such_hole_to_block
  | over_limit
  | not_available
  | lost_but_not_found
  | too_many_weights

// How much more a hole can take, in hundredths of a gram.
pub fn room(layout: Layout, plane: PlaneNumber, number: HoleNumber, hole: Hole) -> Int {
  hole.max_grams.units
    - layout.sum(w => if w.plane == plane and w.hole == number { w.grams.units } else { 0 })
}

pub fn check_holes(planes: Planes, layout: Layout) {
  claim succeeds == has_holes_for(planes, layout)

  for weight in layout {
    if planes.get(weight.plane - 1)?.holes.get(weight.hole - 1) is none { fail Misfit.no_such_hole }
  }
}

pub fn check_blocked(planes: Planes, blocked: Places) {
  claim succeeds == has_places(planes, blocked)

  for place in blocked {
    if planes.get(place.plane - 1)?.holes.get(place.hole - 1) is none {
      fail Misfit.no_such_hole_to_block
    }
  }
}

pub fn check_lost(lost: Lost, found: Layout) {
  claim succeeds == were_found(lost, found)

  for line in lost {
    if count_in(lost, line.grams) > found.count(w => w.grams == line.grams) {
      fail Misfit.lost_but_not_found
    }
  }
}

fn count_in(supplies: [Supply], grams: Grams) -> Int {
  supplies.sum(supply => if supply.grams == grams { supply.count } else { 0 })
}

pub fn in_order(take places: List<Place>) -> Places {
  claim every place: Place { result.has(place) == (old places).has(place) }

  places.sort()
  places.dedup()
  places
}

// The holes that are over their limits, by plane and then by hole.
pub fn overloaded(planes: Planes, layout: Layout) -> List<Place> {
  claim every place: Place { result.has(place) == is_overloaded(planes, layout, place) }
  claim every i in 1..result.size { result[i - 1] < result[i] }

  places = layout.map(weight => weight.place()).filter(place => {
    planes.get(place.plane - 1)?.holes.get(place.hole - 1) is some(hole)
      and room(layout, place.plane, place.hole, hole) < 0
  })

  in_order(places)
}

pub spec fn is_overloaded(planes: Planes, layout: [Weight], place: Place) -> Bool {
  place.plane <= planes.size
    and place.hole <= planes[place.plane - 1].holes.size
    and layout.sum(w => if w.plane == place.plane and w.hole == place.hole {
      w.grams.units
    } else {
      0
    }) > planes[place.plane - 1].holes[place.hole - 1].max_grams.units
}

// How many weights of this size aren't on the rotor.
pub fn Bench.spare(self, layout: Layout, grams: Grams) -> Int {
  count_in(@kit, grams)
    + @found.count(w => w.grams == grams)
    - count_in(@lost, grams)
    - layout.count(w => w.grams == grams)
}

// Every size that there is, from the lightest.
pub fn Bench.sizes(self) -> List<Grams> {
  var sizes = (@kit.map(supply => supply.grams) + @found.map(weight => weight.grams)).sorted()
  sizes.dedup()
  sizes
}

pub fn Bench.add(self, take layout: Layout, weight: Weight) -> Layout {
  claim if succeeds { result == layout + [weight] }
  claim if @allows(layout) {
    succeeds == (layout.size < max_weights and @allows(layout + [weight]))
  }

  hole = @planes.get(weight.plane - 1)?.holes.get(weight.hole - 1) else fail Misfit.no_such_hole
  if weight.grams.units > room(layout, weight.plane, weight.hole, hole) { fail Misfit.over_limit }
  if @spare(layout, weight.grams) < 1 { fail Misfit.not_available }
  if layout.size == max_weights { fail Misfit.too_many_weights }
  layout + [weight]
}

pub fn Bench.without(self, take layout: Layout, at: Size) -> Layout {
  claim if @allows(old layout) { @allows(result) }

  _ = layout.remove(at)
  layout
}

// Takes every weight off this plane, apart from those in blocked holes.
pub fn Bench.without_plane(self, layout: Layout, plane: PlaneNumber) -> Layout {
  claim if @allows(layout) { @allows(result) }
  claim differ_only_on(plane, layout, result) and agree_in(@blocked, layout, result)

  var rest = copy layout
  while rest.find_where(w => w.plane == plane and @is_free(plane, w.hole)) is some(at) {
    rest = @without(rest, at)
  }

  rest
}

// Fails unless these weights, which an engineer has listed, could all be fitted.
pub fn Bench.check(self, layout: Layout) {
  claim succeeds == @allows(layout)

  var checked: Layout = []
  for at, weight in layout {
    invariant checked == layout[..at] and @allows(checked)

    checked = @add(checked, weight)
  }
}

pub fn Bench.can_fit(self, layout: Layout) -> Bool {
  claim result == @allows(layout)

  @check(layout) catch _ { return false }
  true
}

// Whether an instruction could lead from `fitted` to `layout`.
pub fn Bench.can_reach(self, fitted: Layout, layout: Layout) -> Bool {
  claim result == (@allows(layout) and agree_in(@blocked, fitted, layout))

  @can_fit(layout) and agree_in(@blocked, fitted, layout)
}

// `layout`, in the order of `other` if that has the same weights.
pub fn Bench.ordered_like(self, layout: Layout, other: Layout) -> Layout {
  claim result == if is_permutation(layout, other) { other } else { layout }
  claim if @allows(layout) { @allows(result) }
  claim if @allows(layout) and result == other {
    @can_reach(layout, other) and @can_reach(other, other)
  }

  if same_weights(layout, other) { other } else { layout }
}

// The weights of `layout` that `other` doesn't have, counting repeats.
pub fn difference(layout: Layout, other: Layout) -> Layout {
  claim every weight: Weight {
    result.count(w => w == weight)
      == max(layout.count(w => w == weight) - other.count(w => w == weight), 0)
  }

  var rest = copy layout
  for weight in other {
    if rest.find(weight) is some(at) { _ = rest.remove(at) }
  }

  rest
}

// Whether this plane has the same weights in both layouts, in any order.
pub fn agree_on(plane: PlaneNumber, a: Layout, b: Layout) -> Bool {
  claim result == every weight: Weight {
    if weight.plane == plane { a.count_of(weight) == b.count_of(weight) }
  }

  (a + b).all(weight => {
    weight.plane != plane or a.count(w => w == weight) == b.count(w => w == weight)
  })
}

pub fn differ_only_on(plane: PlaneNumber, a: Layout, b: Layout) -> Bool {
  every other in 1..=max_planes { other == plane or agree_on(other, a, b) }
}

// Whether each of these holes has the same weights in both layouts.
pub fn agree_in(holes: [Place], a: Layout, b: Layout) -> Bool {
  claim result == every weight: Weight {
    if holes.has(weight.place()) { a.count_of(weight) == b.count_of(weight) }
  }

  (a + b).all(weight => {
    not holes.has(weight.place()) or a.count(w => w == weight) == b.count(w => w == weight)
  })
}

// What the engineer does to a rotor. The removals come first.
pub data Instruction { remove: Layout, fit: Layout }
pub Instruction is Json

pub fn instruction(from: Layout, to: Layout) -> Instruction {
  // It takes off only weights that are on, and following it leaves exactly `to`.
  claim every weight: Weight {
    result.remove.count(w => w == weight) <= from.count(w => w == weight)
      and from.count(w => w == weight)
          - result.remove.count(w => w == weight)
          + result.fit.count(w => w == weight)
        == to.count(w => w == weight)
  }

  Instruction { remove: difference(from, to).sorted(), fit: difference(to, from).sorted() }
}

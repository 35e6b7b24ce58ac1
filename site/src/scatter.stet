// Spreads a batch over the patio. Half of the beans are large, half are central and half are in
// heaps, and each combination of those has as many beans as any other. So knowing one of them about
// a bean says nothing about the other two.
import math { tau }
import random { Rng }
import ./patio { Patio, Radius, Spot, center, central_radius, side }

pub const bean_count = 256

const heap_size = 16
const heaps_per_zone = 4
const loose_per_kind = 32

// Half of each heap is large beans.
const half_heap = heap_size / 2
const heaped_per_kind = heaps_per_zone * half_heap

// The bare ground that a bean has round it, in a heap and by itself.
const heap_gap = 1
const loose_gap = 15

// How many places are tried for one bean, before the whole layout is begun again.
const patience = 4000

type Crowded {}

// The three things that a spot says about its bean.
pub data Kind { is_large: Bool, is_central: Bool, is_in_heap: Bool }

pub spec fn count_kind(spots: [Spot], kind: Kind) -> Int {
  spots.count(spot => {
    spot.is_large() == kind.is_large
      and spot.is_central() == kind.is_central
      and spot.is_in_heap == kind.is_in_heap
  })
}

pub fn scatter(edit rng: Rng) -> Patio {
  claim result.spots.size == bean_count
  claim every kind: Kind { count_kind(result.spots, kind) == bean_count / 8 }

  loop {
    return try_layout(edit rng) catch _ { continue }
  }
}

// The bulkiest things go first, while there's most room.
fn try_layout(edit rng: Rng) -> Patio {
  claim if succeeds { result.spots.size == bean_count }
  claim if succeeds {
    every kind: Kind { count_kind(result.spots, kind) == bean_count / 8 }
  }

  var ground = Patio()
  add_heaps(edit ground, edit rng, is_central: true)
  add_heaps(edit ground, edit rng, is_central: false)
  add_loose_beans(edit ground, edit rng, is_large: true, is_central: true)
  add_loose_beans(edit ground, edit rng, is_large: true, is_central: false)
  add_loose_beans(edit ground, edit rng, is_large: false, is_central: true)
  add_loose_beans(edit ground, edit rng, is_large: false, is_central: false)
  ground
}

// Whether `after` has `count` more spots than `before`, and they're all of this kind.
spec fn has_gained(before: [Spot], after: [Spot], count: Int, gained: Kind) -> Bool {
  after.size == before.size + count and every kind: Kind {
    count_kind(after, kind) == count_kind(before, kind) + if kind == gained { count } else { 0 }
  }
}

// The same for heaps in one zone, which gain `large` large spots and `small` small ones.
spec fn has_heaped(
  before: [Spot],
  after: [Spot],
  large: Int,
  small: Int,
  is_central: Bool,
) -> Bool {
  after.size == before.size + large + small and every kind: Kind {
    gain = if kind.is_large { large } else { small }
    count_kind(after, kind) - count_kind(before, kind)
      == if kind.is_in_heap and kind.is_central == is_central { gain } else { 0 }
  }
}

fn add_loose_beans(edit ground: Patio, edit rng: Rng, is_large: Bool, is_central: Bool) {
  spec kind = Kind { is_large, is_central, is_in_heap: false }
  claim if succeeds {
    has_gained(old ground.spots, ground.spots, loose_per_kind, kind)
  }

  for added in 0..loose_per_kind {
    invariant has_gained(old ground.spots, ground.spots, added, kind)

    add_loose(edit ground, edit rng, is_large, is_central)
  }
}

fn add_heaps(edit ground: Patio, edit rng: Rng, is_central: Bool) {
  claim if succeeds {
    has_heaped(old ground.spots, ground.spots, heaped_per_kind, heaped_per_kind, is_central)
  }

  for added in 0..heaps_per_zone {
    invariant has_heaped(
      old ground.spots,
      ground.spots,
      half_heap * added,
      half_heap * added,
      is_central,
    )

    add_heap(edit ground, edit rng, is_central)
  }
}

fn add_loose(edit ground: Patio, edit rng: Rng, is_large: Bool, is_central: Bool) {
  spec kind = Kind { is_large, is_central, is_in_heap: false }
  claim if succeeds { has_gained(old ground.spots, ground.spots, 1, kind) }

  radius = pick_radius(edit rng, is_large)
  for _ in 0..patience {
    spot = Spot { x: rng.below(side), y: rng.below(side), radius }
    if spot.is_central() == is_central and ground.place(spot, loose_gap) { return }
  }

  fail Crowded {}
}

fn add_heap(edit ground: Patio, edit rng: Rng, is_central: Bool) {
  claim if succeeds {
    has_heaped(old ground.spots, ground.spots, half_heap, half_heap, is_central)
  }

  core = find_heap_site(ground, edit rng, is_central)
  var sizes = List.filled_by(heap_size, i => i % 2 == 0)
  rng.shuffle(edit sizes)
  for at, is_large in sizes {
    invariant has_heaped(
      old ground.spots,
      ground.spots,
      sizes[..at].count(it => it),
      at - sizes[..at].count(it => it),
      is_central,
    )

    add_to_heap(edit ground, edit rng, core, is_large)
  }
}

// A heap needs open ground, well inside its own zone. The outer zone has that only in its corners.
fn find_heap_site(ground: Patio, edit rng: Rng, is_central: Bool) -> Spot {
  claim if succeeds { result.is_central() == is_central }

  for _ in 0..patience {
    core = Spot { x: rng.between(105, side - 105), y: rng.between(105, side - 105), radius: 1 }
    from_center = F64(core.squared_distance_to(center, center)).sqrt()
    depth = (from_center - F64(central_radius)).abs()
    is_open = ground.spots.all(other => core.is_clear_of(other, 140))
    if core.is_central() == is_central and depth > 80.0 and is_open { return core }
  }

  fail Crowded {}
}

// The search spirals out from the heap's core, so the bean settles against those already there.
fn add_to_heap(edit ground: Patio, edit rng: Rng, core: Spot, is_large: Bool) {
  spec kind = Kind { is_large, is_central: core.is_central(), is_in_heap: true }
  claim if succeeds { has_gained(old ground.spots, ground.spots, 1, kind) }

  radius = pick_radius(edit rng, is_large)
  start = rng.float() * tau
  for step in 0..patience {
    reach = 2.5 * F64(step).sqrt()
    angle = start + F64(step) * golden_angle
    x = (F64(core.x) + reach * angle.cos()).to_int_clamped(0, side)
    y = (F64(core.y) + reach * angle.sin()).to_int_clamped(0, side)
    spot = Spot { x, y, radius, is_in_heap: true }
    if spot.is_central() == core.is_central() and ground.place(spot, heap_gap) { return }
  }

  fail Crowded {}
}

// Turning by this many radians at each step spreads points evenly, as in a sunflower.
const golden_angle = 2.399963

fn pick_radius(edit rng: Rng, is_large: Bool) -> Radius {
  if is_large { rng.between(19, patio.largest_radius) } else { rng.between(11, 14) }
}

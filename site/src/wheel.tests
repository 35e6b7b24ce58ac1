import ./pose
import ./recipe { Recipe }
import ./split
import ./traits { Trait }

test "every bean has a seat of its own, where it's fully visible" {
  seats = seat_beans(batch.deal(each(Recipe.all), 2))
  expect seats.size == bean_count
  room = F64(patio.largest_radius)
  for i, seat in seats {
    expect hub_radius <= seat.distance <= F64(patio.center) - room
    for other in seats[..i] {
      expect (seat.x() - other.x()).hypot(seat.y() - other.y()) >= 2.0 * room
    }
  }
}

test "pale beans sit at the top, and brown ones to the right" {
  dealt = batch.deal(each(Recipe.all), each(0..3))
  var above = 0, right = 0
  for i, seat in seat_beans(dealt) {
    offset = mix.nearest(dealt.beans[i].shade).offset_from(mix.nearest(dealt.average))
    if (seat.y() < 500.0) == (offset.light > 0) { above += 1 }
    if (seat.x() > 500.0) == (offset.warmth > 0) { right += 1 }
  }

  expect above > 200 and right > 200
}

test "the beans by the hub are closer to the average than those at the rim" {
  dealt = batch.deal(each(Recipe.all), 2)
  var by_hub = List<F64>(), by_rim = List<F64>()
  for i, seat in seat_beans(dealt) {
    miss = dealt.miss(dealt.beans[i].shade)
    if seat.distance < 200.0 { by_hub.push(miss) }
    if seat.distance > 450.0 { by_rim.push(miss) }
  }

  expect math.sum(by_hub) / F64(by_hub.size) < 0.8 * math.sum(by_rim) / F64(by_rim.size)
}

// This goes by where the beans are drawn, once the wheel has been turned and they've landed.
test "no sorted bean covers another or the answer, in any deal" (
  recipe: Recipe,
  seed: u32,
  focus: Trait?,
) {
  dealt = batch.deal(recipe, seed, focus: focus)
  landed = pose.sorting(dealt, seat_beans(dealt), pose.sorting_time)
  expect landed.map(bean => bean.shade) == dealt.beans.map(bean => bean.shade)
  for i, bean in landed {
    expect 105.0 + bean.radius <= bean.distance_from_center() <= 500.0 - bean.radius
    expect landed[..i].all(other => {
      (bean.x - other.x).hypot(bean.y - other.y) >= bean.radius + other.radius
    })
  }
}

test "in any follow-up's deal, the quarters of both halves are as labeled" (
  recipe: Recipe,
  seed: u32,
  kind: Trait,
) {
  dealt = batch.deal(recipe, seed, focus: kind)
  (seats, lean) = (seat_beans(dealt), split.lean_of(recipe, kind))
  for way in Lean.all {
    expect is_as_labeled(dealt, seats, way) == (way.warmth * way.light == lean.warmth * lean.light)
  }
}

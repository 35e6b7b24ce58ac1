test "size, zone and heaping are spread evenly over one another" {
  var rng = random.new(each(0..12))
  spots = scatter(edit rng).spots
  expect spots.size == bean_count

  var kinds = Map<(Bool, Bool, Bool), Int>()
  for spot in spots {
    kinds.get_or_insert((spot.is_large(), spot.is_central(), spot.is_in_heap), 0) += 1
  }

  expect kinds.values() == List.filled(8, 32)
}

test "a bean in a heap has a close neighbor, and a loose one has none" {
  var rng = random.new(each(0..12))
  spots = scatter(edit rng).spots
  for spot in spots {
    neighbors = spots.count(other => other != spot and not spot.is_clear_of(other, 10))
    expect (neighbors > 0) == spot.is_in_heap
  }
}

test "most layouts fit at the first try, so dealing is quick" {
  var rng = random.new(1), fitted = 0
  for _ in 0..20 {
    _ = try_layout(edit rng) catch _ { continue }
    fitted += 1
  }

  expect fitted >= 15
}

fn gray(lightness: shade.Coordinate) -> Shade { Shade { lightness, redness: 0, yellowness: 0 } }

test "one huge bean counts for no more than a tiny one" {
  var ground = Patio()
  _ = ground.place(Spot { x: 500, y: 500, radius: 22 }, 0)
  _ = ground.place(Spot { x: 100, y: 100, radius: 2 }, 0)
  _ = ground.place(Spot { x: 900, y: 100, radius: 2 }, 0)
  batch = Batch(:java, ground, [gray(3000), gray(7000), gray(8000)])

  expect batch.average == gray(6000)
  expect batch.miss(gray(4500)) == 15.0
  expect batch.nearest_miss() == 10.0
  expect batch.count_farther_than(gray(4500)) == 2
  expect batch.count_farther_than(gray(4000)) == 1
}

test "a seed always deals the same batch, and another seed deals another" {
  expect deal(:kent, 1) == deal(:kent, 1)
  expect deal(:kent, 1).average != deal(:kent, 2).average
}

test "no bean is within a point of the average" {
  expect deal(each(Recipe.all), each(0..4)).nearest_miss() > 1.0
}

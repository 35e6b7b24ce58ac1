test "a bean may touch another, but not cover it or hang off the edge" {
  var ground = Patio()
  expect ground.place(Spot { x: 100, y: 100, radius: 20 }, 0)
  expect not ground.place(Spot { x: 117, y: 124, radius: 10 }, 0)
  expect not ground.place(Spot { x: 118, y: 124, radius: 10 }, 1)
  expect ground.place(Spot { x: 118, y: 124, radius: 10 }, 0)
  expect not ground.place(Spot { x: 995, y: 500, radius: 10 }, 0)
  expect not ground.place(Spot { x: 500, y: 5, radius: 10 }, 0)
  expect ground.spots.size == 2
}

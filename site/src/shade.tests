fn gray(lightness: Coordinate) -> Shade { Shade { lightness, redness: 0, yellowness: 0 } }

test "the average of green and brown is neither" {
  green = Shade { lightness: 6000, redness: -600, yellowness: 900 }
  brown = Shade { lightness: 4500, redness: 500, yellowness: 700 }
  expect average([green, brown]) == Shade { lightness: 5250, redness: -50, yellowness: 800 }
  expect average([green, green, brown]) == Shade { lightness: 5500, redness: -233, yellowness: 833 }
}

// Averaging sRGB's numbers would give 128, and averaging the light would give 188.
expect average([gray(0), gray(10_000)]).color() == colors.rgb(99, 99, 99)

expect gray(0).points_from(gray(10_000)) == 100.0
expect gray(5000).points_from(Shade { lightness: 5200, redness: -300, yellowness: 600 }) == 7.0

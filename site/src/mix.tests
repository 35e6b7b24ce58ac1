import ./shade

test "a screen can show every color on the sheet" {
  for warmth in 0..=full_dial by 25 {
    for light in 0..=full_dial by 25 {
      wanted = Mix { warmth, light }.shade()
      (lightness, a, b) = wanted.color().to_oklab()
      expect lightness.is_near(F64(wanted.lightness) / 10_000.0, 0.003)
      expect a.is_near(F64(wanted.redness) / 10_000.0, 0.003)
      expect b.is_near(F64(wanted.yellowness) / 10_000.0, 0.003)
    }
  }
}

test "the dials can reach the average of any beans" (first: Mix, others: List<Mix>) {
  target = shade.average(([first] + others).map(mix => mix.shade()))
  expect nearest(target).shade().points_from(target) < 0.05
}

expect from_fractions(-3.0, 7.0) == Mix { warmth: 0, light: 1000 }
expect from_fractions(0.25, 0.6) == Mix { warmth: 250, light: 600 }

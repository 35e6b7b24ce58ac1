fn line_through(outcomes: [F64]) -> List<Observation> {
  List.filled_by(outcomes.size, x => Observation { causes: [1.0, F64(x)], outcome: outcomes[x] })
}

// By hand, Sxx is 28, Sxy is 27 and Syy is 28. That leaves a variance of 11/28, and t is 4.032.
test "a noisy line gets the textbook's slope and margin" {
  some([intercept, slope]) =
    fit(line_through([1.0, 2.0, 4.0, 3.0, 5.0, 6.0, 7.0])) else panic("no fit")

  expect slope.value.is_near(27.0 / 28.0, 1e-9)
  expect intercept.value.is_near(4.0 - 3.0 * 27.0 / 28.0, 1e-9)
  expect slope.standard_error.is_near((11.0 / 28.0 / 28.0).sqrt(), 1e-9)
  expect slope.margin.is_near(4.032 * (11.0 / 28.0 / 28.0).sqrt(), 0.001)
}

// The second cause is the difference between the groups, which is 10.
fn two_groups(first: [F64], second: [F64]) -> List<Observation> {
  first.map(outcome => Observation { causes: [1.0, 0.0], outcome })
    + second.map(outcome => Observation { causes: [1.0, 1.0], outcome: outcome + 10.0, group: 1 })
}

// By hand, the means' variances are 2.5/5 and 36/3, and Welch's formula gives 2.168 degrees of
// freedom.
test "two groups get Welch's margin" {
  some([_, difference]) =
    fit(two_groups([-2.0, -1.0, 0.0, 1.0, 2.0], [-6.0, 0.0, 6.0])) else panic("no fit")
  expect difference.value.is_near(10.0, 1e-9)
  expect difference.standard_error.is_near(12.5.sqrt(), 1e-9)
  expect difference.margin.is_near(critical_t(2.168) * 12.5.sqrt(), 0.01)
}

// One observation can't show how noisy its group is.
expect fit(two_groups([-3.0, -2.0, -1.0, 0.0, 1.0, 2.0, 3.0], [0.0])) is none

expect fit([]) is none
expect fit(line_through([1.0, 2.0, 3.0, 4.0, 5.0, 6.0])) is none

test "causes that always move together get no estimate" {
  twins = List.filled_by(20, x => Observation { causes: [F64(x), -0.3 * F64(x)], outcome: F64(x) })
  expect fit(twins) is none
}

test "t agrees with the printed tables" {
  expect critical_t(9.0).is_near(3.250, 0.001)
  expect critical_t(25.0).is_near(2.787, 0.001)
  expect critical_t(120.0).is_near(2.617, 0.001)
}

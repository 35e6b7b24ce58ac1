// Ordinary least squares: finds how much of each cause best explains what was observed.
import math

// Groups are numbered from 0, and one may be noisier than another.
pub data Observation { causes: List<F64>, outcome: F64, group: Int = 0 }

// The true value is within `margin` of `value` 99 times in 100, if the noise is normal.
pub data Estimate { value: F64, standard_error: F64 = 0.0, margin: F64 = 0.0 }

// Returns an estimate for each cause. It's none if there are too few observations, or if some
// causes always move together, so that nothing could tell them apart. A margin can't be
// trusted with fewer than five observations to spare.
pub fn fit(observations: [Observation], fewest_to_spare: Int = 5) -> List<Estimate>? {
  count = (try observations.first()).causes.size
  if observations.size - count < fewest_to_spare { return none }

  columns = List.filled_by(count, i => observations.map(seen => seen.causes[i]))
  outcomes = observations.map(seen => seen.outcome)
  inverse = try invert(columns.map(a => columns.map(b => math.dot(a, b))))
  moments = columns.map(column => math.dot(column, outcomes))
  values = inverse.map(row => math.dot(row, moments))

  var noises = List<Noise>()
  for group in 0..=try observations.map(seen => seen.group).max() {
    noises.push(try noise_in(observations.filter(seen => seen.group == group), values, inverse))
  }

  List.filled_by(count, cause => estimate(values[cause], cause, noises))
}

// What one group's noise adds to the variance of each cause's estimate, and how many observations'
// worth of evidence there is for that.
data Noise { variances: List<F64>, spare: F64 }

// It's none if the fit has used up the group, leaving nothing to judge its noise by.
fn noise_in(group: [Observation], values: [F64], inverse: [List<F64>]) -> Noise? {
  var squared_error = 0.0, spare = 0.0, squared_sways = List.filled(values.size, 0.0)
  for seen in group {
    squared_error += (seen.outcome - math.dot(seen.causes, values)).powi(2)
    spare += 1.0
    for cause, row in inverse {
      // This is how far the cause's estimate would move, if the outcome were larger by 1.
      sway = math.dot(row, seen.causes)
      squared_sways[cause] += sway * sway
      spare -= sway * seen.causes[cause]
    }
  }

  if spare < 1.0 { return none }
  Noise { variances: squared_sways.map(total => total * squared_error / spare), spare }
}

// The degrees of freedom are Welch's, which lean toward those of the group that adds the most.
fn estimate(value: F64, cause: Int, noises: [Noise]) -> Estimate {
  variance = math.sum_of(noises, noise => noise.variances[cause])
  if variance == 0.0 { return Estimate { value } }
  doubt = math.sum_of(noises, noise => (noise.variances[cause] / variance).powi(2) / noise.spare)
  Estimate {
    value,
    standard_error: variance.sqrt(),
    margin: critical_t(1.0 / doubt) * variance.sqrt(),
  }
}

// Student's t for a two-sided 99% interval, by the Cornish-Fisher series.
fn critical_t(degrees_of_freedom: F64) -> F64 {
  x = 1.0 / degrees_of_freedom
  2.5758 + x * (4.9165 + x * (8.8348 + x * (12.144 + x * 12.06)))
}

// This is Gauss-Jordan elimination, in place. A matrix of dot products needs no swapping of rows.
fn invert(matrix: [List<F64>]) -> List<List<F64>>? {
  var rows: List<List<F64>> = matrix
  for at in 0..rows.size {
    pivot = rows[at][at]
    if not (pivot > 1e-9 * matrix[at][at]) { return none }
    rows[at][at] = 1.0
    for edit cell in rows[at] { cell /= pivot }

    for other in 0..rows.size {
      if other == at { continue }
      factor = rows[other][at]
      rows[other][at] = 0.0
      for column in 0..rows.size { rows[other][column] -= factor * rows[at][column] }
    }
  }

  rows
}

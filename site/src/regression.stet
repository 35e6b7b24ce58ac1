// Ordinary least squares: finds how much of each cause best explains what was observed.
import math

pub data Observation { causes: List<F64>, outcome: F64 }

// The true value is within `margin` of `value` 99 times in 100, if the noise is normal.
pub data Estimate { value: F64, standard_error: F64 = 0.0, margin: F64 = 0.0 }

// With fewer observations to spare than this, the noise can't be judged.
const fewest_to_spare = 5

// Returns an estimate for each cause. It's none if there are too few observations, or if some
// causes always move together, so that nothing could tell them apart.
pub fn fit(observations: [Observation]) -> List<Estimate>? {
  count = (try observations.first()).causes.size
  spare = observations.size - count
  if spare < fewest_to_spare { return none }

  columns = List.filled_by(count, i => observations.map(seen => seen.causes[i]))
  outcomes = observations.map(seen => seen.outcome)
  inverse = try invert(columns.map(a => columns.map(b => math.dot(a, b))))
  moments = columns.map(column => math.dot(column, outcomes))
  values = inverse.map(row => math.dot(row, moments))

  residuals = observations.map(seen => seen.outcome - math.dot(seen.causes, values))
  variance = math.dot(residuals, residuals) / F64(spare)
  List.filled_by(count, i => {
    standard_error = (variance * inverse[i][i]).sqrt()
    Estimate { value: values[i], standard_error, margin: critical_t(spare) * standard_error }
  })
}

// Student's t for a two-sided 99% interval, by the Cornish-Fisher series.
fn critical_t(degrees_of_freedom: Int) -> F64 {
  x = 1.0 / F64(degrees_of_freedom)
  2.5758 + x * (4.9165 + x * (8.8348 + x * (12.144 + x * 12.06)))
}

// This is Gauss-Jordan elimination, in place. A matrix of dot products needs no swapping of rows.
fn invert(matrix: [List<F64>]) -> List<List<F64>>? {
  var rows: List<List<F64>> = matrix
  for at in 0..rows.size {
    pivot = rows[at][at]
    if not (pivot > 1e-9 * matrix[at][at]) { return none }
    rows[at][at] = 1.0
    for edit cell in rows[at] { cell /= pivot }

    for other in 0..rows.size {
      if other == at { continue }
      factor = rows[other][at]
      rows[other][at] = 0.0
      for column in 0..rows.size { rows[other][column] -= factor * rows[at][column] }
    }
  }

  rows
}

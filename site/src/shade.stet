// Colors in Oklab, a space in which equal distances look about equally different. The average and
// the error are both worked out here, in whole numbers, so that they can be proved exact.
import colors { Color }
import json { Json }

// This many of our units make one of Oklab's, which is the distance from black to white.
const units = 10_000.0

pub type Coordinate = Int where -10_000 <= it <= 10_000

// These are Oklab's L, a and b. A negative redness is green.
pub data Shade { lightness: Coordinate, redness: Coordinate, yellowness: Coordinate }
pub Shade is Json

pub fn Shade.color(self) -> Color {
  colors.oklab(F64(@lightness) / units, F64(@redness) / units, F64(@yellowness) / units)
}

pub fn Shade.squared_distance(self, other: Shade) -> Int {
  claim result == squared_length(
    @lightness - other.lightness,
    @redness - other.redness,
    @yellowness - other.yellowness,
  )
  claim result >= 0
  claim (result == 0) == (self == other)

  square(@lightness - other.lightness)
    + square(@redness - other.redness)
    + square(@yellowness - other.yellowness)
}

spec fn squared_length(x: Int, y: Int, z: Int) -> Int { x * x + y * y + z * z }

// Whether `points` is the straight distance between the two in Oklab, at 100 of our units to the
// point. The tolerance is for a float's rounding, and is far less than one squared unit.
pub spec fn is_distance(points: F64, from: Shade, to: Shade) -> Bool {
  points >= 0.0 and (points * points * 10_000.0 - F64(from.squared_distance(to))).abs() <= 0.001
}

// The distance as the player sees it, in points. From black to white is 100.
pub fn Shade.points_from(self, other: Shade) -> F64 {
  claim is_distance(result, self, other)
  claim (result == 0.0) == (self == other)

  to_points(@squared_distance(other))
}

// Of two guesses, the nearer to the answer gets fewer points, and a tie stays a tie.
pub proof fn nearer_scores_better(a: Shade, b: Shade, answer: Shade) {
  claim (a.points_from(answer) < b.points_from(answer))
    == (a.squared_distance(answer) < b.squared_distance(answer))

  points_rise(a.squared_distance(answer), b.squared_distance(answer))
  points_rise(b.squared_distance(answer), a.squared_distance(answer))
}

proof fn points_rise(low: Int, high: Int) {
  require 0 <= low <= 1_200_000_000 and 0 <= high <= 1_200_000_000
  claim if low < high { to_points(low) < to_points(high) }
}

fn to_points(squared_distance: Int) -> F64 { F64(squared_distance).sqrt() * 100.0 / units }

fn square(number: Int) -> Int { number * number }

// Each shade counts once, and each coordinate is rounded to the nearest unit.
pub fn average(shades: [Shade]) -> Shade {
  require not shades.is_empty()
  claim is_mean(result.lightness, shades.sum(shade => shade.lightness), shades.size)
  claim is_mean(result.redness, shades.sum(shade => shade.redness), shades.size)
  claim is_mean(result.yellowness, shades.sum(shade => shade.yellowness), shades.size)

  Shade {
    lightness: divide_rounding(shades.sum(shade => Int(shade.lightness)), shades.size),
    redness: divide_rounding(shades.sum(shade => Int(shade.redness)), shades.size),
    yellowness: divide_rounding(shades.sum(shade => Int(shade.yellowness)), shades.size),
  }
}

fn divide_rounding(total: Int, count: Int) -> Int { (2 * total + count).floor_div(2 * count) }

// Whether `mean` is within half a unit of `total / count`.
pub spec fn is_mean(mean: Int, total: Int, count: Int) -> Bool {
  -count <= 2 * (mean * count - total) <= count
}

// The average and the error belong together: no shade has less squared error, over all the beans,
// than their average does. That would be false if either were worked out in another color space.
pub proof fn average_has_least_error(shades: [Shade], rival: Shade) {
  require not shades.is_empty()
  claim total_error(shades, average(shades)) <= total_error(shades, rival)

  best = average(shades)
  difference_in_error(shades, best, rival)
  mean_is_best(best.lightness, rival.lightness, shades.sum(shade => shade.lightness), shades.size)
  mean_is_best(best.redness, rival.redness, shades.sum(shade => shade.redness), shades.size)
  mean_is_best(
    best.yellowness,
    rival.yellowness,
    shades.sum(shade => shade.yellowness),
    shades.size,
  )
}

spec fn total_error(shades: [Shade], guess: Shade) -> Int {
  shades.sum(shade => guess.squared_distance(shade))
}

// What guessing `to` in place of `from` adds to the squared error along one coordinate.
spec fn added_error(from: Int, to: Int, total: Int, count: Int) -> Int {
  (to - from) * ((to + from) * count - 2 * total)
}

proof fn mean_is_best(mean: Int, rival: Int, total: Int, count: Int) {
  require count > 0 and is_mean(mean, total, count)
  claim added_error(mean, rival, total, count) >= 0
}

proof fn difference_in_error(shades: [Shade], from: Shade, to: Shade) {
  claim total_error(shades, to) - total_error(shades, from)
    == added_error(from.lightness, to.lightness, shades.sum(shade => shade.lightness), shades.size)
      + added_error(from.redness, to.redness, shades.sum(shade => shade.redness), shades.size)
      + added_error(
        from.yellowness,
        to.yellowness,
        shades.sum(shade => shade.yellowness),
        shades.size,
      )

  if shades.size > 0 { difference_in_error(shades[1..], from, to) }
}

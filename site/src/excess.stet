// A share of the weight and its range, as both the harvests and the follow-ups give them.

// The weight that a trait's half got beyond its fair 50%, in percentage points.
pub data Excess { low: Int, likely: Int, high: Int }

// A range goes at least this many points each way, since the dials' own rounding can look like a
// pull of a point or so, even in a perfect eye.
pub const least_margin = 2

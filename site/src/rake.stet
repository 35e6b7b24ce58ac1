// The timing of a look, in milliseconds. The rake crosses the patio and turns the beans face up,
// stays away for a while, and then crosses the same way again to turn them back.
import ./patio { Position }

pub const sweep = 900
pub const flip = 200
pub const clear_view = 2000

pub const first_sweep_end = sweep + flip
pub const second_sweep = first_sweep_end + clear_view
pub const whole_look = second_sweep + sweep + flip

// The rake starts and ends this far off the patio.
const overhang = 200
const path = patio.side + 2 * overhang

// Where the rake's head is, or none while it's away.
pub fn head_at(time: Int) -> Int? {
  into_sweep = if time < second_sweep { time } else { time - second_sweep }
  if 0 <= into_sweep < sweep { into_sweep * path / sweep - overhang } else { none }
}

// How far a bean at `x` has been turned, from 0 for face down to `flip` for face up.
pub fn turn_at(x: Position, time: Int) -> Int {
  since_rake = time - (x + overhang) * sweep / path
  min(since_rake, second_sweep + flip - since_rake).clamp(0, flip)
}

// For two whole seconds, every bean is face up and the rake covers none of them.
pub proof fn view_is_clear(x: Position, time: Int) {
  claim if 1100 <= time < 3100 { turn_at(x, time) == flip and head_at(time) is none }
}

// No color is left showing once the look is over.
pub proof fn look_ends(x: Position) { claim turn_at(x, whole_look) == 0 }

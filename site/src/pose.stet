// Where each bean is drawn, and which way up.
import math { pi }
import ./batch { Batch, Bean }
import ./patio
import ./rake
import ./shade { Shade }
import ./wheel { Seat }

// `face` runs from 0 for face down, where no color shows, to 1 for face up.
// With `other_half`, the bean is that color on one side of its crease.
pub data Pose {
  x: F64,
  y: F64,
  radius: F64,
  angle: F64,
  shade: Shade,
  face: F64 = 1.0,
  other_half: Shade? = none,
}

pub fn Pose.distance_from_center(self) -> F64 {
  (@x - F64(patio.center)).hypot(@y - F64(patio.center))
}

// The single large bean that stands upright in the middle of the patio.
pub fn centerpiece(shade: Shade, radius: F64) -> Pose {
  Pose { x: F64(patio.center), y: F64(patio.center), radius, angle: pi / 2.0, shade }
}

// A bean's angle only has to look random, so it's made from its position.
pub fn at_rest(bean: Bean) -> Pose {
  spot = bean.spot
  angle = F64(spot.x * 37 + spot.y * 101).to_radians()
  Pose { x: F64(spot.x), y: F64(spot.y), radius: F64(spot.radius), angle, shade: bean.shade }
}

pub fn raked(batch: Batch, time: Int) -> List<Pose> {
  batch.beans.map(bean => {
    Pose { ..at_rest(bean), face: F64(rake.turn_at(bean.spot.x, time)) / F64(rake.flip) }
  })
}

// On the first screen, the rake only rolls the beans over, and their colors show throughout.
pub fn rolled(batch: Batch, time: Int) -> List<Pose> {
  raked(batch, time).map(bean => Pose { ..bean, face: bean.face + 1.0 })
}

// The beans take this many milliseconds to get from the patio to their seats on the wheel.
pub const sorting_time = 1700

// Each bean is in the air for this part of that time. Those bound for the hub leave first.
const flight = 0.55

// Where the beans are, `time` milliseconds into being sorted.
pub fn sorting(batch: Batch, seats: [Seat], time: Int) -> List<Pose> {
  List.filled_by(batch.beans.size, i => {
    delay = (1.0 - flight) * seats[i].distance / F64(patio.center)
    progress = ((F64(time) / F64(sorting_time) - delay) / flight).clamp(0.0, 1.0)
    toward(at_rest(batch.beans[i]), seats[i], eased(progress))
  })
}

// A seated bean points at the hub. It looks the same from either end, so it turns the short way.
fn toward(start: Pose, seat: Seat, progress: F64) -> Pose {
  turn = (pi / 2.0 - seat.angle - start.angle).floor_mod(pi) - pi / 2.0
  Pose {
    ..start,
    x: start.x + (seat.x() - start.x) * progress,
    y: start.y + (seat.y() - start.y) * progress,
    angle: start.angle + turn * progress,
  }
}

pub fn eased(progress: F64) -> F64 { progress * progress * (3.0 - 2.0 * progress) }

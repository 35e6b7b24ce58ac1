// Where each bean is drawn, and which way up.
import math { pi }
import ./batch { Batch, Bean }
import ./patio
import ./rake
import ./shade { Shade }
import ./wheel { Seat }

// `face` runs from 0 for face down, where no color shows, to 1 for face up.
// With `other_half`, the bean is that color on one side of its crease.
pub data Pose {
  x: F64,
  y: F64,
  radius: F64,
  angle: F64,
  shade: Shade,
  face: F64 = 1.0,
  other_half: Shade? = none,
}

// The color that the bean is painted in, or none if it's the plain back that shows.
pub fn Pose.color_shown(self) -> Shade? {
  claim result == if @face > 0.5 { some(@shade) } else { none }

  if @face > 0.5 { @shade } else { none }
}

pub spec fn lies_on(pose: Pose, spot: patio.Spot) -> Bool {
  pose.x == F64(spot.x) and pose.y == F64(spot.y) and pose.radius == F64(spot.radius)
}

// Whether it lies flat, and is this color all over.
pub spec fn is_face_up(pose: Pose, shade: Shade) -> Bool {
  pose.face == 1.0 and pose.color_shown() == shade and pose.other_half is none
}

// Whether the last bean is face up in this color, and all the others are face down.
pub spec fn shows_only(poses: [Pose], shade: Shade) -> Bool {
  poses.size > 0 and is_face_up(poses[poses.size - 1], shade) and every i in 0..poses.size - 1 {
    poses[i].color_shown() is none and poses[i].other_half is none
  }
}

pub fn Pose.distance_from_center(self) -> F64 {
  (@x - F64(patio.center)).hypot(@y - F64(patio.center))
}

// The single large bean that stands upright in the middle of the patio.
pub fn centerpiece(shade: Shade, radius: F64) -> Pose {
  Pose { x: F64(patio.center), y: F64(patio.center), radius, angle: pi / 2.0, shade }
}

// A bean's angle only has to look random, so it's made from its position.
pub fn at_rest(bean: Bean) -> Pose {
  spot = bean.spot
  angle = F64(spot.x * 37 + spot.y * 101).to_radians()
  Pose { x: F64(spot.x), y: F64(spot.y), radius: F64(spot.radius), angle, shade: bean.shade }
}

pub fn raked(batch: Batch, time: Int) -> List<Pose> {
  claim result.size == batch.beans.size
  claim every i, bean in batch.beans { lies_on(result[i], bean.spot) }
  claim if rake.first_sweep_end <= time < rake.second_sweep {
    every i, bean in batch.beans { is_face_up(result[i], bean.shade) }
  }

  claim if time == rake.whole_look {
    every pose in result { pose.color_shown() is none and pose.other_half is none }
  }

  batch.beans.map(bean => {
    Pose { ..at_rest(bean), face: F64(rake.turn_at(bean.spot.x, time)) / F64(rake.flip) }
  })
}

// The player's bean is judged against the same bare ground that the batch was.
pub fn mixing(batch: Batch, guess: Shade) -> List<Pose> {
  claim shows_only(result, guess)

  around = raked(batch, rake.whole_look).filter(bean => bean.distance_from_center() > 260.0)
  around + [centerpiece(guess, 150.0)]
}

// On the first screen, the rake only rolls the beans over, and their colors show throughout.
pub fn rolled(batch: Batch, time: Int) -> List<Pose> {
  raked(batch, time).map(bean => Pose { ..bean, face: bean.face + 1.0 })
}

// The beans take this many milliseconds to get from the patio to their seats on the wheel.
pub const sorting_time = 1700

// Each bean is in the air for this part of that time. Those bound for the hub leave first.
const flight = 0.55

// Where the beans are, `time` milliseconds into being sorted.
pub fn sorting(batch: Batch, seats: [Seat], time: Int) -> List<Pose> {
  List.filled_by(batch.beans.size, i => {
    delay = (1.0 - flight) * seats[i].distance / F64(patio.center)
    progress = ((F64(time) / F64(sorting_time) - delay) / flight).clamp(0.0, 1.0)
    toward(at_rest(batch.beans[i]), seats[i], eased(progress))
  })
}

// A seated bean points at the hub. It looks the same from either end, so it turns the short way.
fn toward(start: Pose, seat: Seat, progress: F64) -> Pose {
  turn = (pi / 2.0 - seat.angle - start.angle).floor_mod(pi) - pi / 2.0
  Pose {
    ..start,
    x: start.x + (seat.x() - start.x) * progress,
    y: start.y + (seat.y() - start.y) * progress,
    angle: start.angle + turn * progress,
  }
}

pub fn eased(progress: F64) -> F64 { progress * progress * (3.0 - 2.0 * progress) }

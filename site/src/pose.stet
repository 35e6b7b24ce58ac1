// Where each bean is drawn, and which way up.
import ./batch { Batch, Bean }
import ./rake
import ./shade { Shade }

// `face` runs from 0 for face down, where no color shows, to 1 for face up.
pub data Pose { x: F64, y: F64, radius: F64, angle: F64, shade: Shade, face: F64 = 1.0 }

// A bean's angle only has to look random, so it's made from its position.
pub fn at_rest(bean: Bean) -> Pose {
  spot = bean.spot
  angle = F64(spot.x * 37 + spot.y * 101).to_radians()
  Pose { x: F64(spot.x), y: F64(spot.y), radius: F64(spot.radius), angle, shade: bean.shade }
}

pub fn raked(batch: Batch, time: Int) -> List<Pose> {
  batch.beans.map(bean => {
    Pose { ..at_rest(bean), face: F64(rake.turn_at(bean.spot.x, time)) / F64(rake.flip) }
  })
}

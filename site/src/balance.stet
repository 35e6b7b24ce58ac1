// A pair of scales, with a trait's beans on the right and the other half on the left.
import ./traits { Trait }

// The beam tips by half a degree for each point of pull.
pub view Balance(kind: Trait, pull: Int) {
  live degrees = F64(pull.clamp(-36, 36)) / 2.0
  live reach = 66.0 * @degrees.to_radians().cos()
  live drop = 66.0 * @degrees.to_radians().sin()

  <svg viewBox="0 0 220 140" aria-hidden="true">
    <path class="stand" d="M110 100 L96 136 H124 Z"/>
    <line
      class="beam"
      x1={110.0 - @reach}
      y1={100.0 - @drop}
      x2={110.0 + @reach}
      y2={100.0 + @drop}
    />
    <circle class="pivot" cx="110" cy="100" r="5"/>
    <Pan x={110.0 - @reach} y={100.0 - @drop} sample={sample_of(kind, false)}/>
    <Pan x={110.0 + @reach} y={100.0 + @drop} sample={sample_of(kind, true)}/>
  </svg>
}

// Each pan holds a tiny patio.
view Pan(x: F64, y: F64, sample: Sample) {
  <g transform="translate({x} {y - 46.0})">
    <path class="beam" d="M0 46 V34 M-36 34 H36"/>
    <rect class="tile" x="-31" y="-31" width="62" height="62" rx="4"/>
    for i, place in sample.places key i {
      <g transform="translate({place.0} {place.1}) rotate({i * 67 + 20}) scale({sample.radius})">
        <ellipse rx="1" ry="0.78" fill={sample.color}/>
        <path class="crease" d="M-0.9 0 Q-0.3 -0.2 0 0 T0.9 0"/>
      </g>
    }
  </g>
}

data Sample { places: List<(Int, Int)> = spread, radius: F64 = 7.0, color: Literal = "#948a4e" }

const spread: List<(Int, Int)> = [(-17, -16), (16, -18), (0, 0), (-16, 18), (18, 16)]

fn sample_of(kind: Trait, has_trait: Bool) -> Sample {
  match (kind, has_trait) {
    (:large, true) => Sample { radius: 11.0 }
    (:large, false) => Sample { radius: 5.0 }
    (:dark, true) => Sample { color: "#54401e" }
    (:dark, false) => Sample { color: "#cdbd7c" }
    (:central, true) => Sample { places: [(0, -11), (11, 0), (0, 11), (-11, 0)] }
    (:central, false) => Sample { places: [(-22, -22), (22, -22), (22, 22), (-22, 22)] }
    (:clustered, true) => Sample { places: [(-19, -2), (-6, -3), (-20, 12), (-7, 10), (-12, 22)] }
    (:clustered, false) => Sample {}
  }
}

// A dot for each bean, at its place on the mixing pad. It shows the hollow where the average lies.
import ./game
import ./mix { Mix }

const map_width = 380.0
const map_height = 220.0
const inset = 12.0

fn x_of(dials: Mix) -> F64 {
  inset + (map_width - 2.0 * inset) * F64(dials.warmth) / 1000.0
}

fn y_of(dials: Mix) -> F64 {
  map_height - inset - (map_height - 2.0 * inset) * F64(dials.light) / 1000.0
}

pub view ColorMap() {
  live truth = mix.nearest(game.dealt.average)

  <figure>
    <svg
      viewBox="0 0 {map_width} {map_height}"
      role="img"
      aria-label="The beans' colors, from green on the left to brown, and from pale at the top to dark"
    >
      for i, bean in game.dealt.beans key i {
        dials = mix.nearest(bean.shade)
        <circle
          class="dot"
          class.faint={not game.is_shown[i]}
          cx={x_of(dials)}
          cy={y_of(dials)}
          r={F64(bean.spot.radius) / 5.5}
          fill="{bean.shade.color()}"
        />
      }
      <line x1={x_of(@truth)} y1={y_of(@truth)} x2={x_of(game.guess)} y2={y_of(game.guess)}/>
      <circle class="truth" cx={x_of(@truth)} cy={y_of(@truth)} r="4.5"/>
      <circle class="yours" cx={x_of(game.guess)} cy={y_of(game.guess)} r="8"/>
    </svg>
    <figcaption>
      <span class="key-truth">"True average"</span>
      <span class="key-yours">"Your mix"</span>
    </figcaption>
  </figure>
}

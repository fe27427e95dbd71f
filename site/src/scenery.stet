// The night sky and the rest of the city. They're laid out from fixed seeds, as the page is built.
import random

data Star { x: Int, y: Int, radius: F64 }

const stars = scatter_stars()
const far_roofs = roofline(3, (70, 210))
const near_roofs = roofline(8, (10, 40))

fn scatter_stars() -> List<Star> {
  var rng = random.new(1)
  List.filled_by(150, _ => Star {
    x: rng.below(1600),
    y: rng.below(800),
    radius: 0.5 + rng.float(),
  })
}

// An SVG path round a row of buildings that's 4,000 wide, and stands on the line y = 240.
fn roofline(seed: Int, heights: (Int, Int)) -> Text {
  var rng = random.new(seed), path = "M0 240", x = 0
  while x < 4000 {
    roof = 240 - rng.between(heights.0, heights.1)
    right = x + rng.between(36, 84)
    path += "V{roof}"
    if rng.chance(0.4) { path += "H{x + 10}V{roof - 10}H{right - 10}V{roof}" }
    path += "H{right}"
    x = right
  }

  path + "V240Z"
}

pub view Sky() {
  <svg class="sky" viewBox="0 0 1600 1000" preserveAspectRatio="xMidYMin slice" aria-hidden="true">
    for i, star in stars key i {
      <circle
        class="star"
        cx={star.x}
        cy={star.y}
        r={star.radius}
        opacity={0.9 - F64(star.y) / 1000.0}
      />
    }
    <path class="moon" d="M130 140a38 38 0 1 0 46 50a34 34 0 0 1-46-50Z"/>
  </svg>
}

// The near roofs are drawn in front of whatever stands in the skyline, and the far ones behind it.
pub view Skyline() {
  <svg class="skyline far" viewBox="0 0 4000 240" aria-hidden="true"><path d={far_roofs}/></svg>
  <svg class="skyline near" viewBox="0 0 4000 240" aria-hidden="true"><path d={near_roofs}/></svg>
}

// The flock. Each bird is drawn once, and birds.css does the flying.
import random
import ./flock

// A bird seen from below, heading right.
const outline = "M9 0L4-1.6Q3-7-5-12Q-1-5-2-1.6L-10-3L-6.5 0L-10 3L-2 1.6Q-1 5-5 12Q3 7 4 1.6Z"

const skein_size = 13

// How far below the roof each skein flies, in pixels.
const altitudes = [10, 170, -70, 90, 260, -30, 200, 60]

// Those that get through cross the sky, and the rest are caught by the lights and circle the roof.
pub view Flight(through: Int) {
  <svg class="flock" aria-hidden="true">
    for i in 0..through {
      skein = i / skein_size
      <g class="passing" style.--x={-115 * skein} style.--y={altitudes[skein]}>
        <Follower place={i % skein_size} seed={i}/>
      </g>
    }
    for i in through..flock.size {
      <g
        class="circling"
        style.--phase={scatter(i, 1)}
        style.--reach={scatter(i, 2)}
        style.--height={scatter(i, 3)}
      >
        <Bird seed={i}/>
      </g>
    }
  </svg>
}

// Until the tower is solved, the leaders hang back in the distance.
pub view Waiting() {
  <svg class="flock" aria-hidden="true">
    <g class="waiting">
      for place in 0..9 { <Follower place={place} seed={place}/> }
    </g>
  </svg>
}

// Place 0 is the point of the V, and the others fall in on alternate sides.
view Follower(place: Int, seed: Int) {
  live rank = F64((place + 1) / 2)
  live side = if place % 2 == 0 { 1.0 } else { -1.0 }
  live x = -30.0 * @rank + 12.0 * scatter(seed, 1)
  live y = 14.0 * @rank * @side + 8.0 * scatter(seed, 2)

  <g transform="translate({@x} {@y})"><Bird seed={seed}/></g>
}

view Bird(seed: Int) {
  <path class="bird" d={outline} style.--beat={scatter(seed, 4)}/>
}

// A number from 0 to 1 that looks random, but stays the same each time that a bird is drawn.
fn scatter(seed: Int, purpose: Int) -> F64 {
  var rng = random.stream(seed, purpose)
  rng.float()
}

pub view Emblem() {
  <svg class="emblem" viewBox="-13 -13 26 26" aria-hidden="true">
    <path d={outline} transform="rotate(-35)"/>
  </svg>
}
